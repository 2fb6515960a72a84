import ./area { Area }
import ./game { Game }
import ./playing { click, event_at }

// Watches for about this long, at sixty frames a second.
fn watch(edit game: Game, seconds: F64) {
  for _ in 0..(seconds * 60).round().to_int_clamped() { game.advance(1 / 60.0) }
}

// Sizes the window, with panels about where the page has them.
fn resize(edit game: Game, width: Int, height: Int) {
  window = vec2(F32(width), F32(height))
  game.camera.resize(window, [
    Area { low: vec2(12, 12), high: vec2(292, 172) },
    Area { low: vec2(window.x - 83, 12), high: vec2(window.x - 12, 184) },
    Area { low: vec2(8, window.y - 90), high: window - 8 },
  ])
}

test "a second click on the same pixel takes back a lift of track that was only sketched" {
  var game = Game.on_empty_prairie()
  resize(edit game, 1280, 800)
  click(edit game, :sketch, 96, -6)
  expect game.railway.spare_rails() == 222
  watch(edit game, 5)
  mouse = event_at(game, 59, 1.5)
  click(edit game, :lift, 59, 1.5)
  expect game.railway.spare_rails() == 260

  watch(edit game, each(1.0, 0.3, 10.0))
  game.press(mouse)
  game.release(mouse)
  expect game.railway.spare_rails() == 222
}
