import random
import shading { vec2 }
import ../commands { Command }

// A panic while a frame is put together would stop the game, so this does that part of drawing for
// all the odd states that it can reach.
test "there's something to draw whatever the player does with the pointer" (seed: u32) {
  set_time_limit(5m)
  var game = Game(), dice = random.new(seed)
  for _ in 0..150 {
    pixel =
      game.camera.pixel_of(vec2(15 + F32(dice.below(60)), F32(dice.below(16) * dice.below(3) - 8)))
    event = PointerEvent { x: F64(pixel.x), y: F64(pixel.y) }
    game.move(event)
    if dice.below(2) == 0 { game.press(event) }
    if dice.below(2) == 0 { game.release(event) }
    if dice.below(3) == 0 { Command.all[dice.below(Command.all.size)].run(edit game) }
    game.advance(dice.float())

    var scene = Scene {}
    railway = game.railway
    signals.add_all(edit scene, railway)
    trains.add_all(edit scene, railway)
    port.add_crane(edit scene, railway)
    machines.add_all(edit scene, railway)
    all_marks = marks.proposal(game) + marks.reservations(railway) + marks.work_to_do(railway)
    expect scene.shapes.all(shape => shape.at.is_finite() and shape.forward.is_finite())
    expect (track.laid_track(railway) + all_marks.map(mark => mark.span)).all(
      span => span.from.at != span.to.at
    )
  }
}
