import random
import shading { vec2 }
import ../commands { Command }
import ../game { Game }
import ../rules/dispatcher { Spot }
import ../saves
import ../test_helpers/forging { with_a_slip }
import ../test_helpers/playing { cardinal, cardinal_alone, random_moves }

// A panic while a frame is put together would stop the game, so this does that part of drawing for
// all the odd states that it can reach.
test "there's something to draw whatever the player does with the pointer" (seed: u32) {
  set_time_limit(5m)
  var world = World(Game()), dice = random.new(seed)
  for _ in 0..150 {
    pixel =
      world.camera.pixel_of(vec2(15 + F32(dice.below(60)), F32(dice.below(16) * dice.below(3) - 8)))
    event = PointerEvent { x: F64(pixel.x), y: F64(pixel.y) }
    world.move(event)
    if dice.below(2) == 0 { world.press(event) }
    if dice.below(2) == 0 { world.release(event) }
    if dice.below(3) == 0 { Command.all[dice.below(Command.all.size)].run(edit world) }
    world.advance(dice.float())
    expect_something_to_draw(world)
  }
}

fn expect_something_to_draw(world: World) {
  var scene = Scene {}, smoke = Smoke()
  railway = world.game.railway
  smoke.catch_up(railway)
  smoke.add_to(edit scene)
  signals.add_all(edit scene, railway)
  trains.add_all(edit scene, railway)
  port.add_crane(edit scene, railway)
  machines.add_all(edit scene, railway)
  all_marks = marks.proposal(world) + marks.reservations(railway) + marks.work_to_do(railway)
  expect scene.shapes.all(shape => shape.at.is_finite() and shape.forward.is_finite())
  expect (track.laid_track(railway) + all_marks.map(mark => mark.span)).all(
    span => span.from.at != span.to.at
  )
}

test "however a save is edited, it's either refused, or plays on and can be drawn" (seed: u32) {
  set_time_limit(5m)
  var world = World(Game()), dice = random.new(seed)
  for move in random_moves(seed, 6) {
    move.make(edit world)
    move.watch(edit world)
  }

  // The slips that get past pile up.
  var text = saves.write("Mine", world.game)
  for _ in 0..60 {
    edited = with_a_slip(text, dice.below(1 << 30))
    world = World((saves.read(edited) else continue).game)
    text = edited
    expect_sound_stock_and_trains(world.game.railway)
    expect_something_to_draw(world)
  }

  for move in random_moves(seed / 2, 4) {
    move.watch(edit world)
    move.make(edit world)
    expect_something_to_draw(world)
  }
}

fn expect_sound_stock_and_trains(railway: Railway) {
  stock = railway.stock
  on_lines = railway.plan.lines.keys().sum(id => stock.laid(id) + stock.deck(id))
  expect stock.heap + stock.loads.sum() + on_lines == 300

  var held = Set<Spot>()
  for id, run in railway.dispatcher.runs {
    for length in run.held {
      spot = length.spot
      expect not held.has(spot) and (spot.line == id or 0 <= spot.index < stock.laid(spot.line))
      held.add(spot)
    }
  }
}

test "a train that's called home keeps its headlamp as it runs on to its place" {
  var railway = cardinal_alone(4.5).railway, before = Scene {}, after = Scene {}
  expect railway.trains[cardinal].stage == :outbound and railway.trains[cardinal].speed > 0
  trains.add_all(edit before, railway)
  railway.set_called_home(cardinal, true)
  trains.add_all(edit after, railway)
  expect after == before
}
