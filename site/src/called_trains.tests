// Trains are called home, and let go again.
import ./game { Game }
import ./rules/plan { main_line }
import ./rules/railway { Railway }
import ./rules/stock { Tally, TrainId, every_train, train_count }
import ./saves
import ./test_helpers/forging { spliced }
import ./test_helpers/playing {
  cardinal, cardinal_alone, click, martin, numbers, oriole, teal, two_forks_lifted,
}
import ./test_helpers/watching { run }
import ./world { World }

fn is_kept(railway: Railway, id: TrainId) -> Bool {
  railway.trains[id].stage == :resting and stands_at_buffers(railway, id)
}

fn stands_at_buffers(railway: Railway, id: TrainId) -> Bool {
  railway.dispatcher.runs[id] == Railway().dispatcher.runs[id]
}

// Plays on, and sees at each tick that these trains haven't moved.
fn play_without(edit game: Game, ids: [TrainId], seconds: Int) {
  standing = copy game.railway.dispatcher.runs
  for _ in 0..seconds * 60 {
    game.advance(1 / 60.0)
    expect ids.all(id => game.railway.dispatcher.runs[id] == standing[id])
  }
}

test "with all six called home nothing is built, and one that's let go does it all" {
  var world = World(Game.on_empty_prairie())
  for id in 0..train_count { world.game.set_called_home(id, true) }
  click(edit world, :sketch, 50, -7)
  expect world.game.railway.spare_rails() == 268
  play_without(edit world.game, every_train(), 120)
  expect world.game.railway.stock.heap == 300

  world.game.set_called_home(teal, false)
  play_without(edit world.game, [0, 1, 2, 4, 5], 60)
  expect world.game.railway.stock.tally().in_ground == 32
    and world.game.railway.towns[0].has_been_reached()
}

test "a train that's called while it's loading unloads, and never leaves its buffers" {
  var game = cardinal_alone(3)
  expect game.railway.trains[cardinal].stage == :loading and game.railway.stock.loads[cardinal] == 8
  game.set_called_home(cardinal, true)
  play_without(edit game, [cardinal], 5)
  expect game.railway.stock.heap == 300 and is_kept(game.railway, cardinal)
}

test "a train that's called from the end of track brings back its rails, and another carries on" {
  var railway = cardinal_alone(7.5).railway
  expect railway.trains[cardinal].stage == :working
  expect railway.stock.loads[cardinal] == 10 and railway.stock.heap == 288
  railway.set_called_home(cardinal, true)
  run(edit railway, 20)
  expect railway.stock.tally() == Tally { in_heap: 298, on_wagons: 0, in_ground: 2 }
  expect is_kept(railway, cardinal)

  railway.set_called_home(teal, false)
  run(edit railway, 70)
  expect railway.stock.laid(main_line) == 32
}

test "a train that's called from a town ships just the grain that it had" {
  var railway = cardinal_alone(65.5).railway
  expect railway.trains[cardinal].stage == :working
  expect railway.trains[cardinal].grain == 1
  railway.set_called_home(cardinal, true)
  for seconds in [20, 60] {
    run(edit railway, seconds)
    expect is_kept(railway, cardinal) and railway.grain_shipped == 1
  }
}

test "a train that's let go before it's home comes home and unloads first" {
  var railway = cardinal_alone(each(3, 7.5)).railway
  in_heap = railway.stock.heap + railway.stock.loads[cardinal]
  railway.set_called_home(cardinal, true)
  railway.set_called_home(cardinal, false)
  while not is_kept(railway, cardinal) { railway.tick() }
  expect railway.stock.heap == in_heap
  run(edit railway, 70)
  expect railway.stock.laid(main_line) == 32
}

test "the engineer plays on with four trains, and leaves the switches alone" {
  var game = Game()
  expect is_kept(game.railway, martin) and is_kept(game.railway, oriole)
  game.set_called_home(martin, true)
  game.set_called_home(oriole, true)
  play_without(edit game, [martin, oriole], 15 * 60)
  expect game.has_engineer and game.railway.towns_reached() >= 6
  expect game.railway.trains.map(it => it.is_called_home)
    == [false, false, false, false, true, true]
}

test "a lift can still be taken back after a train is called home" {
  var world = two_forks_lifted()
  id = world.game.railway.trains.find_where(it => it.stage == :resting)
    else panic("none is resting")
  world.game.set_called_home(id, true)
  click(edit world, :lift, 96, -6)
  expect world.game.railway.spare_rails() == 211
}

// The waits were counted before trains could be called home.
test "with no train called, the engineer's first 15 minutes go as they always have" {
  var game = Game(), ticks_waited = List.filled(train_count, 0)
  while game.seconds_played() < 15 * 60 {
    game.advance(1 / 60.0)
    for id, train in game.railway.trains {
      if train.waited > 0 { ticks_waited[id] += 1 }
    }
  }

  expect numbers(game) == [19, 27, 254, 7, 60]
  expect ticks_waited == [17_098, 17_533, 18_219, 18_105, 15_420, 18_996]
}

test "a save from before there were switches opens with all of them off" {
  game = Game()
  older = saves.write("Mine", game).replace(`,"is_called_home":false`, "")
  expect not older.contains("called") and saves.read(older)?.game.railway == game.railway
}

test "a file is refused if it has a train that's called home and still at work" {
  game = cardinal_alone(each(3, 4, 7.5))
  text = saves.write("Mine", game)
  expect saves.read(text)?.game.railway == game.railway
  expect saves.read(spliced(text, `"is_called_home":`, `}`, "true")) is none
}
