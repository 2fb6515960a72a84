import ./camera { Camera }
import ./rules/plan { main_line }
import ./test_helpers/forging { bad_files, coil, spliced, with_trains_at }
import ./test_helpers/playing {
  click, engineers_game, engineers_world, numbers, play_to, random_moves, two_forks_lifted,
}
import ./world { World }

fn opened(text: Str) -> World { World((read(text) else panic("it's refused")).game) }
fn reopened(game: Game) -> World { opened(write("Mine", game)) }

test "a railway that's put away at 15 minutes has the same 27th as one that never was" {
  var unbroken = engineers_world(15)
  unbroken.game.pace = :paused
  var world = reopened(unbroken.game)
  expect numbers(world.game) == [19, 27, 254, 7, 60] and world.game.railway.works.scars.size == 75
  expect world.game.pace == :paused
    and world.game.seconds == 900
    and world.game.seconds_played() == 900
  expect world.take_news() == [] and unbroken.take_news().size == 7

  play_to(edit world, 27 * 60)
  play_to(edit unbroken, 27 * 60)
  expect numbers(world.game) == [41, 29, 230, 9, 96] and world.game.railway.works.scars.size == 229
  expect world.game.railway == unbroken.game.railway and world.take_news() == unbroken.take_news()
}

test "a lift can still be taken back once its railway is opened again" {
  var world = reopened(two_forks_lifted().game)
  expect numbers(world.game)[..3] == [261, 0, 39] and world.game.railway.works.scars.size == 50
  expect not world.game.has_engineer
  click(edit world, :lift, 96, -6)
  expect world.game.railway.spare_rails() == 211
  play_to(edit world, 900)
  expect world.game.railway.stock.laid(main_line) == 80
}

// An earlier version wrote this, in the middle of a lift and with a train called home.
const earlier_save: [u8] = embed "test_helpers/earlier_save.json"

test "a save from an earlier version opens, is written just as it was, and plays on the same" {
  text = earlier_save.utf8() else panic("it isn't text")
  var world = opened(text)
  expect write("Mine", world.game) == text
  expect world.game.railway.trains[4].stage == :finishing and world.game.last_lift is not none
  play_to(edit world, 125)
  expect numbers(world.game) == [276, 12, 12, 1, 0]
}

test "empty prairie stays empty until a line is sketched" {
  var world = reopened(Game.on_empty_prairie())
  play_to(edit world, 60)
  expect numbers(world.game) == [300, 0, 0, 0, 0] and world.game.railway.spare_rails() == 300
  click(edit world, :sketch, 50, -7)
  expect world.game.railway.spare_rails() == 268
  play_to(edit world, 120)
  expect world.game.railway.stock.tally().in_ground == 32
    and world.game.railway.towns[0].has_been_reached()
}

test "a railway that's opened again at every turn goes on exactly as it would have" (seed: u32) {
  set_time_limit(5m)
  var unbroken = World(if seed % 2 == 0 { Game() } else { Game.on_empty_prairie() })
  var world = copy unbroken
  for move in random_moves(seed, 20) {
    (world.camera, unbroken.camera) = (Camera(), Camera())
    move.make(edit world)
    move.make(edit unbroken)
    world = reopened(world.game)
    move.watch(edit world)
    move.watch(edit unbroken)
    world = reopened(world.game)

    expect world.game.railway == unbroken.game.railway
      and world.game.last_lift == unbroken.game.last_lift
    expect (world.game.seconds, world.game.pace) == (unbroken.game.seconds, unbroken.game.pace)
    expect world.game.has_engineer == unbroken.game.has_engineer
    expect world.game.seconds_played() == unbroken.game.seconds_played()

    // The lines take their turns in the order that they're held in, which `==` ignores.
    expect world.game.railway.plan.lines.keys() == unbroken.game.railway.plan.lines.keys()
  }
}

test "a name has 1 to 30 characters, and isn't all blank" {
  expect ["a", " a ", "é".repeat(30), "🚂".repeat(30)].all(name => Name.of(name) is not none)
  expect ["", "   ", "\u{a0}\t\u{3000}", "a".repeat(31)].all(name => Name.of(name) is none)
}

test "a file that's cut short, isn't a railway, or has a rail or a train out of place is refused" {
  game = engineers_game(15)
  for file in bad_files(game) { expect file.utf8().map(text => read(text) is none) != false }

  // It's the shared length and the unlaid one that are refused, and not that trains were moved.
  expect read(with_trains_at(game, [10, 15])) is not none
  expect read(with_trains_at(game, [game.railway.stock.laid(main_line) - 5])) is not none
}

test "a file that would stop or hang the page is refused" {
  var world = World(Game())
  click(edit world, :lift, 60, -6)
  text = write("Mine", world.game)
  expect read(text) is not none

  (start, end, middle) = each(
    (`"name":"`, `"`, " "),
    (`"side":`, `}`, "0"),
    (`"goal":`, `,`, "999"),
    (`"poses":[[`, `,`, `"NaN"`),
    (`"poses":[[19,0,0],[`, `,`, "21"),
    (`"next_id":`, `}`, "9223372036854775807"),
    (`"errand":{`, `}`, `"harvest":10`),
    (`"grain_sent":`, `,`, "-5"),
    (`"scars":"`, `"`, "AAAA"),
    (`"ticks_owed":`, `}`, "1e15"),
    (`"seconds":`, `,`, `"Infinity"`),
    (`"before":{"lines":`, `,"next_id"`, `[[6,{"id":6,"poses":[[19,0,0]],"goal":0}]]`),
  )
  expect read(spliced(text, start, end, middle)) is none
}

// The engineer once took half a minute over each turn at this.
test "a file with as many lines as the map has room for can be played, and a larger one is refused" {
  var world = opened(coil(4720))
  play_to(edit world, 4)
  expect world.game.railway.plan.lines.size < 4720 + 1
  expect read(coil(4730)) is none
}

test "two branches can't leave by the same turnout" {
  text = coil(1)
  (_, some(rest)) = text.cut_text(`[7,{"id":7,`) else panic("no branch")
  twin = `],[8,{"id":8,` + rest.cut_text(`],"next_id"`).0
  with_twin = text.replace(`]],"next_id":8`, twin + `],"next_id":9`)
  expect read(text) is not none and read(with_twin) is none
  expect json.try_decode<Save>(with_twin) is not none
}

test "eight railways of over six hours fit in half of the least that a browser stores" {
  set_time_limit(2m)
  game = engineers_game(400)
  expect game.railway.works.scars.size == 4000

  // That's five million bytes, of which a character may take two.
  expect 8 * write("Mine", game).size * 2 < 5_000_000 / 2
  expect reopened(game).game.railway == game.railway
}
