import test_tabs { BrowserTab, css, open_tab, wait }
import ../game { Game }
import ../rules/railway { Stage }
import ../test_helpers/playing { cardinal, cardinal_alone, click, two_forks_lifted }
import ../test_helpers/visiting {
  choose, click_at, kept_game, open_page, playing_tab, shown_numbers, shown_spare, tab_keeping,
}
import ../world { World }

fn shown(tab: BrowserTab) -> List<Text> { tab.texts(css(".board span")) }

fn switches(tab: BrowserTab) -> List<Bool> {
  liveries.map(livery => tab.is_checked("Call home {livery.name}"))
}

// What the board says of a train from now until it rests, with the seconds of a wait left out.
fn story(take railway: Railway, id: TrainId) -> List<Text> {
  var told = List<Text>()
  loop {
    report = reports(railway)[id]
    doing: Text = if report.is_waiting { "Waiting" } else { report.doing }
    if told.last() != doing { told.push(doing) }
    if railway.trains[id].stage == :resting { return told }
    railway.tick()
  }
}

// What the board says of Cardinal from now until the railway has run for this many seconds.
fn watch_cardinal(edit game: Game, seconds: Int) -> List<Text> {
  var told = List<Text>()
  while game.seconds_played() < seconds {
    game.advance(1 / 60.0)
    doing = reports(game.railway)[cardinal].doing
    if told.last() != doing { told.push(doing) }
  }

  told
}

test "the board follows one train as it builds a line, fetches grain and lifts rails" {
  var world = World(cardinal_alone(0))
  told = watch_cardinal(edit world.game, 400)
  for trip, rails in [12, 12, 8] {
    expect told[trip * 5..trip * 5 + 5].join(", ")
      == "Loading rails, Out with {rails} rails, At the end of track, Going home empty, In the yard"
  }

  expect told[15..19] == ["Out to Larkspur", "Loading grain", "Home with grain", "Unloading"]
  expect world.game.railway.grain_shipped == 18

  click(edit world, :lift, 45, -5.5)
  expect world.game.railway.spare_rails() == 273
  expect watch_cardinal(edit world.game, 430)
    == ["Out for old rails", "Taking up rails", "Home with 5 rails", "Unloading", "In the yard"]
  expect world.game.railway.stock.heap == 273
}

test "a train is called home, then unloading if it has a load, and then kept in the yard" {
  (seconds, told) = each(
    (0.5, "Kept in the yard"),
    (3.0, "Unloading, Kept in the yard"),
    (4.0, "Called home, Unloading, Kept in the yard"),
    (7.5, "Called home, Unloading, Kept in the yard"),
    (12.0, "Called home, Kept in the yard"),
    (65.5, "Called home, Unloading, Kept in the yard"),
  )
  var game = cardinal_alone(seconds)
  game.set_called_home(cardinal, true)
  expect story(game.railway, cardinal).join(", ") == told
}

test "a train that's let go on its way home is shown like any other" {
  var game = cardinal_alone(7.5)
  game.set_called_home(cardinal, true)
  game.set_called_home(cardinal, false)
  expect story(game.railway, cardinal) == ["Home with 10 rails", "Unloading", "In the yard"]
}

test "a call ends a train's wait to go out, and not its wait to come home" {
  var game = Game()
  stage = each(Stage.outbound, Stage.homeward)
  while not game.railway.trains.any(it => it.stage == stage and it.waited / 60 == 7) {
    game.advance(0.25)
  }

  id = game.railway.trains.find_where(it => it.stage == stage and it.waited / 60 == 7)
    else panic("none is waiting")
  game.set_called_home(id, true)
  expect (reports(game.railway)[id].doing == "Waiting 7 s") == (stage == :homeward)
}

test "each switch starts off, calls its own train, and is saved at once" with test_tabs {
  tab = open_tab("/")
  expect switches(tab) == List.filled(6, false)
  tab.click("Pause")
  for name in ["Bluebird", "Goldfinch", "Oriole"] { tab.click("Call home {name}") }
  for _ in 0..2 {
    called = [false, true, true, false, false, true]
    expect kept_game(tab, "Railway 1").railway.trains.map(it => it.is_called_home) == called
    expect switches(tab) == called and tab.is_checked("Engineer")
    expect shown(tab) == [
      "In the yard", "Called home", "Unloading", "In the yard", "In the yard", "Kept in the yard",
    ]
    tab.reload()
  }

  tab.click("Call home Oriole")
  expect shown(tab)[5] == "In the yard"
  expect not kept_game(tab, "Railway 1").railway.trains[5].is_called_home
}

// A test with a GPU takes minutes, and so sets its own limit. test_helpers/visiting.tests says
// more.
test "trains that only move don't have the railway saved at every frame" with test_tabs {
  set_time_limit(40m)
  tab = playing_tab([Game()])
  tab.click("Call home Bluebird")
  saved_at = kept_game(tab, "Railway 1").seconds
  wait(3s)
  expect kept_game(tab, "Railway 1").seconds == saved_at
  wait(2s)
  expect kept_game(tab, "Railway 1").seconds > saved_at
}

test "another railway has its own switches" with test_tabs {
  tab = tab_keeping([Game(), cardinal_alone(0)])
  tab.click("Call home Cardinal")
  choose(tab, "Open Railway 2")
  expect switches(tab) == [false, true, true, true, true, true]
  choose(tab, "Open Railway 1")
  expect switches(tab) == [true, false, false, false, false, false]
}

test "on the page, six kept trains build nothing until one is let go" with test_tabs {
  set_time_limit(40m)
  var world = World(Game.on_empty_prairie())
  world.game.pace = :paused
  click(edit world, :sketch, 50, -7)
  tab = playing_tab([world.game])
  for livery in liveries { tab.click("Call home {livery.name}") }
  tab.click("Eight times as fast")
  wait(15s)
  expect shown(tab).all(it => it == "Kept in the yard") and shown_spare(tab) == 268
  expect shown_numbers(tab) == [300, 0, 0, 0, 0]

  tab.click("Call home Teal")
  wait(7500ms)
  expect shown_numbers(tab)[2..4] == [32, 1]
  expect shown(tab).map(it => it == "Kept in the yard") == [true, true, true, false, true, true]
}

test "on the page, a lift can still be taken back after a switch is thrown" with test_tabs {
  tab = tab_keeping([two_forks_lifted().game])
  id = shown(tab).find("In the yard") else panic("none is resting")
  tab.click("Call home {liveries[id].name}")
  tab.click("Lift track")
  click_at(tab, 96, -6)
  expect shown_spare(tab) == 211 and shown(tab)[id] == "Kept in the yard"
}

test "on a phone held either way, a switch works by a tap and by the keyboard" with test_tabs {
  (width, height) = each((390, 800), (800, 390), (360, 640))
  tab = open_page(window: (width, height), has_touch: true)
  tab.tap("Call home Oriole")
  expect switches(tab) == [false, false, false, false, false, true]
  expect tab.attribute("Show the whole railway", "aria-pressed") == "true"

  (board, switch) = (tab.bounding_box(css(".board")), tab.bounding_box("Call home Oriole"))
  expect switch.width > 24 and switch.overlaps(board) and board.x + board.width <= F64(width)
  expect tab.bounding_boxes(css(".ledger, .toolbar")).all(panel => not panel.overlaps(board))

  // Each train has its name and then its switch.
  tab.focus(css("canvas"))
  for _ in 0..12 { tab.press("tab") }
  expect tab.is_focused("Call home Oriole")
  tab.press("space")
  expect switches(tab) == List.filled(6, false)

  tab.tap(css(".board button", showing: "Oriole"))
  expect tab.attribute(css(".board button", showing: "Oriole"), "aria-pressed") == "true"
  expect switches(tab) == List.filled(6, false)
}
