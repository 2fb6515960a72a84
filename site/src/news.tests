// A railway's news goes when it's left.
import test_tabs { BrowserTab, becomes_true, css, wait }
import ./game { Game }
import ./saves
import ./test_helpers/playing { click, play_to }
import ./test_helpers/visiting { choose, key_of, open_file, playing_tab }
import ./world { World }

// A test with a GPU takes minutes, and so sets its own limit. test_helpers/visiting.tests says
// more.
with test_tabs

const reached = "The railway has reached Larkspur."

// A line on empty prairie is about to reach Larkspur.
fn near_larkspur() -> Game {
  var world = World(Game.on_empty_prairie())
  click(edit world, :sketch, 50, -7)
  loop {
    var later = copy world
    play_to(edit later, world.game.seconds_played() + 1)
    if later.game.railway.towns_reached() > 0 { return world.game }
    world = later
  }
}

test "news of a town doesn't show over a new railway on empty prairie" {
  set_time_limit(40m)
  tab = playing_tab([near_larkspur()])
  expect becomes_true(3s, () => tab.is_visible(reached))
  choose(tab, "New on empty prairie")
  wait(250ms)
  expect tab.texts(css(".toast")) == []
}

// Gives three pieces of news, as many as show at once.
fn make_news(tab: BrowserTab) {
  tab.press("l")
  for _ in 0..9 { tab.press("down") }
  for _ in 0..3 { tab.press_in(css("canvas"), "enter") }
  wait(250ms)
  expect tab.count(css(".toast")) == 3
}

test "however a railway is left, all of its news goes, and the next one's shows" {
  set_time_limit(40m)
  tab = playing_tab([Game(), Game()])
  ways = ["Take it back", "Open Railway 2", "Copy Railway 1", "New from the opening", "Open a file"]
  for way in ways {
    make_news(tab)
    match way {
      "Take it back" => {
        tab.store(:local, key_of("1"), saves.write("Railway 1", Game.on_empty_prairie()))
        tab.click(way)
      }
      "Open a file" => {
        tab.click("Railways")
        open_file(tab, saves.write("Mine", Game()))
      }
      else => choose(tab, way)
    }

    expect tab.count(css("dialog")) == 0 and tab.count(css(".toast")) == 0
  }

  // Open on the railway that's in play doesn't leave it.
  make_news(tab)
  choose(tab, "Open Mine")
  expect tab.count(css("dialog")) == 0 and tab.count(css(".toast")) == 3
}
