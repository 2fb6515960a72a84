// A railway's news goes when it's left.
import test_tabs { becomes_true, css, wait }
import ./game { Game }
import ./playing { click, play_to }
import ./visiting { choose, playing_tab }

with test_tabs

const reached = "The railway has reached Larkspur."

// A line on empty prairie is about to reach Larkspur.
fn near_larkspur() -> Game {
  var game = Game.on_empty_prairie()
  click(edit game, :sketch, 50, -7)
  loop {
    var later = copy game
    play_to(edit later, game.seconds_played() + 1)
    if later.railway.towns_reached() > 0 { return game }
    game = later
  }
}

test "news of a town doesn't show over a new railway on empty prairie" {
  set_time_limit(40m)
  tab = playing_tab([near_larkspur()])
  expect becomes_true(3s, () => tab.is_visible(reached))
  choose(tab, "New on empty prairie")
  wait(250ms)
  expect tab.texts(css(".toast")) == []
}
