// The page keeps its railways.
import shading { vec2 }
import test_tabs { TestColor, css, open_tab, wait }
import ./camera { Camera }
import ./game { Game }
import ./saves
import ./test_helpers/looking { is_grass }
import ./test_helpers/playing { click, engineers_game, numbers, play_to, two_forks_lifted }
import ./test_helpers/visiting {
  all_saves, choose, click_at, give_an_order, kept_game, key_of, last_download, playing_tab,
  refused, shown_numbers, shown_spare, tab_keeping,
}
import ./world { World }

// A test with a GPU takes minutes, and so sets its own limit. test_helpers/visiting.tests says
// more.
with test_tabs

test "an order, a pause and the engineer's switch are each saved at once, and outlast a reload" {
  tab = open_tab("/")
  expect kept_game(tab, "Railway 1").railway == Game().railway
  give_an_order(tab)
  expect kept_game(tab, "Railway 1").railway.spare_rails() == 225
  tab.click("Pause")
  expect kept_game(tab, "Railway 1").pace == :paused
  tab.click("Engineer")
  expect kept_game(tab, "Railway 1").has_engineer

  tab.reload()
  expect shown_spare(tab) == 225 and all_saves(tab).size == 1
  expect tab.attribute("Pause", "aria-pressed") == "true" and tab.is_checked("Engineer")
}

test "a railway is saved within five seconds of watching, and when it's hidden or left" {
  set_time_limit(40m)
  tab = playing_tab()
  for seconds in 1..=12 {
    wait(1s)
    expect kept_game(tab, "Railway 1").seconds > F64(seconds - 5)
  }

  wait(1s)
  tab.hide()
  hidden_at = kept_game(tab, "Railway 1").seconds
  expect 12.5 <= hidden_at <= 13
  wait(1h)
  tab.show()
  wait(2s)
  tab.reload()
  expect 1.5 <= kept_game(tab, "Railway 1").seconds - hidden_at <= 2.25
}

test "paused at 15 minutes and opened an hour later, a railway is as it was, and plays on the same" {
  set_time_limit(40m)
  tab = playing_tab([engineers_game(14)])
  wait(60s)
  tab.click("Pause")
  (before, reports) = (kept_game(tab, "Railway 1"), tab.texts(css(".board span")))
  expect shown_numbers(tab) == [19, 27, 254, 7, 60] and before.railway.works.scars.size == 75

  tab.close()
  wait(1h)
  again = playing_tab()
  expect shown_numbers(again) == [19, 27, 254, 7, 60] and again.texts(css(".board span")) == reports
  expect again.attribute("Pause", "aria-pressed") == "true"
  after = kept_game(again, "Railway 1")
  expect after.railway == before.railway and after.seconds == before.seconds
  wait(1s)
  expect again.count(css(".toast")) == 0

  again.click("Eight times as fast")
  wait(90s)
  again.click("Pause")
  expect shown_numbers(again) == [41, 29, 230, 9, 96]
  expect kept_game(again, "Railway 1").railway == engineers_game(27).railway
}

test "after a reload, a click still takes back a lift" {
  tab = tab_keeping([two_forks_lifted().game])
  tab.reload()
  expect shown_numbers(tab)[..3] == [261, 0, 39] and not tab.is_checked("Engineer")
  tab.click("Lift track")
  click_at(tab, 96, -6)
  expect shown_spare(tab) == 211
}

test "a railway that's opened from the list is drawn with its own scars" {
  set_time_limit(40m)
  var scarred = World(Game.on_empty_prairie())
  click(edit scarred, :sketch, 50, 0)
  play_to(edit scarred, 120)
  click(edit scarred, :lift, 20, 0)
  play_to(edit scarred, 300)
  tab = playing_tab([Game.on_empty_prairie(), scarred.game])
  var camera = Camera()
  camera.resize(vec2(1024, 640), [])
  pixel = camera.pixel_of(scarred.game.railway.works.scars[10].to.at).to_f64()
  var colors = List<TestColor>()
  for name in ["Railway 2", "Railway 1"] {
    choose(tab, "Open {name}")

    // A key that moves the map and one that moves it back keep the camera from drifting.
    for key in ["left", "right"] { tab.press(key) }
    tab.set_gpu_drawing(true)
    wait(500ms)
    colors.push(tab.color_at(css("canvas"), pixel.x, pixel.y))
    tab.set_gpu_drawing(false)
  }

  expect is_grass(colors[1]) and colors[0].b > colors[1].b + 40
}

test "a damaged railway is passed over for the next, and is never overwritten" {
  tab = tab_keeping([engineers_game(1), engineers_game(2)])
  whole = tab.stored(:local, key_of("1")) else panic("no save")
  tab.store(:local, key_of("1"), whole[..whole.size / 2], is_heard: each(true, false))
  for _ in 0..2 {
    tab.reload()
    expect shown_numbers(tab) == numbers(engineers_game(2))
    wait(1m)
    expect tab.stored(:local, key_of("1")) == whole[..whole.size / 2]
  }
}

const taken = "This railway has been opened in another tab, so play has stopped here."

test "a railway belongs to the tab that opened it last, and the other can take it back" {
  first = open_tab("/")
  second = open_tab("/")
  expect first.is_visible(taken) and not second.is_visible(taken)
  click_at(second, 96, -6)
  planned = kept_game(second, "Railway 1").railway.plan
  expect not planned.joints_near(vec2(96, -6), 3).is_empty() and shown_spare(first) == 234

  first.hide()
  first.show()
  first.press("escape")
  first.press("p")
  wait(10s)
  expect first.is_visible(taken) and kept_game(first, "Railway 1").railway.plan == planned

  first.click("Take it back")
  expect shown_spare(first) == 300 - planned.rails_wanted()
  expect second.is_visible(taken) and not first.is_visible(taken)
}

test "a tab that slept through another's save finds out before it saves, and as it's left" {
  tab = tab_keeping([Game()])
  newer = saves.write("Railway 1", engineers_game(1))
  tab.store(:local, key_of("1"), newer, is_heard: false)
  if each(true, false) {
    give_an_order(tab)
    expect tab.is_visible(taken) and tab.stored(:local, key_of("1")) == newer
    tab.click("Download it as it was here")
    expect last_download(tab).game.railway.spare_rails() == 225
  }

  tab.reload()
  expect tab.stored(:local, key_of("1")) == newer
}

test "play stands still in a tab that has lost its railway" {
  set_time_limit(40m)
  tab = playing_tab([Game()])
  tab.store(:local, key_of("1"), none)
  wait(20s)
  expect tab.is_visible("This railway has been deleted, so play has stopped.")
  expect shown_numbers(tab) == numbers(Game()) and all_saves(tab) == []
}

test "while the browser won't store a save, play goes on under a notice, and nothing is lost" {
  set_time_limit(40m)
  tab = playing_tab([engineers_game(5)])
  tab.click("Eight times as fast")
  earlier = all_saves(tab)
  tab.set_storage_full(true)
  wait(5s)
  expect tab.is_visible(refused)

  wait(32500ms)
  tab.click("Download it")
  expect numbers(last_download(tab).game) == [21, 0, 279, 6, 24] and all_saves(tab) == earlier

  tab.click("Pause")
  tab.set_storage_full(false)
  wait(5s)
  expect not tab.is_visible(refused)
  tab.reload()
  expect kept_game(tab, "Railway 1").railway == engineers_game(10).railway
  expect shown_numbers(tab) == [21, 0, 279, 6, 24]
}
