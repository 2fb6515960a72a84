// Helps a test to visit the page with railways already kept, and to see what it keeps and shows.
//
// A test whose tab has a GPU begins with `set_time_limit(40m)`. That GPU is run in software, and
// the game is played as JavaScript, so the test can take minutes where Stet allows 30 seconds. The
// limit is only there to end a hang, and leaves room for a slow, busy machine. No helper can set
// it, since Stet wants a literal in the test's own block.
import shading { vec2 }
import test_tabs { BrowserTab, css, open_blank_tab, role }
import extra/gestures
import ../camera { Camera }
import ../game { Game }
import ../saves { Name, Save }

pub const refused = "The browser won't store this railway, so it isn't saved."

pub fn key_of(id: Str) -> Text { "railways/save/{id}" }

// Few frames make a long wait quick.
pub const frames_per_second = 4

// Opens the page in a browser that already keeps these saves, of which the first was played last.
// A tab has the same window as `open_tab` gives, unless it's told otherwise. A GPU draws nothing
// until it's asked to.
pub fn open_page(
  kept: [Text] = [],
  window: (Int, Int)? = none,
  has_touch: Bool = false,
  has_gpu: Bool = false,
) -> BrowserTab {
  tab = open_blank_tab()
  if has_touch { tab.add_touch_screen() }
  if window is some((width, height)) { tab.resize(width, height) }
  if has_gpu {
    tab.add_gpu()
    tab.set_frame_rate(frames_per_second)
  }

  keep(tab, kept)
  tab.visit("/")
  if has_gpu { tab.set_gpu_drawing(false) }
  tab
}

pub fn keep(tab: BrowserTab, kept: [Text]) {
  for at, text in kept { tab.store(:local, key_of("{at + 1}"), text) }
}

// They're named "Railway 1" and so on.
pub fn saves_of(games: [Game]) -> List<Text> {
  List.filled_by(
    games.size,
    at => saves.write(Name.of("Railway {at + 1}") else panic("no name"), games[at]),
  )
}

// Only a tab that has a GPU moves the game on, so the first of these stands still.
pub fn tab_keeping(games: [Game]) -> BrowserTab { open_page(kept: saves_of(games)) }

pub fn playing_tab(games: [Game] = []) -> BrowserTab {
  open_page(kept: saves_of(games), window: (1024, 640), has_gpu: true)
}

pub fn all_saves(tab: BrowserTab) -> List<Text> {
  keys = tab.stored_keys(:local).filter(key => key.starts_with(key_of("")))
  keys.filter_map(key => tab.stored(:local, key))
}

pub fn kept_game(tab: BrowserTab, name: Str) -> Game {
  found = all_saves(tab).filter_map(text => saves.read(text)).first_where(save => save.name == name)
  (found else panic("{name} isn't kept")).game
}

// The same numbers as `playing.numbers` gives, as the ledger shows them.
pub fn shown_numbers(tab: BrowserTab) -> List<Int> {
  score = tab.texts(css(".score"))[0].words().list().filter_map(word => word.to_int())
  tab.texts(css(".counts b")).filter_map(count => count.to_int()) + [score[0], score[2]]
}

pub fn shown_spare(tab: BrowserTab) -> Int? { tab.texts(css(".spare"))[0].cut(' ').0.to_int() }

pub fn last_download(tab: BrowserTab) -> Save {
  saves.read((tab.downloads().last() else panic("no download")).text()) else panic("it's refused")
}

// Adds a siding at the middle of the map, which takes nine rails.
pub fn give_an_order(tab: BrowserTab) {
  tab.press("s")
  tab.press_in(css("canvas"), "enter")
}

// Zooms out and clicks a point of the map, in a tab with no GPU whose railway has just been opened.
pub fn click_at(tab: BrowserTab, x: F32, y: F32) {
  var camera = Camera()
  for _ in 0..4 {
    tab.press_in(css("canvas"), "-")
    camera.follow(
      gestures.key(KeyEvent { key: "-", target_is_self: true }, 1280, 800) else panic("no motion")
    )
  }

  pixel = camera.pixel_of(vec2(x, y)).to_f64()
  tab.point_at(css("canvas"), pixel.x, pixel.y)
  tab.pointer_down()
  tab.pointer_up()
}

// The names in the list, which has to be open.
pub fn listed(tab: BrowserTab) -> List<Text> { tab.texts(css(".railways h3")) }

// Opens the list, and presses one of its buttons.
pub fn choose(tab: BrowserTab, button: Str) {
  tab.click(role(:button, "Railways"))
  tab.click(button)
}

// The list has to be open.
pub fn open_file(tab: BrowserTab, contents: [u8]) {
  tab.add_file("chosen.json", "application/json", contents)
  tab.type(css("input[type=file]"), "chosen.json")
}
