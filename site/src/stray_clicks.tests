// The second half of a double click doesn't act on what the first uncovered.
import shading { Vec2, vec2 }
import test_tabs { BoundingBox, BrowserTab, css, open_blank_tab, open_tab, wait }
import ./game { Game }
import ./saves
import ./test_helpers/looking { Viewer }
import ./test_helpers/playing { click }
import ./test_helpers/visiting {
  choose, keep, kept_game, key_of, open_file, playing_tab, saves_of, shown_spare,
}
import ./world { World }

// A test that has a GPU, or that loads the page again and again, is slow and so sets its own limit.
// test_helpers/visiting.tests says more.
with test_tabs

// The selector of the dialog that's on top, or of the whole page if there's none.
fn top_layer(tab: BrowserTab) -> Text {
  dialogs: List<Text> = ["dialog.confirm", "dialog[aria-label=Rename]", "dialog"]
  dialogs.first_where(it => tab.count(css(it)) > 0) else "html"
}

// Presses whatever is at this pixel of the window, with a finger or the mouse.
fn press_at(tab: BrowserTab, pixel: Vec2, is_touch: Bool = false) {
  layer = css(top_layer(tab))
  box = tab.bounding_box(layer)
  (x, y) = (F64(pixel.x) - box.x, F64(pixel.y) - box.y)
  if is_touch {
    tab.finger_down(layer, x, y)
    tab.finger_up()
  } else {
    tab.point_at(layer, x, y)
    tab.pointer_down()
    tab.pointer_up()
  }
}

fn middle(box: BoundingBox) -> Vec2 {
  vec2(F32(box.x + box.width / 2), F32(box.y + box.height / 2))
}

fn press_twice(tab: BrowserTab, box: BoundingBox, is_touch: Bool = false) {
  press_at(tab, middle(box), is_touch: is_touch)
  wait(120ms)
  press_at(tab, middle(box), is_touch: is_touch)
}

test "a double click or tap on Open gives no order, so a lift can still be taken back" {
  set_time_limit(40m)
  var lifted = World(Game())
  click(edit lifted, :lift, 48, -4)
  lifted.advance(1)
  lifted.game.pace = :paused
  (width, is_touch) = each((1280, false), (390, true))
  var viewer = Viewer { tab: playing_tab([Game.on_empty_prairie(), lifted.game]), twin: lifted }
  viewer.resize(width, 800)
  tab = viewer.tab
  tab.click("Railways")
  press_twice(tab, tab.bounding_box("Open Railway 2"), is_touch: is_touch)
  expect shown_spare(tab) == 261 and kept_game(tab, "Railway 2").last_lift == lifted.game.last_lift

  viewer.settle()
  tab.click("Lift track")
  press_at(tab, viewer.twin.camera.pixel_of(vec2(48, -4)), is_touch: is_touch)
  expect shown_spare(tab) == 234
}

test "a double click on Help's Close, either New or Copy leaves the plan and the engineer alone" {
  tab = open_tab("/")
  tab.click("Pause")
  for (opener, button, spare, has_engineer) in [
    ("Help", "Close", 234, true),
    ("Railways", "New on empty prairie", 300, false),
    ("Railways", "New from the opening", 234, true),
    ("Railways", "Copy Railway 1", 234, true),
  ] {
    tab.click(opener)
    press_twice(tab, tab.bounding_box(button))
    expect shown_spare(tab) == spare and tab.is_checked("Engineer") == has_engineer
    expect tab.count(css("dialog")) == 0
  }
}

type Screen = map | toast | help | railways | rename | delete | stopped | leave

// Reloads the page with two railways as they open, and goes to a screen.
fn show(tab: BrowserTab, screen: Screen) {
  for key in tab.stored_keys(:local) { tab.store(:local, key, none, is_heard: false) }
  keep(tab, saves_of([Game(), Game()]))
  tab.visit("/")
  if screen is :toast | :railways | :rename | :delete { tab.click("Railways") }
  match screen {
    :map | :railways => {}
    :help => tab.click("Help")
    :rename => tab.click("Rename Railway 2")
    :delete => tab.click("Delete Railway 2")
    :toast => {
      open_file(tab, "[")
      tab.press("escape")
    }
    :stopped => tab.store(:local, key_of("1"), saves.write("Theirs", Game()))
    :leave => {
      tab.set_storage_full(true)
      choose(tab, "Open Railway 2")
      tab.set_storage_full(false)
    }
  }

  wait(1s)
}

test "no double click or tap on any button gives an order" {
  set_time_limit(40m)
  (screen, is_touch) = (each(Screen.all), each(false, true))
  tab = open_blank_tab()
  tab.resize(1280, 1000)
  show(tab, screen)
  within: Text = if screen == :toast { ".toasts" } else { top_layer(tab) }
  for button in tab.bounding_boxes(css("{within} button")) {
    press_twice(tab, button, is_touch: is_touch)
    expect shown_spare(tab) is some(234 | 300)
    if screen != :map or tab.count(css("dialog")) > 0 { show(tab, screen) }
  }
}

test "a click is ignored just if it's within half a second and 30 pixels of one that closed a dialog" {
  set_time_limit(40m)
  is_touch = each(false, true)
  tab = open_blank_tab()
  for (delay, offset, is_ignored) in [
    (0ms, vec2(0, 0), true),
    (480ms, vec2(-20, 21), true),
    (520ms, vec2(0, 0), false),
    (120ms, vec2(-22, 22), false),
  ] {
    show(tab, :help)

    // A click outside a dialog closes it too.
    press_at(tab, vec2(1100, 600), is_touch: is_touch)
    wait(delay)
    press_at(tab, vec2(1100, 600) + offset, is_touch: is_touch)
    expect tab.count(css("dialog")) == 0 and (shown_spare(tab) == 234) == is_ignored
  }
}

test "a double click that closes a dialog doesn't work the control or the dialog under it" {
  tab = open_blank_tab()
  is_touch = each(false, true)
  show(tab, :map)
  switch = tab.bounding_box("Call home Oriole")
  tab.click("Help")
  press_twice(tab, switch, is_touch: is_touch)
  expect tab.count(css("dialog")) == 0 and not tab.is_checked("Call home Oriole")

  // The keyboard's click doesn't have to wait.
  tab.press_in("Call home Oriole", "space")
  expect tab.is_checked("Call home Oriole")

  show(tab, :rename)
  press_twice(tab, switch, is_touch: is_touch)
  expect tab.count(css("dialog")) == 1
}

test "a drag straight after a dialog has closed, or a click beside a button, works as ever" {
  tab = open_blank_tab()
  show(tab, :help)
  press_at(tab, vec2(1100, 600))
  tab.pointer_down()
  tab.point_at(css("canvas"), 1000, 600)
  tab.pointer_up()
  expect tab.attribute("Show the whole railway", "aria-pressed") == "false"

  last_row = middle(tab.bounding_box(css(".board button", showing: "Oriole")))
  press_at(tab, last_row)
  press_at(tab, last_row + vec2(0, 25))
  expect tab.count(css(".board [aria-pressed=true]")) == 1 and shown_spare(tab) != 234
}
