// The second half of a double click doesn't act on what the first uncovered.
import shading { Vec2, vec2 }
import test_tabs { BoundingBox, BrowserTab, css, open_tab, wait }
import ./game { Game }
import ./looking { Viewer }
import ./playing { click }
import ./visiting { kept_game, playing_tab, shown_spare }

with test_tabs

// The selector of the dialog that's on top, or of the whole page if there's none.
fn top_layer(tab: BrowserTab) -> Text {
  dialogs: List<Text> = ["dialog.confirm", "dialog[aria-label=Rename]", "dialog"]
  dialogs.first_where(it => tab.count(css(it)) > 0) else "html"
}

// Presses whatever is at this pixel of the window, with a finger or the mouse.
fn press_at(tab: BrowserTab, pixel: Vec2, is_touch: Bool = false) {
  layer = css(top_layer(tab))
  box = tab.bounding_box(layer)
  (x, y) = (F64(pixel.x) - box.x, F64(pixel.y) - box.y)
  if is_touch {
    tab.finger_down(layer, x, y)
    tab.finger_up()
  } else {
    tab.point_at(layer, x, y)
    tab.pointer_down()
    tab.pointer_up()
  }
}

fn middle(box: BoundingBox) -> Vec2 {
  vec2(F32(box.x + box.width / 2), F32(box.y + box.height / 2))
}

fn press_twice(tab: BrowserTab, box: BoundingBox, is_touch: Bool = false) {
  press_at(tab, middle(box), is_touch: is_touch)
  wait(120ms)
  press_at(tab, middle(box), is_touch: is_touch)
}

test "a double click or tap on Open gives no order, so a lift can still be taken back" {
  set_time_limit(40m)
  var lifted = Game()
  click(edit lifted, :lift, 48, -4)
  lifted.advance(1)
  lifted.pace = :paused
  (width, is_touch) = each((1280, false), (390, true))
  var viewer = Viewer { tab: playing_tab([Game.on_empty_prairie(), lifted]), twin: lifted }
  viewer.resize(width, 800)
  tab = viewer.tab
  tab.click("Railways")
  press_twice(tab, tab.bounding_box("Open Railway 2"), is_touch: is_touch)
  expect shown_spare(tab) == 261 and kept_game(tab, "Railway 2").last_lift == lifted.last_lift

  viewer.settle()
  tab.click("Lift track")
  press_at(tab, viewer.twin.camera.pixel_of(vec2(48, -4)), is_touch: is_touch)
  expect shown_spare(tab) == 234
}

test "a double click on Help's Close, either New or Copy leaves the plan and the engineer alone" {
  tab = open_tab("/")
  tab.click("Pause")
  for (opener, button, spare, has_engineer) in [
    ("Help", "Close", 234, true),
    ("Railways", "New on empty prairie", 300, false),
    ("Railways", "New from the opening", 234, true),
    ("Railways", "Copy Railway 1", 234, true),
  ] {
    tab.click(opener)
    press_twice(tab, tab.bounding_box(button))
    expect shown_spare(tab) == spare and tab.is_checked("Engineer") == has_engineer
    expect tab.count(css("dialog")) == 0
  }
}
