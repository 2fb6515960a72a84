// The panels keep off each other on a short, sideways phone.
import test_tabs { BoundingBox, BrowserTab, css, open_blank_tab, wait }
import ./liveries { liveries }
import ./test_helpers/visiting { key_of }

with test_tabs

fn expect_apart_and_inside(boxes: [BoundingBox], width: Int, height: Int) {
  for at, box in boxes {
    expect 0 <= box.x and box.x + box.width <= F64(width)
    expect 0 <= box.y and box.y + box.height <= F64(height)
    expect boxes[..at].filter(other => other.overlaps(box)) == []
  }
}

test "on a short sideways phone, the panels are apart and a tap turns on each switch" {
  tab = open_blank_tab()
  tab.add_touch_screen()
  (width, height) = each((800, 280), (740, 280), (640, 280), (800, 300))
  tab.resize(width, height)
  tab.visit("/")
  expect_apart_and_inside(tab.bounding_boxes(css(".ledger, .board, .toolbar")), width, height)
  for livery in liveries {
    tab.tap("Call home {livery.name}")
    expect tab.is_checked("Call home {livery.name}")
  }
}

// A page with as much over its map as it can have: the longest notice, and three long toasts.
fn crowded_tab(has_touch: Bool) -> BrowserTab {
  tab = open_blank_tab()
  tab.add_gpu()
  if has_touch { tab.add_touch_screen() }
  tab.set_frame_rate(4)
  tab.resize(640, 480)
  for id in 1..=8 { tab.store(:local, key_of("{id}"), "[") }
  tab.visit("/")
  tab.set_gpu_drawing(false)
  tab.press("s")
  for _ in 0..9 { tab.press("down") }
  for _ in 0..3 { tab.press_in(css("canvas"), "enter") }
  wait(500ms)
  expect tab.count(css(".toast")) == 3 and tab.is_visible("Download it")
  tab
}

test "in any sideways window from 640 × 280 up, no panel or control covers another" {
  set_time_limit(40m)
  tab = crowded_tab(each(true, false))
  for width in [640, 667, 720, 721, 800, 932, 1280] {
    for height in [280, 320, 390, 500, 501, 600] {
      tab.resize(width, height)

      // In a taller window, a toast may lie over the hint or the notice for its few seconds.
      toasts = if height <= 500 { ", .toast" } else { "" }
      for tool in ["b", "s", "l"] {
        tab.press(tool)
        panels = tab.bounding_boxes(css(".panel, .hint, .unsaved{toasts}"))
        expect_apart_and_inside(panels, width, height)
      }

      controls = tab.bounding_boxes(css(".panel button, .panel input, .unsaved button"))
      expect_apart_and_inside(controls, width, height)
      expect controls.size == 25 and controls.all(it => it.width >= 20 and it.height >= 14)
      expect not tab.overflows_horizontally(css(".panel, .unsaved"))
    }
  }
}
