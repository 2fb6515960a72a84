// The panels keep off each other on a short, sideways phone.
import test_tabs { BoundingBox, BrowserTab, css, wait }
import ./liveries { liveries }
import ./test_helpers/visiting { open_page }

// A test with a GPU takes minutes, and so sets its own limit. test_helpers/visiting.tests says
// more.
with test_tabs

fn expect_apart_and_inside(boxes: [BoundingBox], width: Int, height: Int) {
  for at, box in boxes {
    expect 0 <= box.x and box.x + box.width <= F64(width)
    expect 0 <= box.y and box.y + box.height <= F64(height)
    expect boxes[..at].filter(other => other.overlaps(box)) == []
  }
}

test "on a short sideways phone, the panels are apart and a tap turns on each switch" {
  (width, height) = each((800, 280), (740, 280), (640, 280), (800, 300))
  tab = open_page(window: (width, height), has_touch: true)
  expect_apart_and_inside(tab.bounding_boxes(css(".ledger, .board, .toolbar")), width, height)
  for livery in liveries {
    tab.tap("Call home {livery.name}")
    expect tab.is_checked("Call home {livery.name}")
  }
}

// Puts as much over the map as there can be: the longest notice, and three long toasts. The browser
// has to keep eight damaged railways.
fn crowd(tab: BrowserTab) {
  tab.press("s")
  for _ in 0..9 { tab.press("down") }
  for _ in 0..3 { tab.press_in(css("canvas"), "enter") }
  wait(500ms)
  expect tab.count(css(".toast")) == 3 and tab.is_visible("Download it")
}

test "in any sideways window from 640 × 280 up, no panel or control covers another" {
  set_time_limit(40m)
  (damaged, has_touch) = (List<Text>.filled(8, "["), each(true, false))
  tab = open_page(kept: damaged, window: (640, 480), has_touch: has_touch, has_gpu: true)
  crowd(tab)
  for width in [640, 667, 720, 721, 800, 932, 1280] {
    for height in [280, 320, 390, 500, 501, 600] {
      tab.resize(width, height)

      // In a taller window, a toast may lie over the hint or the notice for its few seconds.
      toasts = if height <= 500 { ", .toast" } else { "" }
      for tool in ["b", "s", "l"] {
        tab.press(tool)
        panels = tab.bounding_boxes(css(".panel, .hint, .unsaved{toasts}"))
        expect_apart_and_inside(panels, width, height)
      }

      controls = tab.bounding_boxes(css(".panel button, .panel input, .unsaved button"))
      expect_apart_and_inside(controls, width, height)
      expect controls.size == 25 and controls.all(it => it.width >= 20 and it.height >= 14)
      expect not tab.overflows_horizontally(css(".panel, .unsaved"))
    }
  }
}
