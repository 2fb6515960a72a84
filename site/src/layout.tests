// The panels keep off each other on a short, sideways phone.
import test_tabs { BoundingBox, css, open_blank_tab }
import ./liveries { liveries }

with test_tabs

fn expect_apart_and_inside(boxes: [BoundingBox], width: Int, height: Int) {
  for at, box in boxes {
    expect 0 <= box.x and box.x + box.width <= F64(width)
    expect 0 <= box.y and box.y + box.height <= F64(height)
    expect boxes[..at].filter(other => other.overlaps(box)) == []
  }
}

test "on a short sideways phone, the panels are apart and a tap turns on each switch" {
  tab = open_blank_tab()
  tab.add_touch_screen()
  (width, height) = each((800, 280), (740, 280), (640, 280), (800, 300))
  tab.resize(width, height)
  tab.visit("/")
  expect_apart_and_inside(tab.bounding_boxes(css(".ledger, .board, .toolbar")), width, height)
  for livery in liveries {
    tab.tap("Call home {livery.name}")
    expect tab.is_checked("Call home {livery.name}")
  }
}
