// What fits in the window, and how large the block is.
import test_tabs { BoundingBox, BrowserTab, css, wait }
import ./gestures { camera_of, hold_button, open_page, whisper }
import ./rules/block { Balcony, bay_width, floor_height }

with test_tabs

fn is_within(box: BoundingBox, frame: BoundingBox) -> Bool {
  frame.x <= box.x
    and box.x + box.width <= frame.x + frame.width
    and frame.y <= box.y
    and box.y + box.height <= frame.y + frame.height
}

fn shows_portrait(tab: BrowserTab, selector: Str) -> Bool {
  is_within(tab.bounding_box(css(selector)), tab.bounding_box(css(".lineage")))
}

const newest_portrait = ".family:first-of-type li:last-child"

fn expect_fits(tab: BrowserTab, width: Int, height: Int) {
  scale = camera_of(tab).scale()
  expect scale * bay_width >= 32.0 and scale * floor_height >= 24.0

  screen = BoundingBox { x: 0.0, y: 0.0, width: F64(width), height: F64(height) }
  parts = tab.bounding_boxes(css("h1, canvas, .lineage, .narration, .controls button"))
  expect parts.size == 10 and not tab.overflows_horizontally(css("html"))
  for i, part in parts {
    expect is_within(part, screen) and not parts[..i].any(other => other.overlaps(part))
  }
}

test "on a short phone a balcony is large enough for a finger, and keeps still as a rumor runs" {
  set_time_limit(120s)
  (width, height) = each((320, 500), (375, 550))
  tab = open_page()
  tab.resize(width, height)
  expect_fits(tab, width, height)
  canvas = tab.bounding_box(css("canvas"))
  whisper(tab, Balcony { bay: 3, floor: 2 })
  tab.pointer_down()
  for _ in 0..18 {
    expect_fits(tab, width, height)
    expect tab.bounding_box(css("canvas")) == canvas and shows_portrait(tab, newest_portrait)
    wait(1s)
  }

  expect tab.texts(css("h2")) == ["The rumor from 2D"]
  expect tab.attribute(hold_button, "aria-disabled") == "true"
}
