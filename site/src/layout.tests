// What fits in the window, and how large the block is.
import test_tabs { BoundingBox, BrowserTab, css, wait }
import ./gestures { camera_of, hold_button, open_page, put_up, tap, whisper }
import ./paint/camera { Camera }
import ./rules/block { Balcony, bay_width, floor_height }
import ./rules/helpers { five_doodles, opened }
import ./rules/picture { Picture }

with test_tabs

fn is_within(box: BoundingBox, frame: BoundingBox) -> Bool {
  frame.x <= box.x
    and box.x + box.width <= frame.x + frame.width
    and frame.y <= box.y
    and box.y + box.height <= frame.y + frame.height
}

fn is_in_sight(tab: BrowserTab, selector: Str) -> Bool {
  is_within(tab.bounding_box(css(selector)), tab.bounding_box(css(".lineage")))
}

const newest_portrait = ".family:first-of-type li:last-child"

fn expect_fits(tab: BrowserTab, width: Int, height: Int) {
  scale = camera_of(tab).scale()
  expect scale * bay_width >= 32.0 and scale * floor_height >= 24.0

  screen = BoundingBox { x: 0.0, y: 0.0, width: F64(width), height: F64(height) }
  parts = tab.bounding_boxes(css("h1, canvas, .lineage, .narration, .controls button"))
  expect parts.size == 10 and not tab.overflows_horizontally(css("html"))
  for i, part in parts {
    expect is_within(part, screen) and not parts[..i].any(other => other.overlaps(part))
  }
}

test "on a short phone a balcony is large enough for a finger, and keeps still as a rumor runs" {
  set_time_limit(120s)
  (width, height) = each((320, 500), (375, 550))
  tab = open_page()
  tab.resize(width, height)
  expect_fits(tab, width, height)
  canvas = tab.bounding_box(css("canvas"))
  whisper(tab, "2D")
  tab.pointer_down()
  for _ in 0..18 {
    expect_fits(tab, width, height)
    expect tab.bounding_box(css("canvas")) == canvas and is_in_sight(tab, newest_portrait)
    wait(1s)
  }

  expect tab.texts(css("h2")) == ["The rumor from 2D"]
  expect tab.attribute(hold_button, "aria-disabled") == "true"
}

// These have the smallest phone, squares, and both sides of each height at which the styles change.
const widths = [320, 360, 414, 500, 521, 660, 820]
const heights = [500, 520, 521, 600, 660, 661, 740, 1180]

test "any upright window has a large block that stays put, the buttons and the newest portrait" {
  set_time_limit(300s)
  (width, tab) = (each(widths), open_page())
  var canvases = Map<Int, BoundingBox>()
  for picture in [Picture(), opened(five_doodles)] {
    put_up(tab, picture)
    for height in heights.filter(it => it >= width).reversed() {
      tab.resize(width, height)
      expect_fits(tab, width, height)
      canvas = tab.bounding_box(css("canvas"))
      expect canvases.get_or_insert(height, canvas) == canvas
      expect picture.rumors.is_empty() or is_in_sight(tab, newest_portrait)
    }
  }
}

test "every portrait can be scrolled to, and the next new one still shows" {
  set_time_limit(120s)
  (width, height) = each((320, 500), (375, 550), (320, 740))
  (tab, list) = (open_page(), css(".lineage"))
  tab.resize(width, height)
  put_up(tab, opened(five_doodles))
  frame = tab.bounding_box(list)
  var seen = Set<Int>()
  tab.scroll_by(list, -5000.0, -5000.0)
  for _ in 0..25 {
    for i, box in tab.bounding_boxes(css(".family li")) {
      if is_within(box, frame) { seen.add(i) }
    }

    tab.scroll_by(list, 200.0, 70.0)
  }

  expect seen.size == 59 and not is_in_sight(tab, newest_portrait)
  tab.click("Doodle")
  expect is_in_sight(tab, newest_portrait)
}

test "an invitation leaves the portraits where they were scrolled to" {
  set_time_limit(120s)
  tab = open_page()
  tab.resize(320, 500)
  put_up(tab, opened(five_doodles))
  whisper(tab, "3C")
  tab.scroll_by(css(".lineage"), 900.0, 0.0)
  tap(tab, "3F")
  wait(200ms)
  expect tab.has_text(css(".narration"), "is invited") and not is_in_sight(tab, newest_portrait)
}

test "after Clear, a short phone shows the first instruction again" {
  set_time_limit(120s)
  tab = open_page()
  tab.resize(320, 500)
  put_up(tab, opened(five_doodles))
  tab.click("Clear")
  tab.click("Hush it all up")
  expect is_in_sight(tab, ".instructions li:first-child")
}

test "on a short phone, the help opens at its top" {
  tab = open_page()
  tab.resize(320, 500)
  tab.click("Help")
  wait(500ms)
  expect is_within(tab.bounding_box(css("dialog h2")), tab.bounding_box(css("dialog")))
}

// The canvas that a window had on 2027-01-08.
fn first_camera(width: Int, height: Int) -> Camera {
  if width > height {
    return Camera { width: F64(width - 300), height: F64(height) }
  }

  taken = if width == height and height <= 520 { 358.53125 } else { 381.34375 }
  Camera { width: F64(width), height: F64(height) - taken }
}

test "no window's block is smaller than it first was, whether it's upright or not" {
  set_time_limit(300s)
  tab = open_page()
  for width in widths.list() + [1280] {
    for height in heights.list() + [390] {
      tab.resize(width, height)
      expect camera_of(tab).scale() >= first_camera(width, height).scale()
    }
  }
}
