import test_tabs { css, wait }
import ./gestures { camera_of, flat_2f, flat_3c, open_page, point_to }

with test_tabs

test "pointing at a balcony tells who lives there" {
  tab = open_page()
  point_to(tab, flat_3c.rail())
  expect tab.texts(css(".nameplate > *")) == ["3C", "Mme Roux", "swells loops"]
  point_to(tab, Point(0.0, -900.0))
  expect not tab.is_visible(css(".nameplate"))
}

test "a click and a line in the sky each get a hint, and leave nothing to undo" {
  tab = open_page()
  point_to(tab, flat_3c.rail())
  tab.click(css("canvas"))
  expect tab.is_visible("That's too faint to repeat. Drag to draw a line.")
  point_to(tab, Point(0.0, -900.0))
  tab.pointer_down()
  point_to(tab, flat_3c.rail())
  tab.pointer_up()
  expect tab.is_visible("Nobody would hear it there. Start on a balcony.")
  expect tab.is_disabled("Undo")
}

test "a second finger doesn't spoil a line, and a canceled touch leaves none" {
  set_time_limit(120s)
  (tab, canvas) = (open_page(), css("canvas"))
  (here, there) =
    (camera_of(tab).to_screen(flat_3c.rail()), camera_of(tab).to_screen(flat_2f.rail()))
  tab.finger_down(canvas, there.x, there.y)
  tab.finger_move(canvas, there.x + 30.0, there.y)
  tab.cancel_touch()

  tab.finger_down(canvas, here.x, here.y)
  tab.finger_down(canvas, there.x, there.y, finger: 2)
  tab.finger_move(canvas, there.x + 30.0, there.y, finger: 2)
  tab.finger_up(finger: 2)
  expect tab.is_disabled("Undo")
  tab.finger_move(canvas, here.x + 30.0, here.y)
  tab.finger_up()
  expect tab.texts(css("h2")) == ["The rumor from 3C"]
}

test "leaving the tab lets go of the button" {
  set_time_limit(120s)
  tab = open_page()
  gestures.whisper(tab, flat_3c)
  tab.pointer_down()
  wait(500ms)
  tab.hide()
  tab.show()
  wait(2s)
  expect tab.texts(css(".family li")) == ["You"]
}

test "a creature doesn't leap ahead when the page stalls" {
  set_time_limit(120s)
  tab = open_page()
  gestures.whisper(tab, flat_3c)
  tab.set_frame_rate(1)
  tab.pointer_down()
  wait(4s)
  expect tab.is_visible("It creeps next door…") and tab.texts(css(".family li")) == ["You"]
}

test "on a small phone a slip of 6 pixels stands nothing up, and a line of 7 does" {
  set_time_limit(120s)
  tab = open_page()
  tab.resize(320, 500)
  place = camera_of(tab).to_screen(flat_3c.rail())
  for slip in [3.0, 6.0, 7.0] {
    tab.finger_down(css("canvas"), place.x.round(), place.y.round())
    tab.finger_move(css("canvas"), place.x.round() + slip, place.y.round())
    tab.finger_up()
    expect tab.is_enabled("Undo") == (slip > 6.0)
  }
}
