import test_tabs { css, wait }
import ./gestures {
  drag_through, finger_down, open_page, page_with_creature, point_to, point_to_rail, sky,
  slide_finger, too_faint, unheard,
}
import ./rules/helpers { flat }

with test_tabs

test "pointing at a balcony tells who lives there" {
  tab = open_page()
  point_to_rail(tab, "3C")
  expect tab.texts(css(".nameplate > *")) == ["3C", "Mme Roux", "swells loops"]
  point_to(tab, sky)
  expect not tab.is_visible(css(".nameplate"))
}

test "a click and a line in the sky each get a hint, and leave nothing to undo" {
  tab = open_page()
  point_to_rail(tab, "3C")
  tab.click(css("canvas"))
  expect tab.is_visible(too_faint)
  point_to(tab, sky)
  tab.pointer_down()
  point_to_rail(tab, "3C")
  tab.pointer_up()
  expect tab.is_visible(unheard)
  expect tab.is_disabled("Undo")
}

test "a second finger doesn't spoil a line, and a canceled touch leaves none" {
  set_time_limit(120s)
  tab = open_page()
  finger_down(tab, "2F", slip: 30.0)
  tab.cancel_touch()

  finger_down(tab, "3C")
  finger_down(tab, "2F", slip: 30.0, finger: 2)
  tab.finger_up(finger: 2)
  expect tab.is_disabled("Undo")
  slide_finger(tab, "3C", 30.0)
  tab.finger_up()
  expect tab.texts(css("h2")) == ["The rumor from 3C"]
}

test "leaving the tab lets go of the button" {
  set_time_limit(120s)
  tab = page_with_creature()
  tab.pointer_down()
  wait(500ms)
  tab.hide()
  tab.show()
  wait(2s)
  expect tab.texts(css(".family li")) == ["You"]
}

test "a creature doesn't leap ahead when the page stalls" {
  set_time_limit(120s)
  tab = page_with_creature()
  tab.set_frame_rate(1)
  tab.pointer_down()
  wait(4s)
  expect tab.is_visible("It creeps next door…") and tab.texts(css(".family li")) == ["You"]
}

test "on a small phone a slip of 6 pixels stands nothing up, and a line of 7 does" {
  set_time_limit(120s)
  tab = open_page()
  tab.resize(320, 500)
  for slip in [3.0, 6.0, 7.0] {
    finger_down(tab, "3C", slip: slip)
    tab.finger_up()
    expect tab.is_enabled("Undo") == (slip > 6.0)
  }
}

test "the nameplate stays where the pen was pressed, until it's lifted" {
  set_time_limit(120s)
  (tab, nameplate) = (open_page(), css(".nameplate small, .nameplate strong"))
  drag_through(tab, [flat("5E").rail(), flat("5F").rail()])
  expect tab.texts(nameplate) == ["5E", "Ms Adeyemi"]
  tab.pointer_up()
  expect tab.texts(nameplate) == ["5F", "Captain Moss"]
  expect tab.texts(css("h2")) == ["The rumor from 5E"]
}
