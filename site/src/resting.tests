// A pen that stays down, whether it hesitates, wobbles or draws slowly.
import test_tabs { css, wait }
import ./gestures {
  camera_of, finger_down, has_stopped, open_page, page_with_creature, point_to, point_to_rail,
  saved_picture, slide_finger, whisper,
}
import ./rules/helpers { flat }
import ./rules/shapes { knot }

with test_tabs

test "a pen that hesitates on another balcony still draws, and the old creature stays put" {
  set_time_limit(120s)
  tab = page_with_creature()
  before = saved_picture(tab)
  point_to_rail(tab, "2F")
  tab.pointer_down()
  wait(5s)
  for corner in knot().moved(flat("2F").rail()).points { point_to(tab, corner) }
  tab.pointer_up()
  expect tab.texts(css("h2")) == ["The rumor from 2F", "The rumor from 3C"]
  expect tab.texts(css(".family li")) == ["You", "You"]
  tab.click("Undo")
  expect has_stopped(tab) and saved_picture(tab) == before
}

test "a pen that hesitates gets a hint, and leaves no step for Undo if it's lifted" {
  set_time_limit(120s)
  tab = page_with_creature()
  before = tab.stored(:local, "picture")
  point_to_rail(tab, "2F")
  tab.pointer_down()
  wait(5s)
  expect tab.is_visible("Draw a line, or hold the red button to spread the rumor.")
  tab.pointer_up()
  expect has_stopped(tab) and tab.stored(:local, "picture") == before
  tab.click("Undo")
  expect tab.is_disabled("Undo")
}

test "a finger that wobbles on the creature's balcony holds after 0.9 seconds, in any window" {
  set_time_limit(180s)
  (width, height, wobble) =
    each((320, 500, 1.0), (320, 500, 5.0), (390, 800, 5.0), (1280, 800, 5.0))
  tab = open_page()
  tab.resize(width, height)
  whisper(tab, "3C")
  before = saved_picture(tab)
  finger_down(tab, "3C")
  for turn in 1..=9 {
    wait(500ms)
    expect tab.is_visible(css(".held")) == (turn >= 2)
    slide_finger(tab, "3C", wobble * F64(turn % 2))
  }

  tab.finger_up()
  expect 3500 <= saved_picture(tab).rumors[0].distance <= 3700
  expect not tab.has_text(css("main"), "too faint")
  tab.click("Undo")
  expect saved_picture(tab) == before
}

test "a slow line doesn't stand up while it's drawn, and does once the finger only wobbles" {
  set_time_limit(120s)
  tab = open_page()
  tab.resize(390, 800)
  finger_down(tab, "3C")
  for step in 1..=30 {
    wait(100ms)
    slide_finger(tab, "3C", F64(step))
    expect tab.is_disabled("Undo")
  }

  for turn in 1..=8 {
    wait(500ms)
    expect turn < 4 or tab.is_visible(css(".held"))
    slide_finger(tab, "3C", 30.0 + 2.0 * F64(turn % 2))
  }

  tab.finger_up()
  rumor = saved_picture(tab).rumors[0]
  expect rumor.distance > 0 and rumor.tale.mark.line.span() * camera_of(tab).scale() > 29.5
  wait(1s)
  expect saved_picture(tab).rumors == [rumor] and not tab.is_visible(css(".held"))
}
