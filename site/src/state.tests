import json
import test_tabs { css, wait }
import ./gestures {
  draw_without_lifting, flat_2f, flat_3c, hold_for, open_page, picture_of, put_up, shows_wire,
  tale_from, whisper,
}

with test_tabs

test "the picture outlasts a reload, and can still be undone" {
  set_time_limit(120s)
  tab = open_page()
  whisper(tab, flat_3c)
  hold_for(tab, 1600ms)
  hold_for(tab, 1700ms)
  tab.reload()
  wait(200ms)
  expect shows_wire(tab, tale_from(tab, flat_3c).tellings[2].on_rail())
  tab.click("Undo")
  wait(1s)
  expect tab.texts(css(".family li")) == ["You", "Mr Banerjee"]
}

test "two tabs add to the same picture" {
  set_time_limit(120s)
  (first, second) = (open_page(), open_page())
  whisper(first, flat_3c)
  whisper(second, flat_2f)
  for tab in [first, second] {
    expect tab.texts(css("h2")) == ["The rumor from 2F", "The rumor from 3C"]
  }
}

test "Clear asks first, and what's cleared stays cleared" {
  set_time_limit(120s)
  tab = open_page()
  tab.click("Doodle")
  tab.click("Clear")
  tab.click("Keep them")
  expect tab.count(css(".family")) == 1
  tab.click("Clear")
  tab.click("Hush it all up")
  tab.reload()
  expect tab.count(css(".family")) == 0 and tab.is_disabled("Clear")
}

test "a tab that has been asleep doesn't erase what was drawn in another meanwhile" {
  set_time_limit(120s)
  tab = open_page()
  elsewhere = Saved.of(picture_of(tale_from(tab, flat_2f), 100))
  tab.hide()
  tab.store(:local, "picture", json.encode(elsewhere), is_heard: false)
  tab.show()
  whisper(tab, flat_3c)
  tab.reload()
  expect tab.texts(css("h2")) == ["The rumor from 3C", "The rumor from 2F"]
}

test "a line that's being drawn isn't lost when another tab saves" {
  set_time_limit(120s)
  tab = open_page()
  draw_without_lifting(tab, flat_3c)
  put_up(tab, picture_of(tale_from(tab, flat_2f), 100))
  tab.pointer_up()
  expect tab.texts(css("h2")) == ["The rumor from 3C", "The rumor from 2F"]
}
