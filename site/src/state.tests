import test_tabs { css, wait }
import ./gestures { flat_2f, flat_3c, hold_for, open_page, shows_wire, tale_from, whisper }

with test_tabs

test "the picture outlasts a reload, and can still be undone" {
  set_time_limit(120s)
  tab = open_page()
  whisper(tab, flat_3c)
  hold_for(tab, 1600ms)
  hold_for(tab, 1700ms)
  tab.reload()
  wait(200ms)
  expect shows_wire(tab, tale_from(tab, flat_3c).tellings[2].on_rail())
  tab.click("Undo")
  wait(1s)
  expect tab.texts(css(".family li")) == ["You", "Mr Banerjee"]
}

test "two tabs add to the same picture" {
  set_time_limit(120s)
  (first, second) = (open_page(), open_page())
  whisper(first, flat_3c)
  whisper(second, flat_2f)
  for tab in [first, second] {
    expect tab.texts(css("h2")) == ["The rumor from 2F", "The rumor from 3C"]
  }
}

test "Clear asks first, and what's cleared stays cleared" {
  set_time_limit(120s)
  tab = open_page()
  tab.click("Doodle")
  tab.click("Clear")
  tab.click("Keep them")
  expect tab.count(css(".family")) == 1
  tab.click("Clear")
  tab.click("Hush it all up")
  tab.reload()
  expect tab.count(css(".family")) == 0 and tab.is_disabled("Clear")
}
