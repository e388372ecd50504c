import test_tabs { BrowserTab, css, open_blank_tab, wait }
import ./gestures {
  draw_without_lifting, hold_for, open_page, page_with_creature, point_to_rail, put_up, shows_wire,
  tale_from, tap, whisper,
}
import ./rules/helpers { as_json, five_doodles, flat, opened, picture_of }
import ./rules/picture { Picture }

with test_tabs

test "the picture outlasts a reload, and can still be undone" {
  set_time_limit(120s)
  tab = page_with_creature()
  hold_for(tab, 1600ms)
  hold_for(tab, 1700ms)
  tab.reload()
  wait(200ms)
  expect shows_wire(tab, tale_from(tab, "3C").tellings[2].on_rail())
  tab.click("Undo")
  wait(1s)
  expect tab.texts(css(".family li")) == ["You", "Mr Banerjee"]
}

test "a picture from an earlier version opens with all its copies, and all its steps for Undo" {
  set_time_limit(120s)
  tab = open_blank_tab()
  tab.set_frame_rate(10)
  tab.store(:local, "picture", five_doodles)
  tab.visit("/")
  wait(200ms)
  copies = opened(five_doodles).rumors.flat_map(rumor => rumor.copies().list())
  expect tab.count(css(".family li")) == 59 and copies.all(it => shows_wire(tab, it.on_rail()))
  for _ in 0..15 {
    expect tab.is_enabled("Undo")
    tab.click("Undo")
  }

  expect tab.is_disabled("Undo")
}

test "two tabs add to the same picture" {
  set_time_limit(120s)
  (first, second) = (open_page(), open_page())
  whisper(first, "3C")
  whisper(second, "2F")
  for tab in [first, second] {
    expect tab.texts(css("h2")) == ["The rumor from 2F", "The rumor from 3C"]
  }
}

test "Clear asks first, and what's cleared stays cleared" {
  set_time_limit(120s)
  tab = open_page()
  tab.click("Doodle")
  tab.click("Clear")
  tab.click("Keep them")
  expect tab.count(css(".family")) == 1
  tab.click("Clear")
  tab.click("Hush it all up")
  tab.reload()
  expect tab.count(css(".family")) == 0 and tab.is_disabled("Clear")
}

test "a tab that has been asleep doesn't erase what was drawn in another meanwhile" {
  set_time_limit(120s)
  tab = open_page()
  elsewhere = picture_of(tale_from(tab, "2F"), 100)
  tab.hide()
  tab.store(:local, "picture", as_json(elsewhere), is_heard: false)
  tab.show()
  whisper(tab, "3C")
  tab.reload()
  expect tab.texts(css("h2")) == ["The rumor from 3C", "The rumor from 2F"]
}

test "nor does it bring back a line that was undone meanwhile, by moving its creature" {
  set_time_limit(120s)
  tab = page_with_creature()
  tab.hide()
  tab.store(:local, "picture", as_json(Picture()), is_heard: false)
  tab.show()
  hold_for(tab, 1s)
  tab.reload()
  expect tab.count(css(".family")) == 0
}

test "a line that's being drawn isn't lost when another tab saves" {
  set_time_limit(120s)
  tab = open_page()
  draw_without_lifting(tab, "3C")
  put_up(tab, picture_of(tale_from(tab, "2F"), 100))
  tab.pointer_up()
  expect tab.texts(css("h2")) == ["The rumor from 3C", "The rumor from 2F"]
}

test "a still pen doesn't move a creature that another tab has just put on another balcony" {
  set_time_limit(120s)
  tab = open_page()
  var picture = picture_of(tale_from(tab, "3C"), 100)
  put_up(tab, picture)
  point_to_rail(tab, "3C")
  tab.pointer_down()
  picture.whisper(tale_from(tab, "2F"))
  put_up(tab, picture)
  wait(3s)
  tab.pointer_up()
  expect tab.texts(css(".family li")) == ["You", "You"]
}

// What this tab is doing when another saves, and the rumors that it would have left by itself.
table Errand     | homes: Str | copy_count: Int {
  about_to_undo  | ""         | 0
  drawing        | "3C 2F"    | 2
  resting_pen    | "3C 2F"    | 2
  holding        | "2F"       | 2
  unable_to_save | "3C 2F"    | 3
}

fn Errand.begin(self, tab: BrowserTab) {
  match self {
    :about_to_undo => tab.hover("Undo")
    :drawing => draw_without_lifting(tab, "3C")
    :resting_pen => {
      draw_without_lifting(tab, "3C")
      wait(1200ms)
    }
    :holding => {
      tab.key_down("space")
      wait(500ms)
    }
    :unable_to_save => {
      tab.set_storage_full(true)
      whisper(tab, "3C")
      hold_for(tab, 800ms)
      tab.set_storage_full(false)
    }
  }
}

fn Errand.finish(self, tab: BrowserTab) {
  match self {
    :about_to_undo => tab.click("Undo")
    :drawing | :resting_pen => tab.pointer_up()
    :holding => {
      wait(1s)
      tab.key_up("space")
    }
    :unable_to_save => hold_for(tab, 800ms)
  }
}

test "whatever a tab is doing when another saves, and whether or not it hears, neither loses work" {
  set_time_limit(300s)
  (errand, is_heard, tab) = (each(Errand.all), each(true, false), open_page())
  var picture = Picture()
  picture.whisper(tale_from(tab, "2F"))
  put_up(tab, picture)
  errand.begin(tab)

  // The other tab's rumor goes underneath, so that this tab's creature stays the latest.
  var elsewhere = picture_of(tale_from(tab, "1A"), 100)
  elsewhere.whisper(tale_from(tab, "2F"))
  tab.store(:local, "picture", as_json(elsewhere), is_heard: is_heard)
  errand.finish(tab)
  wait(1s)

  headings = "{errand.homes} 1A".words().list().map(home => "The rumor from {home}")
  for is_reloaded in [false, true] {
    if is_reloaded { tab.reload() }
    expect tab.texts(css("h2")) == headings
    expect tab.count(css(".family li")) == errand.copy_count + 1
  }
}

test "what couldn't be saved stays on the block, and is saved once when there's room" {
  set_time_limit(120s)
  tab = open_page()
  whisper(tab, "2F")
  Errand.unable_to_save.begin(tab)
  Errand.unable_to_save.finish(tab)
  tab.reload()
  expect tab.texts(css(".family li")) == ["You", "Mr Banerjee", "You"]
}

// Tabs that run different versions read each other's saves, so none of this may change.
test "a save and its spare have the same keys and text as in earlier versions" {
  set_time_limit(120s)
  tab = open_page()
  mark = `"bay":0,"floor":1,"line":[[9,-150],[50,-160]],"runs":[]`
  tab.store(:local, "picture", `{"rumors":[{` + mark + `}]}`)
  tap(tab, "3F")
  [key] = tab.stored_keys(:local).filter(it => it.starts_with("picture/"))
    else panic("there should be one spare")
  writer = key.split('/').list()[1]
  expect writer.size == 12 and key == "picture/{writer}/2"

  steps = `"invitations":[{"bay":5,"floor":3,"runs_before":0}],"withdrawals":[]`
  stamps = `"stamps":[{"author":"TAB","number":1}],"heard":{"cdd7f2336df1":1,"TAB":2}`
  text = `{"rumors":[{` + "{mark},{steps}" + `}],` + stamps.replace("TAB", writer) + `}`
  expect tab.stored(:local, "picture") == text and tab.stored(:local, key) == text
}
