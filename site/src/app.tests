import test_tabs { css, open_tab, wait }
import ./gestures {
  draw_without_lifting, hold_button, hold_for, open_page, page_with_creature, point_to_rail,
  sentence, shows_guide, shows_wire, tale_from, tap, whisper,
}

with test_tabs

test "the model is white, and throws a shadow to its right" {
  tab = open_tab("/")
  wait(100ms)
  expect tab.color_at(css("canvas"), 116.0, 690.0).r == 255
  expect tab.color_at(css("canvas"), 40.0, 690.0).r == 231
  expect tab.color_at(css("canvas"), 965.0, 640.0).r < 215
}

test "a line waits, spreads while the button is held, and stops when it's let go" {
  set_time_limit(120s)
  tab = open_page()
  copies = tale_from(tab, "3C").tellings.map(telling => telling.on_rail())
  whisper(tab, "3C")
  wait(2s)
  expect not shows_wire(tab, copies[1])
  hold_for(tab, 3300ms)
  wait(2s)
  expect copies[..4].map(wire => shows_wire(tab, wire)) == [true, true, true, false]
}

test "keeping the mouse button down after drawing spreads it too" {
  set_time_limit(120s)
  tab = open_page()
  copies = tale_from(tab, "3C").tellings.map(telling => telling.on_rail())
  draw_without_lifting(tab, "3C")
  wait(4s)
  tab.pointer_up()
  wait(2s)
  expect copies[..3].map(wire => shows_wire(tab, wire)) == [true, true, false]
}

test "the button is let go even if the pointer has slid off it" {
  set_time_limit(120s)
  tab = page_with_creature()
  tab.pointer_down()
  tab.hover(css("h1"))
  expect tab.is_visible(css(".held"))
  tab.pointer_up()
  expect not tab.is_visible(css(".held"))
}

test "Undo picks up the copies from the last to the first, and leaves an earlier rumor alone" {
  set_time_limit(120s)
  tab = open_page()
  for home in ["2F", "3C"] {
    whisper(tab, home)
    hold_for(tab, 3300ms)
  }

  copies = tale_from(tab, "3C").tellings[..3].map(telling => telling.on_rail())
  tab.click("Undo")
  wait(300ms)
  expect copies.map(wire => shows_wire(tab, wire)) == [true, true, false]
  wait(1s)
  expect not copies.any(wire => shows_wire(tab, wire))
  expect tale_from(tab, "2F").tellings[..3].all(telling => shows_wire(tab, telling.on_rail()))
}

test "a rumor that's held long enough comes home, and goes no further" {
  set_time_limit(120s)
  tab = open_page()
  expect tab.is_visible("Draw one small line on any balcony.")
  whisper(tab, "3C")
  expect tab.is_visible("It waits, trembling. Keep the button held down.")
  hold_for(tab, 19s)

  // The tick is 50 wide, and no story grows past 370.
  expect tab.is_visible("It has come home, 7 times the size. Dare you start another?")
  expect tab.texts(css(".family li")).last() == "Mme Roux"
  expect tab.attribute(hold_button, "aria-disabled") == "true"
  expect tale_from(tab, "3C").tellings.all(telling => shows_wire(tab, telling.on_rail()))
}

test "the first picture in README.md comes out as it says" {
  set_time_limit(120s)
  tab = open_page()
  point_to_rail(tab, "3C")
  expect tab.texts(css(".nameplate small, .nameplate strong")) == ["3C", "Mme Roux"]
  whisper(tab, "3C")
  for number in ["3F", "5F", "5C"] { tap(tab, number) }
  wait(100ms)
  expect shows_guide(tab, "3C 3D 3E 3F 4F 5F 5E 5D 5C 4C 3C")
  tab.key_down("space")
  wait(15s)
  tab.key_up("space")
  expect sentence(tab).starts_with("It has come home") and tab.count(css(".family li")) == 11
  expect tab.is_enabled("Save") and tab.is_enabled("Undo")
}

test "it fits a phone, and a line lands under the finger there" {
  set_time_limit(120s)
  tab = open_page()
  (width, height) = each((390, 760), (760, 390))
  tab.resize(width, height, pixel_ratio: 2.0)
  whisper(tab, "2F")
  expect tab.texts(css("h2")) == ["The rumor from 2F"]
  expect not tab.overflows_horizontally(css("html"))
  tools = tab.bounding_box(css(".tools"))
  expect tools.y + tools.height <= F64(height)
}

test "clicking and typing at random never breaks the page" {
  set_time_limit(180s)
  tab = open_page()
  tab.set_frame_rate(2)
  tab.run_random_steps(40)
}
