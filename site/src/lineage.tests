import test_tabs { BrowserTab, css, role, wait }
import ./gestures { hold_for, open_page, put_up, sentence, shows_wire, tale_from, whisper }
import ./rules/features { loops }
import ./rules/geometry { Point }
import ./rules/helpers { picture_of }
import ./rules/picture { Picture }

with test_tabs

// The line in one of the latest rumor's portraits, counting from 1.
fn portrait(tab: BrowserTab, place: Int) -> Wire {
  text = tab.attribute(css(".family:first-of-type li:nth-child({place}) polyline"), "points")
  numbers = (text else "").replace(",", " ").split(' ').list().filter_map(it => it.to_float())
  Wire(List.filled_by(numbers.size / 2, i => Point(numbers[2 * i], numbers[2 * i + 1])))
}

test "the copies are listed in order, with the latest rumor first, until they're undone" {
  set_time_limit(120s)
  tab = open_page()
  whisper(tab, "2F")
  whisper(tab, "3C")
  hold_for(tab, 3s)

  // The tick points right, to 3D. From there this one goes down to 2D.
  expect tab.texts(css("h2")) == ["The rumor from 3C", "The rumor from 2F"]
  expect tab.texts(css(".family li")) == ["You", "Mr Banerjee", "Auntie Bo", "You"]
  expect sentence(tab) == "Second balcony: Auntie Bo embroidered it."

  // Auntie Bo's portrait is the first to have a loop in it.
  expect [1, 2, 3].map(place => loops(portrait(tab, place).resampled(600)).size) == [0, 0, 1]

  tab.click("Undo")
  tab.click("Undo")
  wait(2s)
  expect tab.texts(css("h2")) == ["The rumor from 2F"]
  expect tab.texts(css(".family li")) == ["You"]
}

test "pointing at a portrait picks its copy out on the wall" {
  set_time_limit(120s)
  tab = open_page()
  copies = tale_from(tab, "3C").tellings[..3].map(telling => telling.on_rail())
  whisper(tab, "3C")
  hold_for(tab, 3300ms)
  tab.hover(role(:button, "Mr Banerjee put a hook on the end"))
  wait(200ms)
  expect copies.map(wire => shows_wire(tab, wire)) == [false, true, false]
  tab.hover(css("h1"))
  wait(200ms)
  expect copies.all(wire => shows_wire(tab, wire))
}

test "a copy that's picked out doesn't stay on the wall once Undo or another tab has taken it" {
  set_time_limit(120s)
  tab = open_page()
  is_undone = each(true, false)
  first_copy = tale_from(tab, "3C").tellings[1].on_rail()
  whisper(tab, "3C")
  hold_for(tab, 4s)
  if is_undone { tab.click("Undo") }
  tab.hover(role(:button, "Mr Banerjee put a hook on the end"))
  wait(100ms)
  expect shows_wire(tab, first_copy) and tab.is_visible(css(".nameplate"))

  if not is_undone { put_up(tab, Picture()) }
  wait(1s)
  expect not shows_wire(tab, first_copy) and not tab.is_visible(css(".nameplate"))
}

test "the creature stays in sight when a new portrait appears under a mouse that's keeping still" {
  set_time_limit(120s)
  tab = open_page()
  copies = tale_from(tab, "3C").tellings[..3].map(telling => telling.on_rail())
  whisper(tab, "3C")

  // This is where the second portrait will be.
  tab.point_at(css(".lineage"), 125.0, 70.0)
  tab.key_down("space")
  wait(3300ms)
  expect copies.map(wire => shows_wire(tab, wire)) == [true, true, true]
}

type Shuffle = doodle | undo | other_tab

test "however the portraits are shuffled, none is picked out until the mouse moves" {
  set_time_limit(120s)
  (tab, list, nameplate) = (open_page(), css(".lineage"), css(".nameplate"))
  picture = picture_of(tale_from(tab, "3C"), 5 * hop_time)
  shuffle = each(Shuffle.all)
  if shuffle != :other_tab { put_up(tab, picture) }
  if shuffle == :undo { tab.press("d") }

  // There's no portrait here yet.
  (x, y) = (260.0, if shuffle == :doodle { 180.0 } else { 70.0 })
  tab.point_at(list, x, y)
  expect not tab.is_visible(nameplate)
  match shuffle {
    :doodle => tab.press("d")
    :undo => tab.press("ctrl+z")
    :other_tab => put_up(tab, picture)
  }

  wait(1s)
  expect not tab.is_visible(nameplate)
  tab.point_at(list, x + 1.0, y)
  expect tab.is_visible(nameplate)
}
