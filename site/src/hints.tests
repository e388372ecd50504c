// What the page says to a press that comes to nothing, and where it says it.
import test_tabs { BrowserTab, css, wait }
import ./gestures {
  click_at, finger_down, open_page, page_with_creature, point_to_rail, put_up, sentence, sky,
  tale_from, tap, too_faint, touch, unheard,
}
import ./rules/helpers { flat, picture_of }

with test_tabs

// Every hint on the page, once for each copy.
fn hints(tab: BrowserTab) -> List<Text> {
  tab.screen()
    .lines()
    .flat_map(line => [too_faint, unheard].filter(it => line.contains(it)).map(it => Text(it)))
}

test "on a small phone, only the latest hint shows, and a line can be drawn at once" {
  set_time_limit(120s)
  (width, height) = each((320, 500), (390, 664))
  tab = open_page()
  tab.resize(width, height)
  for place in [flat("2C").rail(), flat("2E").rail(), flat("1D").rail(), sky, sky] {
    touch(tab, place)
    tab.finger_up()
    expect hints(tab) == [if place == sky { unheard } else { too_faint }]
  }

  finger_down(tab, "3C", slip: 20.0)
  tab.finger_up()
  expect tab.texts(css("h2")) == ["The rumor from 3C"] and hints(tab).is_empty()
}

test "a finger that stays for a second on a blank block is only looking" {
  set_time_limit(120s)
  tab = open_page()
  tab.resize(320, 500)
  finger_down(tab, "2C")
  wait(1s)
  tab.finger_up()
  expect hints(tab).is_empty()
}

test "in any window, a hint is all in sight, and clear of the block and the nameplate" {
  set_time_limit(180s)
  tab = open_page()
  for (width, height) in [(320, 500), (390, 664), (390, 800), (660, 660), (760, 390), (1280, 800)] {
    tab.resize(width, height)
    for (place, hint) in [(flat("2C").rail(), too_faint), (sky, unheard)] {
      click_at(tab, place)
      point_to_rail(tab, "6D")
      box = tab.bounding_boxes(css("main *", text: hint))[0]
      expect not tab.bounding_boxes(css("canvas, .nameplate, .hold")).any(it => it.overlaps(box))
      expect box.x >= 0.0 and box.x + box.width <= F64(width) and hints(tab) == [hint]
    }
  }
}

test "only a tap with no creature to steer is told that it's too faint" {
  set_time_limit(180s)
  tab = open_page()
  distance = each(none, some(0), some(99_000))
  if distance is some(it) { put_up(tab, picture_of(tale_from(tab, "3C"), it)) }

  // Nobody could be invited on 3D once 3E is, so its nameplate has no portrait.
  if distance == 0 { tap(tab, "3E") }
  for stay in [1s, 3s, 700ms] {
    finger_down(tab, "3D", slip: 4.0)
    wait(stay)
    tab.finger_up()
    expect hints(tab).has(too_faint) == (stay < 900ms and distance != 0)
  }
}

test "a second hint has five seconds of its own" {
  set_time_limit(120s)
  tab = open_page()
  click_at(tab, sky)
  wait(3s)
  tap(tab, "2C")
  wait(4s)
  expect sentence(tab) == too_faint
  wait(2s)
  expect sentence(tab) == "Draw one small line on any balcony."
}

test "a hint goes at once with a hold, a doodle or an Undo" {
  set_time_limit(120s)
  (keys, next) = each(
    ("space", "It creeps next door…"),
    ("d", "It waits, trembling. Keep the button held down."),
    ("ctrl z", "Taking it back…"),
  )
  tab = page_with_creature()
  click_at(tab, sky)
  expect sentence(tab) == unheard
  for key in keys.words() { tab.key_down(key) }
  wait(100ms)
  expect sentence(tab) == next
}

test "a hint outlasts a touch that's canceled, but not one that's lifted after a look" {
  set_time_limit(120s)
  tab = open_page()
  click_at(tab, sky)
  finger_down(tab, "2C")
  tab.cancel_touch()
  wait(200ms)
  expect sentence(tab) == unheard
  finger_down(tab, "2C")
  wait(1s)
  tab.finger_up()
  expect sentence(tab) == "Draw one small line on any balcony."
}
