// Withdrawing an invitation, from the tap or the key to what's saved.
import json
import test_tabs { BrowserTab, css, role, wait }
import ./gestures {
  draw_without_lifting, finger_down, hold_button, hold_for, open_page, page_with_creature,
  preview_at, saved_picture, sentence, shows_guide, tap, too_faint, whisper_leftward,
}
import ./rules/geometry { Point }
import ./rules/helpers { as_json, flat, numbered_way }
import ./rules/residents { name_at }

with test_tabs

const offer = "Tap to withdraw"

// A new mark waits on 3C, and these balconies have been tapped.
fn page_after_taps(numbers: Str) -> BrowserTab {
  tab = page_with_creature()
  for number in numbers.words() { tap(tab, number) }
  tab
}

// The saved route has these guests' numbers, and the canvas has its guide.
fn expect_way(tab: BrowserTab, way: Str) {
  wait(100ms)
  expect numbered_way(saved_picture(tab)) == way
  expect shows_guide(tab, way.words().list().map(stop => stop[..2]).join(" "))
}

fn expect_copies(tab: BrowserTab, rails: Str) {
  expect tab.texts(css(".family li"))[1..] == rails.words().list().map(it => name_at(flat(it)))
}

test "a second tap strikes off the first of three guests, and a hold follows the new guide" {
  set_time_limit(180s)
  tab = page_after_taps("5B 5E 2E 5B")
  expect sentence(tab) == "Prof Wren is no longer invited."
  expect_way(tab, "3C 3D 3E 4E 5E#1 5F 4F 3F 2F 2E#2 2D 2C 3C")
  hold_for(tab, 18s)
  expect_copies(tab, "3D 3E 4E 5E 5F 4F 3F 2F 2E 2D 2C 3C")
}

test "the I key withdraws a chosen guest, which outlasts a reload and is one step for Undo" {
  set_time_limit(180s)
  tab = page_after_taps("5B 5E 2E")
  for _ in 0..3 { tab.press("up") }
  expect tab.texts(css(".nameplate small")) == ["5E"] and tab.has_text(css(".nameplate"), offer)
  tab.press("i")
  expect not tab.is_visible(offer)
  for is_reloaded in [false, true] {
    if is_reloaded { tab.reload() }
    wait(200ms)
    expect_way(tab, "3C 3B 4B 5B#1 5C 4C 4D 3D 3E 2E#2 2D 2C 3C")
  }

  tab.click("Undo")
  expect_way(tab, "3C 3B 4B 5B#1 5C 5D 5E#2 4E 3E 2E#3 2D 2C 3C")
}

test "withdrawing the only guest brings back the first guide and their portrait" {
  set_time_limit(180s)
  tab = open_page()
  whisper_leftward(tab, "3C")
  (first, portrait) = (numbered_way(saved_picture(tab)), preview_at(tab, "3F"))
  expect first.starts_with("3C 3B") and portrait is not none
  for _ in 0..2 { tap(tab, "3F") }
  expect_way(tab, first)
  expect preview_at(tab, "3F") == portrait
  for _ in 0..3 {
    expect tab.is_enabled("Undo")
    tab.click("Undo")
  }

  expect tab.is_disabled("Undo")
}

test "a former guest who's still on the settled part is refused like anyone else" {
  set_time_limit(180s)
  tab = page_after_taps("3F 5F 5C 3F")
  expect not tab.is_visible(offer)
  tap(tab, "3F")
  expect sentence(tab) == "3F is home, or on the settled part of the route."
  expect_way(tab, "3C 3D 3E 3F 4F 5F#1 5E 5D 5C#2 4C 3C")
}

test "a creature that waits between two rails goes on to the next, and then to its other guest" {
  set_time_limit(180s)
  tab = page_with_creature()
  hold_for(tab, 700ms)
  for number in ["5D", "3F", "5D"] { tap(tab, number) }
  expect_way(tab, "3C 3D 3E 3F#1 2F 1F 1E 1D 1C 2C 3C")
}

test "a withdrawal divides a hold, and a guest who has been reached can't be withdrawn" {
  set_time_limit(180s)
  tab = page_after_taps("3F 5F")
  tab.key_down("space")
  wait(700ms)
  tap(tab, "5F")
  wait(5200ms)
  tab.key_up("space")
  expect_copies(tab, "3D 3E 3F 2F")
  tap(tab, "3F")
  expect sentence(tab) == "3F is home, or on the settled part of the route."
  expect not tab.is_visible(offer)

  for way in ["3C 3D 3E 3F#1 2F 1F 1E 1D 1C 2C 3C", "3C 3D 3E 3F#1 4F 5F#2 5E 4E 4D 4C 3C"] {
    tab.click("Undo")
    wait(2s)
    expect 600 <= saved_picture(tab).rumors[0].distance <= 800
    expect_way(tab, way)
  }
}

test "on a small phone, a finger that stays on a guest only looks, and a quick tap withdraws" {
  set_time_limit(180s)
  tab = page_after_taps("3F")
  tab.resize(320, 500)
  wait(200ms)
  (before, canvas) = (tab.stored(:local, "picture"), tab.bounding_box(css("canvas")))
  finger_down(tab, "3F", slip: 4.0)
  expect sentence(tab).starts_with("Young Teo is invited")
  for _ in 0..20 {
    wait(100ms)
    expect sentence(tab) != "Let go, and it will stand up."
  }

  expect tab.is_visible(offer) and tab.bounding_box(css("canvas")) == canvas
  tab.finger_up()
  expect tab.stored(:local, "picture") == before and not tab.is_visible(too_faint)
  finger_down(tab, "3F", slip: 4.0)
  tab.finger_up()
  expect sentence(tab) == "Young Teo is no longer invited."
  expect saved_picture(tab).rumors[0].tale.guest_hops.is_empty()
  expect tab.bounding_box(css("canvas")) == canvas
}

test "another tab hears of a withdrawal" {
  set_time_limit(180s)
  (first, second) = (page_after_taps("3F 5F"), open_page())
  tap(first, "5F")
  wait(200ms)
  expect_way(second, "3C 3D 3E 3F#1 2F 1F 1E 1D 1C 2C 3C")
  expect second.count(css(".family")) == 1
}

test "if two tabs each withdraw someone before hearing of the other, both versions are kept" {
  set_time_limit(120s)
  tab = page_after_taps("3F 5F")
  var elsewhere = saved_picture(tab)
  elsewhere.withdraw(flat("3F"))
  tab.store(:local, "picture", as_json(elsewhere), is_heard: false)
  tap(tab, "5F")
  expect saved_picture(tab).rumors.map(it => it.tale.guest_hops) == [[5], [3]]
}

test "it's neither offered nor done while Undo walks the creature back, or a line is being drawn" {
  set_time_limit(120s)
  tab = page_after_taps("3F")
  before = saved_picture(tab)
  hold_for(tab, 4s)
  tab.click("Undo")
  tap(tab, "3F")
  tab.press("i")
  expect sentence(tab) == "Taking it back…" and not tab.is_visible(offer)
  wait(2s)
  expect tab.is_visible(offer)
  draw_without_lifting(tab, "3F")
  tab.press("i")
  expect not tab.is_visible(offer) and saved_picture(tab) == before
}

test "one finger can withdraw while another holds, on the red button or the creature's balcony" {
  set_time_limit(120s)
  tab = page_after_taps("3F")
  if each(true, false) { tab.finger_down(hold_button, 40.0, 20.0) } else { finger_down(tab, "3C") }
  wait(1200ms)
  finger_down(tab, "3F", finger: 2)
  tab.finger_up(finger: 2)
  wait(300ms)
  tab.finger_up()
  expect saved_picture(tab).rumors[0].steps.map(step => step.deed)
    == [:invitation(flat("3F")), :run, :withdrawal(flat("3F")), :run]
}

test "the help teaches it" {
  tab = open_page()
  tab.click("Help")
  expect tab.has_text(role(:dialog), "To withdraw an invitation, tap a balcony")
}
