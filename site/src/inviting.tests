// Inviting, from the tap or the key to what's saved.
import json
import test_tabs { BrowserTab, css, wait }
import ./gestures {
  camera_of, draw_without_lifting, finger_down, hold_button, hold_for, open_page,
  page_with_creature, point_to_rail, preview_at, saved_picture, sentence, shows_guide, tap,
  too_faint, whisper, whisper_leftward,
}
import ./rules/geometry { Point }
import ./rules/helpers { as_json, flat }
import ./rules/picture { Deed }
import ./rules/residents { name_at }

with test_tabs

// For each saved rumor, the balconies that it's invited to.
fn guests(tab: BrowserTab) -> List<Text> {
  saved_picture(tab).rumors.map(
    it => it.steps
      .filter_map(step => if step.deed is :invitation(guest) { some(guest.number()) } else { none })
      .join(" ")
  )
}

test "a refusal says why and saves nothing, and each invitation is one step for Undo" {
  set_time_limit(120s)
  tab = page_with_creature()
  first = saved_picture(tab)
  for number in ["3F", "5F"] { tap(tab, number) }
  expect sentence(tab) == "Captain Moss is invited, and twists everything."
  before = tab.stored(:local, "picture")
  for number in ["3E", "3C"] {
    tap(tab, number)
    expect sentence(tab) == "{number} is home, or on the settled part of the route."
  }

  for number in ["2D", "4G"] {
    tap(tab, number)
    expect sentence(tab) == "No route can reach {number} and still get home."
  }

  wait(5s)
  expect sentence(tab).starts_with("Captain Moss") and not tab.is_visible(too_faint)
  expect tab.stored(:local, "picture") == before and guests(tab) == ["3F 5F"]
  for _ in 0..2 { tab.click("Undo") }
  expect saved_picture(tab) == first
  tab.click("Undo")
  expect tab.is_disabled("Undo")
}

test "a refusal stays while the pen is down, until that draws, waits for a hint or takes hold" {
  set_time_limit(120s)
  (tab, refusal) = (page_with_creature(), "3C is home, or on the settled part of the route.")
  for (number, later) in [
    ("2F", "Draw a line, or hold the red button to spread the rumor."),
    ("3C", "It creeps next door…"),
  ] {
    tap(tab, "3C")
    finger_down(tab, number, slip: 4.0)
    wait(500ms)
    expect sentence(tab) == refusal
    wait(800ms)
    expect sentence(tab) == later
    tab.finger_up()
  }

  tap(tab, "3C")
  expect sentence(tab) == refusal
  draw_without_lifting(tab, "2F")
  expect sentence(tab) == "Let go, and it will stand up."
  tab.pointer_up()
  expect sentence(tab) == "It waits, trembling. Keep the button held down."
}

test "a tap during a hold divides it in two, and the steps outlast a reload" {
  set_time_limit(120s)
  tab = page_with_creature()
  first = saved_picture(tab).rumors[0]
  point_to_rail(tab, "1D")
  tab.key_down("space")
  wait(700ms)
  tap(tab, "1D")
  wait(3800ms)
  tab.key_up("space")
  tab.reload()
  wait(200ms)
  expect tab.texts(css(".family li")) == ["You", "Mr Banerjee", "Auntie Bo", "Miss Tuttle"]

  tab.click("Undo")
  wait(2s)
  at_tap = saved_picture(tab).rumors[0]
  expect 600 <= at_tap.distance <= 800 and sentence(tab).starts_with("Miss Tuttle is invited")
  tab.click("Undo")
  expect saved_picture(tab).rumors.map(it => (it.tale, it.distance))
    == [(first.tale, at_tap.distance)]
  tab.click("Undo")
  expect saved_picture(tab).rumors == [first]
  tab.click("Undo")
  expect tab.is_disabled("Undo")
}

test "on a small phone, a finger that slips invites if it's lifted at once, and not if it stays" {
  set_time_limit(120s)
  tab = open_page()
  tab.resize(320, 500)
  whisper(tab, "3C")
  (before, canvas) = (tab.stored(:local, "picture"), tab.bounding_box(css("canvas")))
  for stay in [2s, 1s] {
    finger_down(tab, "3F", slip: 4.0)
    wait(stay)
    tab.finger_up()
    expect tab.stored(:local, "picture") == before
  }

  finger_down(tab, "3F", slip: 4.0)
  wait(each(0s, 700ms))
  tab.finger_up()
  expect guests(tab) == ["3F"] and tab.bounding_box(css("canvas")) == canvas
}

test "the I key invites whoever is chosen, and does nothing with no creature" {
  set_time_limit(120s)
  tab = open_page()
  for key in ["right", "i"] { tab.press(key) }
  expect tab.is_disabled("Undo") and sentence(tab) == "Draw one small line on any balcony."

  // The mark is still standing up.
  for key in ["d", "up", "right", "i"] { tab.press(key) }
  expect guests(tab) == ["4E"] and sentence(tab).starts_with("Miss Finch is invited")
}

test "nobody is invited while a line is being drawn, or while Undo walks the creature back" {
  set_time_limit(120s)
  tab = page_with_creature()
  hold_for(tab, 4s)
  tab.click("Undo")
  tap(tab, "3F")
  tab.press("i")
  expect sentence(tab) == "Taking it back…"
  wait(2s)
  draw_without_lifting(tab, "2F")
  tab.press("i")
  finger_down(tab, "3F")
  tab.finger_up()
  tab.pointer_up()
  expect guests(tab) == ["", ""]
}

test "one finger can tap while another holds, on the red button or on the creature's balcony" {
  set_time_limit(120s)
  tab = page_with_creature()
  if each(true, false) { tab.finger_down(hold_button, 40.0, 20.0) } else { finger_down(tab, "3C") }
  wait(1200ms)
  finger_down(tab, "1D", slip: 4.0, finger: 2)
  tab.finger_up(finger: 2)
  finger_down(tab, "1C", finger: 2)
  wait(1s)
  tab.finger_up(finger: 2)
  expect tab.is_visible(css(".held"))
  tab.finger_up()
  expect guests(tab) == ["1D"] and saved_picture(tab).rumors[0].steps.size == 3
}

test "a second finger that slides neither invites nor draws, and leaves the hold as one step" {
  set_time_limit(120s)
  (slide, deeds) = each((20.0, [Deed.run].list()), (0.0, [:run, :invitation(flat("5F")), :run]))
  tab = open_page()
  tab.resize(390, 800)
  whisper(tab, "3C")
  finger_down(tab, "3C")
  wait(1300ms)
  finger_down(tab, "5F", slip: slide, finger: 2)
  wait(200ms)
  tab.finger_up(finger: 2)
  wait(300ms)
  expect sentence(tab)
    .starts_with(if slide > 0.0 { "It creeps" } else { "Captain Moss is invited" })
  expect tab.is_visible(css(".held"))
  tab.finger_up()
  expect saved_picture(tab).rumors.map(it => it.steps.map(step => step.deed)) == [deeds]
}

test "another tab hears of an invitation" {
  set_time_limit(120s)
  (first, second) = (page_with_creature(), open_page())
  tap(first, "3F")
  wait(200ms)
  expect sentence(second).starts_with("Young Teo is invited") and second.count(css(".family")) == 1
  expect shows_guide(second, "3C 3D 3E 3F 2F 1F 1E 1D 1C 2C 3C")
}

test "if two tabs each invite someone before hearing of the other, both versions are kept" {
  set_time_limit(120s)
  tab = page_with_creature()
  var elsewhere = saved_picture(tab)
  elsewhere.invite(flat("3F"))
  tab.store(:local, "picture", as_json(elsewhere), is_heard: false)
  tap(tab, "5C")
  expect guests(tab) == ["3F", "5C"] and tab.count(css(".family")) == 2
}

fn portrait_by(tab: BrowserTab, number: Str) -> Text? {
  tab.attribute(css("button[aria-label^='{name_at(flat(number))}'] polyline"), "points")
}

test "the portrait that shows before each tap is the copy that's left, along the guide's rails" {
  set_time_limit(180s)
  tab = open_page()
  whisper_leftward(tab, "3C")
  expect saved_picture(tab).rumors[0].tale.tellings[1].balcony == flat("3B")
  previews = ["3F", "5F", "5C"].map(number => {
    preview = preview_at(tab, number)
    tap(tab, number)
    expect preview is not none and preview_at(tab, number) is none
    preview
  })

  wait(200ms)
  way = "3C 3D 3E 3F 4F 5F 5E 5D 5C 4C 3C"
  expect shows_guide(tab, way) and saved_picture(tab).rumors[0].distance == 0
  hold_for(tab, 15s)
  expect tab.texts(css(".family li"))[1..] == way.words().list()[1..].map(it => name_at(flat(it)))
  expect ["3F", "5F", "5C"].map(number => portrait_by(tab, number)) == previews
}

test "there's no portrait for anyone who couldn't be invited now" {
  set_time_limit(120s)
  tab = open_page()
  expect preview_at(tab, "5C") is none
  whisper(tab, "3C")
  for number in ["3F", "5F"] { tap(tab, number) }
  for number in ["3E", "3C", "2D", "4G"] { expect preview_at(tab, number) is none }
  hold_for(tab, 3s)
  tab.click("Undo")
  expect preview_at(tab, "5C") is none
  wait(1s)
  expect preview_at(tab, "5C") is not none
  draw_without_lifting(tab, "5C")
  expect preview_at(tab, "5C") is none
}

test "the portrait keeps up with a creature that moves while the pointer keeps still" {
  set_time_limit(120s)
  tab = page_with_creature()
  at_first = preview_at(tab, "4C")
  tab.key_down("space")
  wait(700ms)
  later = tab.attribute(css(".nameplate polyline"), "points")
  tab.press("i")
  wait(3800ms)
  expect at_first is not none and at_first != later and portrait_by(tab, "4C") == later
}

test "on a small phone, a finger that stays on a balcony shows the portrait, clear of the others" {
  set_time_limit(120s)
  tab = open_page()
  tab.resize(320, 500)
  whisper(tab, "3C")
  canvas = tab.bounding_box(css("canvas"))
  finger_down(tab, "3F", slip: 4.0)
  wait(1s)
  portrait = tab.bounding_box(css(".nameplate svg"))
  corner =
    camera_of(tab).to_wall(Point(portrait.x - canvas.x, portrait.y + portrait.height - canvas.y))
  expect portrait.width >= 44.0 and tab.bounding_box(css("canvas")) == canvas
  expect corner.x > flat("5F").target().right and corner.y < flat("4G").target().top
  tab.finger_up()
  expect guests(tab) == [""] and not tab.is_visible(too_faint)

  // Once 3E is settled it has no portrait, and staying there is still only looking.
  finger_down(tab, "3F")
  tab.finger_up()
  finger_down(tab, "3E")
  wait(1s)
  tab.finger_up()
  expect not tab.is_visible(too_faint)
}

test "the opening instructions teach it" {
  expect open_page().has_text(css(".instructions"), "Tap a balcony, or press I on it")
}
