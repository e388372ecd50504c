// The rules prove that nothing creeps once they're told of a release. These tests are about whether
// the page tells them, when a hold ends in some other way than the usual one.
import test_tabs { BrowserTab, css, wait }
import ./gestures {
  camera_of, finger_down, hold_button, open_page, page_with_creature, point_to_rail, point_to,
  saved_picture, sentence, slide_finger, whisper,
}
import ./rules/helpers { flat }
import ./rules/shapes { knot }

with test_tabs

fn is_creeping(tab: BrowserTab) -> Bool {
  wait(300ms)
  sentence(tab) == "It creeps next door…"
}

// A creature that was still creeping would reach the first neighbor during this wait.
fn has_stopped(tab: BrowserTab) -> Bool {
  wait(1500ms)
  tab.texts(css(".family li")) == ["You"]
    and sentence(tab) == "It waits, trembling. Keep the button held down."
}

test "it stops when the window loses the focus, though the page still shows" {
  set_time_limit(120s)
  tab = page_with_creature()
  tab.focus(hold_button)
  tab.key_down("space")
  tab.pointer_down()
  expect is_creeping(tab)

  // The red button is the page's first control, so this leaves for the browser's own.
  tab.press("shift+tab")
  expect has_stopped(tab)
}

test "it stops when a touch on the red button is canceled" {
  set_time_limit(120s)
  tab = page_with_creature()
  tab.finger_down(hold_button, 40.0, 20.0)
  expect is_creeping(tab)
  tab.cancel_touch()
  expect has_stopped(tab)
}

test "it stops when the touch of a finger that's resting on the block is canceled" {
  set_time_limit(120s)
  tab = page_with_creature()
  finger_down(tab, "3C")
  wait(1s)
  expect is_creeping(tab)
  tab.cancel_touch()
  expect has_stopped(tab)
}

test "it stops when a resting pen slides off the canvas and is lifted there" {
  set_time_limit(120s)
  tab = page_with_creature()
  point_to_rail(tab, "3C")
  tab.pointer_down()
  wait(1s)
  tab.hover(css("h1"))
  expect is_creeping(tab)
  tab.pointer_up()
  expect has_stopped(tab)
}

test "it stops when Space is let go in a dialog" {
  set_time_limit(120s)
  (opener, closer) = each(("Clear", "Keep them"), ("Help", "Close"))
  tab = page_with_creature()
  tab.key_down("space")
  expect is_creeping(tab)
  tab.click(opener)
  tab.key_up("space")
  tab.click(closer)
  expect has_stopped(tab)
}

test "it goes on for as long as Space is held, even if Enter is pressed and let go" {
  set_time_limit(120s)
  tab = page_with_creature()
  tab.focus(hold_button)
  tab.key_down("space")
  tab.press("enter")
  expect is_creeping(tab)
  tab.key_up("space")
  expect has_stopped(tab)
}

test "it goes on while one finger is on the red button, though a second is lifted" {
  set_time_limit(120s)
  tab = page_with_creature()
  tab.finger_down(hold_button, 40.0, 20.0)
  tab.finger_down(hold_button, 90.0, 20.0, finger: 2)
  tab.finger_up(finger: 2)
  expect is_creeping(tab)
  tab.finger_up()
  expect has_stopped(tab)
}

test "it goes on for as long as Space is held, even if a touch on the block is canceled" {
  set_time_limit(120s)
  tab = page_with_creature()
  tab.key_down("space")
  tab.finger_down(css("canvas"), 20.0, 20.0)
  tab.cancel_touch()

  // That was the sky, so the sentence has a hint, and only the copies show how far it goes.
  wait(1600ms)
  tab.key_up("space")
  wait(5s)
  expect tab.texts(css(".family li")) == ["You", "Mr Banerjee"]
}

type Holder = space | enter | mouse | finger | thumb | resting_palm

fn Holder.take_hold(self, tab: BrowserTab) {
  match self {
    :space | :enter => {
      tab.focus(hold_button)
      tab.key_down(@name)
    }
    :mouse => {
      tab.hover(hold_button)
      tab.pointer_down()
    }
    :finger => tab.finger_down(hold_button, 40.0, 20.0)
    :thumb => tab.finger_down(hold_button, 90.0, 20.0, finger: 2)
    :resting_palm => {
      finger_down(tab, "3C", finger: 3)
      wait(1s)
    }
  }
}

fn Holder.let_go(self, tab: BrowserTab) {
  match self {
    :space | :enter => tab.key_up(@name)
    :mouse => tab.pointer_up()
    :finger => tab.finger_up()
    :thumb => tab.finger_up(finger: 2)
    :resting_palm => tab.finger_up(finger: 3)
  }
}

test "whichever two things hold the button, it's held until both have let go" {
  set_time_limit(300s)
  (steady, tab) = (each(Holder.all), page_with_creature())
  for brief in Holder.all.filter(holder => holder != steady) {
    steady.take_hold(tab)
    brief.take_hold(tab)
    brief.let_go(tab)
    expect tab.is_visible(css(".held"))
    steady.let_go(tab)
    expect not tab.is_visible(css(".held"))
  }
}

test "whichever touch is canceled, a key or the mouse goes on holding the button" {
  set_time_limit(120s)
  (steady, tab) = (each(Holder.space, Holder.enter, Holder.mouse), page_with_creature())
  for touch in [Holder.finger, Holder.resting_palm] {
    steady.take_hold(tab)
    touch.take_hold(tab)
    tab.cancel_touch()
    expect tab.is_visible(css(".held"))
    steady.let_go(tab)
    expect not tab.is_visible(css(".held"))
  }
}

test "whatever holds the button can let go while a dialog covers it" {
  set_time_limit(120s)
  tab = page_with_creature()
  for holder in [Holder.space, Holder.mouse, Holder.finger, Holder.resting_palm] {
    holder.take_hold(tab)

    // Chromium doesn't see the test's clock, and would take a still palm for a tap on the dialog.
    if holder == :resting_palm { tab.finger_move(css("canvas"), 20.0, 20.0, finger: 3) }
    tab.press_in("Clear", "enter")
    holder.let_go(tab)
    tab.click("Keep them")
    expect not tab.is_visible(css(".held"))
  }
}

test "a pen that hesitates on another balcony still draws, and the old creature stays put" {
  set_time_limit(120s)
  tab = page_with_creature()
  before = saved_picture(tab)
  point_to_rail(tab, "2F")
  tab.pointer_down()
  wait(5s)
  for corner in knot().moved(flat("2F").rail()).points { point_to(tab, corner) }
  tab.pointer_up()
  expect tab.texts(css("h2")) == ["The rumor from 2F", "The rumor from 3C"]
  expect tab.texts(css(".family li")) == ["You", "You"]
  tab.click("Undo")
  expect has_stopped(tab) and saved_picture(tab) == before
}

test "a pen that hesitates gets a hint, and leaves no step for Undo if it's lifted" {
  set_time_limit(120s)
  tab = page_with_creature()
  before = tab.stored(:local, "picture")
  point_to_rail(tab, "2F")
  tab.pointer_down()
  wait(5s)
  expect tab.is_visible("Draw a line, or hold the red button to spread the rumor.")
  tab.pointer_up()
  expect has_stopped(tab) and tab.stored(:local, "picture") == before
  tab.click("Undo")
  expect tab.is_disabled("Undo")
}

test "a finger that wobbles on the creature's balcony holds after 0.9 seconds, in any window" {
  set_time_limit(180s)
  (width, height, wobble) =
    each((320, 500, 1.0), (320, 500, 5.0), (390, 800, 5.0), (1280, 800, 5.0))
  tab = open_page()
  tab.resize(width, height)
  whisper(tab, "3C")
  before = saved_picture(tab)
  finger_down(tab, "3C")
  for turn in 1..=9 {
    wait(500ms)
    expect tab.is_visible(css(".held")) == (turn >= 2)
    slide_finger(tab, "3C", wobble * F64(turn % 2))
  }

  tab.finger_up()
  expect 3500 <= saved_picture(tab).rumors[0].distance <= 3700
  expect not tab.has_text(css("main"), "too faint")
  tab.click("Undo")
  expect saved_picture(tab) == before
}

test "a slow line doesn't stand up while it's drawn, and does once the finger only wobbles" {
  set_time_limit(120s)
  tab = open_page()
  tab.resize(390, 800)
  finger_down(tab, "3C")
  for step in 1..=30 {
    wait(100ms)
    slide_finger(tab, "3C", F64(step))
    expect tab.is_disabled("Undo")
  }

  for turn in 1..=8 {
    wait(500ms)
    expect turn < 4 or tab.is_visible(css(".held"))
    slide_finger(tab, "3C", 30.0 + 2.0 * F64(turn % 2))
  }

  tab.finger_up()
  rumor = saved_picture(tab).rumors[0]
  expect rumor.distance > 0 and rumor.tale.mark.line.span() * camera_of(tab).scale() > 29.5
  wait(1s)
  expect saved_picture(tab).rumors == [rumor] and not tab.is_visible(css(".held"))
}
