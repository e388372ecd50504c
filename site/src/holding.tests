// The rules prove that nothing creeps once they're told of a release. These tests are about whether
// the page tells them, however a hold ends and however many things are holding.
import test_tabs { BrowserTab, css, wait }
import ./gestures {
  finger_down, has_stopped, hold_button, page_with_creature, point_to_rail, sentence,
}

with test_tabs

fn is_creeping(tab: BrowserTab) -> Bool {
  wait(300ms)
  sentence(tab) == "It creeps next door…"
}

test "it stops when the window loses the focus, though the page still shows" {
  set_time_limit(120s)
  tab = page_with_creature()
  tab.focus(hold_button)
  tab.key_down("space")
  tab.pointer_down()
  expect is_creeping(tab)

  // The red button is the page's first control, so this leaves for the browser's own.
  tab.press("shift+tab")
  expect has_stopped(tab)
}

test "it stops when a touch on the red button is canceled" {
  set_time_limit(120s)
  tab = page_with_creature()
  tab.finger_down(hold_button, 40.0, 20.0)
  expect is_creeping(tab)
  tab.cancel_touch()
  expect has_stopped(tab)
}

test "it stops when the touch of a finger that's resting on the block is canceled" {
  set_time_limit(120s)
  tab = page_with_creature()
  finger_down(tab, "3C")
  wait(1s)
  expect is_creeping(tab)
  tab.cancel_touch()
  expect has_stopped(tab)
}

test "it stops when a resting pen slides off the canvas and is lifted there" {
  set_time_limit(120s)
  tab = page_with_creature()
  point_to_rail(tab, "3C")
  tab.pointer_down()
  wait(1s)
  tab.hover(css("h1"))
  expect is_creeping(tab)
  tab.pointer_up()
  expect has_stopped(tab)
}

test "it stops when Space is let go in a dialog" {
  set_time_limit(120s)
  (opener, closer) = each(("Clear", "Keep them"), ("Help", "Close"))
  tab = page_with_creature()
  tab.key_down("space")
  expect is_creeping(tab)
  tab.click(opener)
  tab.key_up("space")
  tab.click(closer)
  expect has_stopped(tab)
}

test "it goes on for as long as Space is held, even if Enter is pressed and let go" {
  set_time_limit(120s)
  tab = page_with_creature()
  tab.focus(hold_button)
  tab.key_down("space")
  tab.press("enter")
  expect is_creeping(tab)
  tab.key_up("space")
  expect has_stopped(tab)
}

test "it goes on while one finger is on the red button, though a second is lifted" {
  set_time_limit(120s)
  tab = page_with_creature()
  tab.finger_down(hold_button, 40.0, 20.0)
  tab.finger_down(hold_button, 90.0, 20.0, finger: 2)
  tab.finger_up(finger: 2)
  expect is_creeping(tab)
  tab.finger_up()
  expect has_stopped(tab)
}

test "it goes on for as long as Space is held, even if a touch on the block is canceled" {
  set_time_limit(120s)
  tab = page_with_creature()
  tab.key_down("space")
  tab.finger_down(css("canvas"), 20.0, 20.0)
  tab.cancel_touch()

  // That was the sky, so the sentence has a hint, and only the copies show how far it goes.
  wait(1600ms)
  tab.key_up("space")
  wait(5s)
  expect tab.texts(css(".family li")) == ["You", "Mr Banerjee"]
}

type Holder = space | enter | mouse | finger | thumb | resting_palm

fn Holder.take_hold(self, tab: BrowserTab) {
  match self {
    :space | :enter => {
      tab.focus(hold_button)
      tab.key_down(@name)
    }
    :mouse => {
      tab.hover(hold_button)
      tab.pointer_down()
    }
    :finger => tab.finger_down(hold_button, 40.0, 20.0)
    :thumb => tab.finger_down(hold_button, 90.0, 20.0, finger: 2)
    :resting_palm => {
      finger_down(tab, "3C", finger: 3)
      wait(1s)
    }
  }
}

fn Holder.let_go(self, tab: BrowserTab) {
  match self {
    :space | :enter => tab.key_up(@name)
    :mouse => tab.pointer_up()
    :finger => tab.finger_up()
    :thumb => tab.finger_up(finger: 2)
    :resting_palm => tab.finger_up(finger: 3)
  }
}

test "whichever two things hold the button, it's held until both have let go" {
  set_time_limit(300s)
  (steady, tab) = (each(Holder.all), page_with_creature())
  for brief in Holder.all.filter(holder => holder != steady) {
    steady.take_hold(tab)
    brief.take_hold(tab)
    brief.let_go(tab)
    expect tab.is_visible(css(".held"))
    steady.let_go(tab)
    expect not tab.is_visible(css(".held"))
  }
}

test "whichever touch is canceled, a key or the mouse goes on holding the button" {
  set_time_limit(120s)
  (steady, tab) = (each(Holder.space, Holder.enter, Holder.mouse), page_with_creature())
  for touch in [Holder.finger, Holder.resting_palm] {
    steady.take_hold(tab)
    touch.take_hold(tab)
    tab.cancel_touch()
    expect tab.is_visible(css(".held"))
    steady.let_go(tab)
    expect not tab.is_visible(css(".held"))
  }
}

test "whatever holds the button can let go while a dialog covers it" {
  set_time_limit(120s)
  tab = page_with_creature()
  for holder in [Holder.space, Holder.mouse, Holder.finger, Holder.resting_palm] {
    holder.take_hold(tab)

    // Chromium doesn't see the test's clock, and would take a still palm for a tap on the dialog.
    if holder == :resting_palm { tab.finger_move(css("canvas"), 20.0, 20.0, finger: 3) }
    tab.press_in("Clear", "enter")
    holder.let_go(tab)
    tab.click("Keep them")
    expect not tab.is_visible(css(".held"))
  }
}
