import test_tabs { css, role, wait }
import ./gestures { hold_button, open_page }

with test_tabs

test "a rumor can be started, spread and taken back with the keys alone" {
  set_time_limit(120s)
  tab = open_page()

  // The first arrow chooses 3D, and there's no sixth floor above 5E.
  for key in ["right", "right", "up", "up", "up", "d"] { tab.press(key) }
  expect tab.texts(css("h2")) == ["The rumor from 5E"]
  tab.key_down("space")
  wait(3s)
  tab.key_up("space")
  wait(2s)
  expect tab.count(css(".family li")) == 2
  for _ in 0..3 { tab.press("ctrl+z") }
  wait(2s)
  expect tab.count(css(".family li")) == 0
}

test "Space doesn't press the button that was last clicked, or take hold again after Undo" {
  set_time_limit(120s)
  tab = open_page()
  tab.click("Doodle")
  tab.key_down("space")
  wait(2s)
  tab.click("Undo")
  tab.key_repeat("space")
  wait(2s)
  tab.key_up("space")
  wait(1s)
  expect tab.texts(css(".family li")) == ["You"]
}

test "Enter holds the red button while that has the focus" {
  tab = open_page()
  tab.focus(hold_button)
  tab.key_down("enter")
  expect tab.is_visible(css(".held"))
  tab.key_up("enter")
  expect not tab.is_visible(css(".held"))
}

test "the help opens and closes" {
  tab = open_page()
  tab.click("Help")
  expect tab.has_text(role(:dialog), "Doodle on it")
  expect tab.has_text(role(:dialog), "A pen that rests after drawing a line stands it up")
  expect tab.has_text(role(:dialog), "only holds if you pressed it on the creature's balcony")
  expect tab.has_text(role(:dialog), "To invite a resident, tap their balcony")
  expect tab.has_text(role(:dialog), "Invite its resident")
  tab.click("Close")
  expect not tab.is_visible(role(:dialog))
}

test "Space still presses a dialog's buttons" {
  tab = open_page()
  tab.click("Doodle")
  tab.click("Clear")
  tab.press_in("Hush it all up", "space")
  expect tab.count(css(".family")) == 0
}

test "Ctrl+Z takes back one step, however long it's held down" {
  set_time_limit(120s)
  tab = open_page()
  for _ in 0..3 { tab.press("d") }
  for key in ["ctrl", "z"] { tab.key_down(key) }
  for _ in 0..5 { tab.key_repeat("z") }
  for key in ["z", "ctrl"] { tab.key_up(key) }
  tab.reload()
  expect tab.count(css(".family")) == 2
}

test "no shortcut changes the picture by repeating" {
  set_time_limit(120s)
  tab = open_page()
  for _ in 0..3 { tab.click("Doodle") }
  for command in commands {
    chord = command.keys.replace("mod", "ctrl")
    keys = chord.split('+').list()
    for key in keys { tab.key_down(key) }
    pressed_once = tab.stored(:local, "picture")
    tab.key_repeat(keys[keys.size - 1])
    for key in keys { tab.key_up(key) }
    expect pressed_once is not none and tab.stored(:local, "picture") == pressed_once
  }
}

test "an arrow that's held goes on along the block" {
  tab = open_page()
  tab.key_down("right")
  for _ in 0..2 { tab.key_repeat("right") }
  expect tab.texts(css(".nameplate small")) == ["3F"]
}
