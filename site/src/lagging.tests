// A busy tab reads the storage as it was some time ago. Here each tab has a browser to itself, and
// the test carries their writes across when it chooses, whatever keys they use.
import json
import test_tabs { BrowserTab, css, open_blank_tab, wait }
import ./gestures { hold_for, point_to_rail, saved_picture, tap }
import ./rules/doodles { Doodle }
import ./rules/helpers { as_json, flat, picture_of }
import ./rules/saved { SavedRumor, saved_rumors }
import ./rules/tale { Tale }

with test_tabs

// `sent` is what its storage held when the other tab was last told.
data LaggingTab { tab: BrowserTab, sent: Map<Text, Text> }

fn entries(tab: BrowserTab) -> Map<Text, Text> {
  keys = tab.stored_keys(:local)
  Map.of(keys, key => (key, tab.stored(:local, key) else panic("it was just listed")))
}

// A rumor from 2F has gone home, and one from 3C has a guest on 3F.
fn open_lagging(browser: Str) -> LaggingTab {
  var picture = picture_of(Tale(Doodle.curl.on(flat("2F"))), 99_000)
  picture.whisper(Tale(Doodle.wobble.on(flat("3C"))))
  picture.invite(flat("3F"))
  tab = open_blank_tab(browser: browser)
  tab.set_frame_rate(4)
  tab.store(:local, "picture", as_json(picture))
  tab.visit("/")
  LaggingTab { tab, sent: entries(tab) }
}

fn LaggingTab.take_writes(edit self) -> Map<Text, Text?> {
  now = entries(@tab)
  keys = (now.keys() + @sent.keys()).filter(key => now.get(key) != @sent.get(key))
  @sent = now
  Map.of(keys, key => (key, now.get(key)))
}

fn LaggingTab.hear(edit self, writes: Map<Text, Text?>) {
  for key, value in writes {
    @tab.store(:local, key, value)
    if value is some(text) { @sent[key] = text } else { _ = @sent.swap_remove(key) }
  }
}

// Where both have written to one key, the second's write was the later.
fn exchange(edit first: LaggingTab, edit second: LaggingTab) {
  var earlier = first.take_writes()
  later = second.take_writes()
  earlier.retain((key, _) => not later.has(key))
  first.hear(later)
  second.hear(earlier)
}

type Work = line | hold | invitation | withdrawal | undo_step | undo_line | clear

fn Work.do_in(self, tab: BrowserTab) {
  match self {
    :line => _ = doodle_on(tab, "5E")
    :hold => hold_for(tab, 1s)
    :invitation => tap(tab, "5F")
    :withdrawal => tap(tab, "3F")
    :undo_step => tab.click("Undo")
    :undo_line => for _ in 0..2 { tab.click("Undo") }
    :clear => for button in ["Clear", "Hush it all up"] { tab.click(button) }
  }
}

fn rumors_in(tab: BrowserTab) -> List<SavedRumor> { saved_rumors(saved_picture(tab)) }

fn doodle_on(tab: BrowserTab, number: Str) -> SavedRumor {
  point_to_rail(tab, number)
  tab.press("d")
  rumors_in(tab).last() else panic("a doodle is saved")
}

fn expect_has(tab: BrowserTab, rumors: [SavedRumor]) {
  wait(4s)
  expect rumors_in(tab) == rumors and tab.count(css(".family")) == rumors.size
}

test "whatever one tab has saved or undone stays so, when another draws before hearing of it" {
  set_time_limit(300s)
  var first = open_lagging("first"), second = open_lagging("second")
  before = rumors_in(first.tab)
  each(Work.all).do_in(first.tab)
  expect rumors_in(first.tab) != before
  expected = rumors_in(first.tab) + [doodle_on(second.tab, "1B")]

  if each(true, false) {
    for _ in 0..2 { exchange(edit first, edit second) }
    expect first.take_writes().is_empty() and second.take_writes().is_empty()
    expect_has(first.tab, expected)
  } else {
    // The first tab is closed before it hears anything, so it can't put things right.
    var writes = first.take_writes()
    first.tab.close()
    later = second.take_writes()
    writes.retain((key, _) => not later.has(key))
    second.hear(writes)
  }

  expect_has(second.tab, expected)
  second.tab.reload()
  expect_has(second.tab, expected)
}

test "a line that one tab has saved survives whatever another does before hearing of it" {
  set_time_limit(300s)
  var first = open_lagging("first"), second = open_lagging("second")
  drawn = doodle_on(first.tab, "1B")
  each(Work.all).do_in(second.tab)
  expected = rumors_in(second.tab) + [drawn]
  for _ in 0..2 { exchange(edit first, edit second) }
  for tab in [first.tab, second.tab] {
    expect rumors_in(tab).size == expected.size and expected.all(it => rumors_in(tab).has(it))
  }
}
