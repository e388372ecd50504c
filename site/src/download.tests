import test_tabs { BrowserTab, becomes_true }
import ./gestures { hold_for, open_page, page_with_creature, tap, whisper }

with test_tabs

fn save(tab: BrowserTab) -> List<u8> {
  count = tab.downloads().size
  tab.click("Save")
  expect becomes_true(10s, () => tab.downloads().size > count)
  tab.downloads()[count].body
}

test "Save gives a PNG, which is the same byte for byte after an Undo" {
  set_time_limit(120s)
  tab = open_page()
  whisper(tab, "2F")
  hold_for(tab, 1800ms)
  before = save(tab)
  expect before[1..4] == "PNG".bytes and before.be32(16) == 2900 and before.be32(20) == 2260

  whisper(tab, "3C")
  expect save(tab) != before
  tab.click("Undo")
  expect save(tab) == before
}

test "the PNG has no guide, so an invitation doesn't change it" {
  set_time_limit(120s)
  tab = page_with_creature()
  before = save(tab)
  tap(tab, "5F")
  expect tab.is_visible("Captain Moss is invited, and twists everything.") and save(tab) == before
}
