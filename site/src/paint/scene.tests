import test_tabs { BrowserTab, TestColor, css, wait }
import ../gestures { camera_of, flat_2f, flat_3c, hold_for, open_page, tale_from, whisper }
import ../rules/geometry { Point }

with test_tabs

fn colors_at(tab: BrowserTab, places: [Point]) -> List<TestColor> {
  camera = camera_of(tab)
  places.map(place => camera.to_screen(place)).map(it => tab.color_at(css("canvas"), it.x, it.y))
}

// In how many of the next 20 frames there's a dark gap in the blind, just beside the eyes.
fn peek_count(tab: BrowserTab, balcony: Balcony) -> Int {
  var count = 0
  for _ in 0..20 {
    wait(100ms)
    if colors_at(tab, [balcony.rail() + Point(31.0, -43.5)])[0].r < 140 { count += 1 }
  }

  count
}

test "the blind next door twitches, and one far away doesn't" {
  set_time_limit(120s)
  (tab, next_door) = (open_page(), Balcony { bay: 1, floor: 3 })
  expect peek_count(tab, next_door) == 0
  whisper(tab, flat_3c)
  expect 0 < peek_count(tab, next_door) < 20
  expect peek_count(tab, flat_2f) == 0
}

test "Undo restores the very pixels that a rumor covered, and the creature before it" {
  set_time_limit(120s)
  tab = open_page()

  // This stops the trembling, so that two frames can be compared.
  tab.set_reduced_motion(true)
  places = [flat_2f, flat_3c].flat_map(home => {
    tale_from(tab, home).tellings[..3].flat_map(telling => telling.on_rail().resampled(12).points)
  })

  whisper(tab, flat_2f)
  hold_for(tab, 2s)
  before = colors_at(tab, places)
  whisper(tab, flat_3c)
  hold_for(tab, 3s)
  tab.click("Doodle")
  wait(200ms)
  expect colors_at(tab, places) != before
  for _ in 0..3 { tab.click("Undo") }
  wait(3s)
  expect colors_at(tab, places) == before
}
