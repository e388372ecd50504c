import test_tabs { BrowserTab, wait }
import ../gestures {
  colors_at, hold_for, open_page, point_to_rail, put_up, shows_wire, tale_from, whisper,
}
import ../rules/geometry { Point }
import ../rules/helpers { flat, picture_of }
import ../rules/picture { hop_time }

with test_tabs

// In how many of the next 20 frames there's a dark gap in the blind, just beside the eyes.
fn peek_count(tab: BrowserTab, balcony: Balcony) -> Int {
  var count = 0
  for _ in 0..20 {
    wait(100ms)
    if colors_at(tab, [balcony.rail() + Point(31.0, -43.5)])[0].r < 140 { count += 1 }
  }

  count
}

test "the blind next door twitches, and one far away doesn't" {
  set_time_limit(120s)
  (tab, next_door) = (open_page(), flat("3B"))
  expect peek_count(tab, next_door) == 0
  whisper(tab, "3C")
  expect 0 < peek_count(tab, next_door) < 20
  expect peek_count(tab, flat("2F")) == 0
}

test "Undo restores the very pixels that a rumor covered, and the creature before it" {
  set_time_limit(120s)
  tab = open_page()

  // This stops the trembling, so that two frames can be compared.
  tab.set_reduced_motion(true)
  places = ["2F", "3C"].flat_map(home => {
    tale_from(tab, home).tellings[..3].flat_map(telling => telling.on_rail().resampled(12).points)
  })

  whisper(tab, "2F")
  hold_for(tab, 2s)
  before = colors_at(tab, places)
  whisper(tab, "3C")
  hold_for(tab, 3s)
  tab.click("Doodle")
  wait(200ms)
  expect colors_at(tab, places) != before
  for _ in 0..3 { tab.click("Undo") }
  wait(3s)
  expect colors_at(tab, places) == before
}

test "every balcony has a figure in its doorway, a rail, and a long shadow" {
  set_time_limit(120s)
  tab = open_page()
  tab.resize(1280, 800, pixel_ratio: 2.0)

  // A press on the block puts away the pencil that shows what to do.
  point_to_rail(tab, "3C")
  tab.pointer_down()
  wait(200ms)
  for balcony in balconies {
    places = [
      (-12.0, -52.0), (-12.0, -8.0), (-4.0, -8.0), (-26.0, 1.5), (85.0, 45.0), (85.0, -30.0),
    ]
    [door, figure, twin, rail, shadow, wall] = colors_at(
      tab,
      places.map(((x, y)) => balcony.rail() + Point(x, y)),
    ).map(color => color.r) else panic("there are six")
    expect door < 235 and max(figure, twin) > 250 and rail > 250
    expect shadow < 235 and wall > 250
  }
}

test "dots join each copy to the one before, both on the way and once it's home" {
  set_time_limit(120s)
  tab = open_page()
  tale = tale_from(tab, "3C")
  (from, to) = (tale.tellings[1].perch, tale.tellings[2].perch)
  places = List.filled_by(40, i => from.toward(to, 0.1 + 0.25 * F64(i) / 40.0))
  for (distance, is_joined) in [(0, false), (4 * hop_time, true), (20 * hop_time, true)] {
    put_up(tab, picture_of(tale, distance))
    stripes = colors_at(tab, places).chunks_by(color => color.r > color.g + 15).map(it => it.size)
    expect (stripes.size >= 6) == is_joined
  }
}

test "a finished rumor is wiped off when another tab puts a different one in its place" {
  set_time_limit(120s)
  tab = open_page()
  tales = ["3C", "2F"].map(home => tale_from(tab, home))
  for i, tale in tales {
    put_up(tab, picture_of(tale, 20 * hop_time))
    expect tales.map(it => shows_wire(tab, it.tellings[9].on_rail())) == [i == 0, i == 1]
  }
}
