// What the page says to a press that comes to nothing, and where it says it.
import test_tabs { BrowserTab, css, wait }
import ./gestures { camera_of, open_page }
import ./rules/geometry { Point }
import ./rules/route { flat }
import ./steering { finger_down, too_faint }

with test_tabs

const unheard = "Nobody would hear it there. Start on a balcony."
const sky = Point(0.0, -900.0)

fn touch(tab: BrowserTab, place: Point) {
  pixel = camera_of(tab).to_screen(place)
  tab.finger_down(css("canvas"), pixel.x, pixel.y)
}

// Every hint on the page, once for each copy.
fn hints(tab: BrowserTab) -> List<Text> {
  tab.screen()
    .lines()
    .flat_map(line => [too_faint, unheard].filter(it => line.contains(it)).map(it => Text(it)))
}

test "on a small phone, only the latest hint shows, and a line can be drawn at once" {
  set_time_limit(120s)
  (width, height) = each((320, 500), (390, 664))
  tab = open_page()
  tab.resize(width, height)
  for place in [flat("2C").rail(), flat("2E").rail(), flat("1D").rail(), sky, sky] {
    touch(tab, place)
    tab.finger_up()
    expect hints(tab) == [if place == sky { unheard } else { too_faint }]
  }

  finger_down(tab, "3C", slip: 20.0)
  tab.finger_up()
  expect tab.texts(css("h2")) == ["The rumor from 3C"] and hints(tab).is_empty()
}

test "a finger that stays for a second on a blank block is only looking" {
  set_time_limit(120s)
  tab = open_page()
  tab.resize(320, 500)
  finger_down(tab, "2C")
  wait(1s)
  tab.finger_up()
  expect hints(tab).is_empty()
}
