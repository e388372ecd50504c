// The rules' tests say what a pose should be. These read that pose back from the canvas.
import test_tabs { BrowserTab, css, wait }
import ../gestures {
  colors_at, draw_without_lifting, open_page, put_up, shows_wire, tale_from, tick_on,
}
import ../rules/creature { Leg, creature_of }
import ../rules/helpers { picture_of }
import ../rules/picture { hop_time }

with test_tabs

// Puts up a rumor that has gone this far, and gives its creature as it is when it's not trembling.
fn creature_at(tab: BrowserTab, distance: Size) -> Creature {
  picture = picture_of(tale_from(tab, "3C"), distance)
  put_up(tab, picture)
  creature_of(picture.rumors[0], 0.0) else panic("it isn't home yet")
}

fn shows_leg(tab: BrowserTab, leg: Leg) -> Bool {
  shows_wire(tab, Wire([leg.hip, leg.knee, leg.foot]))
}

// Card, pencil and shadows are all gray, so a blind that twitches behind a wire hardly alters this.
fn redness_along(tab: BrowserTab, wire: Wire) -> List<Int> {
  colors_at(tab, wire.resampled(12).points).map(color => color.r - color.g)
}

// In how many of the next ten frames the wire's edge has moved since the frame before.
fn shake_count(tab: BrowserTab, wire: Wire, half_width: F64 = 2.4) -> Int {
  edge = wire.moved(Point(half_width, 0.0))
  var count = 0, before = redness_along(tab, edge)
  for _ in 0..10 {
    wait(100ms)
    now = redness_along(tab, edge)
    if any i in 0..now.size { (now[i] - before[i]).abs() > 30 } { count += 1 }
    before = now
  }

  count
}

test "the creature has a body and six legs as it waits, walks and is retold" {
  set_time_limit(120s)
  tab = open_page()
  tab.set_reduced_motion(true)
  for distance in [0, 450, 3 * hop_time + 1150, 8 * hop_time + 300] {
    creature = creature_at(tab, distance)
    expect shows_wire(tab, creature.body)
    expect creature.legs.count(leg => shows_leg(tab, leg)) == 6
  }
}

test "it leaves no body or legs behind when it moves on" {
  set_time_limit(120s)
  tab = open_page()
  tab.set_reduced_motion(true)
  earlier = creature_at(tab, 450)
  _ = creature_at(tab, 2 * hop_time)
  expect not shows_wire(tab, earlier.body)
  expect not earlier.legs.any(leg => shows_leg(tab, leg))
}

test "it trembles while it waits, at a rail or between two, unless motion is reduced" {
  set_time_limit(120s)
  tab = open_page()
  body = creature_at(tab, each(0, 2 * hop_time + 450)).body
  expect shake_count(tab, body) >= 5
  tab.set_reduced_motion(true)
  wait(200ms)
  expect shake_count(tab, body) == 0
}

test "a copy that it has left keeps still" {
  set_time_limit(120s)
  tab = open_page()
  shed = creature_at(tab, hop_time + 800).shed else panic("it has left a rail")
  expect shows_wire(tab, shed) and shake_count(tab, shed, half_width: 1.5) == 0
}

test "a line is gray pencil while it's drawn, and then stands up red on six legs" {
  set_time_limit(120s)
  tab = open_page()
  tab.set_reduced_motion(true)
  draw_without_lifting(tab, "3C")
  wait(200ms)
  for color in colors_at(tab, tick_on(tab, "3C")) {
    expect color.r < 200 and (color.r - color.g).abs() <= 3
  }

  tab.pointer_up()
  wait(1300ms)
  creature = creature_of(Rumor { tale: Frozen.of(tale_from(tab, "3C")) }, 0.0)
    else panic("it hasn't set off")
  expect shows_wire(tab, creature.body)
  expect creature.legs.count(leg => shows_leg(tab, leg)) == 6
}
