// The way ahead, read back from the canvas.
import test_tabs { BrowserTab, css, role, wait }
import ../gestures {
  colors_at, hold_for, is_pencil, open_page, put_up, saved_picture, shows_guide, shows_wire,
  tale_from, tap, whisper,
}
import ../rules/creature { creature_of }
import ../rules/helpers { five_doodles, flat, opened, picture_of }
import ../rules/picture { Picture, hop_time }
import ../rules/wire { Wire }

with test_tabs

fn led_round(tab: BrowserTab, distance: Size) -> Picture {
  var picture = picture_of(tale_from(tab, "3C"), 0)
  for number in ["3F", "5F", "5C"] { picture.invite(flat(number)) }
  picture.set_off()
  picture.creep(distance)
  picture
}

// The balconies that have a guest's dark disc. This looks off the line, and beside the number.
fn marked(tab: BrowserTab) -> List<Text> {
  all = ["3C", "3D", "3E", "3F", "4F", "5F", "5E", "5D", "5C", "4C"].map(it => flat(it))
  colors = colors_at(tab, all.map(it => it.rail() + Point(-9.5, 7.0)))
  all.filter(it => is_pencil(colors[all.find(it) else 0])).map(it => it.number())
}

test "the guide shows what's left of the route and its guests, until the creature is home" {
  set_time_limit(180s)
  tab = open_page()
  tab.set_reduced_motion(true)
  (hops, way, guests) = each(
    (0, "3C 3D 3E 3F 4F 5F 5E 5D 5C 4C 3C", "3F 5F 5C"),
    (4, "4F 5F 5E 5D 5C 4C 3C", "5F 5C"),
    (10, "", ""),
  )
  put_up(tab, led_round(tab, hops * hop_time))
  expect shows_guide(tab, way) and marked(tab).join(" ") == guests
}

test "an arrowhead on each hop points the way that it runs" {
  set_time_limit(120s)
  tab = open_page()
  tab.resize(1280, 800, pixel_ratio: 2.0)
  put_up(tab, led_round(tab, 0))
  for (from, to) in [("3D", "3E"), ("3F", "4F"), ("5E", "5D"), ("5C", "4C")] {
    (start, end) = (flat(from).rail(), flat(to).rail())
    (middle, along) = (start.toward(end, 0.5), (end - start).unit())
    wings = [-2.5, 4.5].map(ahead => middle + along * ahead + along.quarter_turned() * 5.5)
    expect colors_at(tab, wings).map(it => is_pencil(it)) == [true, false]
  }
}

// The most that any of some points on this wire is redder than gray.
fn redness(tab: BrowserTab, wire: Wire) -> Int {
  colors_at(tab, wire.resampled(12).points).map(it => it.r - it.g).max() else 0
}

test "earlier rumors are paler only while there's a creature, which is bold even on a phone" {
  set_time_limit(120s)
  (tab, (width, height)) = (open_page(), each((1280, 800), (320, 500)))
  tab.resize(width, height, pixel_ratio: 2.0)
  tab.set_reduced_motion(true)
  var picture = picture_of(tale_from(tab, "2F"), 20 * hop_time)
  earlier = picture.rumors[0].latest().on_rail()
  put_up(tab, picture)
  expect redness(tab, earlier) > 130

  picture.whisper(tale_from(tab, "1A"))
  put_up(tab, picture)
  expect 60 < redness(tab, earlier) < 90
  body = creature_of(picture.rumors[1], 0.0)?.body else panic("it hasn't set off")
  expect colors_at(tab, body.resampled(12).points).all(it => it.r > it.g + 100)
  next_door = picture.rumors[1].tale.tellings[1].balcony.rail()
  expect is_pencil(colors_at(tab, [flat("1A").rail().toward(next_door, 0.75)])[0])

  picture.set_off()
  picture.creep(20 * hop_time)
  put_up(tab, picture)
  expect redness(tab, earlier) > 130
}

test "a picture from an earlier version has no guide until Undo, and then it can be steered" {
  set_time_limit(180s)
  tab = open_page()
  tab.set_reduced_motion(true)
  put_up(tab, opened(five_doodles))
  expect shows_guide(tab, "")
  tab.click("Undo")
  wait(5s)
  for key in ["right", "up", "right", "right", "i"] { tab.press(key) }
  wait(200ms)

  // The creature is still short of 4E.
  expect shows_guide(tab, "3E 4E 4F 5F 5E 5D 5C 5B")
}

test "the guide changes at once with a tap, and Undo brings back the one before" {
  set_time_limit(180s)
  tab = open_page()
  tale = tale_from(tab, "3C")
  put_up(tab, picture_of(tale, 0))
  tap(tab, "5F")
  wait(100ms)
  expect shows_guide(tab, "3C 3D 3E 3F 4F 5F 5E 4E 4D 4C 3C")
  tab.click("Undo")
  wait(100ms)
  expect shows_guide(tab, tale.tellings.map(it => it.balcony.number()).join(" "))
}

test "the guide and its guest's number stay while a copy is picked out and the creature is hidden" {
  set_time_limit(180s)
  tab = open_page()
  tab.resize(1280, 800, pixel_ratio: 2.0)
  tab.set_reduced_motion(true)
  whisper(tab, "3C")
  tap(tab, "5F")
  hold_for(tab, 2s)
  rumor = saved_picture(tab).rumors[0]
  body = creature_of(rumor, 0.0)?.body else panic("it isn't home yet")
  expect redness(tab, body) > 130

  tab.hover(role(:button, "Mr Banerjee put a hook on the end"))
  wait(200ms)
  expect shows_wire(tab, rumor.copies()[1].on_rail()) and not shows_wire(tab, body)
  expect shows_guide(tab, "3D 3E 3F 4F 5F 5E 4E 4D 4C 3C") and marked(tab) == ["5F"]

  // Of all the numbers, only a 1 is white all the way down the middle of its disc.
  stem = [-6.0, -3.0, 0.0, 3.0, 6.0].map(y => flat("5F").rail() + Point(0.5, y))
  expect colors_at(tab, stem).all(it => it.g > 200)
}
