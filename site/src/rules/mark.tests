import ./helpers { flat }
import ./shapes { knot, mark_on }

const home = flat("3C")

test "a click, a twitch and a line off the stage aren't marks" {
  start = home.rail()
  expect Mark.of(home, [start]) is none
  expect Mark.of(home, [start, start + Point(7.0, 7.0)]) is none
  expect Mark.of(home, [start, Point(9000.0, 0.0)]) is none
  expect Mark.of(home, [start, Point(F64.nan(), 0.0)]) is none
  expect Mark.of(home, [start, start + Point(8.0, 0.0)]) is not none
}

test "a mark keeps its size as it stands up, unless it's tiny or large" {
  for (drawn, stood) in [(10.0, 44.0), (50.0, 50.0), (300.0, 56.0)] {
    expect mark_on(home, knot().scaled_to(drawn)).wire().span().is_near(stood, 1e-6)
  }
}
