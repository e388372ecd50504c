import ./shapes { blip, knot, straight, wobble }

test "the oddest stretch is centered on the peak, and the plainest misses it" {
  line = blip().resampled(600)
  expect line.points[oddest_stretch(line, 0.3).middle()].x.is_near(35.0, 0.5)
  expect line.points[plainest_stretch(line, 0.3).to].x < 32.0
}

test "a slight wobble has a corner at its crest and at its trough" {
  line = wobble().resampled(600)
  [_, crest, trough, _] = main_corners(line) else panic("there should be four")
  expect line.points[crest].y.is_near(4.0, 0.2) and line.points[trough].y.is_near(-4.0, 0.2)
}

test "a loop is found from its crossing round to its crossing" {
  line = knot().resampled(600)
  [found] = loops(line) else panic("there should be one")
  for end in [found.from, found.to] { expect line.points[end].distance_to(Point(30.0, 0.0)) < 1.0 }
}

test "a line that never crosses itself has no loops" {
  for line in [straight(), blip(), wobble()] { expect loops(line.resampled(600)).is_empty() }
}
