import math { pi }

const elbow = Wire([Point(0.0, 0.0), Point(30.0, 0.0), Point(30.0, 10.0)])

expect elbow.span() == 30.0 and elbow.length() == 40.0
expect elbow.scaled_to(60.0).points == [Point(-30.0, -10.0), Point(30.0, -10.0), Point(30.0, 10.0)]
expect elbow.turn_at(1, 1).is_near(pi / 2.0, 1e-9) and elbow.turn_at(0, 1) == 0.0

test "resampling spaces points evenly, and simplifying finds the corner again" {
  expect elbow.resampled(5).points.map(it => it.x + it.y) == [0.0, 10.0, 20.0, 30.0, 40.0]
  expect elbow.resampled(41).simplified(0.5) == elbow
}

test "a line that goes nowhere can still be resampled" {
  dot = Point(4.0, 4.0)
  expect Wire([dot, dot]).resampled(3).points == [dot, dot, dot]
}

test "a line that doubles back keeps its far end" {
  hairpin = Wire([Point(0.0, 0.0), Point(50.0, 0.0), Point(0.0, 0.0)])
  expect hairpin.simplified(1.0) == hairpin
}

test "smoothing cuts the corner and leaves the ends" {
  expect elbow.smoothed(5).points == [Point(0.0, 0.0), Point(20.0, 10.0 / 3.0), Point(30.0, 10.0)]
}

test "bending goes from one shape to the other" {
  moved = elbow.moved(Point(0.0, 8.0))
  expect elbow.bent_toward(moved, 0.0) == elbow and elbow.bent_toward(moved, 1.0) == moved
  expect elbow.bent_toward(moved, 0.25).points[0] == Point(0.0, 2.0)
}
