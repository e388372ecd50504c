import random
import ./helpers { flat }

const home = flat("3C")

fn line_from(points: [Point]) -> Wire {
  var press = Press { home, points: [points[0]] }
  for point in points[1..] { press.extend(point) }
  (press.mark() else panic("that should be a line")).line
}

test "a patch of shading stands up as tall as it was drawn" {
  shading = List.filled_by(121, i => home.rail() + Point(0.5 * F64(i), -60.0 * F64(i % 2)))
  expect line_from(shading).bounds().height() > 55.0
}

test "however long a line is, its mark passes by each of its corners, and is small enough to save" (
  seed: Int,
  stroke_count: u8,
) {
  var rng = random.new(seed), corners: List<Point> = [home.rail(), home.rail() + Point(90.0, 0.0)]
  for _ in 0..stroke_count {
    corners.push(home.rail() + Point(rng.float(), -rng.float()) * 90.0)
  }

  line = line_from(corners)
  passed = line.resampled(line.length().to_int_clamped()).points
  expect corners.all(corner => passed.any(point => point.distance_to(corner) < 4.0))
  expect line.points.size <= 600
}

test "a pen has drawn no line until it strays beyond its slack, and then has even if it comes back" {
  var press = Press { home, slack: 28.0, points: [home.rail()] }
  for offset in [Point(28.0, 0.0), Point(-28.0, 0.0), Point(19.0, 19.0)] {
    press.extend(home.rail() + offset)
    expect not press.is_line() and press.mark() is none
  }

  for offset in [Point(20.0, 20.0), Point {}] {
    press.extend(home.rail() + offset)
    expect press.is_line() and press.mark() is not none
  }
}
