const home = Balcony { bay: 2, floor: 3 }

fn line_from(points: [Point]) -> Wire {
  var sketch = Sketch(home, points[0])
  for point in points[1..] { sketch.extend(point) }
  (sketch.mark() else panic("that should be a line")).line
}

test "a patch of shading stands up as tall as it was drawn" {
  shading = List.filled_by(121, i => home.rail() + Point(0.5 * F64(i), -60.0 * F64(i % 2)))
  expect line_from(shading).bounds().height() > 55.0
}
