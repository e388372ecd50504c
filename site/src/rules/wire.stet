// One unbroken line, and the ways to measure it.
import ./geometry { Bounds, Point }

pub data Wire { points: List<Point> } where points.size >= 2

pub fn Wire.new(take points: List<Point>) -> Wire { Wire { points } }
pub fn Wire.bounds(self) -> Bounds { Bounds.around(@points) }

// Its width or its height, whichever is more.
pub fn Wire.span(self) -> F64 {
  bounds = @bounds()
  max(bounds.width(), bounds.height())
}

pub fn Wire.length(self) -> F64 {
  var total = 0.0
  for i in 1..@points.size { total += @points[i - 1].distance_to(@points[i]) }
  total
}

pub fn Wire.moved(self, offset: Point) -> Wire { Wire(@points.map(point => point + offset)) }

// The same shape at another size, with its middle at the origin.
pub fn Wire.scaled_to(self, span: F64) -> Wire {
  (center, scale) = (@bounds().center(), span / max(@span(), 1e-9))
  Wire(@points.map(point => (point - center) * scale))
}

// The same line as `count` points, which are evenly spaced along it.
pub fn Wire.resampled(self, count: Int) -> Wire {
  step = @length() / F64(count - 1)
  var points: List<Point> = [@points[0]], covered = 0.0
  for i in 1..@points.size {
    (from, to) = (@points[i - 1], @points[i])
    gap = from.distance_to(to)
    while points.size < count - 1 and F64(points.size) * step < covered + gap {
      points.push(from.toward(to, (F64(points.size) * step - covered) / gap))
    }

    covered += gap
  }

  points.grow_by(count - points.size, @points[@points.size - 1])
  Wire(points)
}

// Averages each point with up to `reach` on either side of it. The two ends stay where they are.
pub fn Wire.smoothed(self, reach: Int) -> Wire {
  var sums: List<Point> = [Point {}]
  for i, point in @points { sums.push(sums[i] + point) }

  Wire(List.filled_by(@points.size, i => {
    room = min(reach, min(i, @points.size - 1 - i))
    (sums[i + room + 1] - sums[i - room]) / F64(2 * room + 1)
  }))
}

// The angle that the line turns through at a point, judged from `reach` points before and after it.
pub fn Wire.turn_at(self, index: Int, reach: Int) -> F64 {
  if index < reach or index + reach >= @points.size { return 0.0 }
  here = @points[index]
  (here - @points[index - reach]).angle_to(@points[index + reach] - here)
}

// The positions of the points that are needed to follow the line to within `tolerance`, including
// both ends. This is the method of Douglas and Peucker.
pub fn Wire.corners(self, tolerance: F64) -> List<Int> {
  var kept: List<Int> = [0], ahead: List<Int> = [@points.size - 1]
  while ahead.pop() is some(to) {
    (index, distance) = @farthest_between(kept[kept.size - 1], to)
    if distance > tolerance { ahead.extend([to, index]) } else { kept.push(to) }
  }

  kept
}

// Which point strays most from the straight line between two others, and by how much.
pub fn Wire.farthest_between(self, from: Int, to: Int) -> (Int, F64) {
  var farthest = (from, 0.0)
  for i in from + 1..to {
    distance = distance_to_segment(@points[i], @points[from], @points[to])
    if distance > farthest.1 { farthest = (i, distance) }
  }

  farthest
}

fn distance_to_segment(point: Point, from: Point, to: Point) -> F64 {
  along = to - from
  share = (point - from).dot(along) / max(along.dot(along), 1e-12)
  point.distance_to(from.toward(to, share.clamp(0.0, 1.0)))
}

pub fn Wire.simplified(self, tolerance: F64) -> Wire {
  Wire(@corners(tolerance).map(i => @points[i]))
}

// The shape that's part of the way from this one to the other.
pub fn Wire.bent_toward(self, other: Wire, share: F64) -> Wire {
  if share <= 0.0 { return self }
  if share >= 1.0 { return other }
  (from, to) = (@resampled(300).points, other.resampled(300).points)
  Wire(List.filled_by(from.size, i => from[i].toward(to[i], share)))
}
