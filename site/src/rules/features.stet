// What a resident notices in a wire. Each of these expects points that are evenly spaced.
import ./geometry { Point }
import ./wire { Wire }

// The points from one position to another, including both.
pub data Stretch { from: Int, to: Int }

pub fn Stretch.middle(self) -> Int { (@from + @to) / 2 }

// How far through the stretch a position is, from 0 to 1.
pub fn Stretch.share_at(self, index: Int) -> F64 {
  (F64(index - @from) / F64(@to - @from)).clamp(0.0, 1.0)
}

// The part, of this share of the whole length, that bends the most.
pub fn oddest_stretch(wire: Wire, share: F64) -> Stretch { best_stretch(wire, share, 1.0) }

pub fn plainest_stretch(wire: Wire, share: F64) -> Stretch { best_stretch(wire, share, -1.0) }

// A bend counts for most in the middle of a stretch, so that the winner is centered on it.
fn best_stretch(wire: Wire, share: F64, worth_of_bends: F64) -> Stretch {
  reach = (F64(wire.points.size) * share / 2.0).to_int_clamped()
  bends = List.filled_by(wire.points.size, i => wire.turn_at(i, 12).abs())
  var best = reach, best_score = -F64.infinity()
  for middle in reach..wire.points.size - reach by 2 {
    var score = 0.0
    for offset in -reach..=reach {
      score += worth_of_bends * bends[middle + offset] * F64(reach + 1 - offset.abs())
    }

    if score > best_score { (best, best_score) = (middle, score) }
  }

  Stretch { from: best - reach, to: best + reach }
}

// The corners that give the wire its character, and its two ends. A wire that's nearly flat is
// judged more finely, so that a slight wobble counts.
pub fn main_corners(wire: Wire) -> List<Int> {
  (_, depth) = wire.farthest_between(0, wire.points.size - 1)
  wire.corners((depth * 0.6).clamp(wire.span() * 0.01, wire.span() * 0.09))
}

// The stretches that end by crossing their own start, in order. No two of them overlap.
pub fn loops(wire: Wire) -> List<Stretch> {
  (points, stride) = (wire.points, 4)
  var found = List<Stretch>(), start = 0
  for to in stride..points.size by stride {
    for from in start..to - 2 * stride by stride {
      if crosses(points[from], points[from + stride], points[to - stride], points[to]) {
        found.push(Stretch { from, to })
        start = to
        break
      }
    }
  }

  found
}

fn crosses(a: Point, b: Point, c: Point, d: Point) -> Bool {
  separates(a, b, c, d) and separates(c, d, a, b)
}

// Whether c and d are on opposite sides of the line through a and b. The margin stops rounding from
// finding crossings along a straight line.
fn separates(a: Point, b: Point, c: Point, d: Point) -> Bool {
  (b - a).cross(c - a) * (b - a).cross(d - a) < -1e-12
}
