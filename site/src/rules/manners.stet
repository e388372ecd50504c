// The nine ways to exaggerate. A retelling depends on the manner and on the wire that was heard,
// and on nothing else.
import math { pi, tau }
import ./features { Stretch, loops, main_corners, oddest_stretch, plainest_stretch }
import ./geometry { Point, ease }
import ./wire { Wire }

pub table Manner | habit: Str                     | past: Str {
  sharpen        | "sharpens corners"             | "sharpened it"
  swell          | "swells loops"                 | "puffed it up"
  repeat         | "repeats the oddest bit twice" | "repeated the oddest bit"
  hook           | "puts a hook on the end"       | "put a hook on the end"
  heighten       | "tells tall tales"             | "made a tall tale of it"
  deepen         | "makes much of every wobble"   | "made much of the wobbles"
  barb           | "adds a barb"                  | "added a barb"
  embroider      | "embroiders the dull part"     | "embroidered it"
  twist          | "twists everything"            | "twisted it"
}

// No story grows past this, which is a little over three floors.
pub const largest_span = 370.0

// Each manner is given a wire of this span, with this many evenly spaced points.
const working_span = 100.0
const point_count = 600

// At that span, a wire that strays less than this from a ruler is straight.
const least_bend = 2.0

// The wire that a resident of this manner passes on, with its middle at the origin.
pub fn retell(manner: Manner, heard: Wire) -> Wire {
  wire = bowed_if_straight(heard.scaled_to(working_span).resampled(point_count))
  told = match manner {
    :sharpen => sharpen(wire)
    :swell => swell(wire)
    :repeat => repeat(wire)
    :hook => hook(wire)
    :heighten => heighten(wire)
    :deepen => deepen(wire)
    :barb => barb(wire)
    :embroider => embroider(wire)
    :twist => twist(wire)
  }

  told.simplified(0.06).scaled_to(grown(heard.span()))
}

// The larger a story is, the faster it grows, until it nears the limit. So the early copies stay
// clear of each other, and it reaches three floors at about the ninth balcony.
fn grown(span: F64) -> F64 {
  span + min(span * (0.1 + span / 600.0), 0.7 * (largest_span - span))
}

// What share of the wire this length is, within limits that suit a short wire and a tangled one.
fn share_for(length: F64, wire: Wire) -> F64 { (length / wire.length()).clamp(0.05, 0.24) }

// A ruled line would give most of the residents nothing to work on, so they hear a slight bend. If
// the pen doubled back, each stroke bends to its own left, and so they part.
fn bowed_if_straight(wire: Wire) -> Wire {
  start = wire.points[0]
  farthest = wire.points.max_by(it => it.distance_to(start)) else panic("a wire has points")
  along = (farthest - start).unit()
  if wire.points.any(it => along.cross(it - start).abs() > least_bend) { return wire }

  turns = wire.corners(least_bend)
  strokes = List.filled_by(turns.size - 1, k => Stretch { from: turns[k], to: turns[k + 1] })
  longest = strokes.map(it => it.to - it.from).max() else panic("a wire has two ends")
  each_point(i => {
    Stretch { from, to } = strokes[strokes.partition_point(it => it.to < i)]
    side = (wire.points[from] - wire.points[to]).unit().quarter_turned()
    depth = 6.0 * F64(to - from) / F64(longest)
    wire.points[i] + side * depth * (pi * F64(i - from) / F64(to - from)).sin()
  })
}

fn each_point(place: fn(Int) -> Point) -> Wire { Wire(List.filled_by(point_count, i => place(i))) }

// Pulls the wire tighter between its corners, and draws each corner out to a point.
fn sharpen(wire: Wire) -> Wire {
  corners = main_corners(wire)
  tips = corners.map(i => wire.points[i])
  pulls = List.filled_by(tips.size, k => {
    if k == 0 or k == tips.size - 1 { return Point {} }
    ((tips[k] - tips[k - 1]).unit() + (tips[k] - tips[k + 1]).unit()).unit() * 10.0
  })

  each_point(i => {
    k = max(corners.partition_point(corner => corner < i), 1)
    share = Stretch { from: corners[k - 1], to: corners[k] }.share_at(i)
    taut = wire.points[i].toward(tips[k - 1].toward(tips[k], share), 0.4)
    taut + pulls[k - 1] * (1.0 - share).powi(3) + pulls[k] * share.powi(3)
  })
}

// Enlarges each loop about its crossing. If there's none, it blows the oddest bend up like a
// bubble.
fn swell(wire: Wire) -> Wire {
  found = loops(wire)
  if found.is_empty() { return bubble(wire, oddest_stretch(wire, 0.6)) }
  swollen = each_point(i => {
    around = found.first_where(it => it.from <= i <= it.to) else return wire.points[i]
    crossing = wire.points[around.from].toward(wire.points[around.to], around.share_at(i))
    crossing.toward(wire.points[i], 1.6)
  })

  swollen.smoothed(6)
}

fn bubble(wire: Wire, part: Stretch) -> Wire {
  round = wire.smoothed(30).smoothed(30)
  center = wire.smoothed(part.middle() - part.from).points[part.middle()]
  each_point(i => {
    weight = (pi * part.share_at(i)).sin().powi(2)
    blown = round.points[i] + (round.points[i] - center).unit() * 22.0
    wire.points[i].toward(blown, weight)
  })
}

// Lays two more of the oddest bit end to end after the first, fanned out like fingers.
fn repeat(wire: Wire) -> Wire {
  part = oddest_stretch(wire, share_for(65.0, wire))
  start = wire.points[part.from]
  stride = wire.points[part.to] - start
  fan = 0.25 * (wire.points[part.middle()] - start).angle_to(stride).clamp(-1.3, 1.3)
  lead = wire.points[..part.to].map(point => (point - start - stride).rotated(-fan))
  echo = wire.points[part.from..part.to].map(point => point - start)
  rest = wire.points[part.from..].map(point => (point - start).rotated(fan) + stride)
  Wire(lead + echo + rest)
}

// Lengthens the end, and curls it further in the way that it was already bending.
fn hook(wire: Wire) -> Wire {
  kept = F64(point_count) * (1.0 - share_for(38.0, wire))
  tail = Stretch { from: kept.to_int_clamped(), to: point_count - 1 }
  curl = 3.8.copysign(wire.turn_at(tail.middle(), tail.middle() - tail.from))
  var points = wire.points[..=tail.from].list()
  for i in tail.from + 1..=tail.to {
    step = (wire.points[i] - wire.points[i - 1]) * 2.0
    points.push(points[i - 1] + step.rotated(curl * tail.share_at(i).powi(2)))
  }

  Wire(points)
}

// Tips the wire up a little, so that even a flat one gains height, and then pulls it upward. One
// that's already tall is pulled less, or it would end as a needle.
fn heighten(wire: Wire) -> Wire {
  flatness = wire.bounds().width() / working_span
  tilt = (0.3 * flatness).copysign(wire.points.sum(point => point.x * point.y))
  each_point(i => {
    tipped = wire.points[i].rotated(tilt)
    Point(tipped.x, tipped.y * (1.1 + 0.35 * flatness.powi(2)))
  })
}

// Pushes each point further from the line's general drift. The slighter the wobbles are, the more
// is made of them.
fn deepen(wire: Wire) -> Wire {
  bulges = bulges_of(wire)
  deepest = bulges.map(it => it.length()).max() else 0.0
  each_point(i => wire.points[i] + bulges[i] * (0.4 + 11.0 / max(deepest, 1.0)))
}

fn bulges_of(wire: Wire) -> List<Point> {
  drift = wire.smoothed(point_count / 7)
  List.filled_by(point_count, i => wire.points[i] - drift.points[i])
}

// Grows a curved thorn from the place that sticks out most, and sweeps it back along the wire.
fn barb(wire: Wire) -> Wire {
  reach = (F64(point_count) * 9.0 / max(wire.length(), 100.0)).to_int_clamped(2, 54)
  bulges = bulges_of(wire)
  root = reach + (bulges[reach..point_count - reach].find_max_by(it => it.length()) else 0)
  (start, end) = (wire.points[root - reach], wire.points[root + reach])
  outward = bulges[root].unit()
  side = outward.quarter_turned()
  sweep = side * 1.0.copysign(side.dot(start - end))
  tip = wire.points[root] + outward * 26.0 + sweep * 20.0
  thorn = curve(start, start.toward(end, 0.3) + outward * 22.0, tip)
    + curve(tip, end + outward * 30.0, end)
  Wire(wire.points[..root - reach].list() + thorn + wire.points[root + reach..].list())
}

fn curve(from: Point, control: Point, to: Point) -> List<Point> {
  List.filled_by(21, i => {
    share = F64(i) / 20.0
    from.toward(control, share).toward(control.toward(to, share), share)
  })
}

// Works a loop into the plainest part, on the side that faces away from the middle.
fn embroider(wire: Wire) -> Wire {
  part = plainest_stretch(wire, share_for(36.0, wire))
  along = (wire.points[part.to] - wire.points[part.from]).unit()
  side = along.quarter_turned()
  outward = side * 1.0.copysign(side.dot(wire.points[part.middle()]))
  each_point(i => {
    angle = tau * ease(part.share_at(i), 0.0, 1.0)
    wire.points[i] + (along * angle.sin() + outward * (1.0 - angle.cos())) * 11.0
  })
}

// Turns the middle one way and the outside the other. The pivot is off center, since a circle would
// otherwise come out as it went in.
fn twist(wire: Wire) -> Wire {
  pivot = wire.points[point_count / 2] * 0.6
  (whole, middle) = (chord(wire, 0), chord(wire, point_count / 3))
  direction = 1.0.copysign(whole.cross(middle))
  each_point(i => {
    arm = wire.points[i] - pivot
    arm.rotated(direction * (0.7 - arm.length() / 50.0))
  })
}

// The straight way across the wire, once this many points have been left off each end.
fn chord(wire: Wire, inset: Int) -> Point {
  wire.points[point_count - 1 - inset] - wire.points[inset]
}
