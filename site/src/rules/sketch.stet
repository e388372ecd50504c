// A line while it's being drawn.
import ./block { Balcony, stage }
import ./geometry { Point }
import ./mark { Mark, least_span }
import ./wire { Wire }

// A pen that stays down and still for this many milliseconds has finished its line.
pub const rest_time = 900

// A pen that has stayed within this many screen pixels of a place is resting there, and if that's
// its press, it has drawn no line. The extra thousandth keeps rounding from counting a slip of
// exactly 6.
pub const longest_slip = 6.001

// A line is smoothed in steps of one unit. Past this many they lengthen, so that it's never slow.
const most_steps = 30_000

// A mark is saved, so it keeps no more points than this.
const most_points = 600

// How long the pen has stayed near a place, counting only while that could hold the button.
pub data Rest { place: Point, time: Int = 0 }

pub data Sketch {
  home: Balcony,
  // Whether that was the creature's balcony when the pen was pressed.
  is_by_creature: Bool = false,
  // How far `longest_slip` reaches on the wall, at the size that the block is shown.
  slack: F64 = 0.0,
  points: List<Point>,
  // Each place where it may have come to rest and hasn't left, with the longest rest first.
  rests: List<Rest> = [],
  // How long it has been down with no line to stand up, and no creature to spread.
  hesitated: Int = 0,
  // How long it has been down in all.
  age: Int = 0,
}

pub fn Sketch.new(
  home: Balcony,
  start: Point,
  is_by_creature: Bool = false,
  slack: F64 = 0.0,
) -> Sketch {
  Sketch { home, is_by_creature, slack, points: [start], rests: [Rest { place: start }] }
}

pub fn Sketch.extend(edit self, to: Point) {
  // No wobble cuts a rest short.
  claim if (old @rests).first() is some(rest) and to.distance_to(rest.place) <= @slack {
    @rests.size > 0 and identical(@rests[0], rest)
  }

  if stage.contains(to) { @points.push(to) }
  @rests.push(Rest { place: if @is_line() { to } else { @points[0] } })
  @rests.retain(rest => to.distance_to(rest.place) <= @slack)
}

fn Sketch.has_strayed(self) -> Bool { @points.any(point => point.distance_to(@points[0]) > @slack) }

// Whether it would make a mark. That's asked on every frame, so a line that's far too large to be
// smoothed away isn't smoothed to find out.
pub fn Sketch.is_line(self) -> Bool {
  (@points.size >= 2 and @has_strayed() and Wire(@points).span() > 2.0 * least_span)
    or @mark() is not none
}

// Whether it would be a tap, if the pen were lifted now.
pub fn Sketch.is_tap(self) -> Bool { @age < rest_time and not @is_line() }

pub fn Sketch.is_hesitant(self) -> Bool { @hesitated >= rest_time and not @is_line() }

// A mouse moves in whole pixels. Those steps are smoothed away, or they'd be exaggerated too.
pub fn Sketch.mark(self) -> Mark? {
  if @points.size < 2 or not @has_strayed() { return none }
  line = Wire(@points)
  count = line.length().to_int_clamped(2, most_steps)
  var tolerance = 0.05
  var kept = line.resampled(count).smoothed(2).smoothed(2).simplified(tolerance)
  while kept.points.size > most_points {
    tolerance *= 2.0
    kept = kept.simplified(tolerance)
  }

  Mark.of(@home, kept.points)
}
