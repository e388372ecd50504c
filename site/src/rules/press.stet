// A pointer that has been pressed on a balcony, and whether that's a tap, a look or a line.
import ./block { Balcony, balcony_at, stage }
import ./geometry { Point }
import ./mark { Mark, least_span }
import ./wire { Wire }

// A pen that stays down and still for this many milliseconds has finished its line. Only a
// shorter press is a tap.
pub const rest_time = 900

// A pen that has stayed within this many screen pixels of a place is resting there, and if that's
// its press, it has drawn no line. The extra thousandth keeps rounding from counting a slip of
// exactly 6.
pub const longest_slip = 6.001

// A line is smoothed in steps of one unit. Past this many they lengthen, so that it's never slow.
const most_steps = 30_000

// A mark is saved, so it keeps no more points than this.
const most_points = 600

pub data Press {
  home: Balcony,
  // How far `longest_slip` reaches on the wall, at the size that the block is shown.
  slack: F64 = 0.0,
  // Everywhere that it has been on the stage.
  points: List<Point>,
  // How long it has been down.
  age: Int = 0,
}

// This is none if there's no balcony there.
pub fn Press.at(start: Point, slack: F64 = 0.0) -> Press? {
  Press { home: try balcony_at(start), slack, points: [start] }
}

pub fn Press.extend(edit self, to: Point) {
  if stage.contains(to) { @points.push(to) }
}

fn Press.has_strayed(self) -> Bool { @points.any(point => point.distance_to(@points[0]) > @slack) }

// Whether it would make a mark. That's asked on every frame, so a line that's far too large to be
// smoothed away isn't smoothed to find out.
pub fn Press.is_line(self) -> Bool {
  (@points.size >= 2 and @has_strayed() and Wire(@points).span() > 2.0 * least_span)
    or @mark() is not none
}

// Whether it would be a tap, if it were lifted now.
pub fn Press.is_tap(self) -> Bool { @age < rest_time and not @is_line() }

// A mouse moves in whole pixels. Those steps are smoothed away, or they'd be exaggerated too.
pub fn Press.mark(self) -> Mark? {
  if @points.size < 2 or not @has_strayed() { return none }
  line = Wire(@points)
  count = line.length().to_int_clamped(2, most_steps)
  var tolerance = 0.05
  var kept = line.resampled(count).smoothed(2).smoothed(2).simplified(tolerance)
  while kept.points.size > most_points {
    tolerance *= 2.0
    kept = kept.simplified(tolerance)
  }

  Mark.of(@home, kept.points)
}
