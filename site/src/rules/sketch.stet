// A line while it's being drawn.
import ./block { Balcony, stage }
import ./geometry { Point }
import ./mark { Mark }
import ./wire { Wire }

// A pen that stays down and still for this many milliseconds has finished its line.
pub const rest_time = 900

// A hand that's keeping still wanders this far.
const tremor = 4.0

pub data Sketch { home: Balcony, points: List<Point>, resting_place: Point, rested: Int = 0 }

pub fn Sketch.new(home: Balcony, start: Point) -> Sketch {
  Sketch { home, points: [start], resting_place: start }
}

pub fn Sketch.extend(edit self, to: Point) {
  if stage.contains(to) { @points.push(to) }
  if to.distance_to(@resting_place) > tremor { (@resting_place, @rested) = (to, 0) }
}

// A mouse moves in whole pixels. Those steps are smoothed away, or they'd be exaggerated too.
pub fn Sketch.mark(self) -> Mark? {
  if @points.size < 2 { return none }
  line = Wire(@points)
  count = line.length().to_int_clamped(2, 600)
  Mark.of(@home, line.resampled(count).smoothed(2).smoothed(2).simplified(0.05).points)
}
