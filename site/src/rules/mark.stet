// The line that someone draws, which is all that a rumor is made from.
import ./block { Balcony, stage }
import ./geometry { Point }
import ./route { Whim, whim_count }
import ./wire { Wire }

// Anything smaller than this is a click, and not a line.
pub const least_span = 8.0

// A mark stands up at a size between these. So a finger can draw large on a small screen, and a
// tiny mark can still be seen.
const smallest_wire = 44.0
const largest_wire = 56.0

// The line is where it was drawn on the wall.
pub type Mark { pub readonly home: Balcony, pub readonly line: Wire }

// Returns none unless the points make a line, and are all on the stage.
pub fn Mark.of(home: Balcony, points: [Point]) -> Mark? {
  if points.size < 2 or not points.all(point => stage.contains(point)) { return none }
  line = Wire(points)
  if line.span() < least_span { none } else { Mark { home, line } }
}

// The first wire, with its middle at the origin.
pub fn Mark.wire(self) -> Wire {
  @line.scaled_to(@line.span().clamp(smallest_wire, largest_wire))
}

// The way that the pen traveled, from start to finish.
pub fn Mark.heading(self) -> Point { @line.points[@line.points.size - 1] - @line.points[0] }

// This is as good as chance to the person drawing, but one mark always has the same whim.
pub fn Mark.whim(self) -> Whim {
  (@line.length() * 7.0).to_int_clamped().floor_mod(whim_count)
}
