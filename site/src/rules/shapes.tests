// Lines that the tests share.
import ./block { Balcony }
import ./geometry { Point }
import ./mark { Mark }
import ./wire { Wire }

pub fn through(corners: [(Int, Int)]) -> Wire {
  Wire(corners.map(((x, y)) => Point(F64(x), F64(y))))
}

pub fn straight() -> Wire { through([(0, 0), (50, 0)]) }

// A flat line with one small peak, toward its right end.
pub fn blip() -> Wire { through([(0, 0), (32, 0), (35, -4), (38, 0), (50, 0)]) }

// A flat line with a square loop in it, 10 on a side.
pub fn knot() -> Wire { through([(0, 0), (40, 0), (40, -10), (30, -10), (30, 21)]) }

pub fn wobble() -> Wire {
  Wire(List.filled_by(51, i => Point(F64(i), 4.0 * (F64(i) / 8.0).sin())))
}

pub fn mark_on(home: Balcony, line: Wire) -> Mark {
  Mark.of(home, line.moved(home.rail()).points) else panic("that should be a line")
}
