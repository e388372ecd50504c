// Pencil marks that help with drawing, and aren't part of the picture.
import browser
import math { tau }
import ../rules/block { Balcony }
import ../rules/doodles { Doodle }
import ../rules/geometry { Point, ease }
import ../rules/press { rest_time }
import ../rules/sketch { Sketch }
import ./pen { Pen, add_line, fill_shape, graphite, stroke }
import ./wires { paint_pencil }

// Crop marks round the place where a line can start on this balcony.
pub fn paint_corners(pen: Pen, balcony: Balcony) {
  target = balcony.target()
  pen.begin_path()
  for (x, inward) in [(target.left, 13.0), (target.right, -13.0)] {
    for (y, downward) in [(target.top, 13.0), (target.bottom, -13.0)] {
      add_line(pen, [Point(x + inward, y), Point(x, y), Point(x, y + downward)])
    }
  }

  stroke(pen, graphite, 1.3)
}

// While the pen rests, a ring closes round it to warn that the line is about to stand up.
pub fn paint_sketch(pen: Pen, sketch: Sketch) {
  paint_pencil(pen, sketch.press.points)
  rest = sketch.rests.first() else return
  closed = ease(F64(rest.time), 0.25 * F64(rest_time), F64(rest_time))
  if closed == 0.0 { return }
  pen.begin_path()
  pen.arc(rest.place.x, rest.place.y, 18, -tau / 4.0, tau * (closed - 0.25))
  stroke(pen, "rgb(208 32 42 / 0.7)", 2.0)
}

// How many milliseconds each demonstration lasts.
const lesson_time = 3600.0

// On a blank block, a pencil shows what to do on one balcony after another.
pub fn paint_lesson(pen: Pen, clock: F64) {
  // It starts halfway through, so that there's something to see if the clock is stopped.
  lessons = clock / lesson_time + 0.5
  (lesson, share) = (lessons.floor().to_int_clamped(), lessons - lessons.floor())
  home = Balcony { bay: 1 + (2 + 3 * lesson) % 5, floor: 2 + (2 + 2 * lesson) % 3 }
  line = Doodle.all[lesson % Doodle.all.size].on(home).line.points
  count = (ease(share, 0.1, 0.55) * F64(line.size)).to_int_clamped(1, line.size)
  pen.save()
  pen.global_alpha = ease(share, 0.0, 0.1) - ease(share, 0.8, 0.95)
  paint_pencil(pen, line[..count])
  paint_pencil_itself(pen, line[count - 1])
  pen.restore()
}

fn paint_pencil_itself(pen: Pen, tip: Point) {
  fill_shape(pen, pencil_outline(tip, 150.0, 0.12), "rgb(96 100 122 / 0.2)")
  for (length, color) in [(120.0, "#d0202a"), (22.0, "#ead9bd"), (8.0, graphite)] {
    fill_shape(pen, pencil_outline(tip, length, -0.9), color)
  }
}

// The pencil from its tip to this far along it.
fn pencil_outline(tip: Point, length: F64, angle: F64) -> List<Point> {
  taper = min(length, 22.0)
  radius = taper / 4.0
  [(0.0, 0.0), (taper, -radius), (length, -radius), (length, radius), (taper, radius)].map(
    ((x, y)) => tip + Point(x, y).rotated(angle)
  )
}
