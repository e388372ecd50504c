// Small marks for someone who can't draw with a pointer, or would rather not.
import math { pi, tau }
import ./block { Balcony }
import ./geometry { Point }
import ./mark { Mark }
import ./wire { Wire }

pub type Doodle = wobble | curl | spiral | hops | heart

// Where the pen is when this share of the doodle has been drawn.
fn Doodle.point_at(self, share: F64) -> Point {
  angle = tau * share
  match self {
    :wobble => Point(angle, 0.7 * (1.5 * angle).sin())
    :curl => Point(angle + 2.2 * angle.sin(), 1.7 * angle.cos())
    :spiral => Point(0.2 + share, 0.0).rotated(1.6 * angle)
    :hops => Point(angle, -2.0 * angle.sin().abs())
    :heart => Point(
      -angle.sin().powi(3),
      0.8 * angle.cos() + 0.35 * (2.0 * angle).cos() - 0.12 * (3.0 * angle + pi).cos(),
    )
  }
}

// `tilt` is in radians.
pub fn Doodle.on(self, home: Balcony, tilt: F64 = 0.0) -> Mark {
  line = Wire(List.filled_by(61, i => @point_at(F64(i) / 60.0).rotated(tilt)))
  Mark.of(home, line.scaled_to(54.0).moved(home.rail() + Point(25.0, -28.0)).points)
    else panic("a doodle fits on its balcony")
}

test "every doodle starts on its own balcony" {
  for doodle in Doodle.all {
    for home in block.balconies {
      expect block.balcony_at(doodle.on(home).line.points[0]) == home
    }
  }
}
