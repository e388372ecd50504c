// The pen's press, which may draw a line, and may come to rest and hold the button.
import ./geometry { Point }
import ./press { Press, rest_time }

// How long the pen has stayed near a place, counting only while that could hold the button.
pub data Rest { place: Point, time: Int = 0 }

pub data Sketch {
  press: Press,
  // Whether it was pressed on the creature's balcony.
  is_by_creature: Bool,
  // Each place where it may have come to rest and hasn't left, with the longest rest first.
  rests: List<Rest>,
  // How long it has been down with no line to stand up, and no creature to spread.
  hesitated: Int = 0,
}

pub fn Sketch.new(take press: Press, is_by_creature: Bool) -> Sketch {
  rest = Rest { place: press.points[0] }
  Sketch { press, is_by_creature, rests: [rest] }
}

pub fn Sketch.extend(edit self, to: Point) {
  // No wobble cuts a rest short.
  claim if (old @rests).first() is some(rest) and to.distance_to(rest.place) <= @press.slack {
    @rests.size > 0 and identical(@rests[0], rest)
  }

  @press.extend(to)
  @rests.push(Rest { place: if @press.is_line() { to } else { @press.points[0] } })
  @rests.retain(rest => to.distance_to(rest.place) <= @press.slack)
}

pub fn Sketch.is_hesitant(self) -> Bool { @hesitated >= rest_time and not @press.is_line() }
