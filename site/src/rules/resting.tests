// A pen is resting while it stays within 6 screen pixels of where it came to rest, which is its
// press if it has drawn no line. These try that on any path, with the block at any size.
import ./doodles { Doodle }
import ./geometry { Point }
import ./helpers { flat }
import ./picture { Picture, rise_time }
import ./press { longest_slip }
import ./session { Session }

// How many units of the wall a pixel covers.
table Screen  | pixel: F64 {
  small_phone | 4.6
  phone       | 3.4
  laptop      | 1.4
  monitor     | 1.0
  huge        | 0.5
}

type Pixels = Int where -8 <= it <= 8

// The pen is pressed at (0, 0) on 3C, where a creature waits.
fn pressed(screen: Screen) -> Session {
  var session = Session(Picture())
  session.whisper(Doodle.curl.on(flat("3C")))
  session.advance(rise_time)
  session.press_pen(on_wall(screen, (0, 0)), slack: longest_slip * screen.pixel)
  session
}

fn on_wall(screen: Screen, at: (Int, Int)) -> Point {
  flat("3C").rail() + Point(F64(at.0), F64(at.1)) * screen.pixel
}

fn is_near(a: (Int, Int), b: (Int, Int)) -> Bool { (a.0 - b.0).pow(2) + (a.1 - b.1).pow(2) <= 36 }

test "a pen that stays near its press holds after just 0.9 seconds, however it wobbles" (
  screen: Screen,
  wobbles: [(Pixels, Pixels); 9],
) {
  var session = pressed(screen)
  for wobble in wobbles {
    expect session.grips.is_empty()
    if is_near(wobble, (0, 0)) { session.move_pen(on_wall(screen, wobble)) }
    session.advance(100)
  }

  expect session.grips == [:pen] and session.picture.rumors.size == 1
}

test "a line stands up just when its pen has stayed for 0.9 seconds near a place where it was" (
  screen: Screen,
  wobbles: [(Pixels, Pixels); 12],
) {
  var session = pressed(screen), path = List<(Int, Int)>()
  for (x, y) in wobbles {
    for _ in 0..3 {
      path.push((40 + x, y))
      session.move_pen(on_wall(screen, (40 + x, y)))
      session.advance(100)
      has_rested = any i in 0..path.size - 8 { path[i..].all(it => is_near(it, path[i])) }
      expect session.grips.has(:pen) == has_rested
      expect session.picture.rumors.size == if has_rested { 2 } else { 1 }
      if has_rested { return }
    }
  }
}

test "a pen that has left its press never spreads the old rumor, until it's back and has no line" {
  screen = each(Screen.all)
  var session = pressed(screen)
  session.move_pen(on_wall(screen, (7, 0)))
  has_line = session.sketch?.press.is_line() == true
  for _ in 0..30 { session.advance(100) }
  expect session.picture.rumors[0].distance == 0 and session.grips.has(:pen) == has_line
  if has_line { return }

  session.move_pen(on_wall(screen, (1, 0)))
  session.advance(900)
  expect session.grips == [:pen] and session.picture.rumors.size == 1
}
