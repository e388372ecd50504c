// This is on balcony 3C.
const start = Point(340.0, -400.0)

fn pen_down_after_a_tick_mark() -> Session {
  var session = Session(Picture())
  session.press_pen(start)
  session.move_pen(start + Point(10.0, 12.0))
  session.move_pen(start + Point(40.0, -15.0))
  session
}

fn standing() -> Session {
  var session = pen_down_after_a_tick_mark()
  session.lift_pen()
  session.advance(rise_time)
  session
}

fn distances(session: Session) -> List<Int> { session.shown().map(rumor => rumor.distance) }

test "a line stands up, and then waits for as long as nothing is held" {
  var session = pen_down_after_a_tick_mark()
  expect session.lift_pen()
  session.advance(100)
  expect distances(session) == [-1000]
  for _ in 0..50 { session.advance(100) }
  expect distances(session) == [0]
  expect session.picture.rumors[0].tale.mark.home.number() == "3C"
}

test "it creeps until the last grip is let go" {
  var session = standing()
  session.hold(:button)
  session.hold(:key)
  session.advance(100)
  session.let_go(:button)
  session.advance(100)
  session.let_go(:key)
  session.advance(100)
  expect distances(session) == [200]
  expect session.picture.rumors[0].starts == [0]
}

test "a pen that rests stands its line up and holds the button, until it's lifted" {
  var session = pen_down_after_a_tick_mark()
  for time in [rest_time, rise_time, 300] { session.advance(time) }
  session.lift_pen()
  session.advance(300)
  expect distances(session) == [300]
}

test "a slow hand isn't taken to be resting" {
  var session = pen_down_after_a_tick_mark()
  for step in 0..40 {
    session.move_pen(start + Point(40.0 + F64(step), -15.0))
    session.advance(100)
  }

  expect session.sketch is not none and session.shown().is_empty()
}

test "a click, a line in the sky and an interrupted line leave nothing" {
  var session = pen_down_after_a_tick_mark()
  session.interrupt()
  session.lift_pen()
  expect session.press_pen(start)
  expect not session.lift_pen()
  expect not session.press_pen(Point(20.0, -900.0))
  session.move_pen(start)
  session.lift_pen()
  expect session.shown().is_empty()
}

test "a line that strays off the stage keeps the part that's on it" {
  var session = pen_down_after_a_tick_mark()
  session.move_pen(Point(-5000.0, 0.0))
  expect session.lift_pen()
  expect session.picture.rumors[0].tale.mark.line.span().is_near(40.0, 0.01)
}
