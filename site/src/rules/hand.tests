import ./doodles { Doodle }
import ./helpers { flat, run_for }
import ./picture { Picture, rise_time }
import ./press { rest_time }

const pen = 1
const finger = 2

// A new mark waits on 3C.
fn waiting() -> Session {
  var session = Session(Picture())
  session.whisper(Doodle.curl.on(flat("3C")))
  session.advance(rise_time)
  session
}

fn Hand.press_on(edit self, edit session: Session, pointer: Int, number: Str) -> Outcome {
  @press(edit session, pointer, flat(number).rail(), 6.0)
}

test "a pen's tap is too faint with no creature, and only finishes during a walk back" {
  var retreating = waiting()
  run_for(edit retreating, 3000)
  retreating.undo()
  (before, outcome) = each(
    (waiting(), Outcome.tapped(flat("5F"))),
    (Session(Picture()), Outcome.too_faint),
    (retreating, Outcome.finished),
  )
  var hand = Hand(), session = copy before
  expect hand.press_on(edit session, pen, "5F") == :began
  expect hand.lift(edit session, pen) == outcome and session == before
}

test "a second pointer does nothing while the pen could still draw" {
  var hand = Hand(), session = waiting()
  _ = hand.press_on(edit session, pen, "2F")
  before = copy session
  expect hand.press_on(edit session, finger, "5F") == :nothing
  hand.move(edit session, finger, flat("5E").rail())
  expect hand.lift(edit session, finger) == :nothing and session == before
}

// What the finger does just before it's lifted.
type Last = nothing | stay | slide | cancel

test "while the pen holds, a second finger taps unless it stays, slides or is canceled" {
  var hand = Hand(), session = waiting()
  _ = hand.press_on(edit session, pen, "3C")
  expect hand.advance(edit session, rest_time) == :finished
  expect hand.press_on(edit session, finger, "5F") == :nothing
  expect hand.advance(edit session, rest_time - 1) == :nothing
  last = each(Last.all)
  match last {
    :nothing => {}
    :stay => _ = hand.advance(edit session, 1)
    :slide => hand.move(edit session, finger, flat("5E").rail())
    :cancel => hand.cancel(edit session, finger)
  }

  outcome = hand.lift(edit session, finger)
  expect outcome == if last == :nothing { :tapped(flat("5F")) } else { :nothing }
  expect session.grips == [:pen] and session.picture.rumors.size == 1
  expect hand.lift(edit session, pen) == :nothing and session.grips.is_empty()
}
