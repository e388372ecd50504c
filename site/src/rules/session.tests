import ./block { balconies }
import ./doodles { Doodle }
import ./helpers { any_flat, flat, run_for, space }
import ./narration { narrate }

// This is on balcony 3C.
const start = Point(340.0, -400.0)

// These are on the balconies that they name.
const on_3b = Point(190.0, -400.0)
const on_3d = Point(490.0, -400.0)
const on_2f = Point(790.0, -288.0)

const mouse = Grip.pointer(1)

// Generated steps choose among a few grips, so that they often let go of one that's held.
const some_grips: List<Grip> = [mouse, :pointer(2), space, :key("Enter"), :pen]
type GripIndex = Int where 0 <= it < 5

fn pen_down_after_a_tick_mark() -> Session {
  var session = Session(Picture())
  session.press_pen(start)
  session.move_pen(start + Point(10.0, 12.0))
  session.move_pen(start + Point(40.0, -15.0))
  session
}

fn standing() -> Session {
  var session = pen_down_after_a_tick_mark()
  session.lift_pen()
  session.advance(rise_time)
  session
}

fn distances(session: Session) -> List<Int> { session.shown().map(rumor => rumor.distance) }

test "a line stands up, and then waits for as long as nothing is held" {
  var session = pen_down_after_a_tick_mark()
  session.lift_pen()
  session.advance(100)
  expect distances(session) == [-1000]
  for _ in 0..50 { session.advance(100) }
  expect distances(session) == [0]
  expect session.picture.rumors[0].tale.mark.home.number() == "3C"
}

test "it creeps until the last grip is let go" {
  var session = standing()
  session.hold(mouse)
  session.hold(space)
  session.advance(100)
  session.let_go(mouse)
  session.advance(100)
  session.let_go(space)
  session.advance(100)
  expect distances(session) == [200]
  expect session.picture.rumors[0].steps.map(step => step.distance) == [0]
}

test "a pen that rests stands its line up and holds the button, until it's lifted" {
  var session = pen_down_after_a_tick_mark()
  for time in [rest_time, rise_time, 300] { session.advance(time) }
  session.lift_pen()
  session.advance(300)
  expect distances(session) == [300]
}

test "someone who hesitates before their first line can still draw it" {
  var session = Session(Picture())
  session.press_pen(start)
  session.advance(5000)
  session.move_pen(start + Point(30.0, 0.0))
  session.lift_pen()
  expect session.picture.has_creature()
}

fn wait_for(edit session: Session, time: Size) {
  for _ in 0..time / 100 { session.advance(100) }
}

type Hops = Int where 0 <= it < 10

table Pause    | beyond: Int {
  on_rail      | 0
  just_past    | 1
  halfway      | 700
  nearly_there | 1399
}

test "wherever the creature is, a still pen holds on its balcony, and draws later on any other" (
  doodle: Doodle,
  place: u8,
  hops: Hops,
  pause: Pause,
  extra_wait: u8,
) {
  var waiting = Session(Picture())
  waiting.whisper(doodle.on(any_flat(place)))
  waiting.advance(rise_time)
  run_for(edit waiting, hops * 1400 + pause.beyond)
  route = waiting.picture.rumors[0].tale.tellings.map(it => it.balcony)
  for balcony in balconies {
    var session = copy waiting
    session.press_pen(balcony.rail())
    wait_for(edit session, 1000 + 20 * Int(extra_wait))
    session.move_pen(balcony.rail() + Point(30.0, -9.0))
    session.lift_pen()
    (rumors, before) = (session.picture.rumors, waiting.picture.rumors[0])
    if balcony == route[hops] or (pause != :on_rail and balcony == route[hops + 1]) {
      expect rumors.size == 1 and rumors[0].distance > before.distance
    } else {
      expect rumors.size == 2 and rumors[0] == before and rumors[1].tale.mark.home == balcony
    }
  }
}

test "a still pen sets its creature off after 0.9 seconds, and goes on holding as it leaves" {
  var session = standing()
  session.press_pen(start)
  wait_for(edit session, 900)
  expect distances(session) == [0]
  wait_for(edit session, 5100)
  session.lift_pen()
  wait_for(edit session, 1000)
  expect distances(session) == [5100] and session.shown()[0].hops() == 3
  session.undo()
  expect session.picture == standing().picture
}

fn would_hold(take session: Session, at: Point) -> Bool {
  session.press_pen(at)
  wait_for(edit session, 5000)
  session.grips.has(:pen)
}

test "between two rails a still pen holds on either, but not on one that's been left behind" {
  var session = standing()
  run_for(edit session, 700)
  expect [on_3b, start, on_3d].map(at => would_hold(session, at)) == [false, true, true]
  run_for(edit session, 701)
  expect [on_3b, start, on_3d].map(at => would_hold(session, at)) == [false, false, true]
}

test "what counts is where the creature was seen at the press, and not where it goes next" {
  var session = standing()
  session.hold(space)
  expect not would_hold(session, on_3d)
  session.advance(1300)
  expect would_hold(session, start)
  session.advance(100)
  session.undo()
  expect would_hold(session, on_3d) and not would_hold(session, start)
}

test "a line that's begun late stands up 0.9 seconds after the pen stops, and then creeps" {
  var session = standing()
  session.press_pen(on_2f)
  wait_for(edit session, 2000)
  session.move_pen(on_2f + Point(30.0, 0.0))
  wait_for(edit session, 800)
  expect distances(session) == [0]
  session.advance(100)
  expect distances(session) == [0, -rise_time]
  wait_for(edit session, rise_time + 300)
  expect distances(session) == [0, 300]
}

test "a wait doesn't count as a rest, even if the move that makes a line is as slight as a tremor" {
  var session = standing()
  session.press_pen(on_2f)
  session.move_pen(on_2f + Point(6.0, 0.0))
  wait_for(edit session, 2000)
  session.move_pen(on_2f + Point(9.0, 0.0))
  wait_for(edit session, 800)
  expect session.sketch?.press.is_line() == true and distances(session) == [0]
}

test "a pen that has waited 0.9 seconds is told what it can do, until it draws" {
  (before, hint) = each(
    (standing(), "Draw a line, or hold the red button to spread the rumor."),
    (Session(Picture()), "Draw a line when you're ready."),
  )
  var session = copy before
  session.press_pen(on_2f)
  session.advance(899)
  expect narrate(session) == narrate(before)
  session.advance(1)
  expect narrate(session) == hint
  session.move_pen(on_2f + Point(30.0, 0.0))
  expect narrate(session) == "Let go, and it will stand up."
}

test "a pen that has drawn no line changes no sentence, wherever it is and whatever is going on" {
  var session = standing()
  session.hold(space)
  session.advance(each(0, 300, 1500, 99_000))
  if each(true, false) { session.undo() }
  var pressed = copy session
  at = each(start, on_3d, on_2f)
  pressed.press_pen(at, slack: 20.0)
  pressed.move_pen(at + Point(19.0, 0.0))
  for time in [0, 100, 799] {
    session.advance(time)
    pressed.advance(time)
    expect narrate(pressed) == narrate(session)
  }
}

test "a slow hand isn't taken to be resting" {
  var session = pen_down_after_a_tick_mark()
  for step in 0..40 {
    session.move_pen(start + Point(40.0 + F64(step), -15.0))
    session.advance(100)
  }

  expect session.sketch is not none and session.shown().is_empty()
}

test "a click, a line in the sky and an interrupted line leave nothing" {
  var session = pen_down_after_a_tick_mark()
  session.interrupt()
  session.lift_pen()
  expect session.press_pen(start)
  session.lift_pen()
  expect session.shown().is_empty()
  expect not session.press_pen(Point(20.0, -900.0))
  session.move_pen(start)
  session.lift_pen()
  expect session.shown().is_empty()
}

test "a line that strays off the stage keeps the part that's on it" {
  var session = pen_down_after_a_tick_mark()
  session.move_pen(Point(-5000.0, 0.0))
  session.lift_pen()
  expect session.picture.rumors[0].tale.mark.line.span().is_near(40.0, 0.01)
}

fn settle(edit session: Session) {
  session.interrupt()
  while session.phase is not :waiting { session.advance(50) }
}

test "Undo walks the creature back to where its latest run began" {
  var session = standing()
  run_for(edit session, 2000)
  before = copy session
  run_for(edit session, 1000)
  session.undo()
  for expected in [3000, 2600, 2200, 2000] {
    expect distances(session) == [expected]
    session.advance(100)
  }

  expect session == before
}

test "a second Undo during the walk back goes on to lay the mark down" {
  var session = standing()
  run_for(edit session, 800)
  session.undo()
  session.advance(100)
  session.undo()
  for expected in [400, 0, -200, -400] {
    expect distances(session) == [expected]
    session.advance(100)
  }

  settle(edit session)
  expect session == Session(Picture())
}

test "Undo lets go of the button, so the creature doesn't set off again" {
  var session = standing()
  session.hold(space)
  session.advance(500)
  session.undo()
  for _ in 0..20 { session.advance(100) }
  expect session == standing()
}

test "two holds are undone one at a time, even if no frame came between them" {
  var session = standing()
  session.hold(mouse)
  session.advance(300)
  if each(true, false) { session.let_go(mouse) } else { session.interrupt() }
  run_for(edit session, 500)
  session.undo()
  settle(edit session)
  expect distances(session) == [300]
}

// The first frame after the window is resized takes no time.
test "a hold that gets it nowhere doesn't use up an Undo" {
  var session = standing()
  run_for(edit session, 0)
  expect session == standing()
}

type Move = hold(GripIndex) | let_go(GripIndex) | leave | frame | long_wait | doodle | undo

test "Undo agrees with a plain pile of pictures, one for each line and each hold" (
  moves: [Move; 40],
) {
  var session = standing(), pile: List<Picture> = [Picture()]
  var held = Set<Grip>(), is_hold_on_pile = false
  for move in moves {
    before = copy session.picture
    match move {
      :hold(i) => {
        session.hold(some_grips[i])
        held.add(some_grips[i])
      }
      :let_go(i) => {
        session.let_go(some_grips[i])
        held.swap_remove(some_grips[i])
      }
      :leave => session.interrupt()
      :frame => session.advance(16)
      :long_wait => for _ in 0..6 { session.advance(2000) }
      :doodle => session.whisper(Doodle.curl.on(flat("1B")))
      :undo => session.undo()
    }

    if move == :undo {
      expect session.picture == (pile.pop() else Picture())
    } else if move == :doodle {
      pile.push(before)
    } else if session.picture != before {
      expect not held.is_empty()
      if not is_hold_on_pile { pile.push(before) }
      is_hold_on_pile = true
    }

    if move is :leave | :undo { held.clear() }
    if held.is_empty() or move == :doodle { is_hold_on_pile = false }
  }
}

type Step = draw(u8) | press | lift | hold(GripIndex) | let_go(GripIndex) | wait(u8) | undo

test "whatever is done, Undo never skips or moves forward, and ends on the picture" (
  steps: [Step; 12],
) {
  var session = standing()
  for step in steps {
    match step {
      :draw(reach) => session.move_pen(start + Point(F64(reach), 20.0))
      :press => session.press_pen(start)
      :lift => session.lift_pen()
      :hold(i) => session.hold(some_grips[i])
      :let_go(i) => session.let_go(some_grips[i])
      :wait(tenths) => for _ in 0..tenths { session.advance(100) }
      :undo => session.undo()
    }
  }

  session.interrupt()
  session.undo()
  while session.phase is :rewinding(_) {
    before = distances(session)
    session.advance(50)
    after = distances(session)
    expect after.size == before.size or before[after.size..] == [-rise_time]
    for i, distance in after { expect before[i] - 200 <= distance <= before[i] }
  }

  expect session.shown() == session.picture.rumors
}
