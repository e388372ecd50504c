// What the page knows, and the only ways to change it.
import ./rules/geometry { Point }
import ./rules/picture { Picture }
import ./rules/session { Grip, Session }

pub var session = Session(Picture())

pub fn press_pen(at: Point) { @session.press_pen(at) }
pub fn move_pen(to: Point) { @session.move_pen(to) }
pub fn lift_pen() { @session.lift_pen() }
pub fn hold(grip: Grip) { @session.hold(grip) }
pub fn let_go(grip: Grip) { @session.let_go(grip) }
pub fn interrupt() { @session.interrupt() }
pub fn undo() { @session.undo() }
pub fn advance(time: Size) { @session.advance(time) }

// A key or a button that's let go in another window is never reported.
task interrupt_on_leaving {
  loop {
    await Window.wait_for(["blur", "visibilitychange"])
    interrupt()
  }
}
