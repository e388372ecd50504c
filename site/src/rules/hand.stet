// The pointers on the block. One is the pen, and while that rests and holds the button, a second
// finger can tap. Each is known by the browser's number for it.
import ./block { Balcony }
import ./geometry { Point }
import ./press { Press }
import ./session { Session }

// What a pointer's step, or a wait, has come to.
pub type Outcome =
  | nothing
  // The pen was pressed on a balcony, or missed them all.
  | began
  | missed
  // Its line stood up, it took hold, or it was lifted having done nothing.
  | finished
  // It tapped with no creature to steer.
  | too_faint
  // The pen or the finger tapped, to invite this resident or to withdraw them.
  | tapped(guest: Balcony)

data Finger { pointer: Int, press: Press }

// The pen's own press is in the session, since it can change the picture.
pub type Hand { pen: Int? = none, finger: Finger? = none }

pub fn Hand.new() -> Hand { Hand {} }

pub fn Hand.press(
  edit self,
  edit session: Session,
  pointer: Int,
  at: Point,
  slack: F64,
) -> Outcome {
  // Only one pointer draws at a time, so another can't spoil the line.
  if session.sketch is not none { return :nothing }
  if session.is_pen_down() {
    @finger = Press.at(at, slack: slack).map(press => Finger { pointer, press })
    return :nothing
  }

  @pen = pointer
  if session.press_pen(at, slack: slack) { :began } else { :missed }
}

pub fn Hand.move(edit self, edit session: Session, pointer: Int, to: Point) {
  if @pen == pointer { session.move_pen(to) }
  if edit @finger is some(finger) and finger.pointer == pointer { finger.press.extend(to) }
}

pub fn Hand.lift(edit self, edit session: Session, pointer: Int) -> Outcome {
  outcome = if @pen == pointer { lift_pen(edit session) } else { :nothing }
  if @take_finger(pointer) is some(press) and press.is_tap() {
    :tapped(press.home)
  } else {
    outcome
  }
}

fn lift_pen(edit session: Session) -> Outcome {
  pressed = session.sketch?.press
  session.lift_pen()
  press = pressed else return :nothing

  // A pen that stayed for longer than a tap has either drawn, or was only looking.
  if not press.is_tap() { return :finished }
  if not session.picture.has_creature() { return :too_faint }
  if session.takes_guests() { :tapped(press.home) } else { :finished }
}

// The pointer is taken away, so it neither draws nor taps.
pub fn Hand.cancel(edit self, edit session: Session, pointer: Int) {
  if @pen == pointer { session.drop_pen() }
  _ = @take_finger(pointer)
}

fn Hand.take_finger(edit self, pointer: Int) -> Press? {
  if @finger?.pointer == pointer { @finger.take()?.press } else { none }
}

// Lets this many milliseconds pass, for the session too.
pub fn Hand.advance(edit self, edit session: Session, time: Size) -> Outcome {
  if edit @finger is some(finger) { finger.press.age += time }
  could_draw = session.sketch is not none
  session.advance(time)
  if could_draw and session.sketch is none { :finished } else { :nothing }
}
