// What the page knows, and the only ways to change it.
import ./picking
import ./rules/block { Balcony, balconies }
import ./rules/doodles { Doodle }
import ./rules/geometry { Point }
import ./rules/narration { explain, narrate }
import ./rules/picture { Picture }
import ./rules/press { Press }
import ./rules/saved { replay }
import ./rules/session { Grip, Session }
import ./shelf

pub var session = Session(replay(shelf.first_save().rumors))

// While a resting pen holds the button, a second finger can tap, though it can't draw.
var finger: Press? = none

// Why a press has just come to nothing, or a guest has been refused. It takes the sentence's place,
// where it covers nothing.
var hint: Text? = none
pub live sentence = narrate(@session, hint: @hint)

// Whatever is done to the picture puts back a copy that's picked out, and the usual sentence.
fn turn_to_picture() {
  picking.put_back()
  @hint = none
}

// Draws on the chosen balcony, or else on any.
pub fn doodle(chosen: Balcony?) {
  home = chosen else balconies[Random.below(balconies.size)]
  shape = Doodle.all[Random.below(Doodle.all.size)]
  turn_to_picture()
  @session.whisper(shape.on(home, tilt: F64(Random.below(100) - 50) / 100.0))
}

pub fn invite_or_withdraw(guest: Balcony) {
  if not @session.takes_guests() { return }
  turn_to_picture()
  if @session.picture.expects(guest) { return @session.withdraw(guest) }
  @session.invite(guest) catch reason { show_hint(explain(reason, guest)) }
}

action show_hint(text: Text) {
  restart if running

  @hint = text
  await sleep(5s)
  @hint = none
}

// A press on a balcony leaves the sentence as it is. A hint goes when the pen lifts or takes hold.
pub fn press_pen(at: Point, slack: F64) {
  picking.put_back()
  if not @session.press_pen(at, slack: slack) {
    show_hint("Nobody would hear it there. Start on a balcony.")
  }
}

pub fn move_pen(to: Point) { @session.move_pen(to) }
pub fn drop_pen() { @session.drop_pen() }

pub fn lift_pen() {
  tapped = tapped_by(@session.sketch?.press)
  if @session.sketch is not none { @hint = none }
  @session.lift_pen()

  // A pen that stayed for longer than a tap has either drawn, or was only looking.
  guest = tapped else return
  if @session.picture.has_creature() { return invite_or_withdraw(guest) }
  show_hint("That's too faint to repeat. Drag to draw a line.")
}

fn tapped_by(pressed: Press?) -> Balcony? {
  if pressed is some(press) and press.is_tap() { press.home } else { none }
}

pub fn press_finger(at: Point, slack: F64) { @finger = Press.at(at, slack: slack) }

pub fn move_finger(to: Point) {
  if edit @finger is some(press) { press.extend(to) }
}

pub fn drop_finger() { @finger = none }

pub fn lift_finger() {
  if tapped_by(@finger.take()) is some(guest) { invite_or_withdraw(guest) }
}

pub fn hold(grip: Grip) {
  turn_to_picture()
  @session.hold(grip)
}

pub fn let_go(grip: Grip) { @session.let_go(grip) }

pub fn interrupt() {
  drop_finger()
  @session.interrupt()
}

pub fn undo() {
  turn_to_picture()
  @session.undo()
}

pub fn clear() {
  turn_to_picture()
  @session = Session(Picture())
}

// Carries on over a picture that has another tab's work in it.
pub fn adopt(take picture: Picture) { @session = @session.with_picture(picture) }

pub fn advance(time: Size) {
  could_draw = @session.sketch is not none
  @session.advance(time)
  if could_draw and @session.sketch is none { @hint = none }
  if edit @finger is some(press) { press.age += time }

  // A portrait that's removed from under the pointer never hears the pointer leave.
  if picking.picked_out is some(telling) and not @session.shows(telling) { picking.put_back() }
}

// A key or a button that's let go in another window is never reported.
task interrupt_on_leaving {
  loop {
    await leaving()
    interrupt()
  }
}

fn leaving() {
  // A phone may hide a page without a blur. A test's tab always sends both, so it can't check this.
  claim before Window.wait_for(events) { events.has("visibilitychange") }

  await Window.wait_for(["blur", "visibilitychange"])
}
