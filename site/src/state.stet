// The session, and the only ways to change it.
import ./hints
import ./picking
import ./rules/block { Balcony, balconies }
import ./rules/doodles { Doodle }
import ./rules/geometry { Point }
import ./rules/hand { Hand, Outcome }
import ./rules/narration { explain }
import ./rules/picture { Picture }
import ./rules/saved { replay }
import ./rules/session { Grip, Session }
import ./shelf

pub var session = Session(replay(shelf.first_save().rumors))
var hand = Hand()

// Whatever is done to the picture puts back a copy that's picked out, and the usual sentence.
fn turn_to_picture() {
  picking.put_back()
  hints.dismiss()
}

// The pen does those two apart. It puts the copy back as it's pressed, and leaves the sentence as
// it is until it has finished.
fn respond(outcome: Outcome) {
  if outcome is :began | :missed { picking.put_back() }
  match outcome {
    :nothing | :began => {}
    :missed => hints.show("Nobody would hear it there. Start on a balcony.")
    :finished => hints.dismiss()
    :too_faint => hints.show("That's too faint to repeat. Drag to draw a line.")
    :tapped(guest) => invite_or_withdraw(guest)
  }
}

pub fn press(pointer: Int, at: Point, slack: F64) {
  respond(@hand.press(edit @session, pointer, at, slack))
}

pub fn move(pointer: Int, to: Point) { @hand.move(edit @session, pointer, to) }
pub fn lift(pointer: Int) { respond(@hand.lift(edit @session, pointer)) }
pub fn cancel(pointer: Int) { @hand.cancel(edit @session, pointer) }

pub fn advance(time: Size) {
  respond(@hand.advance(edit @session, time))

  // A portrait that's removed from under the pointer never hears the pointer leave.
  if picking.picked_out is some(telling) and not @session.shows(telling) { picking.put_back() }
}

// Draws on the chosen balcony, or else on any.
pub fn doodle(chosen: Balcony?) {
  home = chosen else balconies[Random.below(balconies.size)]
  shape = Doodle.all[Random.below(Doodle.all.size)]
  turn_to_picture()
  @session.whisper(shape.on(home, tilt: F64(Random.below(100) - 50) / 100.0))
}

pub fn invite_or_withdraw(guest: Balcony) {
  if not @session.takes_guests() { return }
  turn_to_picture()
  if @session.picture.expects(guest) { return @session.withdraw(guest) }
  @session.invite(guest) catch reason { hints.show(explain(reason, guest)) }
}

pub fn hold(grip: Grip) {
  turn_to_picture()
  @session.hold(grip)
}

pub fn let_go(grip: Grip) { @session.let_go(grip) }

pub fn undo() {
  turn_to_picture()
  @session.undo()
}

pub fn clear() {
  turn_to_picture()
  @session = Session(Picture())
}

// Carries on over a picture that has another tab's work in it.
pub fn adopt(take picture: Picture) { @session = @session.with_picture(picture) }

pub fn interrupt() {
  @hand = Hand()
  @session.interrupt()
}

// A key or a button that's let go in another window is never reported.
task interrupt_on_leaving {
  loop {
    await leaving()
    interrupt()
  }
}

fn leaving() {
  // A phone may hide a page without a blur. A test's tab always sends both, so it can't check this.
  claim before Window.wait_for(events) { events.has("visibilitychange") }

  await Window.wait_for(["blur", "visibilitychange"])
}
