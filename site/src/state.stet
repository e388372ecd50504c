// What the page knows, and the only ways to change it.
import ./rules/block { Balcony, balconies, balcony_at, balcony_in }
import ./rules/doodles { Doodle }
import ./rules/geometry { Point }
import ./rules/narration { explain, narrate }
import ./rules/picture { Picture }
import ./rules/saved { replay }
import ./rules/session { Grip, Session }
import ./rules/sketch { Sketch }
import ./rules/tale { Tale, Telling }
import ./rules/wire { Wire }
import ./shelf

pub var session = Session(replay(shelf.first_save().rumors))

// The copy that's picked out from the rest. Whatever changes the picture puts it back.
pub var singled_out: Telling? = none

var pointed_at: Balcony? = none

// While a resting pen holds the button, a second finger can tap, though it can't draw.
var finger: Sketch? = none

// Why a press has just come to nothing, or a guest has been refused. It takes the sentence's place,
// where it covers nothing.
var hint: Text? = none
pub live sentence = narrate(@session, hint: @hint)

// The balcony whose resident is being introduced.
pub live chosen = if @session.sketch is some(sketch) {
  some(sketch.home)
} else if @singled_out is some(telling) {
  some(telling.balcony)
} else {
  @pointed_at
}

// All that an invitation would depend on. It changes at most once a hop, so `preview` isn't worked
// out again on every frame. A pen that has drawn no line is still only pointing.
live prospect: (Frozen<Tale>, Int, Balcony)? = if @session.picture.has_creature()
    and @session.phase is not :rewinding(_)
    and @session.sketch?.is_line() != true
    and @chosen is some(guest)
    and @session.picture.rumors.last() is some(rumor) {
  (rumor.tale, rumor.hop_ahead(), guest)
} else {
  none
}

// The copy that the chosen resident would make if they were invited now.
pub live preview: Wire? = if @prospect is some((tale, reached, guest)) {
  tale.copy_by(reached, guest)
} else {
  none
}

// Whether a tap would withdraw the chosen resident's invitation.
pub live offers_withdrawal = @prospect is some((_, _, guest)) and @session.picture.expects(guest)

pub fn point_at(balcony: Balcony?) {
  @pointed_at = balcony
  if balcony is not none { single_out(none) }
}

pub fn single_out(telling: Telling?) { @singled_out = telling }

// Whatever is done to the picture puts back a copy that's picked out, and the usual sentence.
fn turn_to_picture() {
  single_out(none)
  @hint = none
}

// Chooses the next balcony in a direction, if there is one. The first step starts in the middle.
pub fn step(bays: Int, floors: Int) {
  here = @pointed_at else return point_at(balcony_in(3, 3))
  point_at(balcony_in(here.bay + bays, here.floor + floors) else here)
}

// Draws on the chosen balcony, or else on any.
pub fn doodle() {
  home = @chosen else balconies[Random.below(balconies.size)]
  shape = Doodle.all[Random.below(Doodle.all.size)]
  turn_to_picture()
  @session.whisper(shape.on(home, tilt: F64(Random.below(100) - 50) / 100.0))
}

pub fn invite_or_withdraw(guest: Balcony) {
  if not @session.takes_guests() { return }
  turn_to_picture()
  if @session.picture.expects(guest) { return @session.withdraw(guest) }
  @session.invite(guest) catch reason { show_hint(explain(reason, guest)) }
}

action show_hint(text: Text) {
  restart if running

  @hint = text
  await sleep(5s)
  @hint = none
}

// A press on a balcony leaves the sentence as it is. A hint goes when the pen lifts or takes hold.
pub fn press_pen(at: Point, slack: F64) {
  single_out(none)
  if not @session.press_pen(at, slack: slack) {
    show_hint("Nobody would hear it there. Start on a balcony.")
  }
}

pub fn move_pen(to: Point) { @session.move_pen(to) }
pub fn drop_pen() { @session.drop_pen() }

pub fn lift_pen() {
  tapped = tapped_by(@session.sketch)
  if @session.sketch is not none { @hint = none }
  @session.lift_pen()

  // A pen that stayed for longer than a tap has either drawn, or was only looking.
  guest = tapped else return
  if @session.picture.has_creature() { return invite_or_withdraw(guest) }
  show_hint("That's too faint to repeat. Drag to draw a line.")
}

fn tapped_by(sketch: Sketch?) -> Balcony? {
  if sketch is some(press) and press.is_tap() { press.home } else { none }
}

pub fn press_finger(at: Point, slack: F64) {
  @finger = balcony_at(at).map(home => Sketch(home, at, slack: slack))
}

pub fn move_finger(to: Point) {
  if edit @finger is some(press) { press.extend(to) }
}

pub fn drop_finger() { @finger = none }

pub fn lift_finger() {
  if tapped_by(@finger.take()) is some(guest) { invite_or_withdraw(guest) }
}

pub fn hold(grip: Grip) {
  turn_to_picture()
  @session.hold(grip)
}

pub fn let_go(grip: Grip) { @session.let_go(grip) }

pub fn interrupt() {
  drop_finger()
  @session.interrupt()
}

pub fn undo() {
  turn_to_picture()
  @session.undo()
}

pub fn clear() {
  turn_to_picture()
  @session = Session(Picture())
}

// Carries on over a picture that has another tab's work in it.
pub fn adopt(take picture: Picture) { @session = @session.with_picture(picture) }

pub fn advance(time: Size) {
  could_draw = @session.sketch is not none
  @session.advance(time)
  if could_draw and @session.sketch is none { @hint = none }
  if edit @finger is some(press) { press.age += time }

  // A portrait that's removed from under the pointer never hears the pointer leave.
  if @singled_out is some(telling) and not @session.shows(telling) { single_out(none) }
}

// A key or a button that's let go in another window is never reported.
task interrupt_on_leaving {
  loop {
    await leaving()
    interrupt()
  }
}

fn leaving() {
  // A phone may hide a page without a blur. A test's tab always sends both, so it can't check this.
  claim before Window.wait_for(events) { events.has("visibilitychange") }

  await Window.wait_for(["blur", "visibilitychange"])
}
