// What drawing, holding and the passing of time do to the picture.
import ./block { Balcony }
import ./geometry { Point }
import ./mark { Mark }
import ./picture {
  Picture, Rumor, hop_time, is_expected, is_steered, is_struck_off, rise_time, undone,
}
import ./press { Press, rest_time }
import ./rewind { is_nearer, leads_back, look_alike, step_back, walks_back }
import ./sketch { Sketch }
import ./tale { Tale, Telling }

// The ways to hold the button. The creature creeps while any of them is held. Each pointer on the
// red button and each key is a grip of its own, so that none can let go for another.
pub type Grip = pointer(id: Int) | key(code: Text) | pen

// It's running from the first step of a hold until that hold ends, even if it gets home first.
pub type Phase = waiting | rising(time_left: Int) | running | rewinding(shown: List<Rumor>)

pub type Session {
  pub readonly picture: Picture,
  pub readonly phase: Phase = :waiting,
  pub readonly sketch: Sketch? = none,
  pub readonly grips: List<Grip> = [],
}
  // One hold is one run. None is under way when a hold begins, and no second one begins during it.
  claim if @grips.is_empty() { @phase is not :running }
  claim every method except [invite, withdraw] { is_one_run(old self, self) }
  // Unless something is held, only Undo moves a creature, and only a change of guests steers it.
  claim every method except [undo, invite, withdraw] {
    if old @grips.is_empty() { are_kept(old @picture.rumors, @picture.rumors) }
  }
  // Only a press, or a pen that rests, takes hold of the button.
  claim every method except [hold, advance, rest_pen] {
    every grip in @grips { (old @grips).has(grip) }
  }
  // A pen only takes hold of a creature that it was pressed beside, or that it has just stood up.
  claim every method except [hold] {
    if @grips.has(:pen) and not old @grips.has(:pen) {
      old @sketch is some(sketch)
        and (sketch.is_by_creature or @picture.rumors.size == old @picture.rumors.size + 1)
    }
  }
  // That's settled at the press, wherever the pen or the creature goes afterward.
  claim every method except [press_pen] {
    if @sketch is some(now) {
      old @sketch is some(was) and now.is_by_creature == was.is_by_creature
    }
  }
  // Whatever is shown can be walked back to the picture, even after one more Undo.
  claim if @phase is :rewinding(shown) { leads_back(shown, @picture.rumors) }
  claim if @phase is :rising(time_left) {
    0 < time_left <= rise_time
      and @picture.rumors.last() is some(rumor)
      and rumor.distance == 0
      and every step in rumor.steps { step.deed is not :run }
  }

// The rumors as they were when the hold began. If it has changed them, one Undo gives these back.
spec fn before_hold(session: Session) -> [Rumor] {
  if session.phase is :running { undone(session.picture.rumors) } else { session.picture.rumors }
}

// A line that stands up during a hold is a step of its own, and the hold counts afresh from there.
spec fn is_one_run(was: Session, now: Session) -> Bool {
  now.grips.is_empty()
    or (now.picture.rumors.size == was.picture.rumors.size + 1 and now.phase is :rising(_))
    or identical(before_hold(now), before_hold(was))
}

spec fn are_kept(rumors: [Rumor], later: [Rumor]) -> Bool {
  later.size >= rumors.size and every i in 0..rumors.size { identical(later[i], rumors[i]) }
}

// The creature is shown less than one hop from this balcony's rail, along its route.
spec fn is_creatures_balcony(session: Session, balcony: Balcony) -> Bool {
  if not session.picture.has_creature() { return false }
  rumor = session.shown()[session.picture.rumors.size - 1]
  any i in 0..rumor.tale.tellings.size {
    rumor.tale.tellings[i].balcony == balcony
      and -hop_time < i * hop_time - max(rumor.distance, 0) < hop_time
  }
}

spec fn will_have_rested(sketch: Sketch, time: Int) -> Bool {
  sketch.rests.first() is some(rest) and rest.time + time >= rest_time
}

pub fn Session.new(take picture: Picture) -> Session { Session { picture } }

// Carries on over another picture, with the same line half drawn and the same things held.
pub fn Session.with_picture(self, take picture: Picture) -> Session {
  claim identical(result.picture, picture)
    and identical(result.sketch?.press.points, @sketch?.press.points)
  claim every grip in @grips { grip == :pen or result.grips.has(grip) }

  // A pen that was pressed for one creature isn't handed another.
  claim if picture.rumors.last()?.tale.mark != @picture.rumors.last()?.tale.mark {
    not result.grips.has(:pen) and result.sketch?.is_by_creature != true
  } else {
    identical(result.sketch, @sketch) and result.grips == @grips
  }

  var sketch = @sketch, grips = @grips
  if picture.rumors.last()?.tale.mark != @picture.rumors.last()?.tale.mark {
    if edit sketch is some(line) { line.is_by_creature = false }
    grips.retain(grip => grip != :pen)
  }

  Session { picture, sketch, grips }
}

// The rumors as they're to be painted. A negative distance is a mark that isn't yet fully upright.
pub fn Session.shown(self) -> List<Rumor> {
  claim if @phase is (:waiting | :running) { identical(result, @picture.rumors) }

  if @phase is :rewinding(shown) { return shown }
  var rumors = @picture.rumors
  if @phase is :rising(time_left) { rumors[rumors.size - 1].distance = -time_left }
  rumors
}

pub fn Session.shows(self, telling: Telling) -> Bool {
  @shown().any(rumor => rumor.copies().has(telling))
}

pub fn Session.is_pen_down(self) -> Bool { @sketch is not none or @grips.has(:pen) }

// Starts a line. It returns false if there's no balcony there.
pub fn Session.press_pen(edit self, at: Point, slack: F64 = 0.0) -> ignorable Bool {
  claim if @sketch is some(sketch) {
    sketch.is_by_creature == is_creatures_balcony(old self, sketch.press.home)
  }

  @sketch =
    Press.at(at, slack: slack).map(it => Sketch(it, is_by_creature: @has_creature_at(it.home)))
  @sketch is not none
}

// While Undo walks the creature back, this goes by where it's seen.
fn Session.has_creature_at(self, balcony: Balcony) -> Bool {
  @picture.has_creature() and @shown()[@picture.rumors.size - 1].is_at(balcony)
}

pub fn Session.move_pen(edit self, to: Point) {
  if edit @sketch is some(sketch) { sketch.extend(to) }
}

// Stands the line up, unless it's too small to count.
pub fn Session.lift_pen(edit self) {
  claim not @is_pen_down()
  claim if old @sketch is none { identical(@picture, old @picture) }

  // A finished line is never thrown away, or swapped for another.
  claim if old @sketch is some(sketch) and sketch.press.mark() is some(mark) {
    @picture.rumors.last() is some(added)
      and identical(added.tale.mark, mark)
      and identical(undone(@picture.rumors), old @picture.rumors[..])
  }

  @let_go(:pen)
  @finish_line()
}

// The pen is taken away, and its line with it. Whatever else holds the button goes on holding it.
pub fn Session.drop_pen(edit self) {
  claim not @is_pen_down() and identical(@picture, old @picture)
  claim every grip in old @grips { grip == :pen or @grips.has(grip) }

  @sketch = none
  @let_go(:pen)
}

// Returns whether there was a line to stand up.
fn Session.finish_line(edit self) -> ignorable Bool {
  finished = @sketch.take() else return false
  @whisper(finished.press.mark() else return false)
  true
}

pub fn Session.whisper(edit self, mark: Mark) {
  claim identical(undone(@picture.rumors), old @picture.rumors[..]) and @phase is :rising(_)

  @picture.whisper(Tale(mark))
  @phase = :rising(rise_time)
}

// Whether anyone could be invited or withdrawn just now.
pub fn Session.takes_guests(self) -> Bool { @sketch is none and @would_take_guests() }

// The same, except that the pen may be down if it has drawn no line, since that may yet be a tap.
pub fn Session.would_take_guests(self) -> Bool {
  @picture.has_creature() and @phase is not :rewinding(_) and @sketch?.press.is_line() != true
}

spec fn is_free_to_steer(session: Session) -> Bool {
  session.sketch is none and session.phase is not :rewinding(_)
}

// A change of guests is one step for Undo. Whatever is held stays held, and counts afresh from
// there.
spec fn is_one_step(was: Session, now: Session) -> Bool {
  identical(undone(now.picture.rumors), was.picture.rumors[..])
    and now.picture.rumors.size == was.picture.rumors.size
    and now.grips == was.grips
    and now.phase is not :running
    and (was.phase is :running or identical(now.phase, was.phase))
}

spec fn latest(session: Session) -> Rumor {
  session.picture.rumors[session.picture.rumors.size - 1]
}

// It does nothing unless the session takes guests, and fails with a Refusal if this one can't come.
pub fn Session.invite(edit self, guest: Balcony) {
  claim if succeeds and old @picture.has_creature() and is_free_to_steer(old self) {
    is_one_step(old self, self) and is_steered(latest(old self), latest(self), guest)
  } else {
    identical(self, old self)
  }

  if not @takes_guests() { return }
  @picture.invite(guest)

  // Whatever is held stays held, and begins a new run.
  if @phase is :running { @phase = :waiting }
}

// It does nothing unless the session takes guests, and this one is expected.
pub fn Session.withdraw(edit self, guest: Balcony) {
  claim if is_expected(old @picture.rumors, guest) and is_free_to_steer(old self) {
    is_one_step(old self, self) and is_struck_off(latest(old self), latest(self), guest)
  } else {
    identical(self, old self)
  }

  if not @takes_guests() or not @picture.expects(guest) { return }
  @picture.withdraw(guest)
  if @phase is :running { @phase = :waiting }
}

pub fn Session.hold(edit self, grip: Grip) {
  claim every other: Grip {
    @grips.has(other) == (other == grip or old @grips.has(other))
  }

  if not @grips.has(grip) { @grips.push(grip) }
}

pub fn Session.let_go(edit self, grip: Grip) {
  claim every other: Grip {
    @grips.has(other) == (other != grip and old @grips.has(other))
  }

  claim identical(@picture, old @picture)

  @grips.retain(held => held != grip)
  if @grips.is_empty() and @phase is :running { @phase = :waiting }
}

// Lets go of everything, and drops a line that's half drawn.
pub fn Session.interrupt(edit self) {
  claim @grips.is_empty() and @sketch is none and identical(@picture, old @picture)

  @sketch = none
  @grips.clear()
  if @phase is :running { @phase = :waiting }
}

// While a line is being drawn, that line is all that's taken back.
pub fn Session.undo(edit self) {
  claim @grips.is_empty() and @sketch is none
  claim if old @sketch is none {
    identical(@picture.rumors[..], undone(old @picture.rumors))
  } else {
    identical(@picture, old @picture)
  }

  // The walk back begins from just what was being shown. There's only none if nothing has to move.
  claim if old @sketch is none {
    if @phase is :rewinding(_) {
      identical(@shown(), old @shown())
    } else {
      look_alike(old @shown(), @shown())
    }
  }

  if @sketch is none {
    // An invitation or a withdrawal moved nothing, so there's nothing to walk back.
    if not @picture.undoes_in_place() { @phase = :rewinding(@shown()) }
    @picture.undo()
  }

  @interrupt()
}

// Lets this many milliseconds pass.
pub fn Session.advance(edit self, time: Size) {
  // Nothing spreads while your hands are off.
  claim if old @grips.is_empty() and old @sketch is none {
    identical(@picture, old @picture) and @grips.is_empty() and @sketch is none
  }

  // While anything is held, a creature that's on its feet follows its route as far as the time
  // allows.
  claim if not old @grips.is_empty() and old @phase is (:waiting | :running) {
    if (old @picture.rumors).last() is some(was) and not was.is_home() {
      @picture.rumors[old @picture.rumors.size - 1].distance
          == min(was.distance + time, was.full_distance())
        and identical(@picture.rumors[old @picture.rumors.size - 1].tale, was.tale)
    }
  }

  claim every grip in old @grips { @grips.has(grip) }

  // Time takes hold of nothing but a pen that has rested for long enough.
  claim every grip in @grips {
    (old @grips).has(grip)
      or (grip == :pen and old @sketch is some(sketch) and will_have_rested(sketch, time))
  }

  // On the creature's balcony, such a pen always does take hold.
  claim if old @sketch is some(sketch) and sketch.is_by_creature and @picture.has_creature() {
    not will_have_rested(sketch, time) or @grips.has(:pen)
  }

  // Anywhere else, no amount of waiting takes away a line that hasn't started.
  claim if old @sketch is some(was) and not was.is_by_creature and not was.press.is_line() {
    @sketch is some(now)
      and now.press.home == was.press.home
      and identical(now.press.points, was.press.points)
      and @grips == old @grips
      and if @grips.is_empty() { identical(@picture, old @picture) }
  }

  // After Undo, what's shown walks backward, and stops just when it looks like the picture.
  claim if old @phase is :rewinding(_) and old @sketch is none {
    identical(@picture, old @picture)
      and walks_back(old @shown(), @shown(), time)
      and if look_alike(old @shown(), @picture.rumors) {
        @phase is :waiting
      } else {
        @phase is :rewinding(_) and (time == 0 or is_nearer(old @shown(), @shown()))
      }
  }

  match @phase {
    :rising(left) => @phase = if left > time { :rising(left - time) } else { :waiting }
    :waiting | :running => @creep_if_held(time)
    :rewinding(_) => @rewind(time)
  }

  @rest_pen(time)
}

fn Session.rewind(edit self, time: Size) {
  proved require @phase is :rewinding(_)

  if edit @phase is :rewinding(shown) and step_back(edit shown, @picture.rumors, time) { return }
  @phase = :waiting
}

// Keeping the pen down is one more way to hold the button, after a line or on the creature's
// balcony.
fn Session.rest_pen(edit self, time: Size) {
  edit current = @sketch else return
  current.press.age += time
  has_creature = current.is_by_creature and @picture.has_creature()
  if current.rests.is_empty() or (not has_creature and not current.press.is_line()) {
    current.hesitated += time
    return
  }

  for edit rest in current.rests { rest.time += time }
  if current.rests[0].time < rest_time { return }
  if @finish_line() or has_creature { @hold(:pen) }
}

fn Session.creep_if_held(edit self, time: Size) {
  proved require @phase is (:waiting | :running)

  if @grips.is_empty() or time == 0 or not @picture.has_creature() { return }
  if @phase is :waiting { @picture.set_off() }
  @phase = :running
  @picture.creep(time)
}
