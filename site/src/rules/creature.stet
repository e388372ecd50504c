// The creature's pose. Apart from its trembling, that depends only on how far its rumor has gone,
// so on the way back it steps in its own footprints.
import math { pi, tau }
import ./geometry { Point, ease }
import ./picture { Rumor, hop_time, rise_time }
import ./tale { Tale, Telling }
import ./wire { Wire }

// It walks for this share of each hop, and is retold during the rest.
const walking_share = 0.66

// When in each stride a leg begins its step, from the leftmost leg to the rightmost.
const step_starts = [0.0, 0.4, 0.1, 0.5, 0.2, 0.6]
const step_length = 0.4

pub data Leg { hip: Point, knee: Point, foot: Point }

pub data Creature {
  body: Wire,
  legs: List<Leg>,
  // The middle of the ground that it stands on.
  place: Point,
  // This goes from 0 for a pencil line to 1 for wire.
  redness: F64 = 1.0,
  // The copy that it has just shed, which sinks onto the rail behind it.
  shed: Wire? = none,
}

// `clock` is in milliseconds. A rumor that has come home has no creature.
pub fn creature_of(rumor: Rumor, clock: F64) -> Creature? {
  if rumor.is_home() { return none }
  if rumor.distance <= 0 {
    return rising(rumor.tale.value, 1.0 + F64(rumor.distance) / F64(rise_time), clock)
  }

  tellings = rumor.tale.tellings
  creeping(tellings[rumor.hops()], tellings[rumor.hops() + 1], rumor, clock)
}

// How far the next resident has got with retelling the rumor, from 0 to 1.
pub fn share_retold(rumor: Rumor) -> F64 { ease(share_of_hop(rumor), walking_share, 0.98) }

fn share_of_hop(rumor: Rumor) -> F64 { F64(rumor.distance % hop_time) / F64(hop_time) }
fn leg_length(wire: Wire) -> F64 { 20.0 + 0.19 * wire.span() }
fn lift(leg: F64) -> Point { Point(0.0, -0.7 * leg) }

fn shiver(clock: F64) -> F64 {
  (clock * 0.075).sin() * (0.65 + 0.35 * (clock * 0.004).sin())
}

// The mark hops up onto its rail, and then its legs push it into the air.
fn rising(tale: Tale, share: F64, clock: F64) -> Creature {
  first = tale.tellings[0]
  (stood, grown) = (ease(share, 0.0, 0.5), ease(share, 0.5, 1.0))
  leg = leg_length(first.wire) * grown
  spring = Point(0.9 * shiver(clock) * grown, -16.0 * (pi * stood).sin())
  body = tale.mark.line.bent_toward(first.on_rail(), stood).moved(lift(leg) + spring)
  place = first.balcony.rail()
  legs =
    List.filled_by(step_starts.size, i => leg_of(body, i, place, place, leg_length(first.wire)))
  Creature {
    body,
    legs: if grown > 0.0 { legs.map(it => it.shortened(grown)) } else { [] },
    place,
    redness: ease(share, 0.0, 0.35),
  }
}

fn creeping(from: Telling, to: Telling, rumor: Rumor, clock: F64) -> Creature {
  share = share_of_hop(rumor)
  shape = from.wire.moved(-from.foot).bent_toward(to.wire.moved(-to.foot), share_retold(rumor))
  walk = Walk(from, to, min(share / walking_share, 1.0))

  // When it gets home, it draws in its legs and sits down.
  upright = if to.balcony == rumor.tale.mark.home { 1.0 - ease(share, 0.8, 1.0) } else { 1.0 }
  leg = leg_length(shape)
  tilt = walk.lurch() + upright * shiver(clock) / shape.span() * 1.4
  anchor = from.perch.toward(to.perch, walk.progress()) + lift(leg * upright)
  body = Wire(shape.points.map(point => point.rotated(tilt) + anchor))
  place = walk.from.toward(walk.to, walk.progress())
  legs = List.filled_by(step_starts.size, i => leg_of(body, i, place, walk.footing(i, leg), leg))
  shed = from.on_rail().moved(lift(leg_length(from.wire)) * (1.0 - ease(share, 0.0, 0.2)))
  Creature { body, legs: legs.map(it => it.shortened(upright)), place, shed }
}

// The way from one rail to the next, of which `share` of the time has gone.
data Walk { from: Point, to: Point, strides: F64, share: F64 }

// A small creature scurries, and a large one takes two long strides.
fn Walk.new(from: Telling, to: Telling, share: F64) -> Walk {
  (start, end) = (from.balcony.rail(), to.balcony.rail())
  strides = (start.distance_to(end) / leg_length(from.wire)).round().clamp(2.0, 5.0)
  Walk { from: start, to: end, strides, share }
}

// The body surges forward once in each stride.
fn Walk.progress(self) -> F64 {
  @share - 0.7 * (tau * @strides * @share).sin() / (tau * @strides)
}

// It leans the way that it's going, and rocks as it steps.
fn Walk.lurch(self) -> F64 {
  (pi * @share).sin() * (0.12 * (@to - @from).unit().x + 0.05 * (tau * @strides * @share).sin())
}

// The point of the way that a leg stands beside. It stays put until it's that leg's turn to step.
fn Walk.footing(self, index: Int, leg: F64) -> Point {
  strides = @share * @strides
  step = ease(strides - strides.floor(), step_starts[index], step_starts[index] + step_length)
  @from.toward(@to, (strides.floor() + step) / @strides)
    - Point(0.0, 0.35 * leg * (pi * step).sin())
}

// A leg grows from the nearest part of the body, and its knee bends up and out like a spider's.
fn leg_of(body: Wire, index: Int, place: Point, footing: Point, length: F64) -> Leg {
  splay = Point((F64(index) - 2.5) * 0.5 * length, 0.0)
  socket = place + splay * 0.4
  hip = body.resampled(200).points.min_by(it => it.distance_to(socket)) else socket
  foot = footing + splay
  slack = max((0.8 * length).powi(2) - (hip.distance_to(foot) / 2.0).powi(2), 16.0).sqrt()
  Leg { hip, knee: hip.toward(foot, 0.5) + splay * 0.2 - Point(0.0, 0.9 * slack), foot }
}

fn Leg.shortened(self, share: F64) -> Leg {
  Leg { hip: @hip, knee: @hip.toward(@knee, share), foot: @hip.toward(@foot, share) }
}
