// The rumors on the block, and Undo.
import ./block { Balcony }
import ./tale { Refusal, Tale, Telling, has_lost_one_guest }

// Distance along a route is measured in milliseconds of creeping. Whole numbers let Undo put a
// creature back exactly where it was.
pub const hop_time = 1400

// How many milliseconds a mark takes to stand up and grow its legs.
pub const rise_time = 1100

pub type Deed = run | invitation(guest: Balcony) | withdrawal(guest: Balcony)

// A step for Undo. It has the rumor as it was just before.
pub data Step { tale: Frozen<Tale>, distance: Int, deed: Deed }

pub data Rumor { tale: Frozen<Tale>, distance: Int = 0, steps: List<Step> = [] }

pub fn Rumor.full_distance(self) -> Int { (@tale.tellings.size - 1) * hop_time }
pub fn Rumor.is_home(self) -> Bool { @distance >= @full_distance() }

// How many balconies it has reached, not counting the one that it set out from.
pub fn Rumor.hops(self) -> Int { max(@distance, 0) / hop_time }

// The rail that it's at, or the one that it's making for if it's between two.
pub fn Rumor.hop_ahead(self) -> Int { max(@distance, 0).ceil_div(hop_time) }

// The wires that it has left, starting with the mark's own.
pub fn Rumor.copies(self) -> [Telling] {
  // There's one at each rail that it has reached, and at no other.
  claim every i in 1..@tale.tellings.size { (i < result.size) == (i * hop_time <= @distance) }
  claim result.size >= 1 and identical(result, @tale.tellings[..result.size])

  @tale.tellings[..=@hops()]
}

pub fn Rumor.latest(self) -> read Telling { @tale.tellings[@hops()] }

// It's at the balcony that it last reached, or at both if it's between two rails.
pub fn Rumor.is_at(self, balcony: Balcony) -> Bool {
  is_between = @distance > @hops() * hop_time
  @latest().balcony == balcony or (is_between and @tale.tellings[@hops() + 1].balcony == balcony)
}

// Where a guest comes among the rumor's guests, if the creature has yet to reach them.
fn Rumor.place_of(self, guest: Balcony) -> Int? {
  @tale.guest_hops.find_where(hop => hop > @hops() and @tale.tellings[hop].balcony == guest)
}

// Only the last rumor has a creature. The others are just their copies.
pub type Picture { pub readonly rumors: List<Rumor> }
  claim every rumor in @rumors { has_only_gone_forward(rumor) }
  claim every rumor in @rumors { has_kept_its_past(rumor) }

// It's somewhere on its route, and each step began no further along than the next.
spec fn has_only_gone_forward(rumor: Rumor) -> Bool {
  0 <= rumor.distance <= rumor.full_distance() and every i in 0..rumor.steps.size {
    0 <= rumor.steps[i].distance <= rumor.distance
      and every j in 0..i { rumor.steps[j].distance <= rumor.steps[i].distance }
  }
}

// Two tales have the same copies as far as the rail that a creature at this distance is at or
// making for.
pub spec fn go_alike(one: Tale, other: Tale, distance: Int) -> Bool {
  identical(one.mark, other.mark)
    and distance <= (one.tellings.size - 1) * hop_time
    and distance <= (other.tellings.size - 1) * hop_time
    and every i in 0..min(one.tellings.size, other.tellings.size) {
      if i == 0 or (i - 1) * hop_time < distance { identical(one.tellings[i], other.tellings[i]) }
    }
}

// No step has changed the way that it had already come.
spec fn has_kept_its_past(rumor: Rumor) -> Bool {
  every i, step in rumor.steps {
    go_alike(step.tale.value, rumor.tale.value, step.distance) and every j in 0..i {
      go_alike(rumor.steps[j].tale.value, step.tale.value, rumor.steps[j].distance)
    }
  }
}

// Only the way ahead differs, and it has this guest after those that it had.
pub spec fn is_steered(was: Rumor, now: Rumor, guest: Balcony) -> Bool {
  (before, after) = (was.tale.value, now.tale.value)
  now.distance == was.distance
    and go_alike(before, after, was.distance)
    and every hop in before.guest_hops {
      hop < after.tellings.size
        and every i in 0..=hop { identical(after.tellings[i], before.tellings[i]) }
    }
    and after.guest_hops.last() is some(hop)
    and after.guest_hops == before.guest_hops + [hop]
    and after.tellings[hop].balcony == guest
    and (hop - 1) * hop_time >= was.distance
}

// They're a guest, and the creature has yet to reach their rail.
pub spec fn is_expected(rumors: [Rumor], guest: Balcony) -> Bool {
  rumors.last() is some(rumor) and any hop in rumor.tale.guest_hops {
    rumor.tale.tellings[hop].balcony == guest and rumor.distance < hop * hop_time
  }
}

// Only the way ahead differs, and it has all the guests that it had except this one.
pub spec fn is_struck_off(was: Rumor, now: Rumor, guest: Balcony) -> Bool {
  (before, after) = (was.tale.value, now.tale.value)
  now.distance == was.distance
    and not now.is_home()
    and go_alike(before, after, was.distance)
    and every hop in after.guest_hops { after.tellings[hop].balcony != guest }
    and any place, hop in before.guest_hops {
      before.tellings[hop].balcony == guest and has_lost_one_guest(before, after, place)
    }
}

pub fn Picture.new() -> Picture { Picture { rumors: [] } }
pub fn Picture.has_creature(self) -> Bool { @rumors.last() is some(rumor) and not rumor.is_home() }

// Whether this balcony shows a guest's number.
pub fn Picture.expects(self, guest: Balcony) -> Bool {
  claim result == is_expected(@rumors, guest)

  @rumors.last() is some(rumor) and rumor.place_of(guest) is not none
}

// Whether Undo would leave the creature where it is.
pub fn Picture.undoes_in_place(self) -> Bool {
  @rumors.last() is some(rumor) and rumor.steps.last()?.distance == rumor.distance
}

// What Undo leaves. The claims below use it to say that Undo reverses each change exactly.
pub spec fn undone(rumors: [Rumor]) -> [Rumor] {
  latest = rumors.last() else return rumors
  earlier = rumors[..rumors.size - 1]
  step = latest.steps.last() else return earlier
  earlier + [
    Rumor {
      tale: step.tale,
      distance: step.distance,
      steps: latest.steps[..latest.steps.size - 1],
    },
  ]
}

pub fn Picture.whisper(edit self, take tale: Tale) {
  claim @rumors.size == old @rumors.size + 1
  claim @rumors.last() is some(added) and identical(added.tale.value, tale) and added.distance == 0
  claim identical(undone(@rumors), old @rumors[..])

  @rumors.push(Rumor { tale: Frozen.of(tale) })
}

// Adds one of another picture's rumors, with all its steps.
pub fn Picture.add_from(edit self, other: Picture, index: Int) { @rumors.push(other.rumors[index]) }

// Begins a run, which is one step for Undo however far it goes.
pub fn Picture.set_off(edit self) {
  claim identical(undone(@rumors), old @rumors[..])

  edit latest = @rumors.last() else return
  latest.steps.push(Step { tale: latest.tale, distance: latest.distance, deed: :run })
}

// Steers the latest rumor to a guest, which is one step for Undo.
pub fn Picture.invite(edit self, guest: Balcony) {
  claim if fails { identical(self, old self) } else { identical(undone(@rumors), old @rumors[..]) }
  claim @rumors.size == old @rumors.size
  claim every i in 0..@rumors.size - 1 { identical(@rumors[i], (old @rumors)[i]) }
  claim if succeeds {
    (old @rumors).last() is some(was) and is_steered(was, @rumors[@rumors.size - 1], guest)
  }

  edit latest = @rumors.last() else fail Refusal.out_of_reach
  steered = latest.tale.steered(latest.hop_ahead(), guest)
  latest.steps.push(Step { tale: latest.tale, distance: latest.distance, deed: :invitation(guest) })
  latest.tale = Frozen.of(steered)
}

// Strikes off a guest who's expected, which is one step for Undo. For anyone else it does nothing.
pub fn Picture.withdraw(edit self, guest: Balcony) {
  claim if is_expected(old @rumors, guest) {
    identical(undone(@rumors), old @rumors[..])
      and is_struck_off((old @rumors)[old @rumors.size - 1], @rumors[@rumors.size - 1], guest)
  } else {
    identical(self, old self)
  }

  claim @rumors.size == old @rumors.size
  claim every i in 0..@rumors.size - 1 { identical(@rumors[i], (old @rumors)[i]) }

  edit latest = @rumors.last() else return
  place = latest.place_of(guest) else return
  steered = latest.tale.without_guest(latest.hop_ahead(), place)
  latest.steps.push(Step { tale: latest.tale, distance: latest.distance, deed: :withdrawal(guest) })
  latest.tale = Frozen.of(steered)
}

// Carries the latest run further.
pub fn Picture.creep(edit self, time: Size) {
  claim identical(undone(@rumors), undone(old @rumors))
  claim if (old @rumors).last() is some(was) {
    @rumors[@rumors.size - 1].distance == min(was.distance + time, was.full_distance())
      and identical(@rumors[@rumors.size - 1].tale, was.tale)
  }

  // A creature never disturbs what earlier rumors left.
  claim @rumors.size == old @rumors.size
  claim every i in 0..@rumors.size - 1 { identical(@rumors[i], (old @rumors)[i]) }

  edit latest = @rumors.last() else return
  latest.distance += min(time, latest.full_distance() - latest.distance)
}

// Takes back the latest step, or the mark itself if there has been none.
pub fn Picture.undo(edit self) {
  claim identical(@rumors[..], undone(old @rumors))

  // One Undo never costs more than the latest rumor.
  claim @rumors.size >= old @rumors.size - 1
  claim every i in 0..old @rumors.size - 1 { identical(@rumors[i], (old @rumors)[i]) }

  edit latest = @rumors.last() else return
  if latest.steps.pop() is some(step) {
    latest.tale = step.tale
    latest.distance = step.distance
  } else {
    _ = @rumors.pop()
  }
}
