// All that would become of a mark if it were let run until it came home.
import ./block { Balcony, rail_length, stage }
import ./geometry { Bounds, Point }
import ./manners { retell }
import ./mark { Mark }
import ./residents { manner_at }
import ./route
import ./wire { Wire }

// One copy. The wire has its middle at the origin, and its point `foot` is fixed to the rail at
// `perch`.
pub data Telling { balcony: Balcony, wire: Wire, foot: Point, perch: Point }

// The wire where it stands on the wall.
pub fn Telling.on_rail(self) -> Wire { @wire.moved(@perch - @foot) }

// Why a resident can't be invited: they're at home or in the settled part, or no route reaches
// them.
pub type Refusal = settled | out_of_reach

pub type Tale {
  pub readonly mark: Mark,
  pub readonly tellings: List<Telling>,
  // The positions in `tellings` of those who are invited, in the order that they were asked.
  pub readonly guest_hops: List<Int> = [],
}
  claim route.passes_nine_to_fifteen(@tellings.size)
  // It starts as the mark, on the mark's balcony, and that's where it ends.
  claim @tellings[0].balcony == @mark.home and identical(@tellings[0].wire, @mark.wire())
  claim @tellings[@tellings.size - 1].balcony == @mark.home
  claim every i in 1..@tellings.size { follows(@tellings[i], @tellings[i - 1]) }
  // Nobody is told twice, and guests are visited on the way, in the order that they were invited.
  claim every i in 1..@tellings.size {
    every j in 1..i { @tellings[j].balcony != @tellings[i].balcony }
  }
  claim every i, hop in @guest_hops {
    0 < hop < @tellings.size - 1 and every j in 0..i { @guest_hops[j] < hop }
  }

// Each copy is made next door to the one before, from that one, in its own resident's manner.
spec fn follows(told: Telling, heard: Telling) -> Bool {
  heard.balcony.is_next_to(told.balcony)
    and identical(told.wire, retell(manner_at(told.balcony), heard.wire))
}

// The creature is at or making for this hop or a later one, or a guest is there or further on.
spec fn is_settled(tale: Tale, reached: Int, hop: Int) -> Bool {
  hop <= max(reached, 0) or any guest_hop in tale.guest_hops { hop <= guest_hop }
}

// The guests are the same people in the same order, but for the one who was at this place.
pub spec fn has_lost_one_guest(was: Tale, now: Tale, place: Int) -> Bool {
  now.guest_hops.size == was.guest_hops.size - 1 and every i, hop in now.guest_hops {
    now.tellings[hop].balcony
      == was.tellings[was.guest_hops[if i < place { i } else { i + 1 }]].balcony
  }
}

pub fn Tale.new(mark: Mark) -> Tale {
  claim identical(result.mark, mark) and result.guest_hops.is_empty()

  Tale { mark, tellings: told_along(own_route(mark), [stand(mark.wire(), mark.home)]) }
}

// The way that a mark goes if nobody is invited.
fn own_route(mark: Mark) -> List<Balcony> { route.plan(mark.home, mark.heading(), mark.whim()) }

// The tale with one more guest. `reached` is the hop that the creature is at, or is making for.
pub fn Tale.steered(self, reached: Int, guest: Balcony) -> Tale {
  claim (fails Refusal.settled)
    == any hop, it in @tellings { it.balcony == guest and is_settled(self, reached, hop) }

  // The settled part stays as it is, and the guest comes after those before.
  claim if succeeds {
    identical(result.mark, @mark) and every hop, it in @tellings {
      if is_settled(self, reached, hop) {
        hop < result.tellings.size and identical(result.tellings[hop], it)
      }
    }
  }

  claim if succeeds {
    result.guest_hops.last() is some(hop)
      and result.guest_hops == @guest_hops + [hop]
      and hop > reached
      and result.tellings[hop].balcony == guest
  }

  settled = @settled(reached)
  detour = detour_from(settled, guest)
  Tale {
    mark: @mark,
    tellings: told_along(detour.stops, settled.list()),
    guest_hops: @guest_hops + detour.guest_hops,
  }
}

// The tale as if the guest at this place in `guest_hops` had never been invited, except that it
// stays as it is up to the hop `reached`, and keeps all its other guests.
pub fn Tale.without_guest(self, reached: Int, place: Int) -> Tale {
  require 0 <= place < @guest_hops.size and 0 <= reached <= @guest_hops[place]

  claim identical(result.mark, @mark) and reached < result.tellings.size - 1
  claim every hop in 0..=reached { identical(result.tellings[hop], @tellings[hop]) }
  claim has_lost_one_guest(self, result, place)

  stops = @tellings.map(telling => telling.balcony)
  var others = @guest_hops
  others.remove(place)
  own = own_route(@mark)
  tour = if others.is_empty() and reached < own.size and own[..=reached] == stops[..=reached] {
    route.Tour { stops: own }
  } else {
    route.replan(route.Tour { stops, guest_hops: others }, reached)
  }

  Tale {
    mark: @mark,
    tellings: told_along(tour.stops, @tellings[..=reached].list()),
    guest_hops: tour.guest_hops,
  }
}

// The copy that a guest would make if they were invited, or none if they'd be refused.
pub fn Tale.copy_by(self, reached: Int, guest: Balcony) -> Wire? {
  settled = @settled(reached)
  detour = detour_from(settled, guest) catch _ { return none }

  // This runs as the pointer moves, so it stands nothing up, and goes no further than the guest.
  var wire = settled[settled.size - 1].wire
  for hop in settled.size..=detour.guest_hops[0] {
    wire = retell(manner_at(detour.stops[hop]), wire)
  }

  wire
}

fn Tale.settled(self, reached: Int) -> [Telling] {
  @tellings[..=max(reached, @guest_hops.last() else 0)]
}

fn detour_from(settled: [Telling], guest: Balcony) -> route.Tour {
  passed = settled.map(telling => telling.balcony)
  if passed.has(guest) { fail Refusal.settled }
  route.divert(passed, guest) else fail Refusal.out_of_reach
}

// Adds a copy for each of the stops that hasn't one yet.
fn told_along(stops: [Balcony], take tellings: List<Telling>) -> List<Telling> {
  proved require 0 < tellings.size <= stops.size
    and every i, it in tellings { it.balcony == stops[i] }
  proved require every i in 1..stops.size { stops[i - 1].is_next_to(stops[i]) }

  claim result.size == stops.size and every i, it in result { it.balcony == stops[i] }
  claim every i, it in old tellings { identical(result[i], it) }
  claim every i in (old tellings).size..result.size { follows(result[i], result[i - 1]) }

  for i in tellings.size..stops.size {
    tellings.push(stand(retell(manner_at(stops[i]), tellings[i - 1].wire), stops[i]))
  }

  tellings
}

fn stand(wire: Wire, balcony: Balcony) -> Telling {
  claim identical(result.wire, wire) and result.balcony == balcony

  foot = choose_foot(wire, balcony)
  Telling { balcony, wire, foot, perch: perch_for(foot, balcony) }
}

// A wire stands on a low point near its middle. If that would put it out of the picture, it hangs
// from a higher one.
fn choose_foot(wire: Wire, balcony: Balcony) -> Point {
  bounds = wire.bounds()
  corners = [Point(bounds.left, bounds.top), Point(bounds.right, bounds.bottom)]
  candidates = wire.resampled(120).points
  best = candidates.min_by(foot => {
    placed = Bounds.around(corners.map(corner => corner - foot + perch_for(foot, balcony)))
    100.0 * placed.overflow(stage) + (placed.center().x - balcony.rail().x).abs() - foot.y
  })

  best else panic("a wire has points")
}

// The place on the rail that comes nearest to centering the wire.
fn perch_for(foot: Point, balcony: Balcony) -> Point {
  balcony.rail() + Point(foot.x.clamp(-0.45 * rail_length, 0.45 * rail_length), 0.0)
}
