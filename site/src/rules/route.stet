// The way that a rumor goes round the block.
import random
import ./block { Balcony }
import ./geometry { Point }

// There are few enough of these that a test can plan every route.
pub type Whim = Int where 0 <= it < whim_count
pub const whim_count = 48

// These count the hop home too.
const fewest_hops = 10
const most_hops = 16

// A route goes from neighbor to neighbor through nine to fifteen other balconies, tells nobody
// twice, and then comes home.
fn is_round_trip(route: [Balcony], home: Balcony) -> Bool {
  if not (fewest_hops <= route.size - 1 <= most_hops) { return false }
  if route[0] != home or route[route.size - 1] != home { return false }
  for i in 1..route.size {
    if not route[i - 1].is_next_to(route[i]) or route[1..i].has(route[i]) { return false }
  }

  true
}

pub spec fn tells_nobody_twice(route: [Balcony]) -> Bool {
  every i in 1..route.size {
    every j in 1..i { route[j] != route[i] }
  }
}

// The first call is on the neighbor who's nearest to `heading`, and `whim` settles the rest.
pub fn plan(home: Balcony, heading: Point, whim: Whim) -> List<Balcony> {
  claim 11 <= result.size <= 17 and result[0] == home and result[result.size - 1] == home
  claim every i in 1..result.size { result[i - 1].is_next_to(result[i]) }
  claim tells_nobody_twice(result)

  first = home.neighbors().max_by(it => (it.rail() - home.rail()).unit().dot(heading))
    else panic("everyone has a neighbor")

  // On a grid, only an even number of hops can end where it began.
  hop_count = 10 + 2 * (whim % 2)
  var route: List<Balcony> = [home, first], rng = random.new(whim)
  _ = wander(edit route, hop_count - 1, edit rng)
  if not is_round_trip(route, home) { panic("there's always a way round") }
  route
}

// Adds exactly this many hops, the last of which reaches home. If there's no such way, it returns
// false and leaves the route as it was.
fn wander(edit route: List<Balcony>, hops: Int, edit rng: random.Rng) -> Bool {
  (home, here) = (route[0], route[route.size - 1])
  if hops == 0 or here == home { return hops == 0 and here == home }
  if here.hops_to(home) > hops { return false }

  var choices = here.neighbors().filter(it => not route[1..].has(it))
  rng.shuffle(edit choices)

  // It would rather not brush past its own trail, which leaves room between the copies.
  choices.sort_by(choice => route[1..].count(it => it.is_next_to(choice)))
  for choice in choices {
    route.push(choice)
    if wander(edit route, hops - 1, edit rng) { return true }
    _ = route.pop()
  }

  false
}

// A whole route, which reaches a guest at `stops[guest_hop]`.
pub data Detour { stops: List<Balcony>, guest_hop: Int }

// Goes on from the settled part of a route to the guest in the fewest hops that still allow a round
// trip, and then home in the fewest. It passes over any way to the guest after which those who are
// `later` couldn't be visited in order. Saved pictures rely on how its ties are broken.
pub fn divert(settled: [Balcony], guest: Balcony, later: [Balcony] = []) -> Detour? {
  claim if result is some(Detour { stops, guest_hop }) {
    11 <= stops.size <= 17
      and stops[stops.size - 1] == settled[0]
      and every i in 1..stops.size { stops[i - 1].is_next_to(stops[i]) }
      and tells_nobody_twice(stops)
      and 0 < settled.size <= guest_hop < stops.size - 1
      and stops[guest_hop] == guest
      and every i in 0..settled.size { stops[i] == settled[i] }
  }

  if settled.has(guest) { return none }
  (home, here) = (settled[0], settled[settled.size - 1])

  // On a grid, every way between two balconies is longer than the shortest by an even number of
  // hops.
  for guest_hop in settled.size - 1 + here.hops_to(guest)..most_hops by 2 {
    for hop_count in fewest_hops..=most_hops by 2 {
      if guest_hop + guest.hops_to(home) > hop_count { continue }
      var stops = settled.list()
      if not call_on(edit stops, guest, guest_hop, hop_count, later) { continue }
      is_sound = is_round_trip(stops, home)
        and settled.size <= guest_hop < stops.size - 1
        and stops[..settled.size] == settled
        and stops[guest_hop] == guest
      if not is_sound { panic("the search keeps to the rules") }
      return Detour { stops, guest_hop }
    }
  }

  none
}

// Finishes the route so that it reaches the guest and home at exactly these hops. If there's no
// such way, it returns false and leaves the route as it was.
fn call_on(
  edit route: List<Balcony>,
  guest: Balcony,
  guest_hop: Int,
  hop_count: Int,
  later: [Balcony],
) -> Bool {
  (home, hop) = (route[0], route.size - 1)
  (goal, goal_hop) = if hop <= guest_hop { (guest, guest_hop) } else { (home, hop_count) }
  if route[hop].hops_to(goal) > goal_hop - hop { return false }
  if hop > 0 and route[hop] == home { return hop == hop_count }
  if hop == guest_hop and not later.is_empty() and not could_visit(edit route, later) {
    return false
  }

  for next in route[hop].neighbors() {
    if route[1..].has(next) or (next == guest and hop + 1 != guest_hop) { continue }
    route.push(next)
    if call_on(edit route, guest, guest_hop, hop_count, later) { return true }
    _ = route.pop()
  }

  false
}

// Whether some round trip that starts this way goes on to these guests in order. It leaves the
// route as it was.
fn could_visit(edit route: List<Balcony>, guests: [Balcony]) -> Bool {
  (home, hop) = (route[0], route.size - 1)
  if route[hop] == home { return guests.is_empty() and hop >= fewest_hops }
  var soonest = hop, place = route[hop]
  for guest in guests {
    if route.has(guest) { return false }
    (soonest, place) = (soonest + place.hops_to(guest), guest)
  }

  if soonest + place.hops_to(home) > most_hops { return false }
  for next in route[hop].neighbors() {
    if route[1..].has(next) { continue }
    route.push(next)
    is_found = could_visit(edit route, guests[if guests.first() == next { 1 } else { 0 }..])
    _ = route.pop()
    if is_found { return true }
  }

  false
}

// A whole route, which reaches its guests at these hops.
pub data Tour { stops: List<Balcony>, guest_hops: List<Int> }

spec fn is_legal(tour: Tour) -> Bool {
  Tour { stops, guest_hops } = tour
  11 <= stops.size <= 17
    and stops[stops.size - 1] == stops[0]
    and every i in 1..stops.size { stops[i - 1].is_next_to(stops[i]) }
    and tells_nobody_twice(stops)
    and every i, hop in guest_hops {
      0 < hop < stops.size - 1 and every j in 0..i { guest_hops[j] < hop }
    }
}

// Plans a route afresh beyond the hop `reached`, as if each guest who's further on had just been
// invited. The old route shows that there's a way to them all.
pub fn replan(was: Tour, reached: Int) -> Tour {
  proved require is_legal(was) and 0 <= reached < was.stops.size - 1
  proved require reached > 0 or not was.guest_hops.is_empty()

  claim is_legal(result) and reached < result.stops.size - 1
  claim every i in 0..=reached { result.stops[i] == was.stops[i] }
  claim result.guest_hops.size == was.guest_hops.size
    and every i, hop in was.guest_hops { result.stops[result.guest_hops[i]] == was.stops[hop] }

  guests = was.guest_hops.map(hop => was.stops[hop])
  var stops = was.stops, guest_hops = List<Int>(), settled = reached
  for i, hop in was.guest_hops {
    invariant is_legal(Tour { stops, guest_hops }) and reached <= settled < stops.size - 1
    invariant every j in 0..=reached { stops[j] == was.stops[j] }
    invariant guest_hops.size == i and every j in 0..i {
      guest_hops[j] <= settled
        and stops[guest_hops[j]] == was.stops[was.guest_hops[j]]
        and if was.guest_hops[j] <= reached { guest_hops[j] == was.guest_hops[j] }
    }

    if hop <= reached {
      guest_hops.push(hop)
    } else {
      detour = divert(stops[..=settled], guests[i], later: guests[i + 1..])
        else panic("a way was left to this guest")
      (stops, settled) = (detour.stops, detour.guest_hop)
      guest_hops.push(settled)
    }
  }

  // With no guest left to visit, the rail that's reached stands in for one, and it goes home.
  if settled == reached {
    detour = divert(stops[..reached], stops[reached]) else panic("it had a way home")
    if detour.guest_hop != reached { panic("that rail is only one hop on") }
    stops = detour.stops
  }

  Tour { stops, guest_hops }
}
