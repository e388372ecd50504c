// The way that a rumor goes round the block.
import random
import ./block { Balcony }
import ./geometry { Point }

// There are few enough of these that a test can plan every route.
pub type Whim = Int where 0 <= it < whim_count
pub const whim_count = 48

// A whole route from home and back again, which reaches its guests at these hops.
pub data Tour { stops: List<Balcony>, guest_hops: List<Int> = [] }

// The rule that the claims use. It shares no limit with the search, or one slip would change both.
spec fn is_legal(stops: [Balcony]) -> Bool {
  passes_nine_to_fifteen(stops.size)
    and stops[stops.size - 1] == stops[0]
    and every i in 1..stops.size { stops[i - 1].is_next_to(stops[i]) }
    and tells_nobody_twice(stops)
}

spec fn is_legal_tour(tour: Tour) -> Bool {
  is_legal(tour.stops) and every i, hop in tour.guest_hops {
    0 < hop < tour.stops.size - 1 and every j in 0..i { tour.guest_hops[j] < hop }
  }
}

// The first stop and the last are home, and the rest are neighbors.
pub spec fn passes_nine_to_fifteen(stop_count: Int) -> Bool { 9 <= stop_count - 2 <= 15 }

spec fn tells_nobody_twice(route: [Balcony]) -> Bool {
  every i in 1..route.size {
    every j in 1..i { route[j] != route[i] }
  }
}

// The search's limits, which count the hop home too.
const fewest_hops = 10
const most_hops = 16

// The search isn't proved, so each route that it finds is checked. It has to go from neighbor to
// neighbor through nine to fifteen other balconies, tell nobody twice, and then come home.
fn is_round_trip(route: [Balcony], home: Balcony) -> Bool {
  claim result == (is_legal(route) and route[0] == home)

  if not (fewest_hops <= route.size - 1 <= most_hops) { return false }
  if route[0] != home or route[route.size - 1] != home { return false }
  for i in 1..route.size {
    if not route[i - 1].is_next_to(route[i]) or route[1..i].has(route[i]) { return false }
  }

  true
}

// The first call is on the neighbor who's nearest to `heading`, and `whim` settles the rest.
pub fn plan(home: Balcony, heading: Point, whim: Whim) -> List<Balcony> {
  claim is_legal(result) and result[0] == home

  first = home.neighbors().max_by(it => (it.rail() - home.rail()).unit().dot(heading))
    else panic("everyone has a neighbor")

  // On a grid, only an even number of hops can end where it began.
  hop_count = fewest_hops + 2 * (whim % 2)
  var route: List<Balcony> = [home, first], rng = random.new(whim)
  _ = wander(edit route, hop_count - 1, edit rng)
  if not is_round_trip(route, home) { panic("there's always a way round") }
  route
}

// Adds exactly this many hops, the last of which reaches home. If there's no such way, it returns
// false and leaves the route as it was.
fn wander(edit route: List<Balcony>, hops: Int, edit rng: random.Rng) -> Bool {
  (home, here) = (route[0], route[route.size - 1])
  if hops == 0 or here == home { return hops == 0 and here == home }
  if here.hops_to(home) > hops { return false }

  var choices = here.neighbors().filter(it => not route[1..].has(it))
  rng.shuffle(edit choices)

  // It would rather not brush past its own trail, which leaves room between the copies.
  choices.sort_by(choice => route[1..].count(it => it.is_next_to(choice)))
  for choice in choices {
    route.push(choice)
    if wander(edit route, hops - 1, edit rng) { return true }
    _ = route.pop()
  }

  false
}

// Goes on from the settled part of a route to the guest in the fewest hops that still allow a round
// trip, and then home in the fewest. It passes over any way to the guest after which those who are
// `later` couldn't be visited in order. Saved pictures rely on how its ties are broken.
pub fn divert(settled: [Balcony], guest: Balcony, later: [Balcony] = []) -> Tour? {
  claim if result is some(tour) {
    is_legal_tour(tour)
      and tour.guest_hops.size == 1
      and 0 < settled.size <= tour.guest_hops[0]
      and tour.stops[tour.guest_hops[0]] == guest
      and every i in 0..settled.size { tour.stops[i] == settled[i] }
  }

  if settled.has(guest) { return none }
  (home, here) = (settled[0], settled[settled.size - 1])

  // On a grid, every way between two balconies is longer than the shortest by an even number of
  // hops.
  for guest_hop in settled.size - 1 + here.hops_to(guest)..most_hops by 2 {
    for hop_count in fewest_hops..=most_hops by 2 {
      if guest_hop + guest.hops_to(home) > hop_count { continue }
      var stops = settled.list()
      if not call_on(edit stops, guest, guest_hop, hop_count, later) { continue }
      is_sound = is_round_trip(stops, home)
        and settled.size <= guest_hop < stops.size - 1
        and stops[..settled.size] == settled
        and stops[guest_hop] == guest
      if not is_sound { panic("the search keeps to the rules") }
      return Tour { stops, guest_hops: [guest_hop] }
    }
  }

  none
}

// Finishes the route so that it reaches the guest and home at exactly these hops. If there's no
// such way, it returns false and leaves the route as it was.
fn call_on(
  edit route: List<Balcony>,
  guest: Balcony,
  guest_hop: Int,
  hop_count: Int,
  later: [Balcony],
) -> Bool {
  (home, hop) = (route[0], route.size - 1)
  if route[hop].hops_to(guest) > guest_hop - hop or (hop > 0 and route[hop] == home) {
    return false
  }

  if hop == guest_hop {
    return (later.is_empty() or could_visit(edit route, later)) and come_home(edit route, hop_count)
  }

  for next in route[hop].neighbors() {
    if route[1..].has(next) or (next == guest and hop + 1 != guest_hop) { continue }
    route.push(next)
    if call_on(edit route, guest, guest_hop, hop_count, later) { return true }
    _ = route.pop()
  }

  false
}

// Goes on from the settled part of a route to home, in the fewest hops that make a round trip.
fn head_home(settled: [Balcony]) -> List<Balcony> {
  claim is_legal(result) and settled.size < result.size
  claim every i in 0..settled.size { result[i] == settled[i] }

  var stops = settled.list()
  for hop_count in fewest_hops..=most_hops by 2 {
    if come_home(edit stops, hop_count) { break }
  }

  is_sound = is_round_trip(stops, settled[0])
    and settled.size < stops.size
    and stops[..settled.size] == settled
  if not is_sound { panic("it had a way home") }
  stops
}

// Finishes a route that has left home, so that it's back at exactly this hop. If there's no such
// way, it returns false and leaves the route as it was.
fn come_home(edit route: List<Balcony>, hop_count: Int) -> Bool {
  (home, hop) = (route[0], route.size - 1)
  if route[hop].hops_to(home) > hop_count - hop { return false }
  if route[hop] == home { return hop == hop_count }
  for next in route[hop].neighbors() {
    if route[1..].has(next) { continue }
    route.push(next)
    if come_home(edit route, hop_count) { return true }
    _ = route.pop()
  }

  false
}

// Whether some round trip that starts this way goes on to these guests in order. It leaves the
// route as it was.
fn could_visit(edit route: List<Balcony>, guests: [Balcony]) -> Bool {
  (home, hop) = (route[0], route.size - 1)
  if route[hop] == home { return guests.is_empty() and hop >= fewest_hops }
  var soonest = hop, place = route[hop]
  for guest in guests {
    if route.has(guest) { return false }
    (soonest, place) = (soonest + place.hops_to(guest), guest)
  }

  if soonest + place.hops_to(home) > most_hops { return false }
  for next in route[hop].neighbors() {
    if route[1..].has(next) { continue }
    route.push(next)
    is_found = could_visit(edit route, guests[if guests.first() == next { 1 } else { 0 }..])
    _ = route.pop()
    if is_found { return true }
  }

  false
}

// Plans a route afresh beyond the hop `reached`, as if each guest who's further on had just been
// invited. The old route shows that there's a way to them all.
pub fn replan(was: Tour, reached: Int) -> Tour {
  proved require is_legal_tour(was) and 0 <= reached < was.stops.size - 1
  proved require reached > 0 or not was.guest_hops.is_empty()

  claim is_legal_tour(result) and reached < result.stops.size - 1
  claim every i in 0..=reached { result.stops[i] == was.stops[i] }
  claim result.guest_hops.size == was.guest_hops.size
    and every i, hop in was.guest_hops { result.stops[result.guest_hops[i]] == was.stops[hop] }

  guests = was.guest_hops.map(hop => was.stops[hop])
  var stops = was.stops, guest_hops = List<Int>(), settled = reached
  for i, hop in was.guest_hops {
    invariant is_legal_tour(Tour { stops, guest_hops }) and reached <= settled < stops.size - 1
    invariant every j in 0..=reached { stops[j] == was.stops[j] }
    invariant guest_hops.size == i and every j in 0..i {
      guest_hops[j] <= settled
        and stops[guest_hops[j]] == was.stops[was.guest_hops[j]]
        and if was.guest_hops[j] <= reached { guest_hops[j] == was.guest_hops[j] }
    }

    if hop <= reached {
      guest_hops.push(hop)
    } else {
      detour = divert(stops[..=settled], guests[i], later: guests[i + 1..])
        else panic("a way was left to this guest")
      (stops, settled) = (detour.stops, detour.guest_hops[0])
      guest_hops.push(settled)
    }
  }

  // The way to a guest goes on to home, so this is only needed if there was none left to visit.
  if settled == reached { stops = head_home(stops[..=reached]) }
  Tour { stops, guest_hops }
}
