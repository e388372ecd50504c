import random
import ./block { balconies, balcony_in }
import ./helpers { flat }

test "there's a round trip from every balcony, toward every neighbor, on every whim" {
  set_time_limit(120s)
  for home in balconies {
    for first in home.neighbors() {
      for whim in 0..whim_count {
        route = plan(home, first.rail() - home.rail(), whim)
        expect route[0] == home and route[1] == first and route.last() == home
        expect [11, 13].has(route.size) and Set.of(route).size == route.size - 1
        for i in 1..route.size {
          expect route[i - 1].rail().distance_to(route[i].rail()) <= 150.0
        }
      }
    }
  }
}

test "a rumor that's aimed off the edge of the block takes the nearest way" {
  route = plan(flat("2A"), Point(-10.0, -1.0), 0)
  expect route[1].number() == "3A"
}

test "whims lead different ways" {
  home = flat("3D")
  expect Set.of(List.filled_by(whim_count, whim => plan(home, Point(1.0, 0.0), whim))).size > 15
}

fn diverted(settled: Str, guest: Str) -> Text? {
  detour = try divert(settled.words().list().map(it => flat(it)), flat(guest))
  detour.stops.map(it => it.number()).join(" ")
}

expect diverted("3C 3D 3E 3F 4F 5F", "5C") == "3C 3D 3E 3F 4F 5F 5E 5D 5C 4C 3C"
expect diverted("3C 3D 3E 3F 4F 5F", each("2D", "4G", "3E", "3C")) is none
expect diverted("1A", "4G") is none
expect diverted("1A", "3G") == "1A 1B 1C 1D 1E 1F 1G 2G 3G 3F 2F 2E 2D 2C 2B 2A 1A"
expect diverted("1A 1B", "2A") == "1A 1B 1C 1D 1E 2E 2D 2C 2B 2A 1A"

// A slow, plain model. It lists every legal route that starts this way, trying each hop down, left,
// right and up, in that order.
fn every_route_from(start: [Balcony]) -> List<List<Balcony>> {
  (home, here) = (start[0], start[start.size - 1])
  if start.size > 1 and here == home {
    return if 9 <= start.size - 2 <= 15 { [start.list()] } else { [] }
  }

  var routes = List<List<Balcony>>()
  if start.size + (here.bay - home.bay).abs() + (here.floor - home.floor).abs() > 17 {
    return routes
  }

  for (bays, floors) in [(0, -1), (-1, 0), (1, 0), (0, 1)] {
    next = balcony_in(here.bay + bays, here.floor + floors) else continue
    if not start[1..].has(next) { routes.append(every_route_from(start.list() + [next])) }
  }

  routes
}

// Saved pictures rely on the ties too, so the model mustn't be changed to follow the code.
fn expect_best_detours(settled: [Balcony]) {
  routes = every_route_from(settled)
  for guest in balconies {
    detours =
      routes.filter_map(stops => stops.find(guest).map(hop => Tour { stops, guest_hops: [hop] }))
    best = detours
      .filter(it => it.guest_hops[0] >= settled.size)
      .min_by(it => (it.guest_hops[0], it.stops.size))
    expect divert(settled, guest) == best
  }
}

test "from any home, a first guest gets the best of all routes, or is refused if there's none" {
  set_time_limit(120s)
  expect_best_detours([each(balconies)])
}

test "wherever the settled part has wandered, so does any guest" (seed: Int) {
  set_time_limit(120s)
  var rng = random.new(seed)
  var settled: List<Balcony> = [balconies[rng.below(balconies.size)]]
  for _ in 0..1 + rng.below(16) {
    choices = settled[settled.size - 1].neighbors().filter(it => not settled[1..].has(it))
    if choices.is_empty() { break }
    settled.push(choices[rng.below(choices.size)])
    if settled.last() == settled[0] { break }
  }

  expect_best_detours(settled)
}

// The model of a withdrawal. Each guest in turn gets the best of all routes whose way to them also
// begins a route that visits every guest in order.
fn slowly_replanned(was: Tour, reached: Int) -> Tour {
  guests = was.guest_hops.map(hop => was.stops[hop])
  var routes = every_route_from(was.stops[..=reached])
  var best = routes.min_by(stops => stops.size) else panic("the old route is one")
  for guest in guests.filter(it => not was.stops[..=reached].has(it)) {
    complete = routes.filter(stops => stops.filter(it => guests.has(it)) == guests)
    ways = Set.of(complete.map(stops => as_far_as(guest, stops)))
    best = routes
        .filter(stops => ways.has(as_far_as(guest, stops)))
        .min_by(stops => (as_far_as(guest, stops).size, stops.size))
      else panic("the old route is one")
    routes.retain(stops => as_far_as(guest, stops) == as_far_as(guest, best))
  }

  Tour { stops: best, guest_hops: guests.filter_map(guest => best.find(guest)) }
}

fn as_far_as(guest: Balcony, stops: [Balcony]) -> List<Balcony> {
  stops[..=stops.find(guest) else 0].list()
}

test "any route is planned afresh for any of its guests as the model does it" (seed: Int) {
  set_time_limit(120s)
  var rng = random.new(seed)
  routes = every_route_from([balconies[rng.below(balconies.size)]])
  stops = routes[rng.below(routes.size)]
  var guest_hops = List<Int>()
  for hop in 1..stops.size - 1 {
    if rng.below(4) == 0 { guest_hops.push(hop) }
  }

  was = Tour { stops, guest_hops }
  for reached in [if guest_hops.is_empty() { 1 } else { 0 }, 1 + rng.below(stops.size - 2)] {
    expect replan(was, reached) == slowly_replanned(was, reached)
  }
}
