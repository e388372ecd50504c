// The way that a rumor goes round the block.
import random
import ./block { Balcony }
import ./geometry { Point }

// There are few enough of these that a test can plan every route.
pub type Whim = Int where 0 <= it < whim_count
pub const whim_count = 48

// A route goes from neighbor to neighbor through at least nine other balconies, tells nobody twice,
// and then comes home.
fn is_round_trip(route: [Balcony], home: Balcony) -> Bool {
  if route.size < 11 or route[0] != home or route[route.size - 1] != home { return false }
  for i in 1..route.size {
    if not route[i - 1].is_next_to(route[i]) or route[1..i].has(route[i]) { return false }
  }

  true
}

// The first call is on the neighbor who's nearest to `heading`, and `whim` settles the rest.
pub fn plan(home: Balcony, heading: Point, whim: Whim) -> List<Balcony> {
  claim result.size >= 11 and result[0] == home and result[result.size - 1] == home
  claim every i in 1..result.size { result[i - 1].is_next_to(result[i]) }

  first = home.neighbors().max_by(it => (it.rail() - home.rail()).unit().dot(heading))
    else panic("everyone has a neighbor")

  // On a grid, only an even number of hops can end where it began.
  hop_count = 10 + 2 * (whim % 2)
  var route: List<Balcony> = [home, first], rng = random.new(whim)
  _ = wander(edit route, hop_count - 1, edit rng)
  if not is_round_trip(route, home) { panic("there's always a way round") }
  route
}

// Adds exactly this many hops, the last of which reaches home. If there's no such way, it returns
// false and leaves the route as it was.
fn wander(edit route: List<Balcony>, hops: Int, edit rng: random.Rng) -> Bool {
  (home, here) = (route[0], route[route.size - 1])
  if hops == 0 or here == home { return hops == 0 and here == home }
  if (here.bay - home.bay).abs() + (here.floor - home.floor).abs() > hops { return false }

  var choices = here.neighbors().filter(it => not route[1..].has(it))
  rng.shuffle(edit choices)

  // It would rather not brush past its own trail, which leaves room between the copies.
  choices.sort_by(choice => route[1..].count(it => it.is_next_to(choice)))
  for choice in choices {
    route.push(choice)
    if wander(edit route, hops - 1, edit rng) { return true }
    _ = route.pop()
  }

  false
}
