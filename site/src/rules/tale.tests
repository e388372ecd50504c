import random
import ./block { balconies, floor_height }
import ./doodles { Doodle }
import ./helpers { any_flat, flat }
import ./shapes { knot, mark_on, straight, through, wobble }

test "a slight wobble spans three floors by the ninth balcony, wherever it starts" {
  for home in balconies {
    expect Tale(mark_on(home, wobble())).tellings[9].wire.span() >= 3.0 * floor_height
  }
}

fn expect_on_rail_and_stage(telling: Telling) {
  rail = telling.balcony.rail()
  points = telling.on_rail().resampled(120).points
  expect points.any(it => it.y.is_near(rail.y, 0.01) and it.x.is_near(rail.x, 50.0))
  expect telling.on_rail().bounds().overflow(stage) < 1.0
}

test "every copy touches its rail, and stays on the stage" {
  line = each(wobble(), knot(), straight())
  for home in balconies {
    for telling in Tale(mark_on(home, line)).tellings { expect_on_rail_and_stage(telling) }
  }
}

test "any scribble grows all the way round" (zigzag: [(i8, i8); 6], place: u8) {
  line = through([(0, 0), (9, 0)] + zigzag.map(((x, y)) => (Int(x), Int(y))))
  tellings = Tale(mark_on(any_flat(place), line)).tellings
  for i in 1..tellings.size {
    expect tellings[i - 1].wire.span() < tellings[i].wire.span() <= 3.5 * floor_height
  }
}

test "a line that's drawn there and back again is retold like any other" {
  for home in balconies {
    tale = Tale(mark_on(home, through([(0, 0), (0, 40), (0, 0)])))
    expect tale.tellings[9].wire.span() > 300.0
  }
}

test "any scribble spans three floors by the ninth balcony, and stays on its rails and the stage" (
  zigzag: [(i8, i8); 4],
  place: u8,
) {
  line = through([(0, 0), (9, 0)] + zigzag.map(((x, y)) => (Int(x), Int(y))))
  tellings = Tale(mark_on(any_flat(place), line)).tellings
  expect tellings[9].wire.span() >= 3.0 * floor_height
  for telling in tellings { expect_on_rail_and_stage(telling) }
}

test "it calls first on the neighbor that the pen was traveling toward" {
  for (end, neighbor) in [((40, 9), "3D"), ((-40, 9), "3B"), ((9, -40), "4C"), ((9, 40), "2C")] {
    tale = Tale(mark_on(flat("3C"), through([(0, 0), (5, 5), end])))
    expect tale.tellings[1].balcony.number() == neighbor
  }
}

test "from 1A, 3G is the eighth of fifteen neighbors, and every copy is on its rail and the stage" {
  tale = Tale(each(Doodle.all).on(flat("1A")))
  expect tale.steered(0, flat("4G")) fails Refusal.out_of_reach
  steered = tale.steered(0, flat("3G"))
  expect steered.guest_hops == [8] and steered.tellings[8].balcony == flat("3G")
  expect steered.tellings.size == 17
  for telling in steered.tellings { expect_on_rail_and_stage(telling) }
}

test "however a scribble is steered, its copies keep growing, on their rails and the stage" (
  zigzag: [(i8, i8); 4],
  seed: Int,
) {
  var rng = random.new(seed), guests = copy balconies
  rng.shuffle(edit guests)
  line = through([(0, 0), (9, 0)] + zigzag.map(((x, y)) => (Int(x), Int(y))))
  var tale = Tale(mark_on(guests[0], line))
  for guest in guests[1..9] {
    tale = tale.steered(0, guest) catch _ { continue }
  }

  for i in 1..tale.tellings.size {
    expect tale.tellings[i - 1].wire.span() < tale.tellings[i].wire.span() <= 3.5 * floor_height
    expect_on_rail_and_stage(tale.tellings[i])
  }
}

test "the copy that's foretold is the one that a guest makes, and there's none for a refusal" (
  doodle: Doodle,
  home: u8,
  invitations: [(u8, u8); 6],
) {
  var tale = Tale(doodle.on(any_flat(home))), reached = 0
  for (hops, place) in invitations {
    guest = any_flat(place)
    reached = min(reached + Int(hops) % 3, tale.tellings.size - 1)
    foretold = tale.copy_by(reached, guest)
    tale = tale.steered(reached, guest) catch _ {
      expect foretold is none
      continue
    }

    expect foretold == tale.tellings.first_where(it => it.balcony == guest)?.wire
  }
}

// A tale in which each guest was invited with the creature at that hop, or none if one is refused.
fn steered_by(take tale: Tale, invitations: [(Int, Balcony)]) -> Tale? {
  for (reached, guest) in invitations {
    if reached >= tale.tellings.size { return none }
    tale = tale.steered(reached, guest) catch _ { return none }
  }

  tale
}

fn guests_of(tale: Tale) -> List<Balcony> { tale.guest_hops.map(hop => tale.tellings[hop].balcony) }

test "without a guest it's as if they were never invited, unless that loses its past or a guest" (
  seed: Int,
) {
  set_time_limit(120s)
  var rng = random.new(seed), residents = copy balconies
  rng.shuffle(edit residents)
  first = Tale(Doodle.all[rng.below(Doodle.all.size)].on(residents[0]))
  var tale = copy first, invitations = List<(Int, Balcony)>(), reached = 0
  for guest in residents[1..14] {
    if rng.below(6) == 0 { reached = min(reached + 1, tale.tellings.size - 1) }
    tale = tale.steered(reached, guest) catch _ { continue }
    invitations.push((reached, guest))
  }

  // They're struck off one at a time, in any order.
  while tale.guest_hops.find_where(hop => hop >= reached) is some(first_ahead) {
    place = first_ahead + rng.below(invitations.size - first_ahead)
    past = tale.tellings[..=reached].list()
    tale = tale.without_guest(reached, place)
    invitations.remove(place)
    expect tale.tellings[..=reached] == past and guests_of(tale) == invitations.map(it => it.1)
    if steered_by(first, invitations) is some(uninvited)
        and uninvited.tellings.size > reached
        and uninvited.tellings[..=reached] == past {
      expect tale == uninvited
    }

    // Whatever that left, it comes back if one more guest is invited and then withdrawn.
    further = min(reached + rng.below(3), tale.tellings.size - 1)
    longer = tale.steered(further, residents[rng.below(residents.size)]) catch _ { continue }
    expect longer.without_guest(further, invitations.size) == tale
  }
}
