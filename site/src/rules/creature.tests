import ./helpers { flat }
import ./shapes { mark_on, wobble }

fn new_rumor() -> Rumor {
  Rumor { tale: Frozen.of(Tale(mark_on(flat("3D"), wobble()))) }
}

fn pose(rumor: Rumor, distance: Int, clock: F64 = 0.0) -> Creature {
  creature_of(Rumor { ..rumor, distance }, clock) else panic("it isn't home yet")
}

// How far apart two wires are, at worst.
fn gap(a: Wire, b: Wire) -> F64 {
  (these, those) = (a.resampled(50).points, b.resampled(50).points)
  List.filled_by(50, i => these[i].distance_to(those[i])).max() else 0.0
}

test "it begins as the pencil line, and ends up red with six feet on its rail" {
  rumor = new_rumor()
  (lying, standing) = (pose(rumor, -rise_time), pose(rumor, 0))
  expect lying.body == rumor.tale.mark.line and lying.legs.is_empty() and lying.redness == 0.0
  expect standing.redness == 1.0
  expect standing.legs.count(leg => leg.foot.y.is_near(-356.0, 1e-6)) == 6
}

test "it trembles while it waits, at a rail or between two" {
  (rumor, distance) = (new_rumor(), each(0, 500))
  expect 0.1 < gap(pose(rumor, distance).body, pose(rumor, distance, clock: 20.0).body) < 2.0
}

test "the copy that it sheds is its own body, and settles on the rail" {
  rumor = new_rumor()
  for hop in 1..10 {
    leaving = pose(rumor, hop * hop_time)
    expect gap(pose(rumor, hop * hop_time - 1).body, leaving.body) < 0.01
    expect leaving.shed is some(shed) and gap(shed, leaving.body) < 0.01
    expect pose(rumor, hop * hop_time + 400).shed == rumor.tale.tellings[hop].on_rail()
  }
}

test "it never jumps, as it stands up, walks or changes shape" {
  set_time_limit(120s)
  rumor = new_rumor()
  for distance in -rise_time..rumor.full_distance() - 10 by 10 {
    (now, next) = (pose(rumor, distance).body, pose(rumor, distance + 10).body)
    expect gap(now, next) < 0.1 * now.span()
  }
}

test "it always has at least two feet planted as it walks" {
  rumor = new_rumor()
  for distance in 1..900 by 7 {
    (now, next) = (pose(rumor, distance).legs, pose(rumor, distance + 1).legs)
    expect List.filled_by(6, i => now[i].foot.distance_to(next[i].foot)).count(it => it < 1e-6) >= 2
  }
}

test "at home it sits down, and is the last copy" {
  rumor = new_rumor()
  home = Rumor { ..rumor, distance: rumor.full_distance() }
  expect gap(pose(rumor, home.distance - 1).body, home.copies()[home.hops()].on_rail()) < 0.01
  expect creature_of(home, 0.0) is none
}
