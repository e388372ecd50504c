import ./block { balconies, floor_height }
import ./shapes { knot, mark_on, straight, through, wobble }

test "a slight wobble spans three floors by the ninth balcony, wherever it starts" {
  for home in balconies {
    expect Tale(mark_on(home, wobble())).tellings[9].wire.span() >= 3.0 * floor_height
  }
}

fn expect_on_rail_and_stage(telling: Telling) {
  rail = telling.balcony.rail()
  points = telling.on_rail().resampled(120).points
  expect points.any(it => it.y.is_near(rail.y, 0.01) and it.x.is_near(rail.x, 50.0))
  expect telling.on_rail().bounds().overflow(stage) < 1.0
}

test "every copy touches its rail, and stays on the stage" {
  line = each(wobble(), knot(), straight())
  for home in balconies {
    for telling in Tale(mark_on(home, line)).tellings { expect_on_rail_and_stage(telling) }
  }
}

test "any scribble grows all the way round" (zigzag: [(i8, i8); 6], place: u8) {
  line = through([(0, 0), (9, 0)] + zigzag.map(((x, y)) => (Int(x), Int(y))))
  tellings = Tale(mark_on(balconies[Int(place) % balconies.size], line)).tellings
  for i in 1..tellings.size {
    expect tellings[i - 1].wire.span() < tellings[i].wire.span() <= 3.5 * floor_height
  }
}

test "a line that's drawn there and back again is retold like any other" {
  for home in balconies {
    tale = Tale(mark_on(home, through([(0, 0), (0, 40), (0, 0)])))
    expect tale.tellings[9].wire.span() > 300.0
  }
}

test "any scribble spans three floors by the ninth balcony, and stays on its rails and the stage" (
  zigzag: [(i8, i8); 4],
  place: u8,
) {
  line = through([(0, 0), (9, 0)] + zigzag.map(((x, y)) => (Int(x), Int(y))))
  tellings = Tale(mark_on(balconies[Int(place) % balconies.size], line)).tellings
  expect tellings[9].wire.span() >= 3.0 * floor_height
  for telling in tellings { expect_on_rail_and_stage(telling) }
}

test "it calls first on the neighbor that the pen was traveling toward" {
  for (end, neighbor) in [((40, 9), "3D"), ((-40, 9), "3B"), ((9, -40), "4C"), ((9, 40), "2C")] {
    tale = Tale(mark_on(Balcony { bay: 2, floor: 3 }, through([(0, 0), (5, 5), end])))
    expect tale.tellings[1].balcony.number() == neighbor
  }
}
