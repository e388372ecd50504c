expect balconies.size == 36

test "a point on the wall belongs to the balcony there" {
  expect balcony_at(Point(10.0, -113.0))?.number() == "1A"
  expect balcony_at(Point(460.0, -700.0))?.number() == "6D"
  for balcony in balconies { expect balcony_at(balcony.rail()) == balcony }
}

test "the sky, the ground floor and the table have no balcony" {
  for point in [Point(10.0, -600.0), Point(500.0, -50.0), Point(-1.0, -200.0), Point(9.0, 30.0)] {
    expect balcony_at(point) is none
  }
}

test "neighbors share a wall or a ceiling" {
  expect Balcony { bay: 2, floor: 3 }.neighbors().map(it => it.number()) == ["2C", "3B", "3D", "4C"]
  expect Balcony { bay: 5, floor: 5 }.neighbors().map(it => it.number()) == ["4F", "5E"]
}

test "the bottom edge of a balcony's front isn't taken for the balcony below" {
  for balcony in balconies {
    expect balcony_at(balcony.rail() + Point(0.0, 35.0)) == balcony
  }
}
