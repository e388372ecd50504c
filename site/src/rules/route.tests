import ./block { balconies }

test "there's a round trip from every balcony, toward every neighbor, on every whim" {
  set_time_limit(120s)
  for home in balconies {
    for first in home.neighbors() {
      for whim in 0..whim_count {
        route = plan(home, first.rail() - home.rail(), whim)
        expect route[0] == home and route[1] == first and route.last() == home
        expect [11, 13].has(route.size) and Set.of(route).size == route.size - 1
        for i in 1..route.size {
          expect route[i - 1].rail().distance_to(route[i].rail()) <= 150.0
        }
      }
    }
  }
}

test "a rumor that's aimed off the edge of the block takes the nearest way" {
  route = plan(Balcony { bay: 0, floor: 2 }, Point(-10.0, -1.0), 0)
  expect route[1].number() == "3A"
}

test "whims lead different ways" {
  home = Balcony { bay: 3, floor: 3 }
  expect Set.of(List.filled_by(whim_count, whim => plan(home, Point(1.0, 0.0), whim))).size > 15
}
