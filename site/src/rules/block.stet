// The plan of the apartment block. Its front wall starts at x = 0, and stands on the table at y
// = 0.
import ./geometry { Bounds, Point }

pub const bay_count = 7
pub const bay_width = 150.0
pub const floor_height = 112.0
pub const rail_length = 100.0

// All that the picture shows, with room round the block for a story to grow into.
pub const stage = Bounds { left: -150.0, top: -960.0, right: 1200.0, bottom: 110.0 }

// How many balconies a bay has, one above another.
pub table floors_in(bay: Int) -> Int {
  0     => 4
  1..=3 => 6
  4..=5 => 5
  6     => 4
  else  => 0
}

// Bays count from the left. The ground floor is floor 0, and has no balconies.
pub data Balcony { bay: Int, floor: Int } where 1 <= floor <= floors_in(bay)

// From the lowest floor to the highest, and from left to right on each.
pub const balconies: List<Balcony> = list_balconies()

fn list_balconies() -> List<Balcony> {
  var found = List<Balcony>()
  for floor in 1..=6 {
    for bay in 0..bay_count {
      if balcony_in(bay, floor) is some(balcony) { found.push(balcony) }
    }
  }

  found
}

pub fn balcony_in(bay: Int, floor: Int) -> Balcony? {
  if 1 <= floor <= floors_in(bay) { Balcony { bay, floor } } else { none }
}

pub fn balcony_at(point: Point) -> Balcony? {
  balconies.first_where(balcony => balcony.target().contains(point))
}

// The number on the door, such as "3C".
pub fn Balcony.number(self) -> Text { "{@floor}{"ABCDEFG"[@bay..@bay + 1]}" }

pub fn Balcony.wall(self) -> Bounds {
  (left, bottom) = (F64(@bay) * bay_width, -F64(@floor) * floor_height)
  Bounds { left, top: bottom - floor_height, right: left + bay_width, bottom }
}

// Where a line can start on this balcony. It's a whole piece of wall, so that a finger can hit it,
// and is set a little lower because the balcony's front is seen below its own floor.
pub fn Balcony.target(self) -> Bounds {
  wall = @wall()
  Bounds { ..wall, top: wall.top + 20.0, bottom: wall.bottom + 20.0 }
}

// Where the middle of the handrail is seen.
pub fn Balcony.rail(self) -> Point { Point(@wall().left + 60.0, @wall().bottom - 20.0) }

// The fewest hops that it takes, if nothing is in the way.
pub fn Balcony.hops_to(self, other: Balcony) -> Int {
  (@bay - other.bay).abs() + (@floor - other.floor).abs()
}

pub fn Balcony.is_next_to(self, other: Balcony) -> Bool { @hops_to(other) == 1 }

pub fn Balcony.neighbors(self) -> List<Balcony> { balconies.filter(other => @is_next_to(other)) }
