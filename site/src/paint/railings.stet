// The balconies, which are glued to the front wall.
import browser
import ../rules/block { Balcony, balconies, rail_length }
import ./building { clip_to_wall }
import ./card { Card, Spot, box, cutout, paint_cards, paint_shadows }
import ./pen { Pen, rectangle }

const balcony_depth = 37.5
const rail_height = 30.0

// The left end of a balcony's floor, where it meets the wall.
fn corner_of(balcony: Balcony) -> Spot {
  Spot(balcony.wall().left + 25.0, balcony.wall().bottom, 0.0)
}

// The parts that are behind whoever stands there.
fn floor_cards(balcony: Balcony) -> List<Card> {
  Spot { x, y, .. } = corner_of(balcony)
  box(Spot(x, y + 5.0, 0.0), rail_length, 5.0, balcony_depth)
    + box(Spot(x, y - rail_height + 2.5, 0.0), 2.5, 2.5, balcony_depth)
}

// Part of each front is solid and the rest is bars, in a pattern that climbs the wall diagonally.
fn rail_cards(balcony: Balcony) -> List<Card> {
  Spot { x, y, .. } = corner_of(balcony)
  top = y - rail_height
  bar_count = [7, 12, 5][(balcony.bay + balcony.floor) % 3]
  open = 8.0 * F64(bar_count)
  bars = List.filled_by(bar_count, i => rectangle(x + 8.0 * F64(i), top, 2.0, rail_height))
  panel = rectangle(x + open, top, rail_length - open, rail_height)
  handrail = rectangle(x, top, rail_length, 3.0)
  box(Spot(x + rail_length - 2.0, y, 0.0), 2.0, rail_height, balcony_depth)
    + (bars + [panel, handrail]).map(outline => cutout(outline, balcony_depth))
}

// Shadows that overlap are no darker than one, so those of `others` are painted in the same go.
pub fn paint_floors_and_shadows(pen: Pen, others: [Card]) {
  floors = balconies.flat_map(floor_cards)
  pen.save()
  clip_to_wall(pen)
  paint_shadows(pen, floors + balconies.flat_map(rail_cards) + others, :wall)
  pen.restore()
  paint_cards(pen, floors)
}

pub fn paint_rails(pen: Pen) { paint_cards(pen, balconies.flat_map(rail_cards)) }

test "each handrail is painted where the rules stand a wire" {
  for balcony in balconies {
    ends = (rail_cards(balcony).last() else panic("there's a handrail")).seen()
    expect ends[0].toward(ends[1], 0.5).distance_to(balcony.rail()) < 1e-6
  }
}
