// The residents and their blinds.
import browser
import ../rules/block { Balcony, balconies }
import ../rules/geometry { Point }
import ../rules/residents { manner_at }
import ./building { window_of }
import ./card { Card, Spot, cutout, edge_color, paint_silhouette }
import ./figures { Stance, figure, moved }
import ./pen { Pen, add_line, fill_shape, rectangle, stroke }

// How far out from the wall a resident stands.
const standing_depth = 16.0
const slat_height = 4.5

fn feet_of(balcony: Balcony) -> Spot {
  Spot(balcony.wall().left + 54.0, balcony.wall().bottom, standing_depth)
}

pub fn resident_cards() -> List<Card> {
  balconies.flat_map(balcony => {
    feet = feet_of(balcony)
    moved(figure(manner_at(balcony), Stance {}), Point(feet.x, feet.y))
      .map(part => cutout(part, feet.z))
  })
}

pub fn paint_resident(pen: Pen, balcony: Balcony) {
  paint_silhouette(pen, moved(figure(manner_at(balcony), Stance {}), feet_of(balcony).seen()))
}

pub fn paint_blind(pen: Pen, balcony: Balcony) {
  frame = window_of(balcony)
  slat_count = 6 + (balcony.bay * 3 + balcony.floor * balcony.floor) % 5
  drop = F64(slat_count) * slat_height
  fill_shape(
    pen,
    rectangle(frame.left + 2.0, frame.top + 1.0, frame.width() - 3.0, drop - 1.0),
    "#fbfaf7",
  )
  pen.begin_path()
  for slat in 1..=slat_count {
    y = frame.top + F64(slat) * slat_height
    add_line(pen, [Point(frame.left + 2.0, y), Point(frame.right - 1.0, y)])
  }

  stroke(pen, edge_color, 0.6)
}
