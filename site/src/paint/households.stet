// The residents and their blinds.
import browser
import ../rules/block { Balcony, balconies }
import ../rules/geometry { Point }
import ../rules/reactions { Reaction }
import ../rules/residents { manner_at }
import ./building { window_of }
import ./card { Card, Spot, cutout, edge_color, paint_silhouette }
import ./figures { figure, moved }
import ./pen { Pen, add_line, fill_shape, oval, rectangle, stroke }

// How far out from the wall a resident stands.
const standing_depth = 16.0
const slat_height = 4.5

fn feet_of(balcony: Balcony) -> Spot {
  Spot(balcony.wall().left + 54.0, balcony.wall().bottom, standing_depth)
}

pub fn resident_cards() -> List<Card> {
  balconies.flat_map(balcony => {
    feet = feet_of(balcony)
    moved(figure(manner_at(balcony), Reaction {}), Point(feet.x, feet.y))
      .map(part => cutout(part, feet.z))
  })
}

pub fn paint_resident(pen: Pen, balcony: Balcony, reaction: Reaction) {
  paint_silhouette(pen, moved(figure(manner_at(balcony), reaction), feet_of(balcony).seen()))
}

// Each blind hangs at its own length. A peek hitches up one of its bottom corners.
pub fn paint_blind(pen: Pen, balcony: Balcony, reaction: Reaction) {
  frame = window_of(balcony)
  slat_count = 7 + (balcony.bay * 3 + balcony.floor * balcony.floor) % 4
  slats = List.filled_by(slat_count + 1, slat => {
    y = frame.top + 1.0 + F64(slat) * slat_height
    [Point(frame.left + 2.0, y), Point(frame.right - 1.0, y - 0.6 * F64(slat) * reaction.peek)]
  })

  fill_shape(pen, slats[0].list() + slats[slat_count].reversed(), "#fbfaf7")
  pen.begin_path()
  for slat in slats { add_line(pen, slat) }
  stroke(pen, edge_color, 0.6)
  if reaction.peek > 0.05 {
    paint_peephole(pen, slats[5][0].toward(slats[5][1], 0.5), reaction)
  }
}

// Two slats are parted, and someone is looking out.
fn paint_peephole(pen: Pen, center: Point, reaction: Reaction) {
  gap = 6.0 * reaction.peek
  corners = [(-23.0, 1.0), (-7.0, -gap), (7.0, -gap), (23.0, -1.0), (7.0, gap), (-7.0, gap)]
  fill_shape(pen, corners.map(((x, y)) => center + Point(x, y)), "#565966")
  pen.save()
  pen.clip()
  for side in [-4.8, 4.8] {
    eye = center + Point(side, 0.0)
    fill_shape(pen, oval(eye, 3.7, 3.0), "#ffffff")
    fill_shape(pen, oval(eye + Point(1.9 * reaction.gaze, 0.3), 1.6, 1.7), "#26272e")
  }

  pen.restore()
}
