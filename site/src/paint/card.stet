// Flat pieces of white card in space, how they're seen, and the shadows that they cast.
import browser
import ../rules/geometry { Point }
import ./pen { Pen, add_outline, fill, fill_shape, stroke }

// x and y are as on the front wall, and z comes out of it toward the viewer.
pub data Spot { x: F64, y: F64, z: F64 }

pub fn Spot.new(x: F64, y: F64, z: F64) -> Spot { Spot { x, y, z } }

// The view is oblique, so the front wall and whatever is drawn on it keep their true shapes.
pub fn Spot.seen(self) -> Point { Point(@x - @z * 0.4, @y + @z * 4.0 / 15.0) }

// How far across the wall a shadow falls, for each unit that its owner stands out from it.
pub const sunlight = Point(2.0, 1.05)

pub const edge_color = "rgb(92 96 112 / 0.38)"

pub table Facing | color: Str {
  front          | "#fffefb"
  up             | "#f7f5f0"
  right          | "#d0d1da"
}

pub data Card { corners: List<Spot>, facing: Facing }

pub fn Card.seen(self) -> List<Point> { @corners.map(corner => corner.seen()) }

// A shape that stands parallel to the wall.
pub fn cutout(outline: [Point], z: F64) -> Card {
  Card { corners: outline.map(point => Spot(point.x, point.y, z)), facing: :front }
}

// The faces of a box that can be seen: its side, top and front. `base` is its bottom left corner at
// the back.
pub fn box(base: Spot, width: F64, height: F64, depth: F64) -> List<Card> {
  (left, right) = (base.x, base.x + width)
  (top, bottom) = (base.y - height, base.y)
  (back, front) = (base.z, base.z + depth)
  side = [(top, back), (top, front), (bottom, front), (bottom, back)]
  lid = [(left, back), (right, back), (right, front), (left, front)]
  face = [(left, top), (right, top), (right, bottom), (left, bottom)]
  [
    Card { corners: side.map(((y, z)) => Spot(right, y, z)), facing: :right },
    Card { corners: lid.map(((x, z)) => Spot(x, top, z)), facing: :up },
    Card { corners: face.map(((x, y)) => Spot(x, y, front)), facing: :front },
  ]
}

// Later cards cover earlier ones.
pub fn paint_cards(pen: Pen, cards: [Card]) {
  for card in cards {
    fill_shape(pen, card.seen(), card.facing.color)
    stroke(pen, edge_color, 0.6)
  }
}

// Paints overlapping outlines as one piece of card, which shows its thickness on the shaded side.
pub fn paint_silhouette(pen: Pen, parts: [List<Point>]) {
  for (shift, color) in [(Point(1.0, 0.0), "#a4a7b6"), (Point {}, "#ffffff")] {
    pen.begin_path()
    for part in parts {
      add_outline(pen, clockwise(part.map(point => point + shift)))
    }

    stroke(pen, "#a4a7b6", 1.1)
    fill(pen, color)
  }
}

pub type Surface = wall | level(y: F64)

fn shadow_of(spot: Spot, surface: Surface, light: Point) -> Point {
  :level(y) = surface else return Point(spot.x, spot.y) + light * spot.z
  reach = max(y - spot.y, 0.0) / light.y
  Spot(spot.x + light.x * reach, y, spot.z - reach).seen()
}

// The sun is taken from several points of its disc, so a shadow is crisp at its root and soft at
// its far end.
pub fn paint_shadows(pen: Pen, cards: [Card], surface: Surface) {
  for sample in 0..5 {
    light = sunlight + Point(0.03, 0.0).rotated(F64(sample) * 1.257)
    pen.begin_path()
    for card in cards {
      add_outline(pen, clockwise(card.corners.map(corner => shadow_of(corner, surface, light))))
    }

    fill(pen, "rgb(128 130 153 / 0.078)")
  }
}

// Where outlines that wind opposite ways overlap, a canvas would leave a hole.
fn clockwise(take outline: List<Point>) -> List<Point> {
  var area = 0.0
  for i, point in outline { area += point.cross(outline[(i + 1) % outline.size]) }
  if area < 0.0 { outline.reversed() } else { outline }
}

expect shadow_of(Spot(5.0, -50.0, 10.0), :wall, Point(2.0, 1.0)) == Point(25.0, -40.0)
expect shadow_of(Spot(5.0, -50.0, 50.0), :level(0.0), Point(2.0, 1.0)) == Point(105.0, 0.0)
