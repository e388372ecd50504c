// The body of the model: its walls, roofs, doors and windows.
import browser
import ../rules/block { Balcony, balconies, bay_count, bay_width, floor_height, floors_in }
import ../rules/geometry { Bounds, Point }
import ./card { Card, Spot, box, cutout, edge_color, paint_cards, paint_shadows, sunlight }
import ./pen { Pen, add_line, add_outline, fill_shape, rectangle, stroke }

const depth = 190.0
const parapet_height = 10.0

// A run of bays that are all the same height.
data Wing { left: F64, width: F64, roof: F64 }

const wings: List<Wing> = list_wings()

fn list_wings() -> List<Wing> {
  bays = List.filled_by(bay_count, bay => bay)
  bays.chunks_by(bay => floors_in(bay)).map(run => Wing {
    left: F64(run[0]) * bay_width,
    width: F64(run.size) * bay_width,
    roof: -F64(floors_in(run[0]) + 1) * floor_height - parapet_height,
  })
}

fn Wing.cards(self) -> List<Card> { box(Spot(@left, 0.0, -depth), @width, -@roof, depth) }

// Every roof has chimneys. A wider one has an aerial, and the widest has the top of the stairs.
fn Wing.roof_fittings(self) -> List<Card> {
  var cards = box(Spot(@left + 16.0, @roof, -76.0), 12.0, 30.0, 14.0)
    + box(Spot(@left + 36.0, @roof, -76.0), 12.0, 21.0, 14.0)
  if @width > bay_width { cards += aerial(Point(@left + 120.0, @roof)) }
  if @width > 2.0 * bay_width {
    cards += box(Spot(@left + 210.0, @roof, -120.0), 96.0, 46.0, 70.0)
    cards += box(Spot(@left + 204.0, @roof - 46.0, -124.0), 108.0, 4.0, 82.0)
    cards.push(Card {
      ..cutout(rectangle(@left + 224.0, @roof - 36.0, 20.0, 36.0), -50.0),
      facing: :right,
    })
  }

  cards
}

fn aerial(foot: Point) -> List<Card> {
  bars = [(2.0, 78.0, 78.0), (22.0, 2.0, 72.0), (32.0, 2.0, 62.0), (42.0, 2.0, 52.0)]
  bars.map(((width, height, rise)) => {
    cutout(rectangle(foot.x - width / 2.0, foot.y - rise, width, height), -40.0)
  })
}

pub fn paint_building(pen: Pen) {
  for wing in wings {
    cards = wing.cards()
    paint_cards(pen, cards)
    pen.save()
    pen.begin_path()
    for roof in cards.filter(card => card.facing == :up) { add_outline(pen, roof.seen()) }
    pen.clip()
    taller = wings.filter(other => other.roof < wing.roof).flat_map(other => other.cards())
    paint_shadows(pen, taller + wing.roof_fittings(), :level(wing.roof))
    pen.restore()
    paint_cards(pen, wing.roof_fittings())
  }

  paint_score_lines(pen)
  for bay in 0..bay_count { paint_shopfront(pen, F64(bay) * bay_width) }
  for balcony in balconies {
    paint_opening(pen, door_of(balcony))
    paint_opening(pen, window_of(balcony))
  }
}

pub fn building_cards() -> List<Card> { wings.flat_map(wing => wing.cards()) }

// Keeps what's painted next on the front wall, until the pen is restored.
pub fn clip_to_wall(pen: Pen) {
  pen.begin_path()
  for wing in wings { pen.rect(wing.left, wing.roof, wing.width, -wing.roof) }
  pen.clip()
}

fn door_of(balcony: Balcony) -> Bounds {
  Bounds { left, bottom, .. } = balcony.wall()
  Bounds { left: left + 30.0, top: bottom - 86.0, right: left + 66.0, bottom }
}

pub fn window_of(balcony: Balcony) -> Bounds {
  Bounds { left, bottom, .. } = balcony.wall()
  Bounds { left: left + 78.0, top: bottom - 86.0, right: left + 128.0, bottom: bottom - 38.0 }
}

// The model maker's knife has marked each floor.
fn paint_score_lines(pen: Pen) {
  pen.begin_path()
  for balcony in balconies {
    wall = balcony.wall()
    add_line(pen, [Point(wall.left, wall.bottom), Point(wall.right, wall.bottom)])
  }

  stroke(pen, "rgb(92 96 112 / 0.14)", 0.7)
}

fn paint_shopfront(pen: Pen, bay_left: F64) {
  for pane in 0..3 {
    left = bay_left + 24.0 + 35.0 * F64(pane)
    paint_opening(pen, Bounds { left, top: -74.0, right: left + 32.0, bottom: -4.0 })
  }
}

// A hole in the wall, with tracing paper behind it. The wall shades its top and its left side.
fn paint_opening(pen: Pen, hole: Bounds) {
  fill_shape(pen, rectangle(hole.left, hole.top, hole.width(), hole.height()), "#cbced7")
  stroke(pen, edge_color, 0.6)
  shade = sunlight * 4.0
  (width, height) = (hole.width() - shade.x, hole.height() - shade.y)
  fill_shape(pen, rectangle(hole.left + shade.x, hole.top + shade.y, width, height), "#e4e5ea")
}
