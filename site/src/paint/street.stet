// The trees, the lamps and the passers-by in front of the block.
import browser
import ../rules/geometry { Bounds, Point }
import ./card { Card, Spot, cutout, paint_silhouette }
import ./figures { moved, person, strip }
import ./pen { Pen, oval, rectangle }

// A cutout that stands on the baseboard, `z` out from the wall.
data Prop { parts: List<List<Point>>, x: F64, z: F64 }

// From the back to the front.
fn props() -> List<Prop> {
  [
    Prop { parts: tree(34.0), x: 14.0, z: 105.0 },
    Prop { parts: lamp(), x: 350.0, z: 120.0 },
    Prop { parts: lamp(), x: 800.0, z: 120.0 },
    Prop { parts: person(50.0, 5.0, 0.0), x: 640.0, z: 130.0 },
    Prop { parts: person(46.0, 4.5, 0.1), x: 660.0, z: 140.0 },
    Prop { parts: tree(38.0), x: 1040.0, z: 170.0 },
    Prop { parts: tree(27.0), x: 975.0, z: 215.0 },
    Prop { parts: person(50.0, 5.0, 0.05), x: 210.0, z: 215.0 },
    Prop { parts: person(32.0, 4.0, 0.2), x: 230.0, z: 215.0 },
    Prop { parts: person(51.0, 5.5, 0.0), x: 500.0, z: 240.0 },
    Prop { parts: dog(), x: 468.0, z: 244.0 },
  ]
}

// A flat cutout would cast only a sliver on the ground, so each prop counts as several, back to
// back.
pub fn street_cards() -> List<Card> {
  var cards = List<Card>()
  for prop in props() {
    for part in moved(prop.parts, Point(prop.x, 0.0)) {
      spacing = Bounds.around(part).width() / 7.0
      for layer in -3..=3 { cards.push(cutout(part, prop.z + F64(layer) * spacing)) }
    }
  }

  cards
}

pub fn paint_street(pen: Pen) {
  for prop in props() {
    paint_silhouette(pen, moved(prop.parts, Spot(prop.x, 0.0, prop.z).seen()))
  }
}

fn tree(radius: F64) -> List<List<Point>> {
  crown = Point(0.0, -2.3 * radius)
  puffs = List.filled_by(7, i => {
    oval(
      crown + Point(0.0, 0.58 * radius).rotated(0.9 * F64(i) + radius),
      0.42 * radius,
      0.42 * radius,
    )
  })

  puffs + [strip(Point {}, crown, 3.5), oval(crown, 0.6 * radius, 0.6 * radius)]
}

fn lamp() -> List<List<Point>> {
  [
    rectangle(-1.2, -84.0, 2.4, 84.0), rectangle(-3.0, -12.0, 6.0, 12.0),
    oval(Point(0.0, -88.0), 6.0, 6.0),
  ]
}

fn dog() -> List<List<Point>> {
  [
    oval(Point(0.0, -9.0), 11.0, 3.8),
    oval(Point(-12.0, -14.0), 5.5, 3.2),
    strip(Point(-7.0, -9.0), Point(-8.0, 0.0), 2.4),
    strip(Point(7.0, -9.0), Point(8.0, 0.0), 2.4),
    strip(Point(9.0, -10.0), Point(14.0, -18.0), 1.6),
  ]
}
