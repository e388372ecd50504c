// Tiny people, cut from card. Each manner has its own silhouette, so it can be learned by sight.
import ../rules/geometry { Point }
import ../rules/manners { Manner }
import ../rules/reactions { Reaction }
import ./pen { oval, rectangle }

// The outlines that make up a figure, whose feet are at the origin.
pub fn figure(manner: Manner, reaction: Reaction) -> List<List<Point>> {
  alarm = reaction.alarm
  parts = match manner {
    :sharpen => person(48.0, 4.5, alarm) + [skirt(48.0, 11.0), cone(Point(0.0, -45.0), 7.0, 16.0)]
    :swell => person(47.0, 7.0, alarm) + [oval(Point(0.0, -26.0), 11.5, 13.0)]
    :repeat => twins(alarm)
    :hook => person(47.0, 5.0, alarm) + crook()
    :heighten => person(60.0, 4.2, alarm) + hat(60.0, 6.0, 10.0)
    :deepen => person(48.0, 5.0, alarm) + [skirt(48.0, 9.0), oval(Point(0.0, -46.0), 7.5, 6.5)]
    :barb => person(51.0, 6.0, alarm) + hat(51.0, 7.5, 4.0)
    :embroider => person(47.0, 5.0, alarm) + [skirt(47.0, 10.0), oval(Point(-2.0, -49.0), 3.0, 3.0)]
    :twist => person(50.0, 4.5, alarm) + [skirt(50.0, 7.0), oval(Point(0.0, -48.0), 12.0, 1.8)]
  }

  parts.map(part => part.map(point => point.rotated(reaction.lean)))
}

pub fn person(height: F64, shoulder: F64, alarm: F64) -> List<List<Point>> {
  (neck, hip) = (10.0 - height, -0.42 * height)
  var parts: List<List<Point>> = [
    oval(Point(0.0, 4.8 - height), 4.3, 4.8),
    [Point(-shoulder, neck), Point(shoulder, neck), Point(4.3, hip), Point(-4.3, hip)],
  ]
  for side in [-1.0, 1.0] {
    parts.push(strip(Point(2.3 * side, hip), Point(3.0 * side, 0.0), 3.6))
    armpit = Point((shoulder - 0.5) * side, neck + 1.0)
    arm = Point(0.0, 0.37 * height).rotated(-side * (0.14 + 2.5 * alarm))
    parts.push(strip(armpit, armpit + arm, 2.8))
  }

  parts
}

pub fn moved(parts: [List<Point>], offset: Point) -> List<List<Point>> {
  parts.map(part => part.map(point => point + offset))
}

pub fn strip(from: Point, to: Point, width: F64) -> List<Point> {
  side = (to - from).unit().quarter_turned() * (width / 2.0)
  [from - side, to - side, to + side, from + side]
}

fn twins(alarm: F64) -> List<List<Point>> {
  [-8.0, 8.0].flat_map(x => moved(person(45.0, 4.2, alarm), Point(x, 0.0)))
}

fn cone(base: Point, radius: F64, height: F64) -> List<Point> {
  [base - Point(radius, 0.0), base - Point(0.0, height), base + Point(radius, 0.0)]
}

fn skirt(height: F64, radius: F64) -> List<Point> { cone(Point(0.0, -9.0), radius, height - 16.0) }

fn hat(height: F64, brim: F64, crown: F64) -> List<List<Point>> {
  [
    rectangle(-brim, 1.0 - height, 2.0 * brim, 1.6),
    rectangle(-3.8, 1.0 - height - crown, 7.6, crown),
  ]
}

fn crook() -> List<List<Point>> {
  bends = [
    (10.0, 0.0), (10.0, -52.0), (12.5, -57.0), (17.0, -57.0), (19.0, -53.0), (17.5, -49.0),
  ].map(((x, y)) => Point(x, y))
  List.filled_by(bends.size - 1, i => strip(bends[i], bends[i + 1], 1.8))
}
