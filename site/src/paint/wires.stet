// Everything that's red: the copies, the tracks between them, and the creature.
import browser
import ../rules/creature { Creature }
import ../rules/geometry { Point }
import ../rules/picture { Rumor }
import ../rules/wire { Wire }
import ./building { clip_to_wall }
import ./card { sunlight }
import ./pen { Pen, add_line, graphite, stroke }

// A line to paint. Its redness is 0 for pencil and 1 for wire.
data Strand { points: List<Point>, width: F64, redness: F64 = 1.0 }

fn Strand.thin(wire: Wire) -> Strand { Strand { points: wire.points, width: 2.1 } }

// A rumor's latest version is made of thicker wire, so that it stands out from its ancestors.
fn Strand.thick(wire: Wire) -> Strand {
  Strand { points: wire.points, width: 2.9 + wire.span() / 140.0 }
}

// Paints a rumor that has no creature.
pub fn paint_rumor(pen: Pen, rumor: Rumor) {
  paint_tracks(pen, rumor.copies().map(telling => telling.perch))
  paint_strands(pen, ancestors(rumor) + [Strand.thick(rumor.latest().on_rail())])
}

fn ancestors(rumor: Rumor) -> List<Strand> {
  rumor.copies()[..rumor.hops()].map(telling => Strand.thin(telling.on_rail()))
}

// Paints an earlier rumor while there's a creature. It's solid pink, since see-through wires would
// add up to red in a tangle. `pixel` is the length on the wall of one on the screen.
pub fn paint_pale_rumor(pen: Pen, rumor: Rumor, pixel: F64) {
  pen.global_alpha = 0.5
  paint_tracks(pen, rumor.copies().map(telling => telling.perch))
  pen.global_alpha = 1.0
  for strand in ancestors(rumor) + [Strand.thick(rumor.latest().on_rail())] {
    trace_strand(pen, strand, Point {})
    stroke(pen, "rgb(238 156 156)", max(strand.width, 0.7 * pixel))
  }
}

// The creature is bolder than any copy, by a little more than `pixel`.
pub fn paint_living_rumor(pen: Pen, rumor: Rumor, creature: Creature, pixel: F64 = 0.0) {
  if rumor.distance > 0 {
    paint_tracks(pen, rumor.copies().map(telling => telling.perch) + [creature.place])
  }

  var strands = ancestors(rumor)
  if creature.shed is some(wire) { strands.push(Strand.thin(wire)) }
  paint_strands(pen, strands + strands_of(creature, pixel))
}

// A white margin, which sets the creature off from the earlier rumors behind it.
pub fn paint_margin(pen: Pen, creature: Creature, pixel: F64) {
  for strand in strands_of(creature, pixel) {
    trace_strand(pen, strand, Point {})
    stroke(pen, "rgb(255 255 255 / {0.9 * creature.redness})", strand.width + 5.0 * pixel)
  }
}

// Its legs, and then its body.
fn strands_of(creature: Creature, pixel: F64) -> List<Strand> {
  width = Strand.thick(creature.body).width + 1.3 * pixel * creature.redness
  legs = creature.legs.map(leg => {
    toe = leg.foot + Point((leg.foot.x - leg.hip.x) * 0.12, 0.0)
    Strand { points: [leg.hip, leg.knee, leg.foot, toe], width: 0.5 * width }
  })

  legs + [Strand { points: creature.body.points, width, redness: creature.redness }]
}

pub fn paint_wire(pen: Pen, wire: Wire) { paint_strands(pen, [Strand.thick(wire)]) }

pub fn paint_pencil(pen: Pen, points: [Point]) {
  paint_strand(pen, Strand { points, width: 2.4, redness: 0.0 })
}

fn paint_strands(pen: Pen, strands: [Strand]) {
  pen.save()
  clip_to_wall(pen)
  for strand in strands {
    // Pencil lies on the wall, so its shadow only slides out as it stands up.
    trace_strand(pen, strand, sunlight * 13.0 * strand.redness)
    stroke(pen, "rgb(96 100 122 / 0.17)", strand.width + 0.8)
  }

  pen.restore()
  for strand in strands { paint_strand(pen, strand) }
}

// A dark edge, the color itself and a glint make the line look round.
fn paint_strand(pen: Pen, strand: Strand) {
  trace_strand(pen, strand, Point {})
  if strand.redness < 1.0 { stroke(pen, graphite, 0.8 * strand.width) }
  stroke(pen, "rgb(164 16 26 / {strand.redness})", strand.width)
  trace_strand(pen, strand, Point(-0.1, -0.1) * strand.width)
  stroke(pen, "rgb(222 32 40 / {strand.redness})", 0.7 * strand.width)
  trace_strand(pen, strand, Point(-0.18, -0.18) * strand.width)
  stroke(pen, "rgb(255 150 140 / {0.6 * strand.redness})", 0.18 * strand.width)
}

fn trace_strand(pen: Pen, strand: Strand, offset: Point) {
  pen.begin_path()
  add_line(pen, strand.points.map(point => point + offset))
}

// A dotted line, by which the copies can be followed back in order.
fn paint_tracks(pen: Pen, stops: [Point]) {
  pen.save()
  pen.set_line_dash([0.1, 7.0])
  pen.begin_path()
  add_line(pen, stops)
  stroke(pen, "rgb(208 32 42 / 0.5)", 2.0)
  pen.restore()
}
