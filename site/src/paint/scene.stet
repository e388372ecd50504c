// Puts one frame of the picture together.
import browser
import ../rules/block { Balcony, balconies }
import ../rules/creature { creature_of }
import ../rules/picture { Rumor }
import ../rules/reactions { reaction_at }
import ../rules/sketch { Sketch }
import ../rules/tale { Telling }
import ./guides { paint_corners, paint_invitation, paint_sketch }
import ./households { paint_blind, paint_resident }
import ./pen { Pen }
import ./sheets { Sheets, lay, wash }
import ./wires { paint_living_rumor, paint_wire }

// All that a frame depends on. `clock` is in milliseconds.
pub data Scene {
  rumors: List<Rumor>,
  sketch: Sketch? = none,
  singled_out: Telling? = none,
  chosen: Balcony? = none,
  clock: F64 = 0.0,
}

pub fn paint_scene(pen: Pen, edit sheets: Sheets, scene: Scene) {
  latest: read Rumor? = scene.rumors.last()
  living = if latest is some(rumor) { creature_of(rumor, scene.clock) } else { none }
  sheets.put_on_front(scene.rumors[..scene.rumors.size - (if living is none { 0 } else { 1 })])
  reactions = balconies.map(balcony => reaction_at(balcony, scene.rumors, living, scene.clock))

  lay(pen, sheets.walls)
  for i, balcony in balconies { paint_blind(pen, balcony, reactions[i]) }
  lay(pen, sheets.floors)
  for i, balcony in balconies { paint_resident(pen, balcony, reactions[i]) }
  lay(pen, sheets.front)
  if latest is some(rumor) and living is some(creature) { paint_living_rumor(pen, rumor, creature) }
  paint_overlays(pen, scene)
}

fn paint_overlays(pen: Pen, scene: Scene) {
  if scene.singled_out is some(telling) {
    wash(pen, "rgb(231 228 222 / 0.82)")
    paint_wire(pen, telling.on_rail())
  }

  if scene.chosen is some(balcony) { paint_corners(pen, balcony) }
  if scene.sketch is some(sketch) {
    paint_sketch(pen, sketch)
  } else if scene.rumors.is_empty() {
    paint_invitation(pen, scene.clock)
  }
}
