// Puts one frame of the picture together.
import browser
import ../rules/block { Balcony, balconies }
import ../rules/creature { creature_of }
import ../rules/picture { Rumor }
import ../rules/reactions { reaction_at }
import ../rules/sketch { Sketch }
import ../rules/tale { Telling }
import ./guides { paint_corners, paint_invitation, paint_sketch }
import ./households { paint_blind, paint_resident }
import ./pen { Pen }
import ./sheets { Sheets, lay }
import ./wires { paint_living_rumor, paint_rumor, paint_wire }

// All that a frame depends on. `clock` is in milliseconds.
pub data Scene {
  rumors: List<Rumor>,
  sketch: Sketch? = none,
  singled_out: Telling? = none,
  chosen: Balcony? = none,
  clock: F64 = 0.0,
}

pub fn paint_scene(pen: Pen, edit sheets: Sheets, scene: Scene) {
  if scene.singled_out is some(telling) {
    paint_picture(pen, edit sheets, [], scene.clock)
    pen.global_alpha = 0.09
    for rumor in scene.rumors { paint_rumor(pen, rumor) }
    pen.global_alpha = 1.0
    paint_wire(pen, telling.on_rail())
  } else {
    paint_picture(pen, edit sheets, scene.rumors, scene.clock)
  }

  paint_guides(pen, scene)
}

fn paint_picture(pen: Pen, edit sheets: Sheets, rumors: [Rumor], clock: F64) {
  living = if rumors.last() is some(rumor) { creature_of(rumor, clock) } else { none }
  reactions = balconies.map(balcony => reaction_at(balcony, rumors, living, clock))
  sheets.put_on_front(if living is none { rumors } else { rumors[..rumors.size - 1] })

  lay(pen, sheets.walls)
  for i, balcony in balconies { paint_blind(pen, balcony, reactions[i]) }
  lay(pen, sheets.floors)
  for i, balcony in balconies { paint_resident(pen, balcony, reactions[i]) }
  lay(pen, sheets.front)
  if living is some(creature) { paint_living_rumor(pen, rumors[rumors.size - 1], creature) }
}

fn paint_guides(pen: Pen, scene: Scene) {
  if scene.chosen is some(balcony) { paint_corners(pen, balcony) }
  if scene.sketch is some(sketch) {
    paint_sketch(pen, sketch)
  } else if scene.rumors.is_empty() {
    paint_invitation(pen, scene.clock)
  }
}
