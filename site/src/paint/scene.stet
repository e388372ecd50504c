// Puts one frame of the picture together.
import browser
import ../rules/block { Balcony, balconies, floor_height }
import ../rules/creature { creature_of }
import ../rules/picture { Rumor }
import ../rules/reactions { reaction_at }
import ../rules/sketch { Sketch }
import ../rules/tale { Telling }
import ./aids { paint_corners, paint_lesson, paint_sketch }
import ./guide { paint_guide }
import ./households { paint_blind, paint_resident }
import ./pen { Pen }
import ./sheets { Sheets, lay }
import ./wires { paint_living_rumor, paint_margin, paint_rumor, paint_wire }

// All that a frame depends on. `clock` is in milliseconds.
pub data Scene {
  rumors: List<Rumor>,
  // Whether a creature has its guide, and is made to stand out from the copies.
  is_guided: Bool = false,
  sketch: Sketch? = none,
  picked_out: Telling? = none,
  chosen: Balcony? = none,
  clock: F64 = 0.0,
}

pub fn paint_scene(pen: Pen, edit sheets: Sheets, scene: Scene) {
  if scene.picked_out is some(telling) {
    paint_picked_out(pen, edit sheets, scene, telling)
  } else {
    paint_picture(pen, edit sheets, scene)
  }

  paint_aids(pen, scene)
}

// One copy stands out from the faded rest. The creature is hidden, though its guide stays.
fn paint_picked_out(pen: Pen, edit sheets: Sheets, scene: Scene, telling: Telling) {
  paint_picture(pen, edit sheets, Scene { ..scene, rumors: [] })
  pen.global_alpha = 0.09
  for rumor in scene.rumors { paint_rumor(pen, rumor) }
  pen.global_alpha = 1.0
  if scene.is_guided
      and scene.rumors.last() is some(rumor)
      and creature_of(rumor, 0.0) is some(creature) {
    paint_guide(pen, rumor, creature.place, sheets.pixel, () => {})
  }

  paint_wire(pen, telling.on_rail())
}

fn paint_picture(pen: Pen, edit sheets: Sheets, scene: Scene) {
  Scene { rumors, clock, is_guided, .. } = scene
  living = if rumors.last() is some(rumor) { creature_of(rumor, clock) } else { none }
  reactions = balconies.map(balcony => reaction_at(balcony, rumors, living, clock))
  finished = if living is none { rumors[..] } else { rumors[..rumors.size - 1] }
  sheets.put_on_front(finished, are_pale: is_guided and living is not none)

  lay(pen, sheets.walls)
  for i, balcony in balconies { paint_blind(pen, balcony, reactions[i]) }
  lay(pen, sheets.floors)
  for i, balcony in balconies { paint_resident(pen, balcony, reactions[i]) }
  lay(pen, sheets.front)
  creature = living else return
  latest = rumors[rumors.size - 1]
  if not is_guided { return paint_living_rumor(pen, latest, creature) }

  // The guide would swamp a small creature, and a large one's margin would wipe out the guide.
  is_small = creature.body.span() < floor_height
  if not is_small { paint_margin(pen, creature, sheets.pixel) }
  paint_guide(pen, latest, creature.place, sheets.pixel, () => {
    if is_small { paint_margin(pen, creature, sheets.pixel) }
    paint_living_rumor(pen, latest, creature, pixel: sheets.pixel)
  })
}

fn paint_aids(pen: Pen, scene: Scene) {
  if scene.chosen is some(balcony) { paint_corners(pen, balcony) }
  if scene.sketch is some(sketch) {
    paint_sketch(pen, sketch)
  } else if scene.rumors.is_empty() {
    paint_lesson(pen, scene.clock)
  }
}
