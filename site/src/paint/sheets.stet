// The parts of the picture that don't move are painted once, each on a canvas of its own.
import browser
import ../rules/geometry { Point }
import ../rules/picture { Rumor }
import ./building { building_cards, paint_building }
import ./camera { Camera }
import ./card { Spot, box, paint_cards, paint_shadows }
import ./households { resident_cards }
import ./pen { Pen }
import ./railings { paint_floors_and_shadows, paint_rails }
import ./street { paint_street, street_cards }
import ./wires { paint_pale_rumor, paint_rumor }

// From the back to the front. The blinds go between the first two, and the residents between the
// last two.
pub type Sheets {
  pub readonly walls: Pen,
  pub readonly floors: Pen,
  pub readonly front: Pen,
  // The length on the wall of one pixel on the screen.
  pub readonly pixel: F64,
  rumors_on_front: List<Rumor>? = none,
  is_front_pale: Bool = false,
}

pub fn Sheets.new(camera: Camera) -> Sheets {
  (walls, floors) = (new_sheet(camera), new_sheet(camera))
  wash(walls, "#e7e4de")
  baseboard = box(Spot(-26.0, 9.0, -212.0), 1126.0, 9.0, 480.0)
  paint_cards(walls, baseboard)
  paint_shadows(walls, building_cards() + street_cards(), :level(0.0))
  paint_building(walls)
  paint_floors_and_shadows(floors, resident_cards() + street_cards())
  Sheets { walls, floors, front: new_sheet(camera), pixel: 1.0 / camera.scale() }
}

// The front sheet has the rails, the street and these rumors. It's painted again if they've
// changed.
pub fn Sheets.put_on_front(edit self, rumors: [Rumor], are_pale: Bool) {
  if @is_front_pale == are_pale and @rumors_on_front is some(painted) and painted[..] == rumors {
    return
  }

  pen = @front
  in_pixels(pen, () => pen.clear_rect(0, 0, pen.canvas.width, pen.canvas.height))
  paint_rails(pen)
  paint_street(pen)
  for rumor in rumors {
    if are_pale { paint_pale_rumor(pen, rumor, @pixel) } else { paint_rumor(pen, rumor) }
  }

  @is_front_pale = are_pale
  @rumors_on_front = rumors.list()
}

pub fn Sheets.are_wiped(self) -> Bool { [@walls, @floors, @front].any(pen => is_wiped(pen)) }

// After its graphics restart, a browser gives a canvas back blank, and without the transform that
// `pen_for` set. Until it does, there's no point in painting again.
pub fn is_wiped(pen: Pen) -> Bool {
  pen.get_transform().is_identity and not (pen.is_context_lost() catch _ { false })
}

pub fn new_sheet(camera: Camera) -> Pen { pen_for(document.create_element("canvas"), camera) }

// Sizes and wipes the canvas, and returns a pen that draws in the wall's own coordinates.
pub fn pen_for(canvas: HTMLCanvasElement, camera: Camera) -> Pen {
  canvas.width = max((camera.width * camera.density).round(), 1.0)
  canvas.height = max((camera.height * camera.density).round(), 1.0)
  pen = canvas.get_context("2d") else panic("this browser can't draw on a canvas")
  (scale, origin) = (camera.scale() * camera.density, camera.to_screen(Point {}) * camera.density)
  pen.set_transform(scale, 0, 0, scale, origin.x, origin.y)
  pen
}

// Covers the whole canvas.
fn wash(pen: Pen, color: Str) {
  pen.fill_style = color
  in_pixels(pen, () => pen.fill_rect(0, 0, pen.canvas.width, pen.canvas.height))
}

pub fn lay(pen: Pen, sheet: Pen) { in_pixels(pen, () => pen.draw_image(sheet.canvas, 0, 0)) }

fn in_pixels(pen: Pen, paint: fn()) {
  pen.save()
  pen.reset_transform()
  paint()
  pen.restore()
}
