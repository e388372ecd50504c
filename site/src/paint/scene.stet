// Puts the picture together. The parts that don't move are painted once, on sheets of their own.
import browser
import ../rules/geometry { Point }
import ./railings { paint_floors_and_shadows, paint_rails }
import ./building { building_cards, paint_building }
import ./camera { Camera }
import ./card { Spot, box, paint_cards, paint_shadows }
import ./households { paint_blind, paint_resident, resident_cards }
import ./pen { Pen }
import ./street { paint_street, street_cards }
import ../rules/block { balconies }

const table_color = "#e7e4de"

pub type Sheets { pub readonly camera: Camera, walls: Pen, floors: Pen, rails: Pen }

pub fn Sheets.new(camera: Camera) -> Sheets {
  (walls, floors, rails) = (new_sheet(camera), new_sheet(camera), new_sheet(camera))
  paint_table(walls)
  paint_shadows(walls, building_cards() + street_cards(), :level(0.0))
  paint_building(walls)
  paint_floors_and_shadows(floors, resident_cards() + street_cards())
  paint_rails(rails)
  paint_street(rails)
  Sheets { camera, walls, floors, rails }
}

pub fn paint_scene(pen: Pen, sheets: Sheets) {
  lay(pen, sheets.walls)
  for balcony in balconies { paint_blind(pen, balcony) }
  lay(pen, sheets.floors)
  for balcony in balconies { paint_resident(pen, balcony) }
  lay(pen, sheets.rails)
}

pub fn new_sheet(camera: Camera) -> Pen { pen_for(document.create_element("canvas"), camera) }

// Sizes and wipes the canvas, and returns a pen that draws in the wall's own coordinates.
pub fn pen_for(canvas: HTMLCanvasElement, camera: Camera) -> Pen {
  canvas.width = max((camera.width * camera.density).round(), 1.0)
  canvas.height = max((camera.height * camera.density).round(), 1.0)
  pen = canvas.get_context("2d") else panic("this browser can't draw on a canvas")
  (scale, origin) = (camera.scale() * camera.density, camera.to_screen(Point {}) * camera.density)
  pen.set_transform(scale, 0, 0, scale, origin.x, origin.y)
  pen
}

fn paint_table(pen: Pen) {
  pen.save()
  pen.reset_transform()
  pen.fill_style = table_color
  pen.fill_rect(0, 0, pen.canvas.width, pen.canvas.height)
  pen.restore()
  baseboard = box(Spot(-26.0, 9.0, -212.0), 1126.0, 9.0, 480.0)
  paint_cards(pen, baseboard)
}

fn lay(pen: Pen, sheet: Pen) {
  pen.save()
  pen.reset_transform()
  pen.draw_image(sheet.canvas, 0, 0)
  pen.restore()
}
