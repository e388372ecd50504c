// The pencil guide, which shows the rest of the creature's route and who's invited.
import browser
import ../rules/geometry { Point }
import ../rules/picture { Rumor }
import ./pen { Pen, add_line, fill_shape, graphite, oval, stroke }

// The way ahead starts `from` where the creature stands. It lies under the creature, and the
// guests' numbers lie on top. `pixel` is the length on the wall of one on the screen.
pub fn paint_guide(pen: Pen, rumor: Rumor, from: Point, pixel: F64, paint_creature: fn()) {
  paint_way_ahead(pen, rumor, from, pixel)
  paint_creature()
  paint_guests(pen, rumor, pixel)
}

// The rest of the route, with an arrowhead on each hop.
fn paint_way_ahead(pen: Pen, rumor: Rumor, from: Point, pixel: F64) {
  rails = rumor.tale.tellings.map(telling => telling.balcony.rail())
  reach = max(11.0, 4.0 * pixel)
  pen.begin_path()
  add_line(pen, [from] + rails[rumor.hops() + 1..].list())
  for hop in rumor.hops() + 1..rails.size {
    along = (rails[hop] - rails[hop - 1]).unit() * reach
    tip = rails[hop - 1].toward(rails[hop], 0.5) + along / 2.0
    if hop == rumor.hops() + 1 and (tip - along - from).dot(along) < 0.0 { continue }
    add_line(pen, [tip - along.rotated(0.6), tip, tip - along.rotated(-0.6)])
  }

  width = max(2.8, 1.4 * pixel)
  stroke(pen, "rgb(255 255 255 / 0.85)", width + 3.0 * pixel)
  stroke(pen, graphite, width)
}

// The guests who have yet to hear it, numbered in the order that they were invited.
fn paint_guests(pen: Pen, rumor: Rumor, pixel: F64) {
  radius = max(15.0, 6.0 * pixel)
  for i, hop in rumor.tale.guest_hops {
    if hop > rumor.hops() {
      paint_number(pen, i + 1, rumor.tale.tellings[hop].balcony.rail(), radius)
    }
  }
}

fn paint_number(pen: Pen, number: Int, at: Point, radius: F64) {
  fill_shape(pen, oval(at, radius, radius), graphite)
  pen.font = "bold {(1.4 * radius).to_fixed(1)}px sans-serif"
  pen.text_align = :center
  pen.fill_style = "white"
  pen.fill_text("{number}", at.x, at.y + 0.5 * radius)
}
