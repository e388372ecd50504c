// What the page tests do with the canvas, and how they read it back.
import test_tabs { BrowserTab, TestColor, css, open_blank_tab, wait }
import ./paint/camera { Camera }
import ./rules/block { Balcony, balconies }
import ./rules/geometry { Point }
import ./rules/helpers { as_json, flat, opened }
import ./rules/picture { Picture }
import ./rules/sketch { Sketch }
import ./rules/tale { Tale }
import ./rules/wire { Wire }

pub const hold_button = "Hold to let it spread"
pub const flat_3c = Balcony { bay: 2, floor: 3 }
pub const flat_2f = Balcony { bay: 5, floor: 2 }

pub fn open_page() -> BrowserTab {
  tab = open_blank_tab()
  tab.set_frame_rate(10)
  tab.visit("/")
  wait(200ms)
  tab
}

// Hands the page a picture as another tab would, so that a test knows just where its creature is.
pub fn put_up(tab: BrowserTab, picture: Picture) {
  tab.store(:local, "picture", as_json(picture))
  wait(200ms)
}

pub fn camera_of(tab: BrowserTab) -> Camera {
  box = tab.bounding_box(css("canvas"))
  Camera { width: box.width, height: box.height }
}

pub fn point_to(tab: BrowserTab, place: Point) {
  pixel = camera_of(tab).to_screen(place)
  tab.point_at(css("canvas"), pixel.x.round(), pixel.y.round())
}

// The corners of a tick mark that's drawn toward the right, each on a whole pixel.
pub fn tick_on(tab: BrowserTab, home: Balcony) -> List<Point> {
  camera = camera_of(tab)
  [Point(-20.0, -30.0), Point(-5.0, -12.0), Point(30.0, -45.0)].map(offset => {
    pixel = camera.to_screen(home.rail() + offset)
    camera.to_wall(Point(pixel.x.round(), pixel.y.round()))
  })
}

// What the rules make of that tick.
pub fn tale_from(tab: BrowserTab, home: Balcony) -> Tale {
  sketch = Sketch { home, points: tick_on(tab, home) }
  Tale(sketch.mark() else panic("a tick is a mark"))
}

pub fn draw_without_lifting(tab: BrowserTab, home: Balcony) {
  for i, corner in tick_on(tab, home) {
    point_to(tab, corner)
    if i == 0 { tab.pointer_down() }
  }
}

// Draws a tick, and waits for it to stand up.
pub fn whisper(tab: BrowserTab, home: Balcony) {
  draw_without_lifting(tab, home)
  tab.pointer_up()
  tab.hover(hold_button)
  wait(1300ms)
}

pub fn tap(tab: BrowserTab, number: Str) {
  point_to(tab, flat(number).rail())
  tab.pointer_down()
  tab.pointer_up()
}

// The picture that the page has saved.
pub fn saved_picture(tab: BrowserTab) -> Picture {
  opened(tab.stored(:local, "picture") else "\{}")
}

pub fn hold_for(tab: BrowserTab, time: Duration) {
  tab.hover(hold_button)
  tab.pointer_down()
  wait(time)
  tab.pointer_up()
  wait(200ms)
}

// Whether the canvas is red all along this wire.
pub fn shows_wire(tab: BrowserTab, wire: Wire) -> Bool {
  camera = camera_of(tab)
  wire.resampled(12).points.all(place => {
    pixel = camera.to_screen(place)
    color = tab.color_at(css("canvas"), pixel.x, pixel.y)
    color.r > color.g + 40
  })
}

pub fn colors_at(tab: BrowserTab, places: [Point]) -> List<TestColor> {
  camera = camera_of(tab)
  places.map(place => camera.to_screen(place)).map(it => tab.color_at(css("canvas"), it.x, it.y))
}

pub fn is_pencil(color: TestColor) -> Bool { color.r < 150 and (color.r - color.g).abs() < 20 }

// Whether the guide joins these rails, such as "3C 3D 4D", and no others on the whole block.
pub fn shows_guide(tab: BrowserTab, way: Str) -> Bool {
  every from in balconies {
    every to in from.neighbors().filter(it => it.number() > from.number()) {
      places = [0.2, 0.35, 0.65, 0.8].map(share => from.rail().toward(to.rail(), share))
      (a, b) = (from.number(), to.number())
      colors_at(tab, places).any(it => is_pencil(it))
        == (way.contains("{a} {b}") or way.contains("{b} {a}"))
    }
  }
}
