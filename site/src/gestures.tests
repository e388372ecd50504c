// What the page's tests do with it, and how they read it back. A balcony is given by its number.
import test_tabs { BrowserTab, TestColor, css, open_blank_tab, wait }
import ./paint/camera { Camera }
import ./rules/block { balconies }
import ./rules/geometry { Point }
import ./rules/helpers { as_json, flat, opened }
import ./rules/picture { Picture }
import ./rules/press { Press }
import ./rules/tale { Tale }
import ./rules/wire { Wire }

pub const hold_button = "Hold to let it spread"
pub const too_faint = "That's too faint to repeat. Drag to draw a line."
pub const unheard = "Nobody would hear it there. Start on a balcony."
pub const sky = Point(0.0, -900.0)

pub fn open_page() -> BrowserTab {
  tab = open_blank_tab()
  tab.set_frame_rate(10)
  tab.visit("/")
  wait(200ms)
  tab
}

// A new mark waits on 3C.
pub fn page_with_creature() -> BrowserTab {
  tab = open_page()
  whisper(tab, "3C")
  tab
}

// Hands the page a picture as another tab would, so that a test knows just where its creature is.
pub fn put_up(tab: BrowserTab, picture: Picture) {
  tab.store(:local, "picture", as_json(picture))
  wait(200ms)
}

pub fn camera_of(tab: BrowserTab) -> Camera {
  box = tab.bounding_box(css("canvas"))
  Camera { width: box.width, height: box.height }
}

// The whole pixel that's nearest to a place on the wall.
fn pixel_at(tab: BrowserTab, place: Point) -> Point {
  pixel = camera_of(tab).to_screen(place)
  Point(pixel.x.round(), pixel.y.round())
}

pub fn point_to(tab: BrowserTab, place: Point) {
  pixel = pixel_at(tab, place)
  tab.point_at(css("canvas"), pixel.x, pixel.y)
}

pub fn point_to_rail(tab: BrowserTab, number: Str) { point_to(tab, flat(number).rail()) }

pub fn click_at(tab: BrowserTab, place: Point) {
  point_to(tab, place)
  tab.pointer_down()
  tab.pointer_up()
}

pub fn tap(tab: BrowserTab, number: Str) { click_at(tab, flat(number).rail()) }

pub fn touch(tab: BrowserTab, place: Point, finger: Int = 1) {
  pixel = pixel_at(tab, place)
  tab.finger_down(css("canvas"), pixel.x, pixel.y, finger: finger)
}

// Presses a finger on a rail, where it may slip some pixels to the right.
pub fn finger_down(tab: BrowserTab, number: Str, slip: F64 = 0.0, finger: Int = 1) {
  touch(tab, flat(number).rail(), finger: finger)
  if slip > 0.0 { slide_finger(tab, number, slip, finger: finger) }
}

// Moves a finger until it's this many pixels to the right of where it was pressed on a rail.
pub fn slide_finger(tab: BrowserTab, number: Str, pixels: F64, finger: Int = 1) {
  start = pixel_at(tab, flat(number).rail())
  tab.finger_move(css("canvas"), start.x + pixels, start.y, finger: finger)
}

// The corners of a tick mark that's drawn toward the right, each on a whole pixel.
pub fn tick_on(tab: BrowserTab, home: Str) -> List<Point> {
  [Point(-20.0, -30.0), Point(-5.0, -12.0), Point(30.0, -45.0)].map(
    offset => camera_of(tab).to_wall(pixel_at(tab, flat(home).rail() + offset))
  )
}

// What the rules make of that tick.
pub fn tale_from(tab: BrowserTab, home: Str) -> Tale {
  press = Press { home: flat(home), points: tick_on(tab, home) }
  Tale(press.mark() else panic("a tick is a mark"))
}

// Presses the pen at the first of these places, and leaves it down at the last.
pub fn drag_through(tab: BrowserTab, places: [Point]) {
  for i, place in places {
    point_to(tab, place)
    if i == 0 { tab.pointer_down() }
  }
}

pub fn draw_without_lifting(tab: BrowserTab, home: Str) { drag_through(tab, tick_on(tab, home)) }

// Draws a tick, and waits for it to stand up.
pub fn whisper(tab: BrowserTab, home: Str) {
  draw_without_lifting(tab, home)
  tab.pointer_up()
  tab.hover(hold_button)
  wait(1300ms)
}

// Draws a tick toward the left, and waits there for it to stand up.
pub fn whisper_leftward(tab: BrowserTab, home: Str) {
  corners = [Point(30.0, -35.0), Point(15.0, -12.0), Point(-20.0, -35.0)]
  drag_through(tab, corners.map(offset => flat(home).rail() + offset))
  tab.pointer_up()
  wait(1300ms)
}

pub fn hold_for(tab: BrowserTab, time: Duration) {
  tab.hover(hold_button)
  tab.pointer_down()
  wait(time)
  tab.pointer_up()
  wait(200ms)
}

// The picture that the page has saved.
pub fn saved_picture(tab: BrowserTab) -> Picture {
  opened(tab.stored(:local, "picture") else "\{}")
}

pub fn sentence(tab: BrowserTab) -> Text {
  [text] = tab.texts(css(".narration")) else panic("there should be just one")
  text
}

// Whether a new mark is waiting short of its first neighbor, whom it would reach during this wait
// if it were still creeping.
pub fn has_stopped(tab: BrowserTab) -> Bool {
  wait(1500ms)
  tab.texts(css(".family li")) == ["You"]
    and sentence(tab) == "It waits, trembling. Keep the button held down."
}

// Points at a balcony, and gives the line in its nameplate's portrait, if there is one.
pub fn preview_at(tab: BrowserTab, number: Str) -> Text? {
  point_to_rail(tab, number)
  expect tab.texts(css(".nameplate small")) == [number]
  if tab.count(css(".nameplate polyline")) == 0 { return none }
  tab.attribute(css(".nameplate polyline"), "points")
}

pub fn colors_at(tab: BrowserTab, places: [Point]) -> List<TestColor> {
  camera = camera_of(tab)
  places.map(place => camera.to_screen(place)).map(it => tab.color_at(css("canvas"), it.x, it.y))
}

pub fn is_red(color: TestColor) -> Bool { color.r > color.g + 40 }
pub fn is_pencil(color: TestColor) -> Bool { color.r < 150 and (color.r - color.g).abs() < 20 }

// Whether the canvas is red all along this wire.
pub fn shows_wire(tab: BrowserTab, wire: Wire) -> Bool {
  colors_at(tab, wire.resampled(12).points).all(it => is_red(it))
}

// Whether the guide joins these rails, such as "3C 3D 4D", and no others on the whole block.
pub fn shows_guide(tab: BrowserTab, way: Str) -> Bool {
  every from in balconies {
    every to in from.neighbors().filter(it => it.number() > from.number()) {
      places = [0.2, 0.35, 0.65, 0.8].map(share => from.rail().toward(to.rail(), share))
      (a, b) = (from.number(), to.number())
      colors_at(tab, places).any(it => is_pencil(it))
        == (way.contains("{a} {b}") or way.contains("{b} {a}"))
    }
  }
}
