// The aids to drawing, read back from the canvas.
import test_tabs { BrowserTab, wait }
import ../gestures { colors_at, draw_without_lifting, is_red, open_page, tick_on }
import ../rules/helpers { flat }

with test_tabs

// Whether it's red at each eighth of the way round the pen, clockwise from just past the top.
fn ring_round(tab: BrowserTab, tip: Point) -> List<Bool> {
  places = List.filled_by(8, i => tip + Point(0.0, -18.0).rotated(tau * (F64(i) + 0.5) / 8.0))
  colors_at(tab, places).map(it => is_red(it))
}

test "a ring closes clockwise round a pen that rests, though not at first" {
  set_time_limit(120s)
  tab = open_page()
  tab.resize(1280, 800, pixel_ratio: 2.0)
  tip = tick_on(tab, "3C")[2]
  draw_without_lifting(tab, "3C")
  wait(100ms)
  expect not ring_round(tab, tip).has(true)
  wait(600ms)
  ring = ring_round(tab, tip)
  expect not ring[..5].has(false) and not ring[7]
}

// With motion reduced, the pencil keeps still on 4D, and leans across this row of the wall.
fn shows_red_pencil(tab: BrowserTab) -> Bool {
  row = List.filled_by(30, i => flat("4D").rail() + Point(5.0 * F64(i), -80.0))
  colors_at(tab, row).any(it => is_red(it))
}

test "a red pencil shows how to draw, only while the block is blank and the pen is up" {
  set_time_limit(120s)
  tab = open_page()
  tab.set_reduced_motion(true)
  wait(200ms)
  expect shows_red_pencil(tab)
  draw_without_lifting(tab, "1A")
  wait(200ms)
  expect not shows_red_pencil(tab)
  tab.pointer_up()
  wait(1300ms)
  expect not shows_red_pencil(tab)
  tab.click("Undo")
  wait(200ms)
  expect not shows_red_pencil(tab)
  wait(1s)
  expect shows_red_pencil(tab)
}
