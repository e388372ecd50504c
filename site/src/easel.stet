// The canvas, its pointers, and the loop that keeps it painted.
import browser
import ./lineage { Portrait }
import ./paint/camera { Camera }
import ./paint/scene { Scene, paint_scene }
import ./paint/sheets { Sheets, is_wiped, pen_for }
import ./picking
import ./pointing
import ./rules/block { Balcony, balcony_at }
import ./rules/geometry { Point }
import ./rules/picture { Rumor }
import ./rules/press { longest_slip }
import ./rules/residents { manner_at, name_at }
import ./state

// A hidden tab gets no frames, so a longer gap between two counts as this many milliseconds.
const longest_frame = 100

pub view Easel() {
  fn move(event: PointerEvent) {
    pointing.point_at(balcony_at(on_wall(event)))
    state.move(event.id, on_wall(event))
  }

  <canvas
    role="img"
    aria-label="A white card model of an apartment block"
    on.pointerdown={
      if event.button == 0 { state.press(event.id, on_wall(event), slack_for(event)) }
    }
    on.pointermove={move(event)}
    on.pointerleave={pointing.point_at(none)}
    on.pointerup={state.lift(event.id)}
    on.pointercancel={state.cancel(event.id)}
    on.contextmenu={if state.session.is_pen_down() { event.prevent_default() }}
    on.mount={await keep_painted(element)}
  ></canvas>
  if pointing.chosen is some(balcony) { <Nameplate balcony={balcony}/> }
}

view Nameplate(balcony: Balcony) {
  <p class="nameplate">
    <small>{balcony.number()}</small>
    <strong>{name_at(balcony)}</strong>
    <em>{manner_at(balcony).habit}</em>
    if pointing.preview is some(wire) {
      <span role="img" aria-label="The copy that {name_at(balcony)} would make">
        <Portrait wire={wire}/>
      </span>
    }

    if pointing.offers_withdrawal { <b>"Tap to withdraw"</b> }
  </p>
}

fn camera_under(event: PointerEvent) -> Camera {
  Camera { width: event.width, height: event.height }
}

fn on_wall(event: PointerEvent) -> Point { camera_under(event).to_wall(Point(event.x, event.y)) }
fn slack_for(event: PointerEvent) -> F64 { longest_slip / camera_under(event).scale() }

fn keep_painted(canvas: HTMLCanvasElement) {
  loop { await paint_until_resized_or_wiped(canvas) }
}

fn paint_until_resized_or_wiped(canvas: HTMLCanvasElement) {
  camera = camera_for(canvas)
  pen = pen_for(canvas, camera)
  var sheets = Sheets(camera), painted: Scene? = none, clock: F64? = none
  while camera_for(canvas) == camera {
    scene = scene_at(clock else 0.0)
    if painted != scene { paint_scene(pen, edit sheets, scene) }
    painted = scene

    now = (await Window.next_frame()).round()
    state.advance((now - (clock else now)).to_int_clamped(0, longest_frame))
    clock = now
    if is_wiped(pen) or sheets.are_wiped() { return }
  }
}

// The clock is left out when nothing moves, so that a still picture isn't painted over and over.
fn scene_at(clock: F64) -> Scene {
  // Steps aren't painted, and comparing their tales on every frame would be slow.
  rumors = state.session.shown().map(rumor => Rumor { tale: rumor.tale, distance: rumor.distance })
  is_still = (rumors.last()?.is_home() else false)
    or picking.picked_out is not none
    or Window.matches_media("(prefers-reduced-motion: reduce)")
  Scene {
    rumors,
    is_guided: true,
    sketch: state.session.sketch,
    picked_out: picking.picked_out,
    chosen: pointing.chosen,
    clock: if is_still { 0.0 } else { clock },
  }
}

fn camera_for(canvas: HTMLCanvasElement) -> Camera {
  Camera {
    width: F64(canvas.client_width),
    height: F64(canvas.client_height),
    density: window.device_pixel_ratio,
  }
}
