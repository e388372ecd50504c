// The canvas, and the loop that keeps it painted.
import browser
import ./paint/camera { Camera }
import ./paint/scene { Sheets, paint_scene, pen_for }

pub view Easel() {
  <canvas
    role="img"
    aria-label="A white card model of an apartment block"
    on.mount={await keep_painted(element)}
  ></canvas>
}

fn keep_painted(canvas: HTMLCanvasElement) {
  loop {
    camera = camera_for(canvas)
    paint_scene(pen_for(canvas, camera), Sheets(camera))
    while camera_for(canvas) == camera { _ = await Window.next_frame() }
  }
}

fn camera_for(canvas: HTMLCanvasElement) -> Camera {
  Camera {
    width: F64(canvas.client_width),
    height: F64(canvas.client_height),
    density: window.device_pixel_ratio,
  }
}
