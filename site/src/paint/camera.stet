// Fits the stage into the canvas.
import ../rules/block { stage }
import ../rules/geometry { Point }

// The size is in CSS pixels, and `density` is how many of the canvas's own go across each of those.
pub data Camera { width: F64, height: F64, density: F64 = 1.0 }

pub fn Camera.scale(self) -> F64 { min(@width / stage.width(), @height / stage.height()) }

pub fn Camera.to_screen(self, point: Point) -> Point {
  (point - stage.center()) * @scale() + Point(@width, @height) / 2.0
}

pub fn Camera.to_wall(self, pixel: Point) -> Point {
  (pixel - Point(@width, @height) / 2.0) / @scale() + stage.center()
}

test "the stage is centered in a canvas that's too wide for it" {
  camera = Camera { width: 875.0, height: 535.0 }
  expect camera.to_screen(Point(stage.left, stage.top)) == Point(100.0, 0.0)
  expect camera.to_wall(Point(775.0, 535.0)) == Point(stage.right, stage.bottom)
}
