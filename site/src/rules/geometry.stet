// Points and rectangles in the plane of the block's front wall, where y points down.
import math { pi }

pub data Point { x: F64 = 0.0, y: F64 = 0.0 }
pub Point is vector

pub fn Point.new(x: F64, y: F64) -> Point { Point { x, y } }
pub fn Point.length(self) -> F64 { (@x * @x + @y * @y).sqrt() }
pub fn Point.distance_to(self, other: Point) -> F64 { (other - self).length() }
pub fn Point.toward(self, other: Point, share: F64) -> Point { self + (other - self) * share }
pub fn Point.dot(self, other: Point) -> F64 { @x * other.x + @y * other.y }
pub fn Point.cross(self, other: Point) -> F64 { @x * other.y - @y * other.x }

// The angle from this direction to the other, which is positive if it's clockwise on the screen.
pub fn Point.angle_to(self, other: Point) -> F64 { @cross(other).atan2(@dot(other)) }

pub fn Point.rotated(self, angle: F64) -> Point {
  Point(@x * angle.cos() - @y * angle.sin(), @x * angle.sin() + @y * angle.cos())
}

pub fn Point.quarter_turned(self) -> Point { Point(-@y, @x) }

// A vector of zero has no direction, and stays zero.
pub fn Point.unit(self) -> Point {
  if @length() < 1e-9 { Point {} } else { self / @length() }
}

pub data Bounds { left: F64, top: F64, right: F64, bottom: F64 }

pub fn Bounds.around(points: [Point]) -> Bounds {
  first = points.first() else Point {}
  var bounds = Bounds { left: first.x, top: first.y, right: first.x, bottom: first.y }
  for point in points {
    bounds.left = min(bounds.left, point.x)
    bounds.top = min(bounds.top, point.y)
    bounds.right = max(bounds.right, point.x)
    bounds.bottom = max(bounds.bottom, point.y)
  }

  bounds
}

pub fn Bounds.width(self) -> F64 { @right - @left }
pub fn Bounds.height(self) -> F64 { @bottom - @top }
pub fn Bounds.center(self) -> Point { Point(@left + @right, @top + @bottom) / 2.0 }

pub fn Bounds.contains(self, point: Point) -> Bool {
  @left <= point.x < @right and @top <= point.y < @bottom
}

// How far this sticks out of the frame, added up over the four sides.
pub fn Bounds.overflow(self, frame: Bounds) -> F64 {
  [frame.left - @left, frame.top - @top, @right - frame.right, @bottom - frame.bottom].sum(
    excess => max(excess, 0.0)
  )
}

// Goes smoothly from 0 to 1 as the value goes from `start` to `end`, and stays level outside them.
pub fn ease(value: F64, start: F64, end: F64) -> F64 {
  0.5 - 0.5 * (pi * ((value - start) / (end - start)).clamp(0.0, 1.0)).cos()
}

expect Point(1.0, 0.0).angle_to(Point(0.0, 2.0)).is_near(pi / 2.0, 1e-9)
expect Bounds.around([Point(3.0, -1.0), Point(-2.0, 5.0)]).center() == Point(0.5, 2.0)
expect ease(-1.0, 2.0, 4.0) == 0.0 and ease(9.0, 2.0, 4.0) == 1.0
