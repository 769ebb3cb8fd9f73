// Places in the picture. These are only for drawing and pointing, and no rule depends on them.
import math
import ./floor { Dot, dot_at, dots_per_side }

pub const dot_spacing = 100.0
pub const board_margin = 60.0
pub const board_width = F64(dots_per_side - 1) * dot_spacing + 2.0 * board_margin

pub data Point { x: F64 = 0.0, y: F64 = 0.0 }
pub Point is vector

pub fn point_of(dot: Dot) -> Point { Point { x: F64(dot.x), y: F64(dot.y) } * dot_spacing }

// Returns none for a point that's off the floor.
pub fn Point.nearest_dot(self) -> Dot? {
  dot_at(try (@x / dot_spacing).round().to_int(), try (@y / dot_spacing).round().to_int())
}

pub fn Point.length(self) -> F64 { @dot(self).sqrt() }
pub fn Point.dot(self, other: Point) -> F64 { @x * other.x + @y * other.y }
pub fn Point.cross(self, other: Point) -> F64 { @x * other.y - @y * other.x }

pub fn Point.toward(self, goal: Point, fraction: F64) -> Point { self + (goal - self) * fraction }

pub fn Point.degrees(self) -> F64 { @y.atan2(@x) * 180.0 / math.pi }
