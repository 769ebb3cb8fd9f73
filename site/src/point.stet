// Places in the picture. These are only for drawing and pointing, and no rule depends on them.
import math
import ./floor { Dot, dot_at, dots_per_side }

pub const dot_spacing = 100.0
pub const board_margin = 60.0
pub const board_width = F64(dots_per_side - 1) * dot_spacing + 2.0 * board_margin

// A hint's gold ring, which reaches more than halfway to the next dot.
pub const ring_radius = 52.0
pub const ring_line_width = 7.0

pub data Point { x: F64 = 0.0, y: F64 = 0.0 }
pub Point is vector

pub fn point_of(dot: Dot) -> Point { Point { x: F64(dot.x), y: F64(dot.y) } * dot_spacing }

// The dot that a pointer here means, which is the ringed one anywhere on its ring, and otherwise
// the nearest. Returns none for a point that's off the floor.
pub fn Point.dot_meant(self, ringed: Dot?) -> Dot? {
  // This goes half a line's width past the ring's edge, which is blurred across a pixel.
  if ringed is some(dot) and (self - point_of(dot)).length() <= ring_radius + ring_line_width {
    return dot
  }

  dot_at(try (@x / dot_spacing).round().to_int(), try (@y / dot_spacing).round().to_int())
}

pub fn Point.length(self) -> F64 { @dot(self).sqrt() }
pub fn Point.dot(self, other: Point) -> F64 { @x * other.x + @y * other.y }
pub fn Point.cross(self, other: Point) -> F64 { @x * other.y - @y * other.x }

pub fn Point.toward(self, goal: Point, fraction: F64) -> Point { self + (goal - self) * fraction }

pub fn Point.degrees(self) -> F64 { @y.atan2(@x) * 180.0 / math.pi }
