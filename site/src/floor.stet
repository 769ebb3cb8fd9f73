// The floor of dots, and its geometry. Everything here is a whole number, so nothing is rounded.
import json { Json }

pub const dots_per_side = 9

pub type Coordinate = Int where 0 <= it < dots_per_side
pub data Dot { x: Coordinate, y: Coordinate }
pub Dot is Json

// Returns none for a place that's off the floor.
pub fn dot_at(x: Int, y: Int) -> Dot? { Dot { x: try Coordinate.of(x), y: try Coordinate.of(y) } }

pub fn distance_squared(a: Dot, b: Dot) -> Int {
  (a.x - b.x) * (a.x - b.x) + (a.y - b.y) * (a.y - b.y)
}

pub data Segment { from: Dot, to: Dot }

// This is positive on one side of the segment's line, negative on the other, and zero on the line.
pub fn Segment.side(self, dot: Dot) -> Int {
  (@to.x - @from.x) * (dot.y - @from.y) - (@to.y - @from.y) * (dot.x - @from.x)
}

// Whether the dot is in the smallest upright box that holds the segment.
pub fn Segment.boxes_in(self, dot: Dot) -> Bool {
  min(@from.x, @to.x) <= dot.x <= max(@from.x, @to.x)
    and min(@from.y, @to.y) <= dot.y <= max(@from.y, @to.y)
}

// Whether the dot is on the segment, which includes its ends.
pub fn Segment.touches(self, dot: Dot) -> Bool { @side(dot) == 0 and @boxes_in(dot) }

// Whether each segment passes through the other. Meeting at an end isn't crossing.
pub fn Segment.crosses(self, other: Segment) -> Bool {
  @separates(other.from, other.to) and other.separates(@from, @to)
}

fn Segment.separates(self, a: Dot, b: Dot) -> Bool {
  (side_a, side_b) = (@side(a), @side(b))
  side_a < 0 < side_b or side_b < 0 < side_a
}
