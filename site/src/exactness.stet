// Proofs that the floor's tests of signs mean what a person means by "on" and "crossing". A point
// between dots is written as a fraction of the way along a segment: `part` out of `whole`.
import ./floor { Dot, Segment }

// The point's coordinates, multiplied by `whole`.
spec fn along(line: Segment, part: Int, whole: Int) -> (Int, Int) {
  (
    whole * line.from.x + part * (line.to.x - line.from.x),
    whole * line.from.y + part * (line.to.y - line.from.y),
  )
}

spec fn are_parallel(a: Segment, b: Segment) -> Bool {
  (a.to.x - a.from.x) * (b.to.y - b.from.y) == (a.to.y - a.from.y) * (b.to.x - b.from.x)
}

// Whether these fractions name one point, which is strictly inside both segments.
spec fn meet_at(a: Segment, part_a: Int, b: Segment, part_b: Int, whole: Int) -> Bool {
  0 < part_a < whole and 0 < part_b < whole and along(a, part_a, whole) == along(b, part_b, whole)
}

spec fn is_at(dot: Dot, line: Segment, part: Int, whole: Int) -> Bool {
  0 <= part <= whole and whole > 0 and along(line, part, whole) == (whole * dot.x, whole * dot.y)
}

pub proof fn no_crossing_is_invented(a: Segment, b: Segment) {
  require a.crosses(b)

  spec whole = a.side(b.from).abs() + a.side(b.to).abs()
  claim not are_parallel(a, b)
  claim meet_at(a, b.side(a.from).abs(), b, a.side(b.from).abs(), whole)
}

pub proof fn no_crossing_is_missed(a: Segment, part_a: Int, b: Segment, part_b: Int, whole: Int) {
  require meet_at(a, part_a, b, part_b, whole) and not are_parallel(a, b)
  claim a.crosses(b)

  ends_are_on_both_sides(a, part_a, b, part_b, whole)
  ends_are_on_both_sides(b, part_b, a, part_a, whole)
}

proof fn ends_are_on_both_sides(a: Segment, part_a: Int, b: Segment, part_b: Int, whole: Int) {
  require meet_at(a, part_a, b, part_b, whole) and not are_parallel(a, b)
  claim a.side(b.from) < 0 < a.side(b.to) or a.side(b.to) < 0 < a.side(b.from)

  // The meeting point is on a's line, and its side is a weighted sum of the sides of b's ends.
  prove (whole - part_b) * a.side(b.from) + part_b * a.side(b.to) == 0

  signs_differ(whole - part_b, a.side(b.from), part_b, a.side(b.to))
}

proof fn signs_differ(weight_a: Int, a: Int, weight_b: Int, b: Int) {
  require weight_a > 0 and weight_b > 0 and a != b and weight_a * a + weight_b * b == 0
  claim a < 0 < b or b < 0 < a
}

pub proof fn no_touch_is_invented(line: Segment, dot: Dot) {
  require line.touches(dot) and line.from != line.to

  spec is_upright = line.from.x == line.to.x
  spec part = if is_upright { (dot.y - line.from.y).abs() } else { (dot.x - line.from.x).abs() }
  spec whole = if is_upright {
    (line.to.y - line.from.y).abs()
  } else {
    (line.to.x - line.from.x).abs()
  }

  claim is_at(dot, line, part, whole)
}

pub proof fn no_touch_is_missed(line: Segment, dot: Dot, part: Int, whole: Int) {
  require is_at(dot, line, part, whole)
  claim line.touches(dot)
}
