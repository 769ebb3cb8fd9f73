// Proofs that the floor's tests of signs mean what a person means by "on" and "crossing". A point
// between dots is written as a fraction of the way along a segment: `part` out of `whole`.
import ./floor { Dot, Segment }
import ./knot { Knot, Pair }

// The point's coordinates, multiplied by `whole`.
spec fn along(line: Segment, part: Int, whole: Int) -> (Int, Int) {
  (
    whole * line.from.x + part * (line.to.x - line.from.x),
    whole * line.from.y + part * (line.to.y - line.from.y),
  )
}

spec fn are_parallel(a: Segment, b: Segment) -> Bool {
  (a.to.x - a.from.x) * (b.to.y - b.from.y) == (a.to.y - a.from.y) * (b.to.x - b.from.x)
}

// Whether these fractions name one point, which is strictly inside both segments.
spec fn meet_at(a: Segment, part_a: Int, b: Segment, part_b: Int, whole: Int) -> Bool {
  0 < part_a < whole and 0 < part_b < whole and along(a, part_a, whole) == along(b, part_b, whole)
}

spec fn is_at(dot: Dot, line: Segment, part: Int, whole: Int) -> Bool {
  0 <= part <= whole and whole > 0 and along(line, part, whole) == (whole * dot.x, whole * dot.y)
}

pub proof fn no_crossing_is_invented(a: Segment, b: Segment) {
  require a.crosses(b)

  spec whole = a.side(b.from).abs() + a.side(b.to).abs()
  claim not are_parallel(a, b)
  claim meet_at(a, b.side(a.from).abs(), b, a.side(b.from).abs(), whole)
}

pub proof fn no_crossing_is_missed(a: Segment, part_a: Int, b: Segment, part_b: Int, whole: Int) {
  require meet_at(a, part_a, b, part_b, whole) and not are_parallel(a, b)
  claim a.crosses(b)

  ends_are_on_both_sides(a, part_a, b, part_b, whole)
  ends_are_on_both_sides(b, part_b, a, part_a, whole)
}

// That leaves out arms that lie along each other, but in a knot they never do.
pub proof fn arms_that_meet_are_crossed(
  knot: Knot,
  a: Pair,
  part_a: Int,
  b: Pair,
  part_b: Int,
  whole: Int,
) {
  require a != b and meet_at(knot.arms(a), part_a, knot.arms(b), part_b, whole)
  claim knot.arms(a).crosses(knot.arms(b))

  if are_parallel(knot.arms(a), knot.arms(b)) {
    an_overlap_covers_an_end(knot.arms(a), part_a, knot.arms(b), part_b, whole)
  } else {
    no_crossing_is_missed(knot.arms(a), part_a, knot.arms(b), part_b, whole)
  }
}

spec fn passes_over(line: Segment, dot: Dot) -> Bool {
  line.touches(dot) and dot != line.from and dot != line.to
}

proof fn an_overlap_covers_an_end(a: Segment, part_a: Int, b: Segment, part_b: Int, whole: Int) {
  require meet_at(a, part_a, b, part_b, whole) and are_parallel(a, b)
  require a.from != a.to and b.from != b.to
  claim passes_over(a, b.from)
    or passes_over(a, b.to)
    or passes_over(b, a.from)
    or passes_over(b, a.to)
    or a == b
    or (a.from == b.to and a.to == b.from)

  // All four ends are on one line.
  ends_are_in_line(b, part_b, a, part_a, whole)
  ends_are_in_line(a, part_a, b, part_b, whole)

  // So one coordinate puts them in order.
  prove (a.from.x == a.to.x) == (b.from.x == b.to.x)
  is_between_ends(rank(a, a.from), rank(a, a.to), part_a, whole)
  is_between_ends(rank(b, b.from), rank(b, b.to), part_b, whole)
  prove min(rank(a, a.from), rank(a, a.to)) < max(rank(b, b.from), rank(b, b.to))
  prove min(rank(b, b.from), rank(b, b.to)) < max(rank(a, a.from), rank(a, a.to))
  rank_places_a_dot(a, b.from)
  rank_places_a_dot(a, b.to)
  rank_places_a_dot(b, a.from)
  rank_places_a_dot(b, a.to)
}

// A coordinate of the dot that changes along this line.
spec fn rank(line: Segment, dot: Dot) -> Int {
  if line.from.x == line.to.x { dot.y } else { dot.x }
}

proof fn is_between_ends(from: Int, to: Int, part: Int, whole: Int) {
  require from != to and 0 < part < whole
  claim whole * min(from, to) < whole * from + part * (to - from) < whole * max(from, to)
}

proof fn rank_places_a_dot(line: Segment, dot: Dot) {
  require line.from != line.to and line.side(dot) == 0

  spec from = rank(line, line.from)
  spec to = rank(line, line.to)
  claim if min(from, to) < rank(line, dot) < max(from, to) { passes_over(line, dot) }
  claim if rank(line, dot) == from { dot == line.from }
  claim if rank(line, dot) == to { dot == line.to }
}

proof fn ends_are_in_line(a: Segment, part_a: Int, b: Segment, part_b: Int, whole: Int) {
  require meet_at(a, part_a, b, part_b, whole) and are_parallel(a, b)
  claim a.side(b.from) == 0 and a.side(b.to) == 0

  prove (whole - part_b) * a.side(b.from) + part_b * a.side(b.to) == 0
  prove a.side(b.from) == a.side(b.to)
}

proof fn ends_are_on_both_sides(a: Segment, part_a: Int, b: Segment, part_b: Int, whole: Int) {
  require meet_at(a, part_a, b, part_b, whole) and not are_parallel(a, b)
  claim a.side(b.from) < 0 < a.side(b.to) or a.side(b.to) < 0 < a.side(b.from)

  // The meeting point is on a's line, and its side is a weighted sum of the sides of b's ends.
  prove (whole - part_b) * a.side(b.from) + part_b * a.side(b.to) == 0

  signs_differ(whole - part_b, a.side(b.from), part_b, a.side(b.to))
}

proof fn signs_differ(weight_a: Int, a: Int, weight_b: Int, b: Int) {
  require weight_a > 0 and weight_b > 0 and a != b and weight_a * a + weight_b * b == 0
  claim a < 0 < b or b < 0 < a
}

pub proof fn no_touch_is_invented(line: Segment, dot: Dot) {
  require line.touches(dot) and line.from != line.to

  spec is_upright = line.from.x == line.to.x
  spec part = if is_upright { (dot.y - line.from.y).abs() } else { (dot.x - line.from.x).abs() }
  spec whole = if is_upright {
    (line.to.y - line.from.y).abs()
  } else {
    (line.to.x - line.from.x).abs()
  }

  claim is_at(dot, line, part, whole)
}

pub proof fn no_touch_is_missed(line: Segment, dot: Dot, part: Int, whole: Int) {
  require is_at(dot, line, part, whole)
  claim line.touches(dot)
}
