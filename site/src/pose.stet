// Where the parts of the picture go. A pose has a point for each person, who may be between dots.
import ./knot {
  Knot, Pair, Person, is_in_pair, longest_pair_squared, longest_step_squared, previous, next,
  ring_size,
}
import ./point { Point, dot_spacing, point_of }
import ./score { Crossing }

// The room that a head needs beside a passing arm, and that a mark needs beside another.
const head_room = 40.0
const mark_room = 21.0

pub data Pose { points: [Point; ring_size] }
pub data Mark { crossing: Crossing, at: Point }

pub fn Pose.new(knot: Knot) -> Pose {
  var points = [Point {}; ring_size]
  for person, dot in knot.places { points[person] = point_of(dot) }
  Pose { points }
}

pub fn Pose.ends(self, pair: Pair) -> (Point, Point) { (@points[pair], @points[next(pair)]) }

// Everyone moves the same fraction of the way, so no arm is overstretched on the way.
pub fn Pose.toward(self, goal: Pose, fraction: F64) -> Pose {
  var points = @points, furthest = 0.0
  for person, end in goal.points {
    points[person] = points[person].toward(end, fraction)
    furthest = max(furthest, (end - points[person]).length())
  }

  if furthest < 1.0 { goal } else { Pose { points } }
}

// Someone who's pulled toward a refused dot goes only as far as their arms and their stride allow.
pub fn Pose.straining(self, person: Person, goal: Point) -> Pose {
  var points = @points
  for percent in 1..=100 {
    tried = @points[person].toward(goal, F64(percent) / 100.0)
    can_reach = is_within(tried, @points[person], longest_step_squared)
      and is_within(tried, @points[previous(person)], longest_pair_squared)
      and is_within(tried, @points[next(person)], longest_pair_squared)
    if not can_reach { break }
    points[person] = tried
  }

  Pose { points }
}

fn is_within(a: Point, b: Point, dots_squared: Int) -> Bool {
  (a - b).length() <= F64(dots_squared).sqrt() * dot_spacing
}

// People lean away from arms that pass close by, so that a near miss doesn't look like a touch.
pub fn Pose.lean(self, person: Person) -> Point {
  var lean = Point {}
  for pair in 0..ring_size {
    if is_in_pair(person, pair) { continue }
    away = @points[person] - @nearest_on(pair, @points[person])
    if 0.0 < away.length() < head_room { lean += away * (head_room / away.length() - 1.0) }
  }

  // Leaning any further would take a head off its shoulders.
  lean * (16.0 / max(lean.length(), 16.0))
}

fn Pose.nearest_on(self, pair: Pair, point: Point) -> Point {
  (from, to) = @ends(pair)
  along = to - from
  from.toward(to, ((point - from).dot(along) / max(along.dot(along), 1.0)).clamp(0.0, 1.0))
}

// Three pairs can cross at one point, so a mark moves aside until it can be seen and counted.
pub fn Pose.marks(self, crossings: [Crossing]) -> List<Mark> {
  var marks = List<Mark>()
  for crossing in crossings {
    meeting = @meeting_point(crossing) else continue
    var at = meeting, turn = 0.0
    while marks.any(mark => (mark.at - at).length() < mark_room) {
      at = meeting + Point { x: turn.cos(), y: turn.sin() } * (4.0 + turn)
      turn += 1.0
    }

    marks.push(Mark { crossing, at })
  }

  marks
}

// This is none partway through a step, until the arms that are going to cross have met.
fn Pose.meeting_point(self, crossing: Crossing) -> Point? {
  (a, b) = @ends(crossing.first)
  (c, d) = @ends(crossing.second)
  slant = (b - a).cross(d - c)
  if slant == 0.0 { return none }
  (along_first, along_second) = ((c - a).cross(d - c) / slant, (c - a).cross(b - a) / slant)
  if 0.0 < along_first < 1.0 and 0.0 < along_second < 1.0 { a.toward(b, along_first) } else { none }
}
