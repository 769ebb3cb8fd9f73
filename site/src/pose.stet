// Where the parts of the picture go. A pose has a point for each person, who may be between dots.
import ./knot { Knot, Pair, Person, is_in_pair, next, ring_size }
import ./point { Point, point_of }
import ./score { Crossing }

// The room that a head needs beside a passing arm, and that a mark needs beside another.
const head_room = 40.0
const mark_room = 21.0

pub data Pose { points: [Point; ring_size] }
pub data Mark { crossing: Crossing, at: Point }

pub fn Pose.new(knot: Knot) -> Pose {
  var points = [Point {}; ring_size]
  for person, dot in knot.places { points[person] = point_of(dot) }
  Pose { points }
}

pub fn Pose.ends(self, pair: Pair) -> (Point, Point) { (@points[pair], @points[next(pair)]) }

// People lean away from arms that pass close by, so that a near miss doesn't look like a touch.
pub fn Pose.lean(self, person: Person) -> Point {
  var lean = Point {}
  for pair in 0..ring_size {
    if is_in_pair(person, pair) { continue }
    away = @points[person] - @nearest_on(pair, @points[person])
    if 0.0 < away.length() < head_room { lean += away * (head_room / away.length() - 1.0) }
  }

  // Leaning any further would take a head off its shoulders.
  lean * (16.0 / max(lean.length(), 16.0))
}

fn Pose.nearest_on(self, pair: Pair, point: Point) -> Point {
  (from, to) = @ends(pair)
  along = to - from
  from.toward(to, ((point - from).dot(along) / max(along.dot(along), 1.0)).clamp(0.0, 1.0))
}

// Three pairs can cross at one point, so a mark moves aside until it can be seen and counted.
pub fn Pose.marks(self, crossings: [Crossing]) -> List<Mark> {
  var marks = List<Mark>()
  for crossing in crossings {
    meeting = @meeting_point(crossing)
    var at = meeting, turn = 0.0
    while marks.any(mark => (mark.at - at).length() < mark_room) {
      at = meeting + Point { x: turn.cos(), y: turn.sin() } * (4.0 + turn)
      turn += 1.0
    }

    marks.push(Mark { crossing, at })
  }

  marks
}

// Partway through a step the arms may not cross yet, and then this is the nearest end of the first.
fn Pose.meeting_point(self, crossing: Crossing) -> Point {
  (a, b) = @ends(crossing.first)
  (c, d) = @ends(crossing.second)
  slant = (b - a).cross(d - c)
  a.toward(b, if slant == 0.0 { 0.5 } else { ((c - a).cross(d - c) / slant).clamp(0.0, 1.0) })
}
