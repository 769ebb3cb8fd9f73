// Where the parts of the picture go. A pose has a point for each person, who may be between dots.
import math
import ./knot {
  Knot, Pair, Person, is_in_pair, longest_pair_squared, longest_step_squared, previous, next,
  party_size,
}
import ./point { Point, board_margin, board_width, dot_spacing, point_of }
import ./score { Crossing }

// The room that a head needs beside a passing arm, and that a mark needs beside another.
const head_room = 40.0
const mark_room = 21.0

pub data Pose { points: [Point; party_size] }
pub data Mark { crossing: Crossing, at: Point }

// The offset is from the person to the middle of their name.
pub data Tag { key person: Person, offset: Point }

pub fn Pose.new(knot: Knot) -> Pose {
  var points = [Point {}; party_size]
  for person, dot in knot.places { points[person] = point_of(dot) }
  Pose { points }
}

pub fn Pose.ends(self, pair: Pair) -> (Point, Point) { (@points[pair], @points[next(pair)]) }

// Everyone moves the same fraction of the way, so no arm is overstretched on the way.
pub fn Pose.toward(self, goal: Pose, fraction: F64) -> Pose {
  var points = @points, furthest = 0.0
  for person, end in goal.points {
    points[person] = points[person].toward(end, fraction)
    furthest = max(furthest, (end - points[person]).length())
  }

  if furthest < 1.0 { goal } else { Pose { points } }
}

// Someone who's pulled toward a refused dot goes only as far as their arms and their stride allow.
pub fn Pose.straining(self, person: Person, goal: Point) -> Pose {
  var points = @points
  for percent in 1..=100 {
    tried = @points[person].toward(goal, F64(percent) / 100.0)
    can_reach = is_within(tried, @points[person], longest_step_squared)
      and is_within(tried, @points[previous(person)], longest_pair_squared)
      and is_within(tried, @points[next(person)], longest_pair_squared)
    if not can_reach { break }
    points[person] = tried
  }

  Pose { points }
}

fn is_within(a: Point, b: Point, dots_squared: Int) -> Bool {
  (a - b).length() <= F64(dots_squared).sqrt() * dot_spacing
}

// People lean away from arms that pass close by, so that a near miss doesn't look like a touch.
pub fn Pose.lean(self, person: Person) -> Point {
  var lean = Point {}
  for pair in 0..party_size {
    if is_in_pair(person, pair) { continue }
    away = @points[person] - @nearest_on(pair, @points[person])
    if 0.0 < away.length() < head_room { lean += away * (head_room / away.length() - 1.0) }
  }

  // Leaning any further would take a head off its shoulders.
  lean * (16.0 / max(lean.length(), 16.0))
}

fn Pose.nearest_on(self, pair: Pair, point: Point) -> Point {
  (from, to) = @ends(pair)
  along = to - from
  from.toward(to, ((point - from).dot(along) / max(along.dot(along), 1.0)).clamp(0.0, 1.0))
}

// Three pairs can cross at one point, so a mark moves aside until it can be seen and counted.
pub fn Pose.marks(self, crossings: [Crossing]) -> List<Mark> {
  var marks = List<Mark>()
  for crossing in crossings {
    meeting = @meeting_point(crossing) else continue
    var at = meeting, turn = 0.0
    while marks.any(mark => (mark.at - at).length() < mark_room) {
      at = meeting + Point { x: turn.cos(), y: turn.sin() } * (4.0 + turn)
      turn += 1.0
    }

    marks.push(Mark { crossing, at })
  }

  marks
}

// This is none partway through a step, until the arms that are going to cross have met.
fn Pose.meeting_point(self, crossing: Crossing) -> Point? {
  (a, b) = @ends(crossing.first)
  (c, d) = @ends(crossing.second)
  slant = (b - a).cross(d - c)
  if slant == 0.0 { return none }
  (along_first, along_second) = ((c - a).cross(d - c) / slant, (c - a).cross(b - a) / slant)
  if 0.0 < along_first < 1.0 and 0.0 < along_second < 1.0 { a.toward(b, along_first) } else { none }
}

// Half the width and height of the longest name, of the largest mark and of a head.
const half_tag = Point { x: 33.0, y: 14.0 }
const half_mark = Point { x: 19.0, y: 19.0 }
const half_head = Point { x: 27.0, y: 27.0 }

// A tag takes the first place where it's clear of the marks, the other tags and everyone's head.
pub fn Pose.tags(self, people: [Person], marks: [Point]) -> List<Tag> {
  var tags = List<Tag>()
  for person in people {
    others = tags.map(tag => @points[tag.person] + tag.offset)
    offset = tag_offsets.min_by(tried => {
      at = @points[person] + tried
      (
        not is_on_board(at),
        covered(at, marks, half_mark) + covered(at, others, half_tag),
        covered(at, @points, half_head),
      )
    })

    tags.push(Tag { person, offset: offset else panic("there are places to try") })
  }

  tags
}

// Below comes first and then above, and then the rest of the way round, in ever wider rings.
const tag_offsets: List<Point> = [1.0, 1.3, 1.6, 2.0, 2.5].flat_map(scale => {
  [0, 8, 1, -1, -7, 7, 4, -4, 2, -2, -6, 6, 3, -3, -5, 5].map(sixteenths => {
    angle = F64(sixteenths) * math.pi / 8.0
    Point { x: 68.0 * angle.sin(), y: 48.0 * angle.cos() } * scale
  })
})

fn covered(tag: Point, things: [Point], half: Point) -> Int {
  things.count(
    it => (it.x - tag.x).abs() < half_tag.x + half.x and (it.y - tag.y).abs() < half_tag.y + half.y
  )
}

fn is_on_board(tag: Point) -> Bool {
  half_tag.x <= tag.x + board_margin <= board_width - half_tag.x
    and half_tag.y <= tag.y + board_margin <= board_width - half_tag.y
}
