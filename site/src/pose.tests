import ./game { Game, open_steps }
import ./listed
import ./samples { square, twisted }
import ./score { crossings }

test "a mark is drawn where its arms cross" {
  marks = Pose(twisted()).marks(crossings(twisted()))
  expect marks.map(mark => "{mark.at.x.to_fixed(0)},{mark.at.y.to_fixed(0)}")
    == ["450,100", "400,200", "400,133", "636,445", "380,580"]
}

test "marks at one point stand apart, and stay near it" {
  marks = Pose(twisted()).marks([Crossing { first: 0, second: 2 }; 3])
  for (a, b) in [(0, 1), (0, 2), (1, 2)] {
    expect 21.0 <= (marks[a].at - marks[b].at).length() <= 45.0
  }
}

test "someone leans away from an arm that nearly touches them" {
  var pose = Pose(square())
  expect pose.lean(10) == Point {}
  pose.points[10] = Point { x: 400.0, y: 130.0 }
  expect (pose.lean(10) - Point { y: 10.0 }).length() < 0.001
}

test "someone who's pulled too far stops when their arms are straight" {
  // Person 11 stands five dots from where person 0 can get to.
  var pose = Pose(square())
  pose.points[11] = Point { x: 100.0, y: 550.0 }
  expect pose.straining(0, Point { x: 100.0 }).points[0] == Point { x: 100.0, y: 50.0 }
}

test "a glide ends exactly on its goal" {
  var pose = Pose(square()).toward(Pose(twisted()), 0.5)
  expect pose.points[0] == Point { x: 250.0, y: 50.0 }
  for _ in 0..10 { pose = pose.toward(Pose(twisted()), 0.5) }
  expect pose == Pose(twisted())
}

test "nobody is drawn beyond their reach, wherever they're pulled" {
  (pose, person) = (Pose(twisted()), each(0..12))
  for x in 0..9 {
    for y in 0..9 {
      pulled = pose.straining(person, Point { x: F64(x), y: F64(y) } * 100.0)
      expect (pulled.points[person] - pose.points[person]).length() <= 250.0
      for pair in 0..12 {
        expect (pulled.points[pair] - pulled.points[(pair + 1) % 12]).length() <= 500.0
      }
    }
  }
}

fn tag_of_first(pose: Pose, marks: [Point]) -> Text {
  offset = pose.tags([0], marks)[0].offset
  "{offset.x.to_fixed(0)},{offset.y.to_fixed(0)}"
}

test "a tag hangs below its owner, unless a mark or the floor's edge is in the way" {
  var pose = Pose(square())
  expect tag_of_first(pose, []) == "0,48"
  expect tag_of_first(pose, [Point { x: 110.0, y: 150.0 }]) == "0,-48"
  pose.points[0] = Point { x: 100.0, y: 800.0 }
  expect tag_of_first(pose, []) == "0,-48"
}

test "tags stay on the floor, clear of marks and each other, however snarled the knot gets" {
  set_time_limit(120s)
  var game = Game(listed.pictured(each(1..=10)))
  for _ in 0..20 {
    worst = open_steps(game.knot, game.resting()).max_by(it => crossings(game.knot.after(it)).size)
    game.play(worst else panic("someone can step"))
    pose = Pose(game.knot)
    marks = pose.marks(crossings(game.knot)).map(mark => mark.at)
    for first in 0..12 {
      names = pose.tags([previous(first), first, next(first)], marks)
        .map(it => pose.points[it.person] + it.offset)
      for name in names {
        expect -27.0 <= name.x <= 827.0 and -46.0 <= name.y <= 846.0
        expect marks.all(it => (it.x - name.x).abs() >= 50.0 or (it.y - name.y).abs() >= 32.0)
        expect names.count(it => (it.x - name.x).abs() < 62.0 and (it.y - name.y).abs() < 26.0) == 1
      }
    }
  }
}
