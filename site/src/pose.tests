import ./samples { square, twisted }
import ./score { crossings }

test "a mark is drawn where its arms cross" {
  marks = Pose(twisted()).marks(crossings(twisted()))
  expect marks.map(mark => "{mark.at.x.to_fixed(0)},{mark.at.y.to_fixed(0)}")
    == ["450,100", "400,200", "400,133", "636,445", "380,580"]
}

test "marks at one point stand apart, and stay near it" {
  marks = Pose(twisted()).marks([Crossing { first: 0, second: 2 }; 3])
  for (a, b) in [(0, 1), (0, 2), (1, 2)] {
    expect 21.0 <= (marks[a].at - marks[b].at).length() <= 45.0
  }
}

test "someone leans away from an arm that nearly touches them" {
  var pose = Pose(square())
  expect pose.lean(10) == Point {}
  pose.points[10] = Point { x: 400.0, y: 130.0 }
  expect (pose.lean(10) - Point { y: 10.0 }).length() < 0.001
}

test "someone who's pulled too far stops when their arms are straight" {
  // Person 11 stands five dots from where person 0 can get to.
  var pose = Pose(square())
  pose.points[11] = Point { x: 100.0, y: 550.0 }
  expect pose.straining(0, Point { x: 100.0 }).points[0] == Point { x: 100.0, y: 50.0 }
}

test "a glide ends exactly on its goal" {
  var pose = Pose(square()).toward(Pose(twisted()), 0.5)
  expect pose.points[0] == Point { x: 250.0, y: 50.0 }
  for _ in 0..10 { pose = pose.toward(Pose(twisted()), 0.5) }
  expect pose == Pose(twisted())
}

test "nobody is drawn beyond their reach, wherever they're pulled" {
  (pose, person) = (Pose(twisted()), each(0..12))
  for x in 0..9 {
    for y in 0..9 {
      pulled = pose.straining(person, Point { x: F64(x), y: F64(y) } * 100.0)
      expect (pulled.points[person] - pose.points[person]).length() <= 250.0
      for pair in 0..12 {
        expect (pulled.points[pair] - pulled.points[(pair + 1) % 12]).length() <= 500.0
      }
    }
  }
}
