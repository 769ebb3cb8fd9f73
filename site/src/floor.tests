fn line(x1: Coordinate, y1: Coordinate, x2: Coordinate, y2: Coordinate) -> Segment {
  Segment { from: Dot { x: x1, y: y1 }, to: Dot { x: x2, y: y2 } }
}

test "the floor has nine dots each way" {
  expect dot_at(0, 8) == Dot { x: 0, y: 8 }
  expect dot_at(-1, 4) is none and dot_at(4, 9) is none
}

test "segments cross on a dot or between dots" {
  expect line(0, 0, 2, 2).crosses(line(0, 2, 2, 0))
  expect line(0, 0, 1, 1).crosses(line(0, 1, 1, 0))
}

test "segments that share an end, stop short or run together don't cross" {
  expect not line(0, 0, 2, 2).crosses(line(2, 2, 4, 0))
  expect not line(0, 0, 1, 1).crosses(line(0, 3, 3, 0))
  expect not line(0, 0, 3, 0).crosses(line(1, 0, 4, 0))
}

test "a fifth of a dot is enough to tell a crossing from a miss" {
  long = line(0, 0, 4, 3)
  expect not long.touches(Dot { x: 1, y: 1 })
  expect long.crosses(line(1, 1, 1, 0))
  expect not long.crosses(line(1, 1, 1, 2))
}

test "a segment touches the dots along it, and none beyond its ends" {
  expect line(0, 0, 4, 2).touches(Dot { x: 2, y: 1 })
  expect line(0, 0, 4, 2).touches(Dot { x: 4, y: 2 })
  expect not line(0, 0, 4, 2).touches(Dot { x: 6, y: 3 })
}
