import ./samples { square, step }

test "a step goes at most one arm's length" {
  expect square().allows(step(1, 4, 3))
  expect square().refusal(step(1, 5, 3)) == :too_far
  expect square().refusal(step(1, 3, 4)) == :too_far
  expect square().refusal(step(1, 3, 1)) == :standing_still
}

test "a pair spans five dots, and no more" {
  taut = square().after(step(0, 0, 1)).after(step(2, 6, 0)).after(step(1, 5, 1))
  expect taut.refusal(step(1, 5, 2)) == :overstretched(0)
  expect taut.refusal(step(0, 0, 0)) == :overstretched(0)
}

test "nobody may step onto someone" { expect square().refusal(step(1, 5, 1)) == :taken(2) }

test "nobody may step onto another pair's arms" {
  expect square().refusal(step(2, 7, 2)) == :on_arms(2, 3)
}

test "nobody may pull their own arms across someone" {
  // Person 10 stands at (2, 3), halfway between person 0 and the dot that person 11 wants.
  crowded = square().after(step(11, 1, 4)).after(step(10, 2, 3))
  expect crowded.refusal(step(11, 3, 5)) == :on_arms(10, 11)
}
