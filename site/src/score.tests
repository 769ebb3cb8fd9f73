import ./samples { square, step, twisted }

test "an open circle has no crossings, and neither team is cleaner" {
  expect score_of(square()) == Score {}
  expect score_of(square()).cleaner() is none
}

test "each crossing is found" {
  found = crossings(twisted()).map(crossing => (crossing.first, crossing.second))
  expect found == [(0, 2), (1, 11), (2, 11), (4, 6), (7, 9)]
}

test "a crossing counts once against each color in it" {
  score = score_of(twisted())
  expect score == Score { all_blue: 2, all_orange: 2, shared: 1 }
  expect score.against(:blue) == 3 and score.against(:orange) == 3
  expect score.cleaner() is none
}

test "the team that clears a crossing becomes the cleaner one" {
  score = score_of(twisted().after(step(5, 7, 3)))
  expect score.against(:blue) == 2 and score.against(:orange) == 3
  expect score.lead(:orange) == -1 and score.cleaner() == :blue
}
