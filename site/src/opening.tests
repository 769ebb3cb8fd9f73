import ./samples { knot_of }

test "every knot is flawless, with 8 crossings against Blue and 9 against Orange" {
  set_time_limit(120s)
  knot = tie(each(1..=100))
  expect (score_of(knot).against(:blue), score_of(knot).against(:orange)) == (8, 9)
  expect count_flaws(knot) == 0
}

// A saved game holds only its knot's number, so a change to the shuffle would spoil it.
test "knot 1 is always the same" {
  expect tie(1) == knot_of([
    (4, 5), (6, 1), (7, 5), (4, 1), (7, 2), (8, 4), (4, 3), (5, 7), (0, 7), (3, 4), (4, 8), (0, 5),
  ])
}
