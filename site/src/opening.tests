import ./samples { knot_of }

test "every knot is flawless, with 10 crossings against Blue and 11 against Orange" {
  knot = tie(each(1..=999))
  expect (score_of(knot).against(:blue), score_of(knot).against(:orange)) == (10, 11)
  expect count_flaws(knot) == 0
}

// A saved game holds only its knot's number, so a change to the shuffle would spoil it.
test "knot 1 is always the same" {
  expect tie(1) == knot_of([
    (3, 4), (6, 0), (2, 3), (6, 3), (4, 0), (4, 5), (8, 5), (6, 7), (4, 8), (5, 4), (1, 2), (2, 0),
  ])
}
