test "each knot has its best margin at each level, and only wins are counted" {
  entries = [
    Entry { level: :crafty, knot: 1, margin: -3 },
    Entry { level: :crafty, knot: 1, margin: 0 },
    Entry { level: :crafty, knot: 2, margin: 4 },
    Entry { level: :crafty, knot: 2, margin: 1, has_star: true },
    Entry { level: :crafty, knot: 100, margin: 1 },
    Entry { level: :playful, knot: 1, margin: -2 },
  ]
  book = Book { entries: if each(false, true) { entries.reversed() } else { entries } }
  expect [1, 2, 3].map(knot => book.best(:crafty, knot)) == [some(0), some(4), none]
  expect book.best(:playful, 1) == -2 and book.best(:ruthless, 1) is none
  expect Level.all.map(level => book.knots_won(level)) == [0, 2, 0]
  expect book.has_star(:crafty, 2) and not book.has_star(:crafty, 1)
  expect not book.has_star(:playful, 2)
}

test "an entry that's already saved still means the same" {
  saved = json.decode<Entry>(`{"level":"ruthless","knot":2,"margin":3,"has_star":true}`)
  expect saved == Entry { level: :ruthless, knot: 2, margin: 3, has_star: true }
  expect json.try_decode<Entry>(`{"level":"crafty","knot":2,"margin":0,"has_star":true}`) is none
}
