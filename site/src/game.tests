import ./samples { square, step, twisted }

// Persons 3 and 8 shuffle to and fro, which changes no crossing in either sample.
fn dawdle(edit game: Game, turns: Int) {
  for _ in 0..turns {
    person: Person = if game.resting() == 3 { 8 } else { 3 }
    home = game.knot.places[person]
    y = match home.y {
      0 => 1
      1 => 0
      7 => 8
      else => 7
    }

    game.play(step(person, home.x, y))
  }
}

test "the teams take turns, and Blue begins" {
  var game = Game(square())
  expect game.mover() == :blue
  game.play(step(1, 3, 2))
  expect game.mover() == :orange and game.turns_left() == 19
}

test "whoever was just moved rests for one turn" {
  var game = Game(square())
  game.play(step(1, 3, 2))
  expect not game.allows(step(1, 3, 1))
  game.play(step(7, 5, 6))
  expect game.allows(step(1, 3, 1))
}

test "the cleaner team wins after twenty turns, and not before" {
  var game = Game(twisted())
  game.play(step(5, 7, 3))
  dawdle(edit game, 18)
  expect game.outcome() is none
  dawdle(edit game, 1)
  expect game.outcome() == :won(:blue)
  expect not game.allows(step(5, 7, 4))
}

test "level teams draw" {
  var game = Game(square())
  dawdle(edit game, 20)
  expect game.outcome() == :drawn
}

test "rewinding gives the game as it was" {
  var game = Game(twisted())
  dawdle(edit game, 3)
  earlier = game
  dawdle(edit game, 2)
  expect game.rewound(3) == earlier and game.rewound(0) == Game(twisted())
  expect game.rewound(5) == game
}

test "a corner of the square has twelve steps" {
  // Of the 14 dots in reach, two are taken.
  expect steps_of(square(), 0).size == 12
}
