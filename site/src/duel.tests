import ./samples { against_playful, finish_leg, played_match, sample_id }

fn counts(game: Game) -> (Int, Int) {
  (score_of(game.knot).against(:blue), score_of(game.knot).against(:orange))
}

test "a match goes to the lower total, whoever won the second leg" {
  set_time_limit(120s)
  (knot, level, team, first, second, yours, theirs, outcome) = each(
    (1, Level.crafty, Team.orange, (9, 7), (9, 7), 16, 16, Outcome.drawn),
    (1, Level.playful, Team.orange, (7, 5), (6, 5), 11, 12, Outcome.won(:blue)),
    (2, Level.playful, Team.blue, (7, 9), (9, 6), 13, 18, Outcome.won(:orange)),
    (2, Level.ruthless, Team.orange, (5, 7), (8, 7), 15, 12, Outcome.won(:orange)),
  )
  duel = played_match(Setup { knot, opponent: level, your_team: team })
  expect counts(duel.legs.first) == first and duel.legs.second.map(counts) == second
  expect duel.name_of(team.rival) == "You" and duel.name_of(team) == level.title
  expect duel.total(team.rival, duel.game().knot) == yours
  expect duel.total(team, duel.game().knot) == theirs and duel.outcome() == outcome
}

test "the second leg begins only when the first is over, and Undo never leaves it" {
  var duel = Duel(against_playful, sample_id)
  duel.start_second_leg()
  expect duel == Duel(against_playful, sample_id)
  finish_leg(edit duel)
  expect duel.is_between_legs() and duel.outcome() is none
  duel.start_second_leg()
  begun = copy duel
  finish_leg(edit duel)
  duel.start_second_leg()
  expect duel.outcome() is not none
  for _ in 0..30 { duel.undo() }
  expect duel == Duel { ..begun, had_help: true } and duel.game().knot == opening.tie(1)
}

test "Player 1 is Blue first, whichever team the form was left on" {
  var duel =
    Duel(Setup { knot: 1, your_team: each(Team.blue, Team.orange), is_match: true }, sample_id)
  expect Team.all.map(team => duel.name_of(team)) == ["Player 1", "Player 2"]
  finish_leg(edit duel)
  duel.start_second_leg()
  expect Team.all.map(team => duel.name_of(team)) == ["Player 2", "Player 1"]
}
