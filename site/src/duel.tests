import ./samples {
  against_playful, finish_leg, first_leg_end, match_end, played_game, played_match,
  second_leg_start, step,
}

fn counts(game: Game) -> (Int, Int) {
  (score_of(game.knot).against(:blue), score_of(game.knot).against(:orange))
}

test "a match goes to the lower total, whoever won the second leg" {
  set_time_limit(120s)
  (knot, level, team, first, second, yours, theirs, outcome) = each(
    (1, Level.crafty, Team.orange, (9, 7), (9, 7), 16, 16, Outcome.drawn),
    (1, Level.playful, Team.orange, (7, 5), (6, 5), 11, 12, Outcome.won(:blue)),
    (2, Level.playful, Team.blue, (7, 9), (9, 6), 13, 18, Outcome.won(:orange)),
    (2, Level.ruthless, Team.orange, (5, 7), (8, 7), 15, 12, Outcome.won(:orange)),
  )
  duel = played_match(Setup { knot, opponent: level, your_team: team })
  expect counts(duel.legs.first) == first and duel.legs.second.map(counts) == second
  expect duel.name_of(team.rival) == "You" and duel.name_of(team) == level.title
  expect duel.total(team.rival, duel.game().knot) == yours
  expect duel.total(team, duel.game().knot) == theirs and duel.outcome() == outcome
}

test "the second leg begins only when the first is over, and Undo never leaves it" {
  var duel = Duel(against_playful)
  duel.start_second_leg()
  expect duel == Duel(against_playful)
  finish_leg(edit duel)
  expect duel.is_between_legs() and duel.outcome() is none
  duel.start_second_leg()
  begun = copy duel
  finish_leg(edit duel)
  duel.start_second_leg()
  expect duel.outcome() is not none
  for _ in 0..30 { duel.undo() }
  expect duel == Duel { ..begun, had_help: true } and duel.game().knot == opening.tie(1)
}

test "Player 1 is Blue first, whichever team the form was left on" {
  var duel = Duel(Setup { knot: 1, your_team: each(Team.blue, Team.orange), is_match: true })
  expect Team.all.map(team => duel.name_of(team)) == ["Player 1", "Player 2"]
  finish_leg(edit duel)
  duel.start_second_leg()
  expect Team.all.map(team => duel.name_of(team)) == ["Player 2", "Player 1"]
}

test "a saved second leg is dropped unless it follows a match's whole first leg" {
  whole = played_match(against_playful).record()
  expect Duel.resumed(whole) == played_match(against_playful)
  damaged = each(
    Record { ..whole, steps: whole.steps[..19] },
    Record { ..whole, steps: [step(0, 0, 0)] + whole.steps },
    Record { ..whole, setup: Setup { ..whole.setup, is_match: false } },
  )
  expect Duel.resumed(damaged) == Duel.resumed(Record { ..damaged, second_leg: none })
}

fn hinted_and_taken(duel: Duel, moment: Size) -> (Step, Bool)? {
  duel.hindsight(moment).map(shown => (shown.step, shown.was_taken))
}

test "hindsight is the hint for either team, and was taken only if guest and dot both agree" {
  set_time_limit(120s)
  duel = played_game(Setup { knot: 1, opponent: :playful })
  expect hinted_and_taken(duel, 0) == (step(6, 5, 5), false)
  expect hinted_and_taken(duel, 1) == (step(4, 5, 3), true)
  expect hinted_and_taken(duel, 10) == (step(6, 6, 3), false)
  expect duel.game().turns[10].step == step(6, 5, 5)
  expect duel.hindsight(20) is none and duel.rewound(19).hindsight(0) is none

  var other_guest = Duel(Setup { knot: 1 })
  other_guest.offer(step(0, 5, 5), :player)
  finish_leg(edit other_guest)
  expect other_guest.game().turns[0].step == step(0, 5, 5)
  expect hinted_and_taken(other_guest, 0) == (step(6, 5, 5), false)
}

test "in a match played by hints, each of your steps was taken, and neither leg's end has one" {
  set_time_limit(120s)
  duel = played_match(against_playful)
  expect duel.hindsight(first_leg_end) is none and duel.hindsight(match_end) is none
  for turn in 0..10 {
    for moment in [2 * turn + 1, second_leg_start + 2 * turn] {
      expect duel.hindsight(moment)?.was_taken == true
    }
  }
}

test "between the legs, hindsight is hidden only if there's a star to play for" {
  set_time_limit(120s)
  var duel = played_game(against_playful)
  expect duel.hindsight(0) is none
  friends = Duel.resumed(Record { ..duel.record(), setup: Setup { knot: 1, is_match: true } })
  duel.note_hint()
  for starless in [duel, friends] { expect starless.hindsight(0)?.step == step(6, 5, 5) }
}
