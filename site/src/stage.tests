import ./samples { against_playful, first_leg_end, match_end, played_game, played_match }
import ./setup { Setup }

test "a match stops between its legs and at its end, and a game only at its end" {
  set_time_limit(120s)
  whole = played_match(against_playful)
  for moment in 0..match_end {
    expect stop_of(whole.rewound(moment))
      == if moment == first_leg_end { some(Stop.between_legs) } else { none }
  }

  expect stop_of(whole) == Stop.ending(:won(:blue))
  expect stop_of(played_game(Setup { knot: 1, opponent: :playful })) == Stop.ending(:won(:orange))
}
