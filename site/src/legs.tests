import ./samples { against_playful, first_leg_end, match_end, played_match, second_leg_start }

test "changing legs is a moment of its own, and each moment falls in one leg" {
  set_time_limit(120s)
  whole = played_match(against_playful).legs
  expect whole.moment() == match_end
  for (moment, leg, turn_count) in [
    (0, Leg.first, 0),
    (first_leg_end, Leg.first, 20),
    (second_leg_start, Leg.second, 0),
    (match_end, Leg.second, 20),
  ] {
    then = whole.rewound(moment)
    expect then.current() == leg and then.game().turns.size == turn_count
    expect whole.whole_leg_at(moment) == if leg == :first { whole.first } else { whole.game() }
  }
}
