import ./samples { against_playful, play_out, played_match, sample_id, step }

test "a game comes back from its saved text, whichever turn it was saved on" {
  set_time_limit(120s)
  setup = Setup { knot: each(1, 100), opponent: :ruthless, your_team: :blue }
  game = play_out(setup.knot, :playful, :playful).rewound(each(0, 1, 19, 20))
  loaded = json.decode<Record>(json.encode(Record { setup, steps: steps_in(game) }))
  expect loaded.setup == setup and replay(opening.tie(setup.knot), loaded.steps) == game
}

test "the text that people have already saved still means the same" {
  setup = `{"knot":7,"opponent":"playful","your_team":"blue"}`
  loaded = json.decode<Record>(`{"setup":` + setup + `,"steps":[{"person":6,"to":{"x":5,"y":4}}]}`)
  expect loaded.setup == Setup { knot: 7, opponent: :playful, your_team: :blue }
  expect loaded.steps == [step(6, 5, 4)]
  expect not loaded.setup.is_match and loaded.second_leg is none and loaded.id is none
}

test "the text of a saved match still means the same" {
  text = `{"setup":{"knot":7,"is_match":true},"second_leg":[],"had_help":true,"news":"best"}`
  setup = Setup { knot: 7, is_match: true }
  expect json.decode<Record>(text) == Record { setup, second_leg: [], had_help: true, news: :best }
}

test "a saved second leg is dropped unless it follows a match's whole first leg" {
  whole = record_of(played_match(against_playful))
  expect duel_of(whole, sample_id) == played_match(against_playful)
  damaged = each(
    Record { ..whole, steps: whole.steps[..19] },
    Record { ..whole, steps: [step(0, 0, 0)] + whole.steps },
    Record { ..whole, setup: Setup { ..whole.setup, is_match: false } },
  )
  expect duel_of(damaged, sample_id) == duel_of(Record { ..damaged, second_leg: none }, sample_id)
}
