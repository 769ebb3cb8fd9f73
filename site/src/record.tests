import ./samples { play_out, step }

test "a game comes back from its saved text, whichever turn it was saved on" {
  set_time_limit(120s)
  setup = Setup { knot: each(1, 100), opponent: :ruthless, your_team: :blue }
  game = play_out(setup.knot, :playful, :playful).rewound(each(0, 1, 19, 20))
  loaded = json.decode<Record>(json.encode(Record(setup, game)))
  expect loaded.setup == setup and loaded.replay() == game
}

test "the text that people have already saved still means the same" {
  setup = `{"knot":7,"opponent":"playful","your_team":"blue"}`
  loaded = json.decode<Record>(`{"setup":` + setup + `,"steps":[{"person":6,"to":{"x":5,"y":4}}]}`)
  expect loaded.setup == Setup { knot: 7, opponent: :playful, your_team: :blue }
  expect loaded.steps == [step(6, 5, 4)]
}
