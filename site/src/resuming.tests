import ./samples { step }
import ./setup { Setup }

test "a reload follows a match into its second leg, and never back out of it" {
  setup = Setup { knot: 1, is_match: true }
  (one, two) = (step(6, 5, 5), step(4, 5, 2))
  stages = [
    Record { setup, id: 1, steps: [one] },
    Record { setup, id: 1, steps: [one, two] },
    Record { setup, id: 1, steps: [one, two], second_leg: [] },
    Record { setup, id: 1, steps: [one, two], second_leg: [one] },
  ]
  (own, latest) = (each(0..4), each(0..4))
  expect to_resume(stages[own], stages[latest]) == stages[max(own, latest)]
  for other in [
    Record { setup, id: 1, steps: [one, two], second_leg: [two, one] },
    Record { setup, id: 1, steps: [two, one], second_leg: [one, two] },
    Record { ..stages[3], setup: Setup { knot: 1 } },
    Record { ..stages[3], id: 2, second_leg: [one, two], had_help: true },
  ] {
    expect to_resume(stages[3], other) == stages[3]
  }
}

test "a save with no id gets one, which is saved only if that's all that the latest save lacks" {
  older = Record { setup: Setup { knot: 1 }, steps: [step(6, 5, 5)] }
  further = Record { ..older, steps: older.steps + [step(4, 5, 2)] }
  damaged = Record { ..older, steps: older.steps + [step(0, 0, 0)] }
  (kept_id, fresh_id) = (1, 2)
  newer = Record { ..older, id: kept_id }
  cases: List<(Record?, Record, GameId, Bool)> = [
    (none, older, fresh_id, true),
    (older, older, fresh_id, true),
    (newer, older, kept_id, true),
    (older, further, fresh_id, false),
    (older, newer, fresh_id, false),
    (none, damaged, fresh_id, false),
    (none, newer, kept_id, false),
  ]
  for (own, latest, id, must_save_id) in cases {
    resumed = resume(own, latest, fresh_id)
    expect record_of(resumed.duel) == Record { ..older, id }
    expect resumed.must_save_id == must_save_id
  }
}
