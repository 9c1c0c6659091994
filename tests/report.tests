import sameluck { Record, Refusal, Replay, Step }

import ./helpers { hit, is_near, three_misses }

// Says whether a shot went in. At 65%, each miss at 30% becomes a hit half of the time.
fn shoot_until_hit(edit replay: Replay, tries: Int) -> Bool {
  for _ in 0..tries {
    if replay.roll([0.35, 0.65]) == hit { return true }
  }

  false
}

test "a report says how often the ending changes, and where histories first depart" {
  report = three_misses().what_if(false, (edit replay) => shoot_until_hit(edit replay, 3))
  expect report.histories.size == 10_000
  expect is_near(report.changed_count, 0.875)
  expect report.change_rate() == F64(report.changed_count) / 10_000.0
  for at, chance in [0.5, 0.25, 0.125] { expect is_near(report.departure_counts[at], chance) }
  expect report.departure_counts[3] == 0

  for history in report.histories {
    expect history.departure == history.outcomes.find(hit)
    expect history.ending == history.outcomes.has(hit)
  }
}

test "a policy may go on past the record, with fresh luck" {
  report = three_misses().what_if(false, (edit replay) => shoot_until_hit(edit replay, 4))
  expect is_near(report.changed_count, 1.0 - 0.125 * 0.35)
  expect is_near(report.departure_counts[3], 0.125)
}

test "a decision can change the ending without changing an outcome" {
  record = Record([Step { odds: [1.0, 1.0], outcome: hit }])
  report = record.what_if(2, (edit replay) => 3 * replay.roll([1.0, 1.0]), draws: 50)
  expect report.change_rate() == 1.0 and report.departure_counts == [0, 0]
}

test "an empty record leaves everything to chance" {
  report = Record([]).what_if(false, (edit replay) => shoot_until_hit(edit replay, 1))
  expect is_near(report.changed_count, 0.65) and report.departure_counts == [10_000]
}

test "any history in a report can be played again from its draw and seed" (seed: Int) {
  record = three_misses()
  report = record.what_if(false, (edit replay) => shoot_until_hit(edit replay, 5), 20, seed)
  for draw, history in report.histories {
    var again = record.replay(draw, seed)
    expect shoot_until_hit(edit again, 5) == history.ending and again.outcomes == history.outcomes
  }
}

data GaveUp {}

test "a policy's failures reach the caller" {
  record = three_misses()
  expect record.what_if(
    0,
    (edit replay) => replay.roll([1.0]) + replay.roll([-1.0]),
  ) fails Refusal { step: 1, reason: :bad_weight(0) }
  expect record.what_if(0, (edit replay) => if replay.roll([1.0, 9.0]) == hit {
    fail GaveUp {}
  } else {
    0
  }) fails GaveUp {}
}
