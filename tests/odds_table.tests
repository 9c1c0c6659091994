import sameluck { Record, Step }

import ./helpers { bad_morning, hit, hit_count, miss, shot, three_misses }

test "a table of new odds gives the histories of the policy that rolls them" (seed: Int) {
  record = three_misses()
  new_odds: List<List<F64>> = [[0.7, 0.3], [0.35, 0.65], [0.1, 0.9], [0.5, 0.5]]
  by_table = record.what_if_odds(new_odds, hit_count, 20, seed)
  by_policy = record.what_if(0, (edit replay) => new_odds.sum(odds => replay.roll(odds)), 20, seed)
  expect by_table.histories == by_policy.histories
  expect by_table.changed_count == by_policy.changed_count
}

test "a table of unchanged odds changes nothing" {
  record =
    Record([Step { odds: [0.1, 0.2, 0.7], outcome: hit }, Step { odds: [1.0, 9.0], outcome: miss }])
  report = record.what_if_odds(record.steps.map(step => step.odds), hit_count)
  expect report.changed_count == 0 and report.departure_counts == [0, 0, 0]
  expect report.histories.all(history => history.outcomes == [hit, miss])
}

test "a table of the recorded odds gives no departure from a named record" {
  report = bad_morning().what_if_odds([[0.6, 0.4], [0.5, 0.3, 0.2]], outcomes => copy outcomes)
  expect report.changed_count == 0 and report.departure_counts == [0, 0, 0]
}

test "a row's weights go to the step's options in their recorded order, and the rest get zero" {
  first_row: List<F64> = each([1.0, 0.0], [1.0])
  report = bad_morning().what_if_odds([first_row, [0.5, 0.3, 0.2]], outcomes => copy outcomes)
  for history in report.histories {
    expect history.event(0) == "weather" and history.outcome_name(0) == "sun"
    expect history.event(1) == "traffic" and history.outcome_name(1) == "jam"
    expect history.ending == [0, 2] and history.departure == 0
  }

  expect report.step_counts[0].different == 10_000 and report.step_counts[1].same == 10_000
}

test "a table gives the histories of the policy that rolls its steps, and then unnamed ones" (
  seed: Int,
) {
  missed = Step.named("shot", shot, "miss")
  record = Record([missed, Step { odds: [1.0, 1.0], outcome: 0 }, missed])
  new_odds: List<List<F64>> = [[1.0, 2.0], [1.0, 2.0, 3.0], [1.0, 3.0], [1.0, 1.0], [1.0, 1.0]]
  by_policy = record.what_if(0, (edit replay) => {
    _ = replay.roll_named("shot", [("miss", 1.0), ("hit", 2.0)])
    _ = replay.roll(new_odds[1])
    _ = replay.roll_named("shot", [("miss", 1.0), ("hit", 3.0)])
    for odds in new_odds[3..] { _ = replay.roll(odds) }
    0
  }, 20, seed)

  expect record.what_if_odds(new_odds, _ => 0, 20, seed).histories == by_policy.histories
}
