import sameluck { Record, Refusal, Step, StepCounts }

import ./helpers { bad_morning, coin, shot, ten_shots, three_named_misses, traffic, weather }

test "a new replay has nothing to take back" (draw: Int, seed: Int) {
  record = bad_morning()
  var replay = record.replay(draw, seed)
  expect not replay.take_back()
  expect replay.outcomes.is_empty() and replay.departure() == 0
  expect replay.roll_named("weather", weather) == "rain"
  expect replay.roll_named("traffic", traffic) == "jam"
  expect replay.departure() is none
}

test "rolls are taken back one by one, as far as the start" (draw: Int, seed: Int) {
  record = bad_morning()
  var replay = record.replay(draw, seed)
  _ = replay.roll_named("weather", weather)
  _ = replay.roll_named("traffic", traffic)

  expect replay.take_back()
  expect replay.outcomes == [1] and replay.outcome_name(0) == "rain"
  expect replay.event(1) is none and replay.outcome_name(1) is none and replay.departure() == 1

  expect replay.take_back()
  expect replay.outcomes.is_empty() and replay.departure() == 0
  expect not replay.take_back()
}

test "a roll that a policy took back isn't a departure or an unknown event" {
  report = bad_morning().what_if(0, (edit replay) => {
    _ = replay.roll_named("weather", weather)
    _ = replay.roll_named("toss", coin)
    _ = replay.take_back()
    _ = replay.roll_named("traffic", traffic)
    0
  }, seed: each(0, -7))

  for history in report.histories {
    expect history.outcomes == [1, 2] and history.departure is none
    expect history.outcome_name(0) == "rain" and history.outcome_name(1) == "jam"
  }

  expect report.step_counts
    == List.filled(2, StepCounts { same: 10_000, different: 0, never_met: 0 })
  expect report.departure_counts == [0, 0, 0] and report.unknown_events.is_empty()
}

test "a step whose roll was taken back is never met" {
  report = bad_morning().what_if(0, (edit replay) => {
    _ = replay.roll_named("weather", [("sun", 1.0), ("rain", 0.0)])
    _ = replay.roll_named("traffic", traffic)
    _ = replay.take_back()
    0
  }, seed: each(0, -7))

  for history in report.histories {
    expect history.outcomes == [0] and history.outcome_name(0) == "sun" and history.departure == 0
  }

  expect report.step_counts == [
    StepCounts { same: 0, different: 10_000, never_met: 0 },
    StepCounts { same: 0, different: 0, never_met: 10_000 },
  ]
}

test "taking back after a refusal removes the last roll that was accepted" (draw: Int, seed: Int) {
  record = bad_morning()
  var replay = record.replay(draw, seed)
  _ = replay.roll_named("weather", weather)
  expect replay.roll_named("traffic", [("clear", 0.0), ("slow", 0.0)]) fails Refusal { step: 1, .. }
  expect replay.take_back()
  expect replay.outcomes.is_empty()
}

test "the departure is that of the history as it now stands" (draw: Int, seed: Int) {
  record = Record([Step { odds: [0.7, 0.3], outcome: 0 }])
  var replay = record.replay(draw, seed)
  _ = replay.roll([0.7, 0.3])
  _ = replay.roll_named("toss", [("heads", 1.0), ("tails", 0.0)])
  _ = replay.roll([0.0, 1.0])
  expect replay.outcomes == [0, 0, 1] and replay.outcome_name(1) == "heads"
  expect replay.departure() == 1

  expect replay.take_back()
  expect replay.outcomes == [0, 0] and replay.outcome_name(1) == "heads" and replay.departure() == 1

  expect replay.take_back()
  expect replay.outcomes == [0] and replay.event(0) is none and replay.departure() is none
}

test "taking a roll back never gives a second chance at the same odds" {
  record = ten_shots()
  var replay = record.replay(each(0..20))

  // The last five shots, and all of the unnamed rolls, have no step to meet.
  for _ in 0..15 {
    named = replay.roll_named("shot", shot)
    unnamed = replay.roll(List.filled(100, 1.0))
    expect replay.take_back() and replay.take_back()
    expect replay.roll(List.filled(100, 1.0)) == unnamed
    expect replay.roll_named("shot", shot) == named
  }
}

test "a report has no trace of a named roll that was taken back after unnamed ones" {
  record = bad_morning()
  starts_named = each(false, true)
  reports = [false, true].map(tries_a_toss => {
    record.what_if(0, (edit replay) => {
      if starts_named { _ = replay.roll_named("weather", weather) }
      for _ in 0..3 { _ = replay.roll([1.0, 1.0]) }
      if tries_a_toss {
        _ = replay.roll_named("toss", coin)
        _ = replay.take_back()
      }

      0
    }, draws: 10)
  })

  expect reports[0].histories == reports[1].histories
}

test "a shot that's taken back and rolled at better odds meets the first shot's luck" {
  record = three_named_misses()
  better: List<(Text, F64)> = [("miss", 0.35), ("hit", 0.65)]
  report = record.what_if("miss", (edit replay) => {
    _ = replay.roll_named("shot", shot)
    _ = replay.take_back()
    replay.roll_named("shot", better)
  })

  expect report.changed_count == 5_050 and report.departure_counts == [5_050, 4_950, 0, 0]
  expect report.histories
    == record.what_if("miss", (edit replay) => replay.roll_named("shot", better)).histories
}
