import sameluck { Record, Step, StepCounts }

import ./helpers { bad_morning, coin, is_near, shot, three_named_misses, traffic }

test "a report says how each recorded step fared" {
  record = three_named_misses()
  report = record.what_if("lost", (edit replay) => {
    for _ in 0..3 {
      if replay.roll_named("shot", [("hit", 0.4), ("miss", 0.6)]) == "hit" { return "won" }
    }

    "lost"
  })

  expect is_near(report.changed_count, 127.0 / 343.0) and report.unknown_events.is_empty()
  expect report.step_counts.size == 3 and report.step_counts[0].never_met == 0

  // In 343rds.
  for at, (same, different, never_met) in [(294, 49, 0), (252, 42, 49), (216, 36, 91)] {
    counts = report.step_counts[at]
    expect is_near(counts.same, F64(same) / 343.0)
    expect is_near(counts.different, F64(different) / 343.0)
    expect is_near(counts.never_met, F64(never_met) / 343.0)
    expect counts.same + counts.different + counts.never_met == 10_000
  }
}

test "unknown events come in the order of the draws that first rolled them" {
  var draw = 0
  report = bad_morning().what_if(0, (edit replay) => {
    // The record knows the weather, even where it has no step left for a roll.
    for event in ["weather", "weather", "e{(7 - draw) % 3}", "z"] {
      _ = replay.roll_named(event, coin)
    }

    _ = replay.roll_named("refused", []) catch _ { "" }
    draw += 1
    0
  }, draws: 5)

  expect report.unknown_events == ["e1", "z", "e0", "e2"]
}

test "the counts are of this record, even if a policy swaps in a replay of another" {
  record = bad_morning()
  other = Record([Step.named("toss", coin, "heads"), Step.named("traffic", traffic, "slow")])
  report = record.what_if(0, (edit replay) => {
    replay = other.replay(0)
    _ = replay.roll_named("traffic", traffic)
    _ = replay.roll_named("toss", coin)
    0
  }, draws: 3)

  expect report.step_counts == [
    StepCounts { same: 0, different: 0, never_met: 3 },
    StepCounts { same: 0, different: 3, never_met: 0 },
  ]

  expect report.unknown_events == ["toss"]
}
