// The ways to get a misleading answer that README.md warns of. Each follows the package's rules.
import sameluck { Record, Step, StepCounts }

import ./helpers {
  always_same, bad_morning, coin, hit, is_near, miss, shot, three_named_misses, traffic, weather,
}

const never_met = StepCounts { same: 0, different: 0, never_met: 10_000 }

test "a misspelled event gets fresh luck, and is reported" {
  report = bad_morning().what_if("jam", (edit replay) => {
    _ = replay.roll_named("Weather", weather)
    replay.roll_named("traffic", traffic)
  })

  expect is_near(report.histories.count(history => history.outcome_name(0) == "rain"), 0.4)
  expect report.changed_count == 0 and report.departure_counts == [10_000, 0, 0]
  expect report.step_counts == [never_met, always_same]
  expect report.unknown_events == ["Weather"]
}

test "a misspelled option isn't an unknown event, but the recorded odds then depart" {
  record = three_named_misses()
  misspelled: List<(Text, F64)> = [("Miss", 0.7), ("hit", 0.3)]
  report = record.what_if(false, (edit replay) => replay.roll_named("shot", misspelled) == "hit")
  expect report.changed_count == 1_858 and report.unknown_events.is_empty()
  expect report.departure_counts == [10_000, 0, 0, 0]

  // This is README.md's check of spelling.
  is_misspelled = each(false, true)
  checked = record.what_if(0, (edit replay) => {
    for _ in 0..3 {
      _ = replay.roll_named("shot", if is_misspelled { misspelled } else { shot })
    }

    0
  })

  expect checked.histories.any(history => history.departure is not none) == is_misspelled
}

// In how many draws two lost games are both saved. Each is saved in half of its own.
fn both_saved(second_seed: Int) -> Int {
  one = Record([Step { odds: [0.7, 0.3], outcome: miss }])
  other = Record([Step { odds: [0.8, 0.2], outcome: miss }])
  first = one.what_if_odds([[0.35, 0.65]], outcomes => outcomes.has(hit))
  second = other.what_if_odds([[0.4, 0.6]], outcomes => outcomes.has(hit), seed: second_seed)
  draws = List.filled_by(10_000, draw => draw)
  draws.count(draw => first.histories[draw].ending and second.histories[draw].ending)
}

test "records with one seed share their luck, and records with their own seeds don't" {
  expect both_saved(0) == 5_000
  expect both_saved(1) == 2_527
}

test "taking back lets a policy use hindsight, and its report doesn't show that" {
  even: List<(Text, F64)> = [("miss", 0.5), ("hit", 0.5)]
  report = three_named_misses().what_if("miss", (edit replay) => {
    if replay.roll_named("long shot", even) == "hit" { return "hit" }
    _ = replay.take_back()
    replay.roll_named("lob", even)
  })

  expect report.changed_count == 7_568 and report.unknown_events == ["long shot", "lob"]
  expect report.histories.all(history => history.outcomes.size == 1)
}

test "rolls on a copy of the replay aren't reported" {
  report = three_named_misses().what_if("miss", (edit replay) => {
    var ahead = copy replay
    _ = ahead.roll_named("toss", coin)
    _ = ahead.roll_named("shot", shot)
    replay.roll_named("shot", shot)
  })

  expect report.unknown_events.is_empty() and report.departure_counts == [0, 10_000, 0, 0]
  expect report.step_counts == [always_same, never_met, never_met]
}

test "unnamed rolls of a named record get fresh luck, and no event is unknown" {
  report = three_named_misses()
    .what_if(false, (edit replay) => { List.filled_by(3, _ => replay.roll([0.7, 0.3])).has(hit) })

  expect report.changed_count == 6_493 and report.unknown_events.is_empty()
  expect report.departure_counts == [10_000, 0, 0, 0]
  expect report.step_counts == List.filled(3, never_met)
}

test "a NaN ending always counts as changed, even if no history departs" {
  report = three_named_misses().what_if(F64.nan(), (edit replay) => {
    for _ in 0..3 { _ = replay.roll_named("shot", shot) }
    F64.nan()
  })

  expect report.changed_count == 10_000
  expect report.histories.all(history => history.departure is none)
}
