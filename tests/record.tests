import sameluck { Record, Step }

import ./helpers { fair_toss }

test "a record keeps what was observed" {
  record = Record([fair_toss(), Step { odds: [3.0, 0.0, -0.0, 1e-320], outcome: 3 }, fair_toss()])
  expect record.outcomes() == [1, 3, 1]
  expect Record([]).outcomes().is_empty()
}

test "a record keeps its names, beside steps that have none" {
  record = Record([
    Step.named("weather", [("sun", 0.6), ("rain", 0.4)], "rain"),
    Step { odds: [1.0, 1.0], outcome: 0 },
  ])

  expect record.steps[0].event() == "weather" and record.steps[0].outcome_name() == "rain"
  expect record.steps[1].event() is none and record.steps[1].outcome_name() is none
  expect record.outcomes() == [1, 0]
}
