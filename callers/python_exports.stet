// A library for other languages that passes on a refusal, and the rest of the package's plain data.

must terminate

import sameluck { History, Record, Refusal, Step, StepCounts }

export fn saved(outcome: Int) -> Int fails Refusal {
  record = Record([Step { odds: [0.7, 0.3], outcome }])
  record.what_if_odds([[0.6, 0.4]], outcomes => outcomes.has(1), 100).changed_count
}

export fn shot(outcome: Str) -> Step { Step.named("shot", [("miss", 0.7), ("hit", 0.3)], outcome) }

export fn sure_hit(take step: Step) -> (List<History<Bool>>, List<StepCounts>) fails Refusal {
  report = Record([step]).what_if_odds([[0.0, 1.0]], outcomes => outcomes.has(1), 3)
  (report.histories, report.step_counts)
}
