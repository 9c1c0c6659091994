// Programs that use no names keep their answers, draw for draw. These were printed by the package
// as it was before it had names.
import sameluck { Record, Step }

fn drawn_outcomes(seed: Int) -> List<Text> {
  record = Record([
    Step { odds: [0.7, 0.3], outcome: 0 },
    Step { odds: [1.0, 2.0, 3.0], outcome: 1 },
    Step { odds: [1.0, 1.0, 0.0, 1.0], outcome: 3 },
  ])

  report = record.what_if_odds(List.filled(6, [1.0, 2.0, 3.0, 1.0]), _ => 0, 6, seed)
  report.histories.map(history => history.outcomes.map(outcome => "{outcome}").join(""))
}

test drawn_outcomes {
  0  => ["212132", "212122", "313102", "212312", "313220", "232232"]
  -7 => ["013221", "012321", "311231", "312321", "213211", "213321"]
}

test "README.md's first example keeps its counts" {
  record = Record(List.filled(3, Step { odds: [0.7, 0.3], outcome: 0 }))
  report = record.what_if(false, (edit replay) => {
    replay.roll([0.7, 0.3]) == 1 or replay.roll([0.6, 0.4]) == 1 or replay.roll([0.6, 0.4]) == 1
  })

  expect report.changed_count == 2603 and report.departure_counts == [0, 1372, 1231, 0]
}
