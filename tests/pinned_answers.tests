// Exact answers, draw for draw. Users keep a draw and a seed to play a history again, so a change
// that draws other luck fails here, even if that luck is just as fair.
import sameluck { Record, Step }

import ./helpers { coin, traffic, weather }

fn unnamed_histories(seed: Int) -> List<Text> {
  record = Record([
    Step { odds: [0.7, 0.3], outcome: 0 },
    Step { odds: [1.0, 2.0, 3.0], outcome: 1 },
    Step { odds: [1.0, 1.0, 0.0, 1.0], outcome: 3 },
  ])

  report = record.what_if_odds(List.filled(6, [1.0, 2.0, 3.0, 1.0]), _ => 0, 6, seed)
  report.histories.map(history => history.outcomes.map(outcome => "{outcome}").join(""))
}

test unnamed_histories {
  0  => ["212132", "212122", "313102", "212312", "313220", "232232"]
  -7 => ["013221", "012321", "311231", "312321", "213211", "213321"]
}

fn mixed_histories(seed: Int) -> List<Text> {
  record = Record([
    Step.named("weather", weather, "rain"),
    Step { odds: [0.7, 0.3], outcome: 0 },
    Step.named("traffic", traffic, "jam"),
  ])

  report = record.what_if(0, (edit replay) => {
    for _ in 0..2 {
      _ = replay.roll_named("traffic", [("jam", 1.0), ("clear", 6.0), ("closed", 2.0)])
      _ = replay.roll([1.0, 2.0, 3.0])
      _ = replay.roll_named("toss", coin)
      _ = replay.roll_named("weather", [("sun", 4.0), ("rain", 1.0)])
    }

    0
  }, 5, seed)

  report.histories.map(history => history.outcomes.map(outcome => "{outcome}").join(""))
}

test mixed_histories {
  0  => ["02001101", "02001200", "01111001", "22001200", "00111211"]
  -7 => ["10000200", "10111100", "12101210", "11001100", "02101101"]
}

test "README.md's first example keeps its counts" {
  record = Record(List.filled(3, Step { odds: [0.7, 0.3], outcome: 0 }))
  report = record.what_if(false, (edit replay) => {
    replay.roll([0.7, 0.3]) == 1 or replay.roll([0.6, 0.4]) == 1 or replay.roll([0.6, 0.4]) == 1
  })

  expect report.changed_count == 2603 and report.departure_counts == [0, 1372, 1231, 0]
}
