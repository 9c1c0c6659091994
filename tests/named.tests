// Programs that use names and take nothing back keep their answers, draw for draw. These were
// printed by the package as it was before a roll could be taken back.
import sameluck { Record, Step }

import ./helpers { coin, traffic, weather }

fn drawn_outcomes(seed: Int) -> List<Text> {
  record = Record([
    Step.named("weather", weather, "rain"),
    Step { odds: [0.7, 0.3], outcome: 0 },
    Step.named("traffic", traffic, "jam"),
  ])

  report = record.what_if(0, (edit replay) => {
    for _ in 0..2 {
      _ = replay.roll_named("traffic", [("jam", 1.0), ("clear", 6.0), ("closed", 2.0)])
      _ = replay.roll([1.0, 2.0, 3.0])
      _ = replay.roll_named("toss", coin)
      _ = replay.roll_named("weather", [("sun", 4.0), ("rain", 1.0)])
    }

    0
  }, 5, seed)

  report.histories.map(history => history.outcomes.map(outcome => "{outcome}").join(""))
}

test drawn_outcomes {
  0  => ["02001101", "02001200", "01111001", "22001200", "00111211"]
  -7 => ["10000200", "10111100", "12101210", "11001100", "02101101"]
}
