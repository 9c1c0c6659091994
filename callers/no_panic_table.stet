// Rules out panics, and relies on a table's having an outcome for each row.

must not panic

import sameluck { Record, Step }

fn main() {
  record = Record([Step { odds: [0.7, 0.3], outcome: 0 }])
  report = record.what_if_odds([[0.6, 0.4]], outcomes => outcomes.has(1), 3)
  for history in report.histories { Console.print("{history.outcomes[0]}") }
}
