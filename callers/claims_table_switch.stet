// Repeats the rule about switching for a table, as a user's own claim.

import sameluck { Record, Report, Step }

fn replayed(record: Record, rows: [List<F64>]) -> Report<Bool> {
  claim if succeeds {
    every history in result.histories { sameluck.obeys_odds(history.outcomes, rows, record.steps) }
  }

  record.what_if_odds(rows, outcomes => outcomes.has(1), 3)
}

fn main() {
  record = Record([Step { odds: [0.7, 0.3], outcome: 0 }])
  Console.print("{replayed(record, [[0.6, 0.4]]).changed_count}")
}
