// Runs the package at sizes that are too slow for a plain test, and checks the frequencies there.
import sameluck { Record, Step }

data Unfair { what: Text, count: Int, mean: F64 }

// Allows four standard errors.
fn check(what: Str, count: Int, tries: Int, chance: F64) {
  mean = F64(tries) * chance
  if (F64(count) - mean).abs() > 4.0 * (mean * (1.0 - chance)).sqrt() {
    fail Unfair { what, count, mean }
  }
}

// The size that README.md gives a time for. Ruling out the observed option gives the others a third
// each.
fn long_record() {
  record = Record(List.filled(1000, Step { odds: [1.0, 1.0, 1.0, 1.0], outcome: 3 }))
  report = record.what_if_odds(List.filled(1000, [1.0, 1.0, 1.0]), outcomes => outcomes[999] == 0)
  check("endings", report.changed_count, 10_000, 1.0 / 3.0)
  zeros = report.histories.sum(history => history.outcomes.count(outcome => outcome == 0))
  check("steps", zeros, 10_000_000, 1.0 / 3.0)
}

// A new option weighs as much as all of the old ones.
fn wide_step() {
  count = 100_000
  recorded = List.filled(count, 1.0)
  record = Record([Step { odds: recorded, outcome: 0 }])
  report = record.what_if_odds([recorded + [F64(count)]], outcomes => outcomes[0], 1000)
  check("many options", report.changed_count, 1000, 0.5)
}

fn one_in_a_million() {
  draws = 50_000_000
  record = Record([Step { odds: [1.0], outcome: 0 }])
  var count = 0
  for draw in 0..draws {
    var replay = record.replay(draw)
    count += replay.roll([999_999.0, 1.0])
  }

  check("a rare outcome", count, draws, 1e-6)
}

fn main() {
  long_record()
  wide_step()
  one_in_a_million()
}
