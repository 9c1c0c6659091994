// Runs the package at sizes that are too slow for a plain test, and checks the frequencies there.
import sameluck { Record, Step }

data Unfair { what: Text, count: Int, mean: F64 }
data TooSlow { what: Text, took: Duration }

// Allows four standard errors.
fn check(what: Str, count: Int, tries: Int, chance: F64) {
  mean = F64(tries) * chance
  if (F64(count) - mean).abs() > 4.0 * (mean * (1.0 - chance)).sqrt() {
    fail Unfair { what, count, mean }
  }
}

// The size that README.md gives a time for. Ruling out the observed option gives the others a third
// each.
fn long_record() {
  record = Record(List.filled(1000, Step { odds: [1.0, 1.0, 1.0, 1.0], outcome: 3 }))
  report = record.what_if_odds(List.filled(1000, [1.0, 1.0, 1.0]), outcomes => outcomes[999] == 0)
  check("endings", report.changed_count, 10_000, 1.0 / 3.0)
  zeros = report.histories.sum(history => history.outcomes.count(outcome => outcome == 0))
  check("steps", zeros, 10_000_000, 1.0 / 3.0)
}

// A new option weighs as much as all of the old ones.
fn wide_step() {
  count = 100_000
  recorded = List.filled(count, 1.0)
  record = Record([Step { odds: recorded, outcome: 0 }])
  report = record.what_if_odds([recorded + [F64(count)]], outcomes => outcomes[0], 1000)
  check("many options", report.changed_count, 1000, 0.5)
}

fn one_in_a_million() {
  draws = 50_000_000
  record = Record([Step { odds: [1.0], outcome: 0 }])
  var count = 0
  for draw in 0..draws {
    var replay = record.replay(draw)
    count += replay.roll([999_999.0, 1.0])
  }

  check("a rare outcome", count, draws, 1e-6)
}

// Every step has a name of its own, and the policy rolls them backward.
fn many_events() {
  (count, draws) = (100_000, 10)
  options: List<(Text, F64)> = [("miss", 0.7), ("hit", 0.3)]
  start = Clock.monotonic()
  record = Record(List.filled_by(count, at => Step.named("shot {at}", options, options[at % 2].0)))
  report = record.what_if(0, (edit replay) => {
    for at in reverse 0..count { _ = replay.roll_named("shot {at}", options) }
    0
  }, draws)

  took = Clock.monotonic() - start
  if took >= 10s { fail TooSlow { what: "many events", took } }
  check("unchanged steps", report.step_counts.count(step => step.same == draws), count, 1.0)
}

// One event has a million steps, and the policy puts an event that's new to it between each two.
fn many_repeats() {
  count = 1_000_000
  record = Record(List.filled(count, Step.named("shot", [("miss", 0.7), ("hit", 0.3)], "miss")))
  report = record.what_if(0, (edit replay) => {
    for at in 0..count {
      _ = replay.roll_named("shot", [("hit", 0.65), ("miss", 0.35)])
      _ = replay.roll_named("new {at}", [("only", 1.0)])
    }

    0
  }, 1)

  check("repeats", report.step_counts.sum(step => step.different), count, 0.5)
  check("unknown events", report.unknown_events.size, count, 1.0)
}

// As in `wide_step`, with the options listed backward.
fn wide_named_step() {
  (count, draws) = (100_000, 200)
  options = List.filled_by(count, option => ("card {option}", 1.0))
  record = Record([Step.named("deal", options, "card 0")])
  new_options = [("joker", F64(count))] + options.reversed()
  report = record.what_if("card 0", (edit replay) => replay.roll_named("deal", new_options), draws)
  check("many named options", report.changed_count, draws, 0.5)
}

// At each step of a long unnamed history, the policy tries a named roll and an unnamed one, and
// takes both back. Then it goes back to the start. This would take hours if any of those calls went
// through the history.
fn many_taken_back() {
  count = 1_000_000
  odds = [1.0, 3.0]
  record = Record(List.filled(count, Step { odds: [1.0, 1.0], outcome: 0 }))
  start = Clock.monotonic()
  var replay = record.replay(0), repeated = 0
  for at in 0..count {
    _ = replay.roll_named("try {at}", [("only", 1.0)])
    tried = replay.roll(odds)
    for _ in 0..2 { _ = replay.take_back() }
    repeated += Int(replay.roll(odds) == tried)
  }

  switched = replay.outcomes.sum()
  var taken = 0
  while replay.take_back() { taken += 1 }

  took = Clock.monotonic() - start
  if took >= 10s { fail TooSlow { what: "taking back", took } }
  check("rolls that were made again", repeated, count, 1.0)
  check("rolls that were kept", switched, count, 0.5)
  check("rolls that were taken back", taken, count, 1.0)
}

fn main() {
  long_record()
  wide_step()
  one_in_a_million()
  many_events()
  many_repeats()
  wide_named_step()
  many_taken_back()
}
