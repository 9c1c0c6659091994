// Laws about several calls. This file is only here for its proofs, and users can't import it.
import ./amount
import ./odds { can_roll }
import ./sameluck { Draws, Record, Refusal, Replay, Report, Step }

// Unchanged odds are never refused, and reproduce the record exactly, whatever luck is drawn.
pub fn replay_unchanged(record: Record, draw: Int, seed: Int) -> Bool {
  claim succeeds and result

  var replay = record.replay(draw, seed)
  for at, step in record.steps {
    invariant identical(replay.record.steps, record.steps)
    invariant replay.outcomes == record.outcomes()[..at]

    _ = replay.roll(step.odds)
  }

  replay.outcomes == record.outcomes() and replay.departure() is none
}

// Nobody who would have done the same again is told that it might have ended differently.
pub fn no_regret_without_a_change(record: Record, draws: Draws, seed: Int) -> Bool {
  claim succeeds and result

  same_odds = record.steps.map(step => step.odds)
  report = record.what_if_odds(same_odds, outcomes => copy outcomes, draws, seed)
  report.changed_count == 0 and report.histories.all(history => history.departure is none)
}

// Better odds of success never turn a success into a failure.
pub fn success_survives_better_odds(failure: F64, success: F64, better: F64, draw: Int) -> Bool {
  require 0.0 <= failure, failure.is_finite(), 0.0 < success <= better, better.is_finite()

  claim succeeds and result

  proof amount.exact_keeps_order(success, better)
  record = Record([Step { odds: [failure, success], outcome: 1 }])
  var replay = record.replay(draw)
  replay.roll([failure, better]) == 1
}

// Whatever two policies rolled at one step, they meet the same luck at the next.
pub fn luck_ignores_the_policy(
  record: Record,
  one: [F64],
  other: [F64],
  next: [F64],
  draw: Int,
  seed: Int,
) -> Bool {
  claim if can_roll(one) and can_roll(other) and can_roll(next) { succeeds and result }

  var first = record.replay(draw, seed), second = record.replay(draw, seed)
  _ = first.roll(one)
  _ = second.roll(other)
  first.roll(next) == second.roll(next)
}

// A function that takes a closure is only proved for those that it's passed, so this passes it any.
pub fn under_any_policy(
  record: Record,
  actual_ending: Int,
  policy: fn(edit Replay) -> Int fails Refusal,
  draws: Draws,
  seed: Int,
) -> Report<Int> {
  record.what_if(actual_ending, policy, draws, seed)
}

pub fn under_any_table(
  record: Record,
  new_odds: [List<F64>],
  ending_of: fn([Int]) -> Int,
  draws: Draws,
  seed: Int,
) -> Report<Int> {
  record.what_if_odds(new_odds, ending_of, draws, seed)
}
