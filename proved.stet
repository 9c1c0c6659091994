// Laws about several calls. This file is only here for its proofs, and users can't import it.
import ./amount
import ./odds { can_roll, has_improved }
import ./sameluck { Draws, Record, Refusal, Replay, Report, Step }

// Unchanged odds are never refused, and reproduce the record exactly, whatever luck is drawn.
pub fn replay_unchanged(record: Record, draw: Int, seed: Int) -> Bool {
  claim succeeds and result

  var replay = record.replay(draw, seed)
  for at, step in record.steps {
    invariant replay.outcomes == record.outcomes()[..at]

    _ = replay.roll(step.odds)
  }

  replay.outcomes == record.outcomes() and replay.departure() is none
}

// Nobody who would have done the same again is told that it might have ended differently.
pub fn no_regret_without_a_change(record: Record, draws: Draws, seed: Int) -> Bool {
  claim succeeds and result

  same_odds = record.steps.map(step => step.odds)
  report = record.what_if_odds(same_odds, outcomes => copy outcomes, draws, seed)
  report.changed_count == 0 and report.histories.all(history => history.departure is none)
}

// Better odds of success never turn a success into a failure.
pub fn success_survives_better_odds(failure: F64, success: F64, better: F64, draw: Int) -> Bool {
  require 0.0 <= failure, failure.is_finite(), 0.0 < success <= better, better.is_finite()

  claim succeeds and result

  // The odds of failure against success haven't improved. Saying so saves a long search.
  prove not has_improved(0, 1, [failure, success], [failure, better]) by {
    amount.exact_keeps_order(success, better)
  }

  record = Record([Step { odds: [failure, success], outcome: 1 }])
  var replay = record.replay(draw)
  replay.roll([failure, better]) == 1
}

// Whatever two policies rolled at one step, they meet the same luck at the next.
pub fn luck_ignores_the_policy(
  record: Record,
  one: [F64],
  other: [F64],
  next: [F64],
  draw: Int,
  seed: Int,
) -> Bool {
  claim if can_roll(one) and can_roll(other) and can_roll(next) { succeeds and result }

  var first = record.replay(draw, seed), second = record.replay(draw, seed)
  _ = first.roll(one)
  _ = second.roll(other)
  first.roll(next) == second.roll(next)
}

// Two policies meet the same luck at every step, whatever each rolled or had refused before it.
// They only get different outcomes there if the second's odds improved relative to the first's.
pub fn policies_meet_the_same_luck(
  record: Record,
  one_past: [List<F64>],
  other_past: [List<F64>],
  one_odds: [F64],
  other_odds: [F64],
  draw: Int,
  seed: Int,
) -> ProofOnly<Bool> {
  spec at = one_past.count(odds => can_roll(odds))
  spec is_same_step = at == other_past.count(odds => can_roll(odds))

  claim if is_same_step and can_roll(one_odds) and can_roll(other_odds) { succeeds and result }

  var first = after_rolling(record, one_past, draw, seed)
  var second = after_rolling(record, other_past, draw, seed)
  one = first.roll(one_odds)
  other = second.roll(other_odds)
  proof if is_same_step {
    sameluck.fated_outcomes_agree(one, one_odds, other, other_odds, record.steps, at, draw, seed)
  }

  proof_only(one == other or has_improved(other, one, one_odds, other_odds))
}

// Any replay that a policy can reach, by rolling good odds and bad.
fn after_rolling(record: Record, past: [List<F64>], draw: Int, seed: Int) -> Replay {
  claim identical(result.record.steps, record.steps) and result.has_luck(draw, seed)
  claim result.outcomes.size == past.count(odds => can_roll(odds))

  var replay = record.replay(draw, seed)
  for odds in past {
    _ = replay.roll(odds) catch _ { continue }
  }

  replay
}

// A function that takes a closure is only proved for those that it's passed, so this passes it any.
pub fn under_any_policy(
  record: Record,
  actual_ending: Int,
  policy: fn(edit Replay) -> Int fails Refusal,
  draws: Draws,
  seed: Int,
) -> Report<Int> {
  record.what_if(actual_ending, policy, draws, seed)
}

pub fn under_any_table(
  record: Record,
  new_odds: [List<F64>],
  ending_of: fn([Int]) -> Int,
  draws: Draws,
  seed: Int,
) -> Report<Int> {
  record.what_if_odds(new_odds, ending_of, draws, seed)
}

// `what_if` calls any policy once for each draw, in order, on that draw's own untouched replay. Its
// histories are exactly what those calls rolled and returned. If a call fails, it stops and passes
// that failure on, and it has no failures of its own.
pub fn what_if_reports_each_call(
  record: Record,
  actual_ending: Int,
  policy: fn(edit Replay) -> Int fails Refusal,
  draws: Draws,
  seed: Int,
) -> Bool {
  claim result

  var calls = List<(List<Int>, Int)>(), failure: Refusal? = none
  report = record.what_if(actual_ending, (edit replay) => {
    // This is part of the law, and not a step toward it. It says what each call is given.
    prove failure is none
      and identical(replay.record.steps, record.steps)
      and replay.has_luck(calls.size, seed)
      and replay.outcomes.is_empty()

    ending = policy(edit replay) catch e {
      failure = e
      fail e
    }

    calls.push((replay.outcomes, ending))
    ending
  }, draws, seed) catch e {
    return failure == e
  }

  reported = report.histories.map(history => (history.outcomes, history.ending))
  failure is none and calls.size == draws and reported == calls
}
