// Laws about several calls. This file is only here for its proofs, and users can't import it.
import ./amount
import ./named_luck { has_improved_by_name }
import ./odds { can_roll, has_improved }
import ./sameluck {
  Draws, NamedOutcome, Record, Refusal, Replay, Report, Step, can_roll_named, named_odds, trimmed,
}

// Unchanged odds are never refused, and reproduce the record exactly, whatever luck is drawn. Each
// named step is rolled with its item of `options`, which may list the same odds in any way.
pub fn replay_unchanged(
  record: Record,
  options: [List<(Text, F64)>],
  draw: Int,
  seed: Int,
) -> Bool {
  require options.size == record.steps.size
  proved require every at, step in record.steps { has_same_odds(step, options[at]) }

  claim succeeds and result

  var replay = record.replay(draw, seed)
  for at, step in record.steps {
    invariant identical(replay.record.steps, record.steps) and replay.outcomes.size == at
    invariant every event: Str? {
      replay.roll_count(event) == sameluck.rows_before(record.steps, at, event)
    }

    invariant every earlier in 0..at {
      sameluck.repeats_step(replay.outcomes, replay.names, earlier, record.steps[earlier])
    }

    proof sameluck.row_meets_its_step(record.steps, at)
    is_same = if step.event() is some(event) {
      step.outcome_name() == replay.roll_named(event, options[at])
    } else {
      replay.roll(step.odds) == step.outcome
    }

    if not is_same { return false }
  }

  replay.departure() is none
}

spec fn has_same_odds(step: Step, options: [(Text, F64)]) -> Bool {
  event = step.event() else return true
  can_roll_named(event, options) and every name: Str {
    named_odds(options).weight(name) == step.with_names(step.odds).weight(name)
  }
}

// Nobody who would have done the same again is told that it might have ended differently.
pub fn no_regret_without_a_change(record: Record, draws: Draws, seed: Int) -> Bool {
  claim succeeds and result

  same_odds = record.steps.map(step => step.odds)
  report = record.what_if_odds(same_odds, outcomes => copy outcomes, draws, seed)
  report.changed_count == 0 and report.histories.all(history => history.departure is none)
}

// Better odds of success never turn a success into a failure.
pub fn success_survives_better_odds(failure: F64, success: F64, better: F64, draw: Int) -> Bool {
  require 0.0 <= failure, failure.is_finite(), 0.0 < success <= better, better.is_finite()

  claim succeeds and result

  // The odds of failure against success haven't improved. Saying so saves a long search.
  prove not has_improved(0, 1, [failure, success], [failure, better]) by {
    amount.exact_keeps_order(success, better)
  }

  record = Record([Step { odds: [failure, success], outcome: 1 }])
  var replay = record.replay(draw)
  replay.roll([failure, better]) == 1
}

// Anything that a policy can ask of a replay, with good odds and names or bad.
pub type Move = unnamed(List<F64>) | named(Text, List<(Text, F64)>) | take_back

// The event of each roll among these moves that's neither refused nor taken back.
spec fn kept_events(past: [Move]) -> [Str?] {
  last = past.last() else return []
  kept = kept_events(past[..past.size - 1])
  match last {
    :unnamed(odds) => if can_roll(odds) { kept + [none] } else { kept }
    :named(event, options) => if can_roll_named(event, options) { kept + [event] } else { kept }
    :take_back => kept[..max(kept.size - 1, 0)]
  }
}

spec fn count_kept(past: [Move], event: Str?) -> Int { kept_events(past).count_of(event) }

// Two policies meet the same luck at their nth unnamed roll, whatever each rolled, had refused or
// took back before it. They only get different outcomes there if the second's odds improved
// relative to the first's.
pub fn policies_meet_the_same_luck(
  record: Record,
  one_past: [Move],
  other_past: [Move],
  one_odds: [F64],
  other_odds: [F64],
  draw: Int,
  seed: Int,
) -> ProofOnly<Bool> {
  spec at = count_kept(one_past, none)
  spec is_same_step = at == count_kept(other_past, none)

  claim if is_same_step and can_roll(one_odds) and can_roll(other_odds) { succeeds and result }

  var first = after_rolling(record, one_past, draw, seed)
  var second = after_rolling(record, other_past, draw, seed)
  one = first.roll(one_odds)
  other = second.roll(other_odds)
  proof if is_same_step {
    sameluck.fated_outcomes_agree(one, one_odds, other, other_odds, record.steps, at, draw, seed)
  }

  proof_only(one == other or has_improved(other, one, one_odds, other_odds))
}

// So they do at their nth roll of a named event. Only each name's weight counts, so the same odds
// give the same outcome however their options are listed.
pub fn events_meet_the_same_luck(
  record: Record,
  one_past: [Move],
  other_past: [Move],
  event: Str,
  one_options: [(Text, F64)],
  other_options: [(Text, F64)],
  draw: Int,
  seed: Int,
) -> ProofOnly<Bool> {
  spec nth = count_kept(one_past, event)
  spec is_same_roll = nth == count_kept(other_past, event)
  spec one_odds = named_odds(one_options)
  spec other_odds = named_odds(other_options)

  claim if is_same_roll
      and can_roll_named(event, one_options)
      and can_roll_named(event, other_options) {
    succeeds and result
  }

  var first = after_rolling(record, one_past, draw, seed)
  var second = after_rolling(record, other_past, draw, seed)
  one = first.roll_named(event, one_options)
  other = second.roll_named(event, other_options)
  proof if is_same_roll {
    sameluck.fated_names_agree(
      one, one_odds, other, other_odds, record.steps, event, nth, draw, seed,
    )
  }

  proof_only(one == other or has_improved_by_name(other, one, one_odds, other_odds))
}

// Said without a word about weights: two rolls that list the same options, in any order, agree.
pub fn order_of_options_is_ignored(
  record: Record,
  one_past: [Move],
  other_past: [Move],
  event: Str,
  options: [(Text, F64)],
  shuffled: [(Text, F64)],
  draw: Int,
  seed: Int,
) -> Bool {
  spec nth = count_kept(one_past, event)

  proved require nth == count_kept(other_past, event)
  proved require every option in options {
    any other in shuffled { identical(option, other) }
  }

  proved require every option in shuffled {
    any other in options { identical(option, other) }
  }

  claim if succeeds { result }

  var first = after_rolling(record, one_past, draw, seed)
  var second = after_rolling(record, other_past, draw, seed)
  one = first.roll_named(event, options)
  other = second.roll_named(event, shuffled)
  proof sameluck.fated_names_agree(
    one,
    named_odds(options),
    other,
    named_odds(shuffled),
    record.steps,
    event,
    nth,
    draw,
    seed,
  )
  one == other
}

// Whatever came before it, a roll that's taken back leaves the history and its departure as they
// were, and rolling it again gives the same outcome.
pub fn no_second_chance(record: Record, past: [Move], odds: [F64], draw: Int, seed: Int) -> Bool {
  claim if can_roll(odds) { succeeds and result }

  before = after_rolling(record, past, draw, seed)
  var replay = copy before
  first = replay.roll(odds)
  if not replay.take_back() { return false }
  is_undone = replay.outcomes == before.outcomes and replay.departure() == before.departure()
  second = replay.roll(odds)
  spec nth = count_kept(past, none)
  proof sameluck.fated_outcomes_agree(first, odds, second, odds, record.steps, nth, draw, seed)
  is_undone and second == first
}

// Any replay that a policy can reach.
fn after_rolling(record: Record, past: [Move], draw: Int, seed: Int) -> Replay {
  claim identical(result.record.steps, record.steps) and result.has_luck(draw, seed)
  claim every event: Str? { result.roll_count(event) == count_kept(past, event) }

  var replay = record.replay(draw, seed)
  for at, move in past {
    invariant sameluck.roll_events(replay.outcomes, replay.names) == kept_events(past[..at])

    match move {
      :unnamed(odds) => _ = replay.roll(odds) catch _ { continue }
      :named(event, options) => _ = replay.roll_named(event, options) catch _ { continue }
      :take_back => _ = replay.take_back()
    }
  }

  replay
}

// A function that takes a closure is only proved for those that it's passed, so this passes it any.
pub fn under_any_policy(
  record: Record,
  actual_ending: Int,
  policy: fn(edit Replay) -> Int fails Refusal,
  draws: Draws,
  seed: Int,
) -> Report<Int> {
  record.what_if(actual_ending, policy, draws, seed)
}

pub fn under_any_table(
  record: Record,
  new_odds: [List<F64>],
  ending_of: fn([Int]) -> Int,
  draws: Draws,
  seed: Int,
) -> Report<Int> {
  record.what_if_odds(new_odds, ending_of, draws, seed)
}

// `what_if` calls any policy once for each draw, in order, on that draw's own untouched replay. Its
// histories are exactly what those calls left there and returned. If a call fails, it stops and
// passes that failure on, and it has no failures of its own.
pub fn what_if_reports_each_call(
  record: Record,
  actual_ending: Int,
  policy: fn(edit Replay) -> Int fails Refusal,
  draws: Draws,
  seed: Int,
) -> Bool {
  claim result

  var calls = List<(List<Int>, List<NamedOutcome?>, Int)>(), failure: Refusal? = none
  report = record.what_if(actual_ending, (edit replay) => {
    // This is part of the law, and not a step toward it. It says what each call is given.
    prove failure is none
      and identical(replay.record.steps, record.steps)
      and replay.has_luck(calls.size, seed)
      and replay.outcomes.is_empty()

    ending = policy(edit replay) catch e {
      failure = e
      fail e
    }

    calls.push((replay.outcomes, trimmed(replay.names), ending))
    ending
  }, draws, seed) catch e {
    return failure == e
  }

  reported = report.histories.map(history => (history.outcomes, history.names, history.ending))
  failure is none and calls.size == draws and reported == calls
}
