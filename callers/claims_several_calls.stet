// Like claims_each_call.stet, for what the package promises about several calls.

must not panic
must terminate

import sameluck { Draws, Record, Replay, Step, named_odds }

// Unchanged odds reproduce the record, by a table or by a policy.
fn no_regret(record: Record, draws: Draws, seed: Int) -> Bool {
  claim succeeds and result

  same_odds = record.steps.map(step => step.odds)
  report = record.what_if_odds(same_odds, outcomes => copy outcomes, draws, seed)
  report.changed_count == 0 and report.histories.all(history => history.departure is none)
}

fn replay_unchanged(record: Record, options: [List<(Text, F64)>], draw: Int) -> Bool {
  proved require options.size == record.steps.size
  proved require every at, step in record.steps {
    every name: Str {
      named_odds(options[at]).weight(name) == recorded_weight(step, name)
    }
  }

  claim if succeeds { result }

  var replay = record.replay(draw)
  for at, step in record.steps {
    invariant every event: Str? {
      replay.roll_count(event) == sameluck.rows_before(record.steps, at, event)
    }

    proof sameluck.row_meets_its_step(record.steps, at)
    is_same = if step.event() is some(event) {
      step.outcome_name() == replay.roll_named(event, options[at])
    } else {
      replay.roll(step.odds) == step.outcome
    }

    if not is_same { return false }
  }

  true
}

spec fn recorded_weight(step: Step, name: Str) -> Int {
  listed = step.names else return 0
  sameluck.NamedOdds { options: listed.options, odds: step.odds }.weight(name)
}

// Whether two replays are of one record, draw and seed, and have rolled this event equally often.
spec fn are_level(one: Replay, other: Replay, event: Str?, draw: Int, seed: Int) -> Bool {
  identical(one.record.steps, other.record.steps)
    and one.has_luck(draw, seed)
    and other.has_luck(draw, seed)
    and one.roll_count(event) == other.roll_count(event)
}

// Whatever else two policies rolled, other odds only switch an outcome to one whose odds improved.
fn roll_both(
  edit one: Replay,
  one_odds: List<F64>,
  edit other: Replay,
  other_odds: [F64],
  draw: Int,
  seed: Int,
) -> (Int, Int) {
  proved require are_level(one, other, none, draw, seed)

  claim if succeeds {
    Step { odds: one_odds, outcome: result.0 }.allows(result.1, other_odds)
  }

  spec nth = one.roll_count(none)
  first = one.roll(one_odds)
  second = other.roll(other_odds)
  proof sameluck.fated_outcomes_agree(
    first, one_odds, second, other_odds, one.record.steps, nth, draw, seed,
  )
  (first, second)
}

// The same odds give the same outcome, however named options are ordered.
fn order_is_ignored(
  edit one: Replay,
  options: [(Text, F64)],
  edit other: Replay,
  shuffled: [(Text, F64)],
  draw: Int,
  seed: Int,
) -> Bool {
  proved require are_level(one, other, "shot", draw, seed)
  proved require every name: Str {
    named_odds(options).weight(name) == named_odds(shuffled).weight(name)
  }

  claim if succeeds { result }

  spec nth = one.roll_count("shot")
  first = one.roll_named("shot", options)
  second = other.roll_named("shot", shuffled)
  proof sameluck.fated_names_agree(
    first,
    named_odds(options),
    second,
    named_odds(shuffled),
    one.record.steps,
    "shot",
    nth,
    draw,
    seed,
  )
  first == second
}

fn no_second_chance(record: Record, options: [(Text, F64)], draw: Int) -> Bool {
  claim if succeeds { result }

  var replay = record.replay(draw)
  first = replay.roll_named("shot", options)
  replay.take_back() and replay.roll_named("shot", options) == first
}

// `what_if` calls a policy once for each draw, on that draw's replay, and reports what it did.
fn reports_each_call(record: Record, odds: [F64], draws: Draws, seed: Int) -> Bool {
  claim if succeeds { result }

  var calls = List<(List<Int>, Int)>()
  report = record.what_if(0, (edit replay) => {
    // This is part of the law, and not a step toward it.
    prove replay.has_luck(calls.size, seed) and replay.outcomes.is_empty()

    ending = replay.roll(odds)
    calls.push((replay.outcomes, ending))
    ending
  }, draws, seed)

  calls.size == draws and every draw, history in report.histories {
    history.outcomes == calls[draw].0 and history.ending == calls[draw].1
  }
}

fn main() {
  shot: List<(Text, F64)> = [("miss", 1.0), ("hit", 3.0)]
  record = Record([Step.named("shot", shot, "miss")])
  var one = record.replay(2, 3), other = record.replay(2, 3)
  is_ignored = order_is_ignored(edit one, shot, edit other, shot, 2, 3)
  var third = record.replay(2, 3), fourth = record.replay(2, 3)
  (first, second) = roll_both(edit third, [1.0, 1.0], edit fourth, [2.0, 2.0], 2, 3)
  Console.print("{is_ignored} {first == second} {no_second_chance(record, shot, 2)}")
  Console.print("{no_regret(record, 5, 3)} {replay_unchanged(Record([]), [], 2)}")
  Console.print("{reports_each_call(record, [1.0, 2.0], 5, 3)}")
}
