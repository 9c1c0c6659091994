// Repeats what each of the package's calls promises, as a user's own claims. A release then proves
// them all again, without the package's own callers or saved proofs.

must not panic
must terminate

import sameluck { Draws, Record, Refusal, Replay, Report, Step }
import sameluck/odds { can_roll, is_possible }

fn named_step(event: Str, options: [(Text, F64)], outcome: Str) -> Step {
  claim result.event() == event and result.outcome_name() == outcome
  claim result.odds.size == options.size and every at, option in options {
    result.option_name(at) == option.0 and identical(result.odds.get(at), option.1)
  }

  claim result.could_happen()
    == (sameluck.can_roll_named(event, options)
      and sameluck.named_odds(options).weight(outcome) > 0)

  Step.named(event, options, outcome)
}

fn record_of(steps: List<Step>) -> Record {
  claim succeeds == every step in steps { step.could_happen() }
  claim if succeeds { identical(result.steps, steps) }
  claim if fails Refusal { step: at, .. } {
    0 <= at < steps.size
      and not steps[at].could_happen()
      and every step in steps[..at] { step.could_happen() }
  }

  Record(steps)
}

fn observed(record: Record) -> List<Int> {
  claim result.size == record.steps.size
  claim every at, step in record.steps { result[at] == step.outcome and step.could_happen() }

  record.outcomes()
}

fn start(record: Record, draw: Int, seed: Int) -> Replay {
  claim identical(result.record.steps, record.steps) and result.outcomes.is_empty()
  claim result.has_luck(draw, seed)

  record.replay(draw, seed)
}

fn roll(edit replay: Replay, odds: [F64], draw: Int, seed: Int) -> Int {
  proved require replay.has_luck(draw, seed)

  spec before = old replay
  spec steps = before.record.steps
  spec nth = before.roll_count(none)

  claim succeeds == can_roll(odds)
  claim if fails Refusal { step, .. } { step == before.outcomes.size and identical(replay, before) }
  claim identical(replay.record.steps, steps) and replay.has_luck(draw, seed)
  claim if succeeds {
    replay.outcomes == before.outcomes + [result]
      and is_possible(odds, result)
      and replay.follows(before, none)
      and sameluck.is_fated(result, odds, steps, nth, draw, seed)
  }

  claim if succeeds and sameluck.nth_step(steps, none, nth) is some(met) {
    met.allows(result, odds)
  }

  replay.roll(odds)
}

fn roll_named(
  edit replay: Replay,
  event: Str,
  options: [(Text, F64)],
  draw: Int,
  seed: Int,
) -> Text {
  proved require replay.has_luck(draw, seed)

  spec before = old replay
  spec steps = before.record.steps
  spec at = before.outcomes.size
  spec nth = before.roll_count(event)
  spec rolled = sameluck.named_odds(options)

  claim succeeds == sameluck.can_roll_named(event, options)
  claim if fails Refusal { step, .. } { step == at and identical(replay, before) }
  claim identical(replay.record.steps, steps) and replay.has_luck(draw, seed)
  claim if succeeds {
    replay.follows(before, event)
      and replay.outcome_name(at) == result
      and sameluck.is_fated_by_name(result, rolled, steps, event, nth, draw, seed)
  }

  claim if succeeds {
    options.get(replay.outcomes[at]) is some((name, weight)) and name == result and weight > 0.0
  }

  claim if succeeds and sameluck.nth_step(steps, event, nth) is some(met) {
    met.allows_by_name(result, rolled)
  }

  replay.roll_named(event, options)
}

fn take_back(edit replay: Replay, draw: Int, seed: Int) -> Bool {
  proved require replay.has_luck(draw, seed)

  spec before = old replay

  claim result == not before.outcomes.is_empty()
  claim if result {
    before.follows(replay, before.event(replay.outcomes.size))
  } else {
    identical(replay, before)
  }

  claim identical(replay.record.steps, before.record.steps) and replay.has_luck(draw, seed)

  replay.take_back()
}

fn departure(replay: Replay) -> Int? {
  claim sameluck.is_first_departure(result, replay.outcomes, replay.names, replay.record.steps)

  replay.departure()
}

// What both kinds of report promise about their counts.
spec fn is_true_report(report: Report<Bool>, steps: [Step], draws: Draws) -> Bool {
  report.histories.size == draws
    and sameluck.has_true_departures(report.histories, steps)
    and report.departure_counts.size == steps.size + 1
    and sameluck.counts_departures(report.departure_counts, report.histories)
    and sameluck.counts_steps(report.step_counts, report.histories, steps)
    and sameluck.lists_unknown(report.unknown_events, report.histories, steps)
}

fn by_policy(record: Record, options: [(Text, F64)], draws: Draws, seed: Int) -> Report<Bool> {
  claim if succeeds {
    is_true_report(result, record.steps, draws)
      and result.changed_count == result.histories.count(drawn => drawn.ending != false)
  }

  record.what_if(false, (edit replay) => replay.roll_named("shot", options) == "hit", draws, seed)
}

fn is_won(outcomes: [Int]) -> Bool { outcomes.has(1) }

fn by_table(record: Record, rows: [List<F64>], draws: Draws, seed: Int) -> Report<Bool> {
  spec steps = record.steps

  claim succeeds == sameluck.can_replay(rows, steps)
  claim if fails Refusal { step, .. } {
    0 <= step < rows.size
      and not sameluck.can_replay_row(rows[step], steps, step)
      and sameluck.can_replay(rows[..step], steps)
  }

  claim if succeeds { is_true_report(result, steps, draws) }
  claim if succeeds {
    every draw, history in result.histories {
      sameluck.obeys_odds(history.outcomes, rows, steps)
        and sameluck.follows_record(history.outcomes, history.names, steps)
        and sameluck.are_fated(history.outcomes, rows, steps, draw, seed)
        and history.ending == is_won(history.outcomes)
    }
  }

  claim if succeeds {
    result.changed_count
      == result.histories.count(drawn => drawn.ending != is_won(record.outcomes()))
  }

  record.what_if_odds(rows, is_won, draws, seed)
}

fn main() {
  shot: List<(Text, F64)> = [("miss", 1.0), ("hit", 3.0)]
  record = record_of([named_step("shot", shot, "miss"), Step { odds: [1.0, 1.0], outcome: 1 }])
  var replay = start(record, 2, 3)
  Console.print("{observed(record)} {roll_named(edit replay, "shot", shot, 2, 3)}")
  Console.print("{roll(edit replay, [1.0, 0.0], 2, 3)} {take_back(edit replay, 2, 3)}")
  Console.print("{departure(replay) else -1} {by_policy(record, shot, 5, 3).changed_count}")
  Console.print("{by_table(record, [[1.0, 0.0], [1.0, 0.0]], 5, 3).changed_count}")
}
