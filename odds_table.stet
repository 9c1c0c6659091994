// Reports for a table of new odds, which has a row for each step.
part of sameluck

// Like `what_if`, for new odds that are known in advance, with one list for each step. `ending_of`
// says how a list of outcomes ends, and judges the record's too. The nth row replays the nth step,
// named or not, with its options in their recorded order. Rows past the record's end are unnamed.
pub fn Record.what_if_odds<Ending: Owned + Equal>(
  self,
  new_odds: [List<F64>],
  ending_of: fn([Int]) -> Ending,
  draws: Draws = 10_000,
  seed: Int = 0,
) -> Report<Ending> fails Refusal {
  claim succeeds == can_replay(new_odds, @steps)
  claim if fails Refusal { step, .. } {
    0 <= step < new_odds.size
      and not can_replay_row(new_odds[step], @steps, step)
      and can_replay(new_odds[..step], @steps)
  }

  claim if succeeds {
    result.histories.size == draws
      and every history in result.histories { obeys_odds(history.outcomes, new_odds, @steps) }
  }

  claim if succeeds {
    every history in result.histories { follows_record(history.outcomes, history.names, @steps) }
  }

  claim if succeeds {
    every draw, history in result.histories {
      are_fated(history.outcomes, new_odds, @steps, draw, seed)
    }
  }

  claim if succeeds {
    has_true_departures(result.histories, @steps)
      and result.departure_counts.size == @steps.size + 1
      and counts_departures(result.departure_counts, result.histories)
  }

  claim if succeeds { counts_steps(result.step_counts, result.histories, @steps) }
  claim if succeeds {
    lists_unknown(result.unknown_events, result.histories, @steps)
  }

  claim if succeeds {
    (every history in result.histories { identical(history.ending, ending_of(history.outcomes)) })
      and result.changed_count
        == result.histories.count(drawn => drawn.ending != ending_of(@outcomes()))
  }

  for step, odds in new_odds {
    if fault_in_roll(odds, @names_at(step)) is some(reason) { fail Refusal { step, reason } }
  }

  @what_if(ending_of(@outcomes()), (edit replay) => {
    replay.roll_all(new_odds)
    ending_of(replay.outcomes)
  }, draws, seed)
}

fn Replay.roll_all(edit self, new_odds: [List<F64>]) {
  require @outcomes.is_empty()

  spec steps = (old self).record.steps

  claim succeeds == can_replay(new_odds, steps)
  claim if succeeds { obeys_odds(@outcomes, new_odds, steps) }
  claim if succeeds { follows_record(@outcomes, @names, steps) }
  claim if succeeds { are_fated(@outcomes, new_odds, steps, old @draw, old @seed) }

  record = @record
  for at, odds in new_odds {
    invariant identical(@record.steps, steps) and @has_luck(old @draw, old @seed)
    invariant can_replay(new_odds[..at], steps)
    invariant every event: Str? { @roll_count(event) == rows_before(steps, at, event) }
    invariant obeys_odds(@outcomes, new_odds[..at], steps)
    invariant follows_record(@outcomes, @names, steps)
    invariant are_fated(@outcomes, new_odds[..at], steps, old @draw, old @seed)

    proof row_meets_its_step(steps, at)
    if record.names_at(at) is some(listed) {
      outcome = @roll_listed(listed, odds)
      proof names_keep_positions(steps[at], outcome, odds)
    } else {
      _ = @roll(odds)
    }
  }
}

fn Record.names_at(self, at: Int) -> read Names? { (try @steps.get(at)).names }

// Whether each row of a table can be rolled, and has no more weights than a named step has options.
pub spec fn can_replay(new_odds: [List<F64>], steps: [Step]) -> Bool {
  every at, odds in new_odds { can_replay_row(odds, steps, at) }
}

pub spec fn can_replay_row(odds: [F64], steps: [Step], at: Int) -> Bool {
  can_roll(odds)
    and if steps.get(at) is some(step) and step.names is some(listed) {
      odds.size <= listed.options.size
    }
}

// Whether each step has an outcome that its new odds make possible, and that the record allows.
pub spec fn obeys_odds(outcomes: [Int], new_odds: [List<F64>], steps: [Step]) -> Bool {
  outcomes.size == new_odds.size and every at, outcome in outcomes {
    is_possible(new_odds[at], outcome)
      and (at >= steps.size or steps[at].allows(outcome, new_odds[at]))
  }
}

// Whether each roll has its step's event and names its options as that does, and any others are
// unnamed.
pub spec fn follows_record(outcomes: [Int], names: [NamedOutcome?], steps: [Step]) -> Bool {
  every at, outcome in outcomes {
    event_at_spec(names, at) == row_event(steps, at)
      and (at >= steps.size or outcome_at_spec(names, at) == steps[at].option_name(outcome))
  }
}

// Whether each row of a table got what a policy would get by rolling it in the record's order.
pub spec fn are_fated(
  outcomes: [Int],
  new_odds: [List<F64>],
  steps: [Step],
  draw: Int,
  seed: Int,
) -> Bool {
  outcomes.size == new_odds.size
    and every at, outcome in outcomes { is_row_fated(outcome, new_odds[at], steps, at, draw, seed) }
}

spec fn is_row_fated(
  outcome: Int,
  odds: [F64],
  steps: [Step],
  at: Int,
  draw: Int,
  seed: Int,
) -> Bool {
  event = row_event(steps, at)
    else return is_fated(outcome, odds, steps, rows_before(steps, at, none), draw, seed)
  name = steps[at].option_name(outcome) else return false
  is_fated_by_name(
    name,
    steps[at].with_names(odds),
    steps,
    event,
    rows_before(steps, at, event),
    draw,
    seed,
  )
}

spec fn row_event(steps: [Step], at: Int) -> Str? {
  if 0 <= at < steps.size { steps[at].event() } else { none }
}

// How many of a table's rows before this one are rolls of this event.
pub spec fn rows_before(steps: [Step], at: Int, event: Str?) -> Int {
  if at <= 0 {
    0
  } else {
    rows_before(steps, at - 1, event) + Int(row_event(steps, at - 1) == event)
  }
}

// Rolling a record's events in its own order meets each step in turn.
pub proof fn row_meets_its_step(steps: [Step], at: Int) {
  require at >= 0

  spec event = row_event(steps, at)

  claim find_nth(step_events(steps), event, rows_before(steps, at, event))
    == if at < steps.size { some(at) } else { none }

  rows_count_steps(steps, at, event)
  if at < steps.size { events.rank_is_found(step_events(steps), at) }
}

proof fn rows_count_steps(steps: [Step], at: Int, event: Str?) {
  require at >= 0

  claim if at <= steps.size {
    rows_before(steps, at, event) == step_events(steps)[..at].count_of(event)
  } else {
    rows_before(steps, at, event) >= step_events(steps).count_of(event)
  }

  if at > 0 { rows_count_steps(steps, at - 1, event) }
}

// With a step's own list of options, going by name and going by position are the same.
proof fn names_keep_positions(step: Step, outcome: Int, odds: [F64]) {
  require step.could_happen(), fits_int(outcome), fits_size(odds.size)

  claim if step.option_name(outcome) is some(name)
      and step.allows_by_name(name, step.with_names(odds)) {
    step.allows(outcome, odds)
  }
}
