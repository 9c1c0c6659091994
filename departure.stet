// Where a history first differs from its record.
part of sameluck

// Returns the first step at which this history differs from the record in its event or its outcome,
// or none if they're the same. If one is only the start of the other, that's the step where the
// shorter one stops. It doesn't search the history, so a policy may ask at every step.
pub fn Replay.departure(self) -> Int? {
  claim is_first_departure(result, @outcomes, @names, @record.steps)

  matched = @bookkeeper.matched
  if matched == @outcomes.size == @record.steps.size { none } else { matched }
}

fn Record.departure_of(self, outcomes: [Int], names: [NamedOutcome?]) -> Int? {
  claim is_first_departure(result, outcomes, names, @steps)

  for at, outcome in outcomes {
    if not @has_at(at, outcome, name_at(names, at)) { return at }
  }

  if outcomes.size < @steps.size { outcomes.size } else { none }
}

// Whether the record has a step at this position with the event and the outcome of this roll.
fn Record.has_at(self, at: Int, outcome: Int, name: read NamedOutcome?) -> Bool {
  step = @steps.get(at) else return false
  roll = name else return step.names is none and step.outcome == outcome
  step.event() == roll.event and step.outcome_name() == roll.outcome
}

// Whether the roll at `at` has this step's event and outcome. Named outcomes go by their names.
pub spec fn repeats_step(outcomes: [Int], names: [NamedOutcome?], at: Int, step: Step) -> Bool {
  0 <= at < outcomes.size
    and event_at_spec(names, at) == step.event()
    and if step.names is none {
      outcomes[at] == step.outcome
    } else {
      outcome_at_spec(names, at) == step.outcome_name()
    }
}

// Whether two histories agree for exactly their first `size` steps.
spec fn is_shared_start(size: Int, outcomes: [Int], names: [NamedOutcome?], steps: [Step]) -> Bool {
  0 <= size <= min(outcomes.size, steps.size)
    and (every at in 0..size { repeats_step(outcomes, names, at, steps[at]) })
    and (size == steps.size or not repeats_step(outcomes, names, size, steps[size]))
}

// Whether two histories agree before `departure` and not at it, or with none, agree throughout.
pub spec fn is_first_departure(
  departure: Int?,
  outcomes: [Int],
  names: [NamedOutcome?],
  steps: [Step],
) -> Bool {
  shared = departure else outcomes.size
  0 <= shared <= min(outcomes.size, steps.size)
    and (every at in 0..shared { repeats_step(outcomes, names, at, steps[at]) })
    and if shared < min(outcomes.size, steps.size) {
      not repeats_step(outcomes, names, shared, steps[shared])
    } else {
      (departure is none) == (outcomes.size == steps.size)
    }
}
