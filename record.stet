// A record of what happened, and the step in it that each roll meets.
part of sameluck

// What really happened.
pub type Record { pub readonly steps: List<Step>, index: events.Index }
  claim every step in @steps { step.could_happen() }
  claim @index.is_of(step_events(@steps))

Record is Equal

// Fails at the first step that couldn't have happened, since no luck would agree with it.
pub fn Record.new(take steps: List<Step>) -> Record fails Refusal {
  claim succeeds == every step in old steps { step.could_happen() }
  claim if succeeds { identical(result.steps, old steps) }
  claim if fails Refusal { step: at, .. } {
    0 <= at < (old steps).size
      and not (old steps)[at].could_happen()
      and every step in (old steps)[..at] { step.could_happen() }
  }

  for at, step in steps {
    if step.fault() is some(reason) { fail Refusal { step: at, reason } }
  }

  index = events.Index(steps.map(step => step.event()))
  Record { steps, index }
}

pub fn Record.outcomes(self) -> List<Int> {
  claim result.size == @steps.size and every at, step in @steps { result[at] == step.outcome }

  @steps.map(step => step.outcome)
}

// The event of each step in a record.
pub spec fn step_events(steps: [Step]) -> [Str?] { steps.map(step => step.event()) }

// The step that an event's nth roll meets, if there is one.
pub spec fn nth_step(steps: [Step], event: Str?, nth: Int) -> Step? {
  at = find_nth(step_events(steps), event, nth) else return none
  steps[at]
}
