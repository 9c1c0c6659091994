// A report on a policy: its history in each draw, and how often the ending changed.
part of sameluck

// How many alternative histories to draw.
pub type Draws = Size where it >= 1

pub type Report<Ending: Owned> {
  pub readonly histories: List<History<Ending>>,  // One for each draw, in order.
  pub readonly changed_count: Size,               // How many of them didn't end as the record did.

  // How many first departed at each step. The last is for those that went on past the record's end.
  pub readonly departure_counts: List<Int>,
  pub readonly step_counts: List<StepCounts>,  // One for each recorded step.

  // Each event that was rolled but is nowhere in the record, once, in order of first appearance.
  pub readonly unknown_events: List<Text>,
}

// How often the ending changed, from 0 to 1.
pub fn Report.change_rate(self) -> F64 { F64(@changed_count) / F64(@histories.size) }

// Draws alternative histories under a policy, and compares their endings with the actual one.
//
// The policy is called once for each draw. It plays from the first step, calls `roll` or
// `roll_named` for each random event, and returns how things ended. It may choose its odds by what
// it has rolled so far, take rolls back, and stop before or after the record does. Its history is
// what's left when it returns. If it fails, so does this call.
pub fn Record.what_if<Ending: Owned + Equal, E>(
  self,
  actual_ending: Ending,
  policy: fn(edit Replay) -> Ending fails E,
  draws: Draws = 10_000,
  seed: Int = 0,
) -> Report<Ending> fails E {
  claim if succeeds {
    result.histories.size == draws
      and result.changed_count == result.histories.count(drawn => drawn.ending != actual_ending)
      and has_true_departures(result.histories, @steps)
      and result.departure_counts.size == @steps.size + 1
      and counts_departures(result.departure_counts, result.histories)
  }

  claim if succeeds { counts_steps(result.step_counts, result.histories, @steps) }
  claim if succeeds {
    lists_unknown(result.unknown_events, result.histories, @steps)
  }

  var histories = List<History<Ending>>()
  for draw in 0..draws {
    var replay = @replay(draw, seed)
    ending = policy(edit replay)
    (outcomes, names) = replay.into_history()

    // The replay's own departure wouldn't do, since a policy can swap in another record's replay.
    departure = @departure_of(outcomes, names)
    histories.push(History { outcomes, departure, ending, names })
  }

  changed_count = histories.count(history => history.ending != actual_ending)
  departure_counts = count_departures(histories.map(history => history.departure), @steps.size)
  rolls = histories.map(history => Rolls { outcomes: history.outcomes, names: history.names })
  step_counts = @count_steps(rolls)
  unknown_events = @unknown_events(rolls)
  Report { histories, changed_count, departure_counts, step_counts, unknown_events }
}

pub spec fn has_true_departures<Ending: Owned>(
  histories: [History<Ending>],
  steps: [Step],
) -> Bool {
  every history in histories {
    is_first_departure(history.departure, history.outcomes, history.names, steps)
  }
}
