// A history: the rolls that a replay has made, or that a report has kept.
part of sameluck

// What might have happened. `outcomes`, `departure` and `names` are as in a `Replay`, and `names`
// ends at the last named roll.
pub data History<Ending: Owned> {
  outcomes: List<Int>,
  departure: Int?,
  ending: Ending,
  names: List<NamedOutcome?> = [],
}

// The event of the roll at this position, or none if it's unnamed or there's no such roll.
pub fn History.event(self, at: Int) -> Str? {
  claim result == event_in(@names, at)

  event_at(@names, at)
}

// The name of that roll's outcome, or none likewise.
pub fn History.outcome_name(self, at: Int) -> Str? {
  claim result == outcome_in(@names, at)

  outcome_at(@names, at)
}

// Its outcomes and names, as a report keeps them: with no room for rolls that were taken back.
fn Replay.into_history(take self) -> (List<Int>, List<NamedOutcome?>) {
  var outcomes = @outcomes, named = names.trimmed(@names)
  if @has_taken_back {
    outcomes.shrink_to_fit()
    named.shrink_to_fit()
  }

  (outcomes, named)
}

// The event of each roll in a history.
pub spec fn roll_events(outcomes: [Int], named: [NamedOutcome?]) -> [Str?] {
  range_list(0, outcomes.size).map(at => event_in(named, at))
}

proof fn one_more_roll(
  outcomes: [Int],
  named: [NamedOutcome?],
  next_outcomes: [Int],
  next_named: [NamedOutcome?],
) {
  require next_outcomes.size == outcomes.size + 1
  require every at in 0..outcomes.size { event_in(next_named, at) == event_in(named, at) }

  claim roll_events(next_outcomes, next_named)
    == roll_events(outcomes, named) + [event_in(next_named, outcomes.size)]
}
