// A history: the rolls that a replay has made, or that a report has kept. Both hold it as two
// lists. `outcomes` has an item for each roll. `names` has an item for each roll as far as the last
// named one, and any roll past its end is unnamed, so a history with no names takes no room for
// them.
//
// A report's `names` stops there, so that equal histories are `==`. A replay's may go on in nones,
// which read as unnamed rolls too: taking a named roll back leaves those that came before it.
// Otherwise each named roll that's tried after a long run of unnamed ones would have to fill that
// run in again.
part of sameluck

// What a named roll gave.
pub data NamedOutcome { event: Text, outcome: Text }

// What might have happened. `outcomes`, `departure` and `names` are as in a `Replay`, but `names`
// never ends in a none.
pub data History<Ending: Owned> {
  outcomes: List<Int>,
  departure: Int?,
  ending: Ending,
  names: List<NamedOutcome?> = [],
}

// The event of the roll at this position, or none if it's unnamed or there's no such roll.
pub fn History.event(self, at: Int) -> Str? {
  claim result == event_at_spec(@names, at)

  event_at(@names, at)
}

// The name of that roll's outcome, or none likewise.
pub fn History.outcome_name(self, at: Int) -> Str? {
  claim result == outcome_at_spec(@names, at)

  outcome_at(@names, at)
}

// Makes every change to a replay's two lists, and keeps what's known about them up to date. They're
// passed in because users read them as the replay's own fields.
type Bookkeeper {
  matched: Size = 0,  // How many rolls came before any departure.

  // Whether a roll was ever taken back, so that the lists may have room for far more than they
  // hold.
  has_spare_room: Bool = false,
}

// Adds any roll's outcome, which is all that an unnamed roll needs. As a call, or if it could store
// the name too, it would slow every unnamed roll.
inline fn Bookkeeper.push(
  edit self,
  edit outcomes: List<Int>,
  record: Record,
  outcome: Int,
  name: read NamedOutcome?,
) {
  if @matched == outcomes.size and record.has_at(@matched, outcome, name) { @matched += 1 }
  outcomes.push(outcome)
}

fn Bookkeeper.push_named(
  edit self,
  edit outcomes: List<Int>,
  edit names: List<NamedOutcome?>,
  record: Record,
  outcome: Int,
  take name: NamedOutcome,
) {
  names.grow_to(outcomes.size, none)
  @push(edit outcomes, record, outcome, name)
  names.push(name)
}

fn Bookkeeper.pop(edit self, edit outcomes: List<Int>, edit names: List<NamedOutcome?>) {
  _ = outcomes.pop()
  names.truncate(outcomes.size)
  @matched = min(@matched, outcomes.size)
  @has_spare_room = true
}

// Returns the lists as a report keeps them. Freeing their spare room takes time, so that's skipped
// if they only ever grew.
fn Bookkeeper.finish(
  self,
  take outcomes: List<Int>,
  take names: List<NamedOutcome?>,
) -> (List<Int>, List<NamedOutcome?>) {
  names = trimmed(names)
  if @has_spare_room {
    outcomes.shrink_to_fit()
    names.shrink_to_fit()
  }

  (outcomes, names)
}

// Drops the nones that follow the last named roll.
internal fn trimmed(take names: List<NamedOutcome?>) -> List<NamedOutcome?> {
  claim result == (old names)[..named_size(old names)]
  claim every at: Int { name_at_spec(result, at) == name_at_spec(old names, at) }

  last_named = names.find_last_where(name => name is not none) else return []
  names.truncate(last_named + 1)
  names
}

// These three read a list of names, and give none for an unnamed roll or no roll at all.
fn name_at(names: [NamedOutcome?], at: Int) -> read NamedOutcome? { try names.get(at) }

fn event_at(names: [NamedOutcome?], at: Int) -> Str? { (try name_at(names, at)).event }

fn outcome_at(names: [NamedOutcome?], at: Int) -> Str? { (try name_at(names, at)).outcome }

// The twins of those three for claims (proof_limits.stet).
pub spec fn name_at_spec(names: [NamedOutcome?], at: Int) -> NamedOutcome? {
  if 0 <= at < names.size { names[at] } else { none }
}

pub spec fn event_at_spec(names: [NamedOutcome?], at: Int) -> Str? {
  if name_at_spec(names, at) is some(name) { name.event } else { none }
}

pub spec fn outcome_at_spec(names: [NamedOutcome?], at: Int) -> Str? {
  if name_at_spec(names, at) is some(name) { name.outcome } else { none }
}

// How many rolls there are as far as the last named one.
pub spec fn named_size(names: [NamedOutcome?]) -> Int {
  claim 0 <= result <= names.size
  claim result == 0 or names[result - 1] is not none
  claim every at in result..names.size { names[at] is none }

  last = names.last() else return 0
  if last is none { named_size(names[..names.size - 1]) } else { names.size }
}

// The event of each roll in a history.
pub spec fn roll_events(outcomes: [Int], names: [NamedOutcome?]) -> [Str?] {
  range_list(0, outcomes.size).map(at => event_at_spec(names, at))
}

proof fn one_more_roll(
  outcomes: [Int],
  names: [NamedOutcome?],
  next_outcomes: [Int],
  next_names: [NamedOutcome?],
) {
  require next_outcomes.size == outcomes.size + 1
  require every at in 0..outcomes.size { event_at_spec(next_names, at) == event_at_spec(names, at) }

  claim roll_events(next_outcomes, next_names)
    == roll_events(outcomes, names) + [event_at_spec(next_names, outcomes.size)]
}
