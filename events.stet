// Finds the nth step of an event, and counts the rolls of each, without searching a record or a
// history. An event is a name, or none for all that are unnamed. Those are kept out of the maps, so
// that a program with no names does no hashing.

// How many of the events before this position are the same as the one that's there.
pub spec fn rank(events: [Str?], at: Int) -> Int {
  if 0 <= at < events.size { events[..at].count_of(events[at]) } else { -1 }
}

// The position at which an event comes for the nth time, counting from 0.
pub spec fn find_nth(events: [Str?], event: Str?, nth: Int) -> Int? {
  claim (result is not none) == (0 <= nth < events.count_of(event))
  claim if result is some(at) {
    0 <= at < events.size and events[at] == event and rank(events, at) == nth
  }

  last = events.size - 1
  if last < 0 { return none }
  if events[last] == event and rank(events, last) == nth { return last }
  find_nth(events[..last], event, nth)
}

// No two positions have the same event and rank.
pub proof fn rank_is_found(events: [Str?], at: Int) {
  require 0 <= at < events.size

  claim find_nth(events, events[at], rank(events, at)) == at

  if at < events.size - 1 { rank_is_found(events[..events.size - 1], at) }
}

// Where each event comes in a record.
pub type Index { unnamed: List<Int>, named: Map<Text, List<Int>> }

Index is Equal

pub fn Index.new(events: [Str?]) -> Index {
  claim result.is_of(events)

  var index = Index { unnamed: [], named: Map() }
  for at, event in events {
    invariant index.is_of(events[..at])
    invariant every other: Str? { index.count(other) == events[..at].count_of(other) }

    if event is some(name) {
      index.named.get_or_insert(name, []).push(at)
    } else {
      index.unnamed.push(at)
    }
  }

  index
}

// The position of an event's nth step, counting from 0, or none if it hasn't that many.
pub fn Index.find(self, event: Str?, nth: Int) -> Int? {
  name = event else return @unnamed.get(nth)
  (try @named.get(name)).get(nth)
}

pub spec fn Index.is_of(self, events: [Str?]) -> Bool {
  every event: Str? {
    every nth: Int { @find(event, nth) == find_nth(events, event, nth) }
  }
}

spec fn Index.count(self, event: Str?) -> Int {
  name = event else return @unnamed.size
  positions = @named.get(name) else return 0
  positions.size
}

// How often each event has been rolled.
pub type Counts { unnamed: Int, named: Map<Text, Int> }

pub spec fn Counts.of(self, event: Str?) -> Int {
  name = event else return @unnamed
  @named.get(name) else 0
}

pub fn Counts.new() -> Counts {
  claim every event: Str? { result.of(event) == 0 }

  Counts { unnamed: 0, named: Map() }
}

// Counts one more roll of an event, and returns how many came before it.
pub fn Counts.next(edit self, event: Str?) -> Int {
  proved require @of(event) < Int.max_value()

  claim result == (old self).of(event)
  claim every other: Str? { @of(other) == (old self).of(other) + Int(other == event) }

  edit count = if event is some(name) { @named.get_or_insert(name, 0) } else { @unnamed }
  count += 1
  count - 1
}

// Counts one roll fewer of an event, and returns how many are left.
pub fn Counts.take_back(edit self, event: Str?) -> Int {
  proved require @of(event) > 0

  claim result == @of(event)
  claim every other: Str? { @of(other) == (old self).of(other) - Int(other == event) }

  edit count = if event is some(name) { @named.get(name) else never } else { @unnamed }
  count -= 1
  count
}
