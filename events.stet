// Finds the nth step of an event, and counts the rolls of each, without searching a record or a
// history. An event is a name, or none for all that are unnamed. Those are kept out of the maps, so
// that a program with no names does no hashing.

// Where each event comes in a record.
pub type Index { unnamed: List<Int>, named: Map<Text, List<Int>> }

Index is Equal

pub fn Index.new(events: [Str?]) -> Index {
  var index = Index { unnamed: [], named: Map() }
  for at, event in events {
    if event is some(name) {
      index.named.get_or_insert(name, []).push(at)
    } else {
      index.unnamed.push(at)
    }
  }

  index
}

// The position of an event's nth step, counting from 0, or none if it hasn't that many.
pub fn Index.find(self, event: Str?, nth: Int) -> Int? {
  name = event else return @unnamed.get(nth)
  (try @named.get(name)).get(nth)
}

// How often each event has been rolled.
pub type Counts { unnamed: Int, named: Map<Text, Int> }

pub fn Counts.new() -> Counts { Counts { unnamed: 0, named: Map() } }

// Counts one more roll of an event, and returns how many came before it.
pub fn Counts.next(edit self, event: Str?) -> Int {
  edit count = if event is some(name) { @named.get_or_insert(name, 0) } else { @unnamed }
  count += 1
  count - 1
}
