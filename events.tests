const some_events: [Str?; 4] = [none, "a", "A", "b"]

fn events_from(picks: [u8]) -> List<Str?> { picks.map(pick => some_events[pick % 4]) }

test "an index finds each event's steps in order, and no others" (picks: List<u8>) {
  events = events_from(picks)
  index = Index(events)
  for event in some_events {
    var nth = 0
    for at, other in events {
      if other != event { continue }
      expect index.find(event, nth) == at
      nth += 1
    }

    expect index.find(event, nth) is none
  }
}

test "each event's rolls are counted apart" (picks: List<u8>) {
  events = events_from(picks)
  var counts = Counts()
  for at, event in events {
    expect counts.next(event) == events[..at].count(other => other == event)
  }
}

test "taking back a roll lowers only its own event's count" (picks: List<u8>) {
  events = events_from(picks)
  var counts = Counts()
  for event in events { _ = counts.next(event) }
  for at, event in reverse events {
    expect counts.take_back(event) == events[..at].count(other => other == event)
  }

  for event in some_events { expect counts.next(event) == 0 }
}
