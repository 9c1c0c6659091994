import sameluck { Record, Step }

import ./helpers { even_record }

test "the departure is the first step that differs, or where one history stops" {
  (forced, departure) = each<(List<Int>, Int?)>(
    ([0, 1, 0], none),
    ([1, 1, 0], 0),
    ([0, 0, 1], 1),
    ([0, 1], 2),
    ([0, 1, 0, 0], 3),
    ([], 0),
  )

  record = even_record([0, 1, 0])
  var replay = record.replay(0)
  for outcome in forced {
    _ = replay.roll(if outcome == 0 { [1.0, 0.0] } else { [0.0, 1.0] })
  }

  expect replay.outcomes == forced and replay.departure() == departure
}

test "the same outcome of another event is a departure, and so is a named roll for an unnamed step" {
  record = Record([Step.named("a", [("x", 1.0)], "x"), Step { odds: [1.0], outcome: 0 }])
  (events, departure) = each<(List<Str?>, Int?)>(
    (["a", none], none),
    (["b", none], 0),
    ([none, none], 0),
    (["a", "a"], 1),
    (["a"], 1),
    (["a", none, "a"], 2),
  )

  report = record.what_if(departure, (edit replay) => {
    for event in events {
      if event is some(name) {
        _ = replay.roll_named(name, [("x", 1.0)])
      } else {
        _ = replay.roll([1.0])
      }
    }

    replay.departure()
  }, draws: 1)

  expect report.changed_count == 0 and report.histories[0].departure == departure
}

// This runs out of time if each `departure` reads the history from its start.
test "a policy can ask at every step of a long history whether it has departed yet" {
  count = 500_000
  record = even_record(List.filled(count, 0))
  var replay = record.replay(0)
  for at in 1..=count {
    _ = replay.roll([1.0, 1.0])
    expect replay.departure() == if at < count { at } else { none }
  }
}
