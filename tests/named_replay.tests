import sameluck { Record, Step }

import ./helpers {
  always_same, bad_morning, coin, hits_in_ten, is_near, shot, ten_shots, traffic, weather,
}

test "a toss at the start of a lost game wins none of its replays" {
  report = ten_shots().what_if(false, (edit replay) => {
    _ = replay.roll_named("toss", coin)
    hits_in_ten(edit replay) >= 3
  })

  expect report.changed_count == 0 and report.departure_counts[0] == 10_000
  expect report.step_counts == List.filled(10, always_same) and report.unknown_events == ["toss"]
}

test "nor does it if the shots are unnamed" {
  record = Record(ten_shots().outcomes().map(outcome => Step { odds: [0.7, 0.3], outcome }))
  report = record.what_if(false, (edit replay) => {
    _ = replay.roll_named("toss", coin)
    List.filled_by(10, _ => replay.roll([0.7, 0.3])).sum() >= 3
  })

  expect report.changed_count == 0 and report.departure_counts[0] == 10_000
  expect report.step_counts == List.filled(10, always_same) and report.unknown_events == ["toss"]
}

test "options may be listed in any order" {
  report = bad_morning().what_if("rain jam", (edit replay) => {
    sky = replay.roll_named("weather", weather.reversed())
    road = replay.roll_named("traffic", traffic.reversed())
    expect replay.departure() is none
    "{sky} {road}"
  })

  expect report.changed_count == 0 and report.departure_counts == [0, 0, 0]
}

test "events may be rolled in any order, which is a departure" {
  report = bad_morning().what_if("jam rain", (edit replay) => {
    "{replay.roll_named("traffic", traffic)} {replay.roll_named("weather", weather)}"
  })

  expect report.changed_count == 0 and report.departure_counts == [10_000, 0, 0]
}

fn routes(options: [(Text, F64)]) -> List<Text> {
  record = Record([Step.named("route", [("a", 0.5), ("b", 0.3), ("c", 0.2)], "a")])
  report = record.what_if("a", (edit replay) => replay.roll_named("route", options))
  report.histories.map(history => history.ending)
}

test "an option that a roll leaves off has a weight of zero" {
  drawn = routes([("c", 0.2), ("b", 0.3)])
  expect is_near(drawn.count(route => route == "b"), 0.6) and not drawn.has("a")
}

test "options that the step didn't list have fresh luck, which is fixed too" {
  drawn = routes([("a", 0.5), ("b", 0.3), ("c", 0.2), ("d", 0.5), ("e", 0.5)])
  for (name, chance) in [("a", 0.5), ("d", 0.25), ("e", 0.25)] {
    expect is_near(drawn.count(route => route == name), chance)
  }

  expect not drawn.has("b") and not drawn.has("c")
  expect routes([("e", 0.5), ("c", 0.2), ("d", 0.5), ("a", 0.5), ("b", 0.3)]) == drawn
}

test "with no step to meet, each roll of each event has its own luck, and every policy meets it" {
  record = Record([])
  one = record.what_if([], (edit replay) => ["x", "y", "x"].map(it => replay.roll_named(it, coin)))
  other = record.what_if([], (edit replay) => {
    y = replay.roll_named("y", coin.reversed())
    _ = replay.roll_named("z", coin.reversed())
    _ = replay.roll([1.0, 1.0])
    x = replay.roll_named("x", coin.reversed())
    [x, y, replay.roll_named("x", coin.reversed())].list()
  })

  drawn = one.histories.map(history => history.ending)
  expect other.histories.map(history => history.ending) == drawn
  for (a, b) in [(0, 1), (0, 2), (1, 2)] {
    expect is_near(drawn.count(outcomes => outcomes[a] == outcomes[b]), 0.5)
  }

  expect one.unknown_events == ["x", "y"] and other.unknown_events == ["y", "z", "x"]
}

test "each roll's event and outcome can be read by name, in a replay and in a report" {
  events: List<Str?> = [none, "traffic", none, "weather", none, none]
  outcomes: List<Str?> = [none, "jam", none, "rain", none, none]
  report = bad_morning().what_if(0, (edit replay) => {
    _ = replay.roll([0.0, 1.0])
    _ = replay.roll_named("traffic", traffic)
    _ = replay.roll([1.0])
    _ = replay.roll_named("weather", weather.reversed())
    _ = replay.roll([1.0])
    expect List.filled_by(6, at => replay.event(at)) == events and replay.event(-1) is none
    expect List.filled_by(6, at => replay.outcome_name(at)) == outcomes
    0
  }, draws: 1)

  history = report.histories[0]
  expect List.filled_by(6, at => history.event(at)) == events
  expect List.filled_by(6, at => history.outcome_name(at)) == outcomes
  expect history.outcomes == [1, 2, 0, 0, 0]
}
