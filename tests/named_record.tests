import sameluck { Record, Refusal, Step }

// Says how a record fares that has this step after a valid one.
fn step_message(step: Step) -> Text {
  _ = Record([Step { odds: [1.0], outcome: 0 }, step]) catch e { return "{e}" }
  "accepted"
}

fn shot_message(options: [(Text, F64)], outcome: Str) -> Text {
  step_message(Step.named("shot", options, outcome))
}

test "a record keeps its names, beside steps that have none" {
  record = Record([
    Step.named("weather", [("sun", 0.6), ("rain", 0.4)], "rain"),
    Step { odds: [1.0, 1.0], outcome: 0 },
  ])

  expect record.steps[0].event() == "weather" and record.steps[0].outcome_name() == "rain"
  expect record.steps[1].event() is none and record.steps[1].outcome_name() is none
  expect record.outcomes() == [1, 0]
}

test "a named outcome that had zero probability is refused with its step and its names" {
  options: List<(Text, F64)> = [("miss", 1.0), ("hit", 0.0)]
  expect shot_message(options, "miss") == "accepted"
  expect shot_message(options, "hit")
    == `step 1: in "shot", outcome "hit" was observed, but had zero probability`
  expect Record([Step.named("shot", options, "hit")]) fails Refusal {
    step: 0,
    reason: :named("shot", :impossible_outcome("hit")),
  }
}

test "names are compared exactly" {
  outcome = each("Miss", "miss ", "mis")
  expect shot_message([("miss", 1.0), ("hit", 0.0)], outcome)
    == "step 1: in \"shot\", outcome \"{outcome}\" was observed, but isn't one of the options"
  expect shot_message([("miss", 1.0), (outcome, 1.0), (" ", 1.0)], outcome) == "accepted"
}

test "a named step with no options is refused" {
  expect shot_message([], "hit")
    == `step 1: in "shot", outcome "hit" was observed, but isn't one of the options`
}

test "an option that's listed twice is refused, whatever its weights" {
  expect shot_message([("miss", 1.0), ("miss", 2.0)], "miss")
    == `step 1: in "shot", option "miss" is listed twice`
  expect shot_message([("hit", 0.0), ("miss", 1.0), ("hit", each(0.0, -1.0))], "miss")
    == `step 1: in "shot", option "hit" is listed twice`
}

test "an empty name is refused" {
  expect step_message(Step.named("", [("miss", 1.0), ("hit", 0.0)], "miss"))
    == `step 1: in "", the event's name is empty`
  expect shot_message([("miss", 1.0), ("", 0.0)], "miss")
    == `step 1: in "shot", an option's name is empty`
  expect shot_message([("", 0.7), ("hit", 0.3)], "")
    == `step 1: in "shot", an option's name is empty`
}

test "a blank outcome is refused like any other that isn't one of the options" {
  expect shot_message([("miss", 0.7), ("hit", 0.3)], "")
    == `step 1: in "shot", outcome "" was observed, but isn't one of the options`
  expect shot_message([("miss", -1.0), ("hit", 0.3)], each("", "x"))
    == `step 1: in "shot", the weight of option "miss" is negative or isn't finite`
}

test "a bad weight is refused with its option's name" {
  expect shot_message([("miss", 1.0), ("hit", each(-1.0, F64.nan(), F64.infinity()))], "miss")
    == `step 1: in "shot", the weight of option "hit" is negative or isn't finite`
}

test "a named step is refused if it was edited to have an outcome or a weight with no name" {
  var step = Step.named("shot", [("miss", 1.0)], "miss")
  step.outcome = 1
  expect step_message(step) == "step 1: outcome 1 was observed, but isn't one of the options"
  step.odds.push(1.0)
  expect step_message(step) == `step 1: in "shot", there are more weights than options`
}

test "an empty name with no weight is still refused, unless it's just a blank outcome's" {
  var step = Step.named("shot", [("miss", 1.0)], "")
  step.outcome = 0
  expect step_message(step) == `step 1: in "shot", an option's name is empty`
}

test "a line ending in a name is printed as an escape, and the reason keeps the exact name" {
  options: List<(Text, F64)> = [("miss", 0.7), ("hit", 0.3)]
  expect shot_message(options, "hit\r")
    == `step 1: in "shot", outcome "hit\r" was observed, but isn't one of the options`
  expect Record([Step.named("shot", options, "hit\r")]) fails Refusal {
    step: 0,
    reason: :named("shot", :unknown_outcome("hit\r")),
  }

  expect step_message(Step.named("a\nb", [("hit", 0.7), ("hit", 0.3)], "hit"))
    == `step 1: in "a\nb", option "hit" is listed twice`
}
