import sameluck { Reason, Record, Refusal, Step }

fn fair_toss() -> Step { Step { odds: [0.5, 0.5], outcome: 1 } }

test "a record keeps what was observed" {
  record = Record([fair_toss(), Step { odds: [3.0, 0.0, -0.0, 1e-320], outcome: 3 }, fair_toss()])
  expect record.outcomes() == [1, 3, 1]
  expect Record([]).outcomes().is_empty()
}

test "an outcome that had zero probability is refused with its step" {
  at = each(0..3)
  var steps = List.filled(3, fair_toss())
  steps[at].odds = [each(1.0, 0.0), each(0.0, -0.0)]
  expect Record(steps) fails Refusal { step: at, reason: :impossible_outcome(1) }
}

test "an outcome that wasn't an option is refused with its step" {
  outcome = each(-1, 2, Int.min_value(), Int.max_value())
  expect Record([fair_toss(), Step { odds: [0.5, 0.5], outcome }]) fails Refusal {
    step: 1,
    reason: :unknown_outcome(outcome),
  }

  expect Record([Step { odds: [], outcome: 0 }]) fails Refusal {
    step: 0,
    reason: :unknown_outcome(0),
  }
}

test "a weight that's negative or isn't finite is refused with its step" {
  weight = each(-1e-300, F64.nan(), F64.infinity(), -F64.infinity())
  expect Record([fair_toss(), Step { odds: [1.0, 1.0, weight], outcome: 0 }]) fails Refusal {
    step: 1,
    reason: :bad_weight(2),
  }
}

test "the first of two bad steps is the one that's named" {
  impossible = Step { odds: [1.0, 0.0], outcome: 1 }
  message = {
    _ = Record([fair_toss(), impossible, impossible])
    "accepted"
  } catch e {
    "{e}"
  }

  expect message == "step 1: outcome 1 was observed, but had zero probability"
}

fn message_for(reason: Reason) -> Text { "{Refusal { step: 4, reason }}" }

test message_for {
  :bad_weight(2)      => "step 4: the weight of option 2 is negative or isn't finite"
  :nothing_possible   => "step 4: no option has a weight above zero"
  :unknown_outcome(7) => "step 4: outcome 7 was observed, but isn't one of the options"
}
