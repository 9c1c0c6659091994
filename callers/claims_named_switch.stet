// Repeats the rule about switching for a named roll, as a user's own claim.

import sameluck { Record, Step }

fn first(record: Record, options: [(Text, F64)]) -> Text {
  claim if succeeds and sameluck.nth_step(record.steps, "a", 0) is some(step) {
    step.allows_by_name(result, sameluck.named_odds(options))
  }

  var replay = record.replay(0)
  replay.roll_named("a", options)
}

fn main() {
  record = Record([Step.named("a", [("miss", 0.7), ("hit", 0.3)], "miss")])
  Console.print(first(record, [("hit", 0.3), ("miss", 0.7)]))
}
