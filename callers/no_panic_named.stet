// Rules out panics and endless loops, and rests its own claims on those of named rolls and of
// taking back.

must not panic
must terminate

import sameluck { Record, Replay, Step }

const shot: List<(Text, F64)> = [("miss", 1.0), ("hit", 3.0)]

fn second_chance(record: Record, draw: Int) -> Text {
  claim if succeeds { result != "miss" }

  var replay = record.replay(draw)
  replay.roll_named("shot", [("miss", 0.0), ("hit", 1.0)])
}

fn times_met(record: Record) -> Int {
  claim if succeeds { result <= 100 }

  report = record.what_if("miss", (edit replay) => replay.roll_named("shot", shot), 100)
  counts = report.step_counts.first() else return 0
  counts.same + counts.different
}

// Tries for a hit, and goes back to the start after a miss.
fn hit_or_nothing(edit replay: Replay) -> Int {
  claim if succeeds and result == 0 { replay.outcomes.is_empty() }

  _ = replay.roll([1.0, 1.0])
  if replay.roll_named("shot", shot) == "hit" { return 1 }
  while replay.take_back() { decreases replay.outcomes.size }

  0
}

fn main() {
  record = Record([Step.named("shot", shot, "miss"), Step { odds: [1.0], outcome: 0 }])
  Console.print("{second_chance(record, 0)} {times_met(record)}")

  by_table = record.what_if_odds([[0.0, 1.0]], outcomes => outcomes.find(1), 1)
  for history in by_table.histories {
    Console.print("{history.event(0) else "none"} {history.outcome_name(0) else "none"}")
  }

  misspelled = record.what_if(0.0, (edit replay) => F64(replay.roll_named("Shot", shot).size))
  Console.print("{misspelled.unknown_events.join(" ")}")

  wary = record.what_if(0, (edit replay) => hit_or_nothing(edit replay), 100)
  Console.print("{wary.changed_count} {wary.step_counts.map(counts => counts.never_met)}")

  _ = Record([Step.named("shot", shot, "Miss")]) catch e {
    Console.print("{e}")
    return
  }
}
