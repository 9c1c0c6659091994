// Rules out panics and endless loops, and rests its own claims on those of the calls without names.

must not panic
must terminate

import sameluck { Record, Step }

const names: [Str; 2] = ["miss", "hit"]

fn second_chance(record: Record, draw: Int) -> Str {
  claim succeeds

  var replay = record.replay(draw)
  outcome = replay.roll([1.0, 3.0])
  if replay.departure() is none { "the same" } else { names[outcome] }
}

fn changed_by_policy(record: Record) -> Int {
  claim if succeeds { result <= 100 }

  record.what_if("miss", (edit replay) => "{names[replay.roll([1.0, 3.0])]}", 100).changed_count
}

fn changed_by_table(record: Record) -> Int {
  proved require every step in record.steps { step.names is none }

  claim succeeds and result <= 100

  record.what_if_odds([[1.0, 3.0]], outcomes => outcomes.find(1), 100).changed_count
}

fn main() {
  record = Record([Step { odds: [1.0, 1.0], outcome: 0 }])
  Console.print("{record.outcomes()} {second_chance(record, 0)}")
  Console.print("{changed_by_policy(record) == changed_by_table(record)}")
}
