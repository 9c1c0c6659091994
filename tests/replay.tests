import sameluck { Record, Step }

import ./helpers { coin, even_record, float_from }

fn rolled(record: Record, new_odds: [List<F64>], draw: Int, seed: Int = 0) -> List<Int> {
  var replay = record.replay(draw, seed)
  new_odds.map(odds => replay.roll(odds))
}

// A step whose outcome is possible, with weights from all over a float's range.
data WildStep { before: List<u64>, observed: u64, after: List<u64> }

fn WildStep.step(self) -> Step {
  observed = max(float_from(@observed), F64.from_bits(1))
  odds = @before.map(float_from) + [observed] + @after.map(float_from)
  Step { odds, outcome: @before.size }
}

test "unchanged odds reproduce the record" (steps: List<WildStep>, draw: Int, seed: Int) {
  record = Record(steps.map(wild => wild.step()))
  var replay = record.replay(draw, seed)
  for step in record.steps { expect replay.roll(step.odds) == step.outcome }
  expect replay.outcomes == record.outcomes() and replay.departure() is none
}

test "an outcome only switches to one whose odds improved relative to its own" (
  before: [u8; 4],
  after: [u8; 4],
  pick: u8,
  seed: Int,
) {
  observed = Int(pick % 4)
  var recorded = before.map(n => Int(n % 5)), changed = after.map(n => Int(n % 5))
  recorded[observed] += 1
  changed[Int(pick / 64)] += 1

  record = Record([Step { odds: recorded.map(n => F64(n)), outcome: observed }])
  for draw in 0..20 {
    outcome = rolled(record, [changed.map(n => F64(n))], draw, seed)[0]
    expect changed[outcome] > 0
    expect outcome == observed
      or changed[outcome] * recorded[observed] > recorded[outcome] * changed[observed]
  }
}

test "a step's luck doesn't depend on what was rolled before it, in the record or past its end" {
  record = even_record([0, 0, 0])
  later: List<List<F64>> = List.filled(5, [1.0, 3.0])
  for draw in 0..100 {
    expect rolled(record, [[1.0]] + later, draw)[1..]
      == rolled(record, [List.filled(9, 1.0)] + later, draw)[1..]
  }
}

test "two policies meet the same luck, so a hit at worse odds is a hit at better ones" {
  record = even_record([0, 0, 0])
  for draw in 0..100 {
    worse = rolled(record, List.filled(6, [1.0, 2.0]), draw)
    better = rolled(record, List.filled(6, [1.0, 3.0]), draw)
    for at in 0..6 { expect worse[at] <= better[at] }
  }
}

test "listing one more option leaves the others' luck alone" {
  record = even_record([0])
  for draw in 0..100 {
    two = rolled(record, List.filled(2, [1.0, 3.0]), draw)
    three = rolled(record, List.filled(2, [1.0, 3.0, 1.0]), draw)
    for at in 0..2 { expect three[at] == two[at] or three[at] == 2 }
  }
}

test "steps, draws and seeds each have their own luck" {
  record = even_record([0, 0])

  // These odds turn half of the 0s, so all 16 patterns of four independent rolls are equally
  // likely.
  turning: List<List<F64>> = List.filled(2, [1.0, 3.0])
  var counts = Map<List<Int>, Int>()
  for n in 0..1600 {
    other_draw = rolled(record, turning, 2 * n + 1)[0]
    other_seed = rolled(record, turning, 2 * n, seed: 1)[0]
    counts.increment(rolled(record, turning, 2 * n) + [other_draw, other_seed])
  }

  expect counts.size == 16 and counts.all((_, count) => 60 <= count <= 140)
}

fn fresh_outcomes(draw: Int) -> List<Int> {
  record = Record([])
  var replay = record.replay(draw)
  for _ in 0..32 {
    _ = replay.roll([1.0, 1.0])
    _ = replay.roll_named("toss", coin)
  }

  replay.outcomes
}

test "draws that differ by 2^62 share their luck, in named rolls and unnamed ones" {
  outcomes = fresh_outcomes(5)
  expect outcomes.size == 64 and fresh_outcomes(6) != outcomes
  expect fresh_outcomes(5 + (1 << 62)) == outcomes and fresh_outcomes(5 - (1 << 62)) == outcomes
}
