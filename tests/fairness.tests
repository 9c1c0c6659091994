// Fair luck over long records, many draws and all of a seed's bits. These tests only use what's
// true of any fair luck, so they needn't change if it's drawn differently.
import sameluck { Record, Step }

// Every step came up 0 at even odds.
fn zeros(count: Size) -> Record {
  Record(List.filled(count, Step { odds: [1.0, 1.0], outcome: 0 }))
}

// Odds that make each step a fair toss, in a record of zeros and past its end.
fn fair_odds(record: Record, count: Size) -> List<List<F64>> {
  List.filled_by(count, at => [1.0, if at < record.steps.size { 3.0 } else { 1.0 }])
}

fn tosses(record: Record, count: Size, draw: Int, seed: Int) -> List<Int> {
  var replay = record.replay(draw, seed)
  fair_odds(record, count).map(odds => replay.roll(odds))
}

fn histories(record: Record, count: Size, draws: Int, seed: Int) -> List<List<Int>> {
  report = record.what_if_odds(fair_odds(record, count), _ => 0, draws, seed)
  report.histories.map(history => history.outcomes)
}

// Allows five standard errors, since a test here may make thousands of these comparisons.
fn is_about_half(count: Int, tries: Int) -> Bool { (2 * count - tries).pow(2) <= 25 * tries }

// Whether some run of 64 tosses comes twice. By chance, that takes billions of tosses.
fn has_repeat(outcomes: [Int]) -> Bool {
  var seen = Set<u64>(), run: u64 = 0
  for at, outcome in outcomes {
    run = (run <<% 1) | u64(outcome)
    if at < 63 { continue }
    if seen.has(run) { return true }
    seen.add(run)
  }

  false
}

test "each step is fair, and independent of every other" {
  (steps, draws) = (100, 1000)
  drawn = histories(zeros(steps / 2), steps, draws, 0)
  for at in 0..steps {
    expect is_about_half(drawn.sum(outcomes => outcomes[at]), draws)
    for earlier in 0..at {
      expect is_about_half(drawn.count(outcomes => outcomes[at] == outcomes[earlier]), draws)
    }
  }
}

test "luck stays fair through a long history, and repeats neither in it nor in another draw" {
  steps = 70_000
  outcomes = histories(zeros(each(0, steps)), steps, 2, 0).flat_map(history => history)
  expect outcomes.chunks(1000).all(chunk => is_about_half(chunk.sum(), 1000))
  expect not has_repeat(outcomes)
}

test "luck stays fair through many draws, and doesn't repeat" {
  outcomes = histories(zeros(each(0, 1)), 1, 140_000, 0).map(history => history[0])
  expect outcomes.chunks(1000).all(chunk => is_about_half(chunk.sum(), 1000))
  expect not has_repeat(outcomes)
}

// The number, and each that differs from it in one of its lowest `bits`.
fn neighbors(number: Int, bits: Int) -> List<Int> {
  [number] + List.filled_by(bits, bit => number ^ (1 <<% bit))
}

test "every bit of the seed counts" (seed: Int) {
  record = zeros(32)
  seeds = neighbors(seed, 64)
  expect not has_repeat(seeds.flat_map(other => tosses(record, 64, 0, other)))
  expect not has_repeat(seeds.flat_map(other => histories(record, 64, 1, other)[0]))
}

test "a seed's negative is another seed" {
  expect tosses(zeros(32), 64, 0, 7) != tosses(zeros(32), 64, 0, -7)
}

test "seeds that are made by multiplying by the golden ratio don't share histories" {
  golden = Int.wrap(u64(0x9e37_79b9_7f4a_7c15))
  first = Set.of(histories(zeros(32), 64, 100, 0))
  expect histories(zeros(32), 64, 100, 4 *% golden).count(history => first.has(history)) == 0
}

// What programs count in, and the multipliers and increments of well-known generators and hashes.
const strides: [u64; 10] = [
  1,
  1 << 32,
  1 << 58,
  0x9e37_79b9,
  0x9e37_79b9_7f4a_7c15,
  0xbf58_476d_1ce4_e5b9,
  0x94d0_49bb_1331_11eb,
  0x5851_f42d_4c95_7f2d,
  0x1405_7b7e_f767_814f,
  0x100_0000_01b3,
]

test "evenly spaced seeds share no luck, at the same draw or at any other" (start: Int) {
  record = zeros(32)
  stride = Int.wrap(each(strides))
  seeds = List.filled_by(12, n => start +% n *% stride)
  drawn = seeds.flat_map(seed => histories(record, 64, 12, seed))
  expect Set.of(drawn).size == drawn.size
}

// A seed has 2^62 draws, as NOTES.md says.
test "every bit of the draw counts" (draw: Int, seed: Int) {
  record = zeros(32)
  expect not has_repeat(neighbors(draw, 62).flat_map(other => tosses(record, 64, other, seed)))
}

// Four standard errors of a rare count are four of its square roots.
fn is_rare_count_near(count: Int, mean: F64) -> Bool {
  (F64(count) - mean).abs() <= 4.0 * mean.sqrt()
}

test "an outcome with a chance of one in 5,000 comes up that often" {
  (recorded, new_odds, rare) = each<(List<F64>, List<F64>, Int)>(
    ([], [4999.0, 1.0], 1),                   // Nothing was observed.
    ([1.0], [4999.0, 1.0], 1),                // It's a new option.
    ([5000.0, 5000.0], [4999.0, 5001.0], 1),  // Its odds are a little better.
    ([1.0, 1.0], [1.0, 9999.0], 0),           // It was observed, and its odds are far worse.
  )

  record = if recorded.is_empty() {
    Record([])
  } else {
    Record([Step { odds: recorded, outcome: 0 }])
  }

  report = record.what_if(false, (edit replay) => replay.roll(new_odds) == rare, 400_000)
  expect is_rare_count_near(report.changed_count, 80.0)
}

// The weight at which option 1 starts to beat a weight of 1, to about 12 digits. It shows how fine
// a step's luck is, without the trillions of draws that it would take to count outcomes so rare.
fn turning_point(record: Record, draw: Int) -> F64 {
  var low = 1e-20, high = 1e20
  for _ in 0..46 {
    middle = (low * high).sqrt()
    var replay = record.replay(draw)
    if replay.roll([1.0, middle]) == 1 { high = middle } else { low = middle }
  }

  high
}

test "no two draws turn at the same odds" {
  record = zeros(each(0, 1))
  points = List.filled_by(5000, draw => turning_point(record, draw).bits())
  expect Set.of(points).size == points.size
}

// Events that nearly share a name, and one that shares its options' names.
const mixed_events: [Str?; 8] = [none, "a", "A", "a1", "1a", "a ", "0", "1"]

// Every step came up "0" or 0 at even odds.
fn mixed_zeros(rounds: Size) -> Record {
  Record(List.filled_by(rounds * mixed_events.size, at => {
    event = mixed_events[at % mixed_events.size] else return Step { odds: [1.0, 1.0], outcome: 0 }
    Step.named(event, [("0", 1.0), ("1", 1.0)], "0")
  }))
}

// Rolls each of the events in turn, at odds that make every roll a fair toss.
fn mixed_tosses(record: Record, rounds: Size, draw: Int, seed: Int) -> List<Int> {
  var replay = record.replay(draw, seed)
  for at, odds in fair_odds(record, rounds * mixed_events.size) {
    if mixed_events[at % mixed_events.size] is some(event) {
      _ = replay.roll_named(event, [("0", odds[0]), ("1", odds[1])])
    } else {
      _ = replay.roll(odds)
    }
  }

  replay.outcomes
}

test "each roll of each event is fair, and independent of every other" {
  (rounds, draws) = (8, 2000)
  record = mixed_zeros(each(0, rounds / 2))
  drawn = List.filled_by(draws, draw => mixed_tosses(record, rounds, draw, 0))
  for at in 0..rounds * mixed_events.size {
    expect is_about_half(drawn.sum(outcomes => outcomes[at]), draws)
    for earlier in 0..at {
      expect is_about_half(drawn.count(outcomes => outcomes[at] == outcomes[earlier]), draws)
    }
  }
}

test "an event's luck stays fair through many rolls, and repeats in no other event or draw" {
  rounds = 5000
  record = mixed_zeros(each(0, rounds))
  var outcomes = List<Int>()
  for draw in 0..2 {
    drawn = mixed_tosses(record, rounds, draw, 0)
    for event in 0..mixed_events.size {
      outcomes.append(drawn.chunks(mixed_events.size).map(round => round[event]))
    }
  }

  expect outcomes.chunks(1000).all(chunk => is_about_half(chunk.sum(), 1000))
  expect not has_repeat(outcomes)
}

fn named_tosses(draw: Int, seed: Int) -> List<Int> {
  record = Record([])
  var replay = record.replay(draw, seed)
  for _ in 0..64 { _ = replay.roll_named("toss", [("0", 1.0), ("1", 1.0)]) }
  replay.outcomes
}

test "every bit of the seed and of the draw counts for named rolls too" (draw: Int, seed: Int) {
  expect not has_repeat(neighbors(seed, 64).flat_map(other => named_tosses(draw, other)))
  expect not has_repeat(neighbors(draw, 62).flat_map(other => named_tosses(other, seed)))
}
