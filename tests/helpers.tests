// Odds, records and helpers that several files of tests share.
import sameluck { Record, Replay, Step, StepCounts }

// The positions of an unnamed shot's options.
pub const miss = 0
pub const hit = 1

pub const shot: List<(Text, F64)> = [("miss", 0.7), ("hit", 0.3)]
pub const coin: List<(Text, F64)> = [("heads", 1.0), ("tails", 1.0)]
pub const weather: List<(Text, F64)> = [("sun", 0.6), ("rain", 0.4)]
pub const traffic: List<(Text, F64)> = [("clear", 0.5), ("slow", 0.3), ("jam", 0.2)]

pub const always_same = StepCounts { same: 10_000, different: 0, never_met: 0 }

pub fn fair_toss() -> Step { Step { odds: [0.5, 0.5], outcome: 1 } }

// Each step had two options at even odds.
pub fn even_record(outcomes: [Int]) -> Record {
  Record(outcomes.map(outcome => Step { odds: [1.0, 1.0], outcome }))
}

pub fn three_misses() -> Record {
  Record(List.filled(3, Step { odds: [0.7, 0.3], outcome: miss }))
}

pub fn three_named_misses() -> Record { Record(List.filled(3, Step.named("shot", shot, "miss"))) }

// A game that was lost by one hit.
pub fn ten_shots() -> Record {
  Record(
    List.filled_by(10, at => Step.named("shot", shot, if at is 2 | 6 { "hit" } else { "miss" }))
  )
}

pub fn bad_morning() -> Record {
  Record([Step.named("weather", weather, "rain"), Step.named("traffic", traffic, "jam")])
}

pub fn hit_count(outcomes: [Int]) -> Int { outcomes.count(outcome => outcome == hit) }

pub fn hits_in_ten(edit replay: Replay) -> Int {
  List.filled_by(10, _ => replay.roll_named("shot", shot)).count(outcome => outcome == "hit")
}

// Four standard errors of a share of 10,000 draws are at most 0.02.
pub fn is_near(count: Int, chance: F64) -> Bool { (F64(count) / 10_000.0 - chance).abs() <= 0.02 }

// Any finite float that isn't negative, spread evenly over the exponents.
pub fn float_from(bits: u64) -> F64 { F64.from_bits(bits % F64.infinity().bits()) }
