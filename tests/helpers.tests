// Odds, records and helpers that several files of tests share.
import sameluck { Record, Step }

pub const shot: List<(Text, F64)> = [("miss", 0.7), ("hit", 0.3)]
pub const coin: List<(Text, F64)> = [("heads", 1.0), ("tails", 1.0)]
pub const weather: List<(Text, F64)> = [("sun", 0.6), ("rain", 0.4)]
pub const traffic: List<(Text, F64)> = [("clear", 0.5), ("slow", 0.3), ("jam", 0.2)]

// A game that was lost by one hit.
pub fn ten_shots() -> Record {
  Record(
    List.filled_by(10, at => Step.named("shot", shot, if at is 2 | 6 { "hit" } else { "miss" }))
  )
}

pub fn bad_morning() -> Record {
  Record([Step.named("weather", weather, "rain"), Step.named("traffic", traffic, "jam")])
}

// Four standard errors of a share of 10,000 draws are at most 0.02.
pub fn is_near(count: Int, chance: F64) -> Bool { (F64(count) / 10_000.0 - chance).abs() <= 0.02 }

// Any finite float that isn't negative, spread evenly over the exponents.
pub fn float_from(bits: u64) -> F64 { F64.from_bits(bits % F64.infinity().bits()) }
