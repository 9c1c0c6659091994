const draws = 4000

// How often each option comes up, over many seeds.
fn shares(recorded: [F64], observed: Int, new_odds: [F64]) -> List<F64> {
  var counts = List.filled(max(recorded.size, new_odds.size), 0)
  for seed in 0..draws {
    counts[replay_step(recorded, observed, new_odds, u64(seed))] += 1
  }

  counts.map(count => F64(count) / F64(draws))
}

// Allows four standard errors, and so nothing at all for a chance of 0 or 1.
fn is_share_near(share: F64, chance: F64) -> Bool {
  (share - chance).abs() <= 4.0 * (chance * (1.0 - chance) / F64(draws)).sqrt()
}

test "a miss at 30% would have been a hit at 65% half of the time" {
  expect is_share_near(shares([0.7, 0.3], 0, [0.35, 0.65])[1], 0.5)
}

test "a hit stays a hit when hitting gets easier" {
  expect shares([0.7, 0.3], 1, [0.35, 0.65])[1] == 1.0
}

test "an option whose odds rose never comes up if the observed one's rose by more" {
  expect shares([0.1, 0.3, 0.6], 0, [0.3, 0.6, 0.1])[0] == 1.0
}

test "an outcome that's ruled out gives way to the others" {
  found = shares([1.0, 1.0, 1.0], 2, each([1.0, 1.0, 0.0].list(), [1.0, 1.0].list()))
  expect found[2] == 0.0 and is_share_near(found[0], 0.5)
}

test "an option that was impossible, or wasn't listed, takes its full share" {
  recorded = each([1.0, 3.0, 0.0].list(), [1.0, 3.0].list())
  found = shares(recorded, 0, [1.0, 3.0, 1.0])
  expect found[1] == 0.0 and is_share_near(found[2], 0.2)
}

test "the scale of the weights makes no difference, at either end of a float's range" {
  before = each(F64.from_bits(1), 1.0, 1.0.ldexp(1022))
  after = each(F64.from_bits(1), 1.0.ldexp(1022))
  for seed in 0..u64(200) {
    expect replay_step([3.0 * before, before, 2.0 * before], 0, [after, 3.0 * after, after], seed)
      == replay_step([3.0, 1.0, 2.0], 0, [1.0, 3.0, 1.0], seed)
  }
}

test "a freak outcome stays if its odds do, and goes half of the time if they halve" {
  expect shares([1e300, 1e-300], 1, [1e300, 1e-300])[1] == 1.0
  expect is_share_near(shares([1e300, 1e-300], 1, [1e300, 0.5e-300])[1], 0.5)
}

// The method as it's usually told: draw Gumbel scores until they agree with what was observed.
fn plain_replay(recorded: [F64], observed: Int, new_odds: [F64], edit rng: random.Rng) -> Int {
  loop {
    scores = List.filled_by(max(recorded.size, new_odds.size), _ => -(-rng.float().ln()).ln())
    if highest(scores, recorded) == observed { return highest(scores, new_odds) }
  }
}

fn highest(scores: [F64], odds: [F64]) -> Int {
  var best = 0
  for option in 1..odds.size {
    if scores[option] + odds[option].ln() > scores[best] + odds[best].ln() { best = option }
  }

  best
}

fn expect_plain_shares(recorded: [F64], observed: Int, new_odds: [F64]) {
  var rng = random.new(-1), counts = List.filled(max(recorded.size, new_odds.size), 0)
  for _ in 0..draws {
    counts[plain_replay(recorded, observed, new_odds, edit rng)] += 1
  }

  for option, share in shares(recorded, observed, new_odds) {
    // Both shares are samples, so their difference has twice the variance of either.
    plain_share = F64(counts[option]) / F64(draws)
    mean = (share + plain_share) / 2.0
    expect (share - plain_share).abs() <= 4.0 * (2.0 * mean * (1.0 - mean) / F64(draws)).sqrt()
  }
}

test "outcomes come up as often as among Gumbel scores that agree with the record" {
  recorded = each([0.1, 0.2, 0.3, 0.4], [5.0, 1.0, 0.0, 2.0])
  new_odds = each([0.4, 0.3, 0.2, 0.1], [0.0, 1.0, 6.0, 2.0], [1.0, 1.0, 1.0, 1.0])
  expect_plain_shares(recorded, each(0, 1, 3), new_odds)
}

test "they do with a dozen options too, and if the new odds list fewer or more" {
  recorded = [3.0, 1.0, 0.0, 2.0, 1.0, 4.0, 1.0, 0.5, 2.0, 6.0, 0.0, 5.0]
  new_odds = List.filled_by(each(7, 12, 16), option => F64(1 + option * 5 % 7))
  expect_plain_shares(recorded, each(0, 5, 11), new_odds)
}

test "a new option that weighs as much as all of the old ones wins half of the time" {
  count = each(5, 9, 70, 300)

  // One option has half of the old weight, so a total that left it out would show.
  var recorded = List.filled(count, 1.0)
  recorded[each(0, count / 2, count - 1)] = F64(count - 1)
  expect is_share_near(shares(recorded, 1, recorded + [recorded.sum()])[count], 0.5)
}

test "each of many options has luck of its own" {
  count = 300
  is_recorded = each(true, false)
  even = List.filled(count, 1.0)
  var counts = List.filled(count, 0)
  for seed in 0..u64(draws) {
    // In the recorded step, the option that was observed is left off the new odds.
    outcome = if is_recorded {
      replay_step(even + [1.0], count, even, seed)
    } else {
      unrecorded_step(even, seed)
    }

    counts[outcome] += 1
  }

  // Pearson's statistic has a mean of count - 1, and twice that variance.
  mean = F64(draws) / F64(count)
  pearson = counts.sum(n => (F64(n) - mean).powi(2) / mean)
  expect (pearson - F64(count - 1)).abs() <= 4.0 * F64(2 * (count - 1)).sqrt()
  expect not counts.has(0)
}

test "averaged over what might have been observed, outcomes follow the new odds" {
  recorded = [0.1, 0.2, 0.3, 0.4]
  new_odds = [0.5, 0.05, 0.35, 0.1]
  var average = List.filled(4, 0.0)
  for observed, chance in recorded {
    for option, share in shares(recorded, observed, new_odds) { average[option] += chance * share }
  }

  for option, chance in new_odds { expect is_share_near(average[option], chance) }
}

test "a step that was never observed follows its odds" {
  chances = [0.0, 0.6, 0.1, 0.3]
  var counts = List.filled(4, 0)
  for seed in 0..draws { counts[unrecorded_step(chances, u64(seed))] += 1 }
  for option, chance in chances {
    expect is_share_near(F64(counts[option]) / F64(draws), chance)
  }
}

test "an exponential number is exceeded with the chance that its bits spell" (bits: u64) {
  expect (-exponential(bits)).exp().is_near(F64(bits).ldexp(-64), 2.0 * F64.epsilon())
  expect 1e-16 <= exponential(bits) <= 37.0
}

test "exponential numbers reach a chance of 2^-53 at both ends" {
  expect exponential(0).is_near(53.0 * 2.0.ln(), 1e-13)
  expect exponential(u64.max_value()).is_near(1.0.ldexp(-53), 1e-30)
}
