import random

const draws = 4000

// One letter for each option.
fn letters(text: Str) -> List<Text> { text.char_list().map(letter => "{letter}") }

// Replays a step that gave "a", and returns the outcome's name.
fn replayed(recorded: [F64], options: Str, new_odds: [F64], seed: Int) -> Text {
  (before, after) = (letters("abcd"[..recorded.size]), letters(options))
  rolled = NamedOdds { options: after, odds: new_odds }
  after[replay_step(NamedOdds { options: before, odds: recorded }, 0, rolled, u64.wrap(seed))]
}

// Allows four standard errors, and so nothing at all for a chance of 0 or 1.
fn is_count_near(count: Int, chance: F64) -> Bool {
  (F64(count) - chance * F64(draws)).abs() <= 4.0 * (chance * (1.0 - chance) * F64(draws)).sqrt()
}

// The method as it's usually told: draw Gumbel scores until they agree with what was observed.
fn plain_replay(recorded: [F64], options: Str, new_odds: [F64], edit rng: random.Rng) -> Text {
  loop {
    scores = Map.of(letters("abcdef"), name => (name, -(-rng.float().ln()).ln()))
    if highest(scores, "abcd", recorded) == "a" { return highest(scores, options, new_odds) }
  }
}

fn highest(scores: Map<Text, F64>, options: Str, odds: [F64]) -> Text {
  names = letters(options)
  var best = 0
  for option in 1..odds.size {
    if scores[names[option]] + odds[option].ln() > scores[names[best]] + odds[best].ln() {
      best = option
    }
  }

  names[best]
}

test "outcomes come up as often as among Gumbel scores that agree with the record" {
  recorded = each([0.2, 0.1, 0.3, 0.4], [5.0, 1.0, 0.0, 2.0])
  options = each("abcd", "dcab", "fbea", "cedb")
  new_odds = each([0.4, 0.3, 0.2, 0.1], [0.0, 1.0, 6.0, 2.0])
  var rng = random.new(-1)
  plain = List.filled_by(draws, _ => plain_replay(recorded, options, new_odds, edit rng))
  drawn = List.filled_by(draws, seed => replayed(recorded, options, new_odds, seed))
  for name in letters(options) {
    // Both counts are samples, so their difference has twice the variance of either.
    (one, other) = (plain.count(it => it == name), drawn.count(it => it == name))
    mean = F64(one + other) / 2.0
    expect F64((one - other).abs()) <= 4.0 * (2.0 * mean * (1.0 - mean / F64(draws))).sqrt()
  }
}

test "the order of the options makes no difference" (seed: Int) {
  recorded = [1.0, 2.0, 3.0]
  outcome = replayed(recorded, "abce", [1.0, 4.0, 3.0, 2.0], seed)
  expect replayed(recorded, "ecba", [2.0, 3.0, 4.0, 1.0], seed) == outcome
  expect replayed(recorded, "dbeac", [0.0, 4.0, 2.0, 1.0, 3.0], seed) == outcome
}

test "a tie goes to the observed option, and then to the name that sorts first" {
  options = letters(each("abc", "bca", "cab", "cba"))
  rolled = NamedOdds { options, odds: [1.0, 1.0, 1.0] }
  tied = List.filled(3, Amount.of_float(1.0))
  expect options[winner(tied, rolled, "b")] == "b"
  expect options[winner(tied, rolled, "d")] == "a"
  expect options[winner(tied, rolled, none)] == "a"
}

test "a roll that meets no step follows its odds" {
  chances = [0.0, 0.6, 0.1, 0.3]
  options = letters("abcde")
  drawn = List.filled_by(draws, seed => {
    unrecorded_step(NamedOdds { options, odds: chances }, u64(seed))
  })

  for option, chance in chances {
    expect is_count_near(drawn.count(it => it == option), chance)
  }
}

test "options whose names are nearly the same have luck of their own" {
  long = "x".repeat(300)
  options: List<Text> = each(
    ["hit", "Hit"],
    ["ab", "ba"],
    ["a", "a\u{0}"],
    ["\u{e9}", "e\u{301}"],
    ["{long}1{long}", "{long}2{long}"],
  )

  drawn = List.filled_by(draws, seed => {
    unrecorded_step(NamedOdds { options, odds: [1.0, 1.0] }, u64(seed))
  })

  expect is_count_near(drawn.sum(), 0.5)
}
