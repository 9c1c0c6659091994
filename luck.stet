// The luck of one step: a Gumbel score for each option. The outcome is the option with the highest
// score + ln(weight).
//
// A score is kept as the distance e^-score, which makes the step a race. Each option covers its
// distance at the speed of its weight, and the first to finish is the outcome. Two finishing times
// can be compared exactly, where two sums of logarithms can't.
import random

import ./amount { Amount, exact, is_product_less }
import ./odds { can_roll, exact_weight, has_improved, has_only_weights, is_possible, weight_of }
import ./proof_limits { fits_int, fits_size }
import ./sequence { advanced, nth_number }

// Returns what a step that was observed would have given under other odds. The seed decides its
// luck, and the new odds have no say in that.
pub fn replay_step(recorded: [F64], observed: Int, new_odds: [F64], seed: u64) -> Int {
  proved require has_only_weights(recorded), is_possible(recorded, observed), can_roll(new_odds)

  claim is_possible(new_odds, result)
  claim result == observed or has_improved(result, observed, recorded, new_odds)
  claim wins_race(result, new_odds, recorded, observed, seed)

  distances = distances_given(recorded, observed, max(recorded.size, new_odds.size), seed)
  winner(distances, new_odds, observed)
}

// Returns the outcome of a step that was never observed, so that nothing is known of its luck.
pub fn unrecorded_step(odds: [F64], seed: u64) -> Int {
  proved require can_roll(odds)

  claim is_possible(odds, result)
  claim wins_race(result, odds, [], none, seed)

  distances = fresh_distances(odds.size, seed)
  first_possible = odds.find_where(weight => weight > 0.0) else never
  winner(distances, odds, first_possible)
}

fn fresh_distances(count: Size, seed: u64) -> List<Amount> {
  claim result.size == count
  claim every option, distance in result { distance.units() == distance_of(option, [], none, seed) }

  var rng = random.new(seed)
  List.filled_by(count, option => {
    invariant identical(rng, advanced(random.new(seed), option))

    Amount.of_float(exponential(rng.next()))
  })
}

// Draws distances for `count` options, from among those with which `observed` wins the race.
//
// A Gumbel score makes an exponential distance, and those have no memory. So when the winner
// finishes, at an exponential time over the total weight, each loser still has a fresh exponential
// distance to go. Only the distances' ratios matter, so they're scaled to make that time 1. The
// winner's distance is then exactly its weight, and no rounding can make a loser finish sooner.
fn distances_given(odds: [F64], observed: Int, count: Size, seed: u64) -> List<Amount> {
  proved require observed >= 0

  claim result.size == count
  claim every option, distance in result {
    distance.units() == distance_of(option, odds, observed, seed)
  }

  claim every option, distance in result { distance.units() >= exact_weight(odds, option) }
  claim if 0 <= observed < count { result[observed].units() == exact_weight(odds, observed) }

  total = Amount.sum_of(odds)
  var rng = random.new(seed), distances = List<Amount>()
  winning_time = exponential(rng.next())
  for option in 0..count {
    invariant identical(
      rng,
      advanced(random.new(seed), if option <= observed { option + 1 } else { option }),
    )

    covered = weight_of(odds, option)
    distances.push(
      if option == observed {
        covered
      } else {
        covered.plus(total.times(exponential(rng.next()) / winning_time))
      }
    )
  }

  distances
}

// Returns the option that finishes first. The favorite keeps its place in a tie.
fn winner(distances: [Amount], odds: [F64], favorite: Int) -> Int {
  proved require 0 <= favorite < distances.size, odds.size <= distances.size

  claim 0 <= result < distances.size
  claim result == favorite or is_sooner(distances, odds, result, favorite)
  claim every option in 0..odds.size { not is_sooner(distances, odds, option, result) }
  claim every option in 0..result {
    if result != favorite and is_possible(odds, option) {
      is_sooner(distances, odds, result, option)
    }
  }

  var leader = favorite, leader_speed = weight_of(odds, favorite)
  for option in 0..odds.size {
    invariant 0 <= leader < distances.size and leader_speed.units() == exact_weight(odds, leader)

    // Each new leader beats the last, so it beats all that the last one did.
    invariant every other in 0..option { not is_sooner(distances, odds, other, leader) }
    invariant every other in 0..leader {
      if leader != favorite and is_possible(odds, other) {
        is_sooner(distances, odds, leader, other)
      }
    }

    speed = weight_of(odds, option)
    if is_product_less(distances[option], leader_speed, distances[leader], speed) {
      proof sooner_is_transitive(distances, odds, option, leader, favorite)

      leader = option
      leader_speed = speed
    }
  }

  leader
}

// Turns random bits into an exponential number with a mean of 1. It's from 2^-53 to 37, and so is
// never zero. Only fairness needs that, and tests check it, since the prover can't follow `ln`.
pub fn exponential(bits: u64) -> F64 {
  claim never panics
  claim terminates

  -((F64(bits >> 12) + 0.5) * F64.epsilon()).ln()
}

// An option's luck, in units. It's decided by the step's seed and by what was recorded, if anything
// was. Each option has a random number of its own, and the observed one has the first.
spec fn distance_of(option: Int, recorded: [F64], observed: Int?, seed: u64) -> Int {
  claim result >= 0

  winner = observed else return exact(nth_exponential(seed, option))
  if option == winner { return exact_weight(recorded, option) }

  if not fits_size(recorded.size) or not fits_int(option) { return 0 }
  own = nth_exponential(seed, if option < winner { option + 1 } else { option })
  to_go = Amount.sum_of(recorded).times(own / nth_exponential(seed, 0))
  weight_of(recorded, option).plus(to_go).units()
}

spec fn nth_exponential(seed: u64, n: Int) -> F64 { exponential(nth_number(random.new(seed), n)) }

// Whether `outcome` wins under these odds, with the luck that the other three arguments decide. In
// a tie, the observed option goes first, and then the others in their order.
pub spec fn wins_race(
  outcome: Int,
  odds: [F64],
  recorded: [F64],
  observed: Int?,
  seed: u64,
) -> Bool {
  is_possible(odds, outcome) and every rival in 0..odds.size {
    own = distance_of(outcome, recorded, observed, seed) * exact_weight(odds, rival)
    rivals = distance_of(rival, recorded, observed, seed) * exact_weight(odds, outcome)
    if is_possible(odds, rival) and goes_first_spec(rival, outcome, observed) {
      own < rivals
    } else {
      own <= rivals
    }
  }
}

// With one step's luck, two lists of odds only give different outcomes if the second outcome's odds
// improved relative to the first's. So the same odds give the same outcome.
pub proof fn winners_agree(
  one: Int,
  one_odds: [F64],
  other: Int,
  other_odds: [F64],
  recorded: [F64],
  observed: Int?,
  seed: u64,
) {
  require has_only_weights(one_odds), has_only_weights(other_odds)
  require wins_race(one, one_odds, recorded, observed, seed)
  require wins_race(other, other_odds, recorded, observed, seed)

  claim one == other or has_improved(other, one, one_odds, other_odds)

  // If either is impossible under the other's odds, there's nothing to show.
  if one != other and is_possible(one_odds, other) and is_possible(other_odds, one) {
    overtaking_takes_speed(
      distance_of(one, recorded, observed, seed),
      distance_of(other, recorded, observed, seed),
      (exact_weight(one_odds, one), exact_weight(one_odds, other)),
      (exact_weight(other_odds, one), exact_weight(other_odds, other)),
    )
  }
}

// If distance a is covered first at one pair of speeds and b at another, and they aren't both ties,
// then b's speed has grown relative to a's.
pub proof fn overtaking_takes_speed(a: Int, b: Int, before: (Int, Int), after: (Int, Int)) {
  require a >= 0, b >= 0, before.0 > 0, before.1 > 0, after.0 > 0, after.1 > 0
  require a * before.1 <= b * before.0, b * after.0 <= a * after.1
  require a * before.1 < b * before.0 or b * after.0 < a * after.1

  claim after.1 * before.0 > before.1 * after.0
}

// Whether a wins a tie with b. Its twin in the code is just the order of the loop in `winner`.
spec fn goes_first_spec(a: Int, b: Int, favorite: Int?) -> Bool {
  favorite != b and (favorite == a or a < b)
}

// Whether a's distance over its speed is less than b's. An option with no speed is never sooner.
pub spec fn is_sooner(distances: [Amount], odds: [F64], a: Int, b: Int) -> Bool {
  0 <= a < distances.size
    and 0 <= b < distances.size
    and distances[a].units() * exact_weight(odds, b) < distances[b].units() * exact_weight(odds, a)
}

proof fn sooner_is_transitive(distances: [Amount], odds: [F64], a: Int, b: Int, c: Int) {
  claim if is_sooner(distances, odds, a, b) and is_sooner(distances, odds, b, c) {
    is_sooner(distances, odds, a, c)
  }
}
