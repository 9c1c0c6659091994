// The luck of one step: a Gumbel score for each option. The outcome is the option with the highest
// score + ln(weight).
//
// A score is kept as the distance e^-score, which makes the step a race. Each option covers its
// distance at the speed of its weight, and the first to finish is the outcome. Two finishing times
// can be compared exactly, where two sums of logarithms can't.
import random

import ./amount { Amount, is_product_less }
import ./odds { can_roll, exact_weight, has_improved, has_only_weights, is_possible, weight_of }

// Returns what a step that was observed would have given under other odds. The seed decides its
// luck, and the new odds have no say in that.
pub fn replay_step(recorded: [F64], observed: Int, new_odds: [F64], seed: u64) -> Int {
  proved require has_only_weights(recorded), is_possible(recorded, observed), can_roll(new_odds)

  claim is_possible(new_odds, result)
  claim result == observed or has_improved(result, observed, recorded, new_odds)

  distances = distances_given(recorded, observed, max(recorded.size, new_odds.size), seed)
  winner(distances, new_odds, observed)
}

// Returns the outcome of a step that was never observed, so that nothing is known of its luck.
pub fn unrecorded_step(odds: [F64], seed: u64) -> Int {
  proved require can_roll(odds)

  claim is_possible(odds, result)

  var rng = random.new(seed)
  distances = List.filled_by(odds.size, _ => Amount.of_float(exponential(edit rng)))
  first_possible = odds.find_where(weight => weight > 0.0) else never
  winner(distances, odds, first_possible)
}

// Draws distances for `count` options, from among those with which `observed` wins the race.
//
// A Gumbel score makes an exponential distance, and those have no memory. So when the winner
// finishes, at an exponential time over the total weight, each loser still has a fresh exponential
// distance to go. Only the distances' ratios matter, so they're scaled to make that time 1. The
// winner's distance is then exactly its weight, and no rounding can make a loser finish sooner.
fn distances_given(odds: [F64], observed: Int, count: Size, seed: u64) -> List<Amount> {
  claim result.size == count
  claim every option, distance in result { distance.units() >= exact_weight(odds, option) }
  claim if 0 <= observed < count { result[observed].units() == exact_weight(odds, observed) }

  total = Amount.sum_of(odds)
  var rng = random.new(seed), distances = List<Amount>()
  winning_time = exponential(edit rng)
  for option in 0..count {
    covered = weight_of(odds, option)
    distances.push(
      if option == observed {
        covered
      } else {
        covered.plus(total.times(exponential(edit rng) / winning_time))
      }
    )
  }

  distances
}

// Returns the option that finishes first. The favorite keeps its place in a tie.
fn winner(distances: [Amount], odds: [F64], favorite: Int) -> Int {
  proved require 0 <= favorite < distances.size, odds.size <= distances.size

  claim 0 <= result < distances.size
  claim result == favorite or is_sooner(distances, odds, result, favorite)
  claim every option in 0..odds.size { not is_sooner(distances, odds, option, result) }

  var leader = favorite, leader_speed = weight_of(odds, favorite)
  for option in 0..odds.size {
    invariant 0 <= leader < distances.size and leader_speed.units() == exact_weight(odds, leader)

    // Each new leader beats the last, so it beats all that the last one did.
    invariant every other in 0..option { not is_sooner(distances, odds, other, leader) }

    speed = weight_of(odds, option)
    if is_product_less(distances[option], leader_speed, distances[leader], speed) {
      proof sooner_is_transitive(distances, odds, option, leader, favorite)

      leader = option
      leader_speed = speed
    }
  }

  leader
}

// Returns an exponential number with a mean of 1. It's from 2^-53 to 37, and so is never zero.
fn exponential(edit rng: random.Rng) -> F64 {
  -((F64(rng.next() >> 12) + 0.5) * F64.epsilon()).ln()
}

// Whether a's distance over its speed is less than b's. An option with no speed is never sooner.
spec fn is_sooner(distances: [Amount], odds: [F64], a: Int, b: Int) -> Bool {
  0 <= a < distances.size
    and 0 <= b < distances.size
    and distances[a].units() * exact_weight(odds, b) < distances[b].units() * exact_weight(odds, a)
}

proof fn sooner_is_transitive(distances: [Amount], odds: [F64], a: Int, b: Int, c: Int) {
  claim if is_sooner(distances, odds, a, b) and is_sooner(distances, odds, b, c) {
    is_sooner(distances, odds, a, c)
  }
}
