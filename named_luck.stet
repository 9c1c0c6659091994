// The luck of a named step. It's the race of luck.stet, but each option's distance goes by its
// name, and so does its place in a tie. The order of a list of options has no say in who wins.
import siphash

import ./amount { Amount, exact, is_product_less }
import ./luck { exponential, is_sooner }
import ./odds { can_roll, exact_weight, has_only_weights, is_possible, weight_of }

// Odds with a name for each option. An option that has a name and no weight has a weight of zero.
pub data NamedOdds { options: [Text], odds: [F64] }

// Returns the position of the option that a named step would have given under other odds. The seed
// decides its luck, and the new odds have no say in that.
pub fn replay_step(recorded: NamedOdds, observed: Int, rolled: NamedOdds, seed: u64) -> Int {
  distances = distances_given(recorded, observed, rolled.options, seed)
  winner(distances, rolled, recorded.options[observed])
}

// The same for a roll that has no step to meet, so that nothing is known of its luck.
pub fn unrecorded_step(rolled: NamedOdds, seed: u64) -> Int {
  winner(rolled.options.map(name => Amount.of_float(exponential_for(name, seed))), rolled, none)
}

// Draws a distance for each of `options`, as luck.stet's function of this name does.
fn distances_given(recorded: NamedOdds, observed: Int, options: [Text], seed: u64) -> List<Amount> {
  total = Amount.sum_of(recorded.odds)
  winning_time = exponential_for(recorded.options[observed], seed)
  positions = positions_by_name(recorded.options)
  options.map(name => {
    option = positions.get(name) else -1
    covered = weight_of(recorded.odds, option)
    if option == observed {
      covered
    } else {
      covered.plus(total.times(exponential_for(name, seed) / winning_time))
    }
  })
}

// Searching the list for each name would make a step with many options take quadratic time.
fn positions_by_name(options: [Text]) -> Map<Str, Int> {
  var positions = Map<Str, Int>()
  for option, name in options { _ = positions.get_or_insert(name, option) }
  positions
}

// Returns the position of the option that finishes first.
fn winner(distances: [Amount], rolled: NamedOdds, favorite: Str?) -> Int {
  var leader = rolled.odds.find_where(weight => weight > 0.0) else never
  for option in leader + 1..rolled.odds.size {
    if rolled.odds[option] == 0.0 { continue }
    (speed, leader_speed) = (weight_of(rolled.odds, option), weight_of(rolled.odds, leader))
    takes_lead = if goes_first(rolled.options[option], rolled.options[leader], favorite) {
      not is_product_less(distances[leader], speed, distances[option], leader_speed)
    } else {
      is_product_less(distances[option], leader_speed, distances[leader], speed)
    }

    if takes_lead { leader = option }
  }

  leader
}

// Whether a wins a tie with b.
fn goes_first(a: Str, b: Str, favorite: Str?) -> Bool { favorite != b and (favorite == a or a < b) }

fn exponential_for(option: Str, seed: u64) -> F64 { exponential(number_for(option, seed)) }

// Gives each name and seed a random number of its own. Nothing here is secret, so the key is fixed.
pub fn number_for(name: Str, seed: u64) -> u64 {
  claim never panics
  claim terminates

  siphash.siphash13([0; 16], seed, name.bytes)
}
