// The luck of a named step. It's the race of luck.stet, but each option's distance goes by its
// name, and so does its place in a tie. The order of a list of options has no say in who wins.
import siphash

import ./amount { Amount, exact, is_product_less }
import ./luck { exponential, is_sooner }
import ./naming { are_distinct }
import ./odds { can_roll, exact_weight, has_only_weights, is_possible, weight_of }
import ./proof_limits { fits_size }

// Odds with a name for each option. An option that has a name and no weight has a weight of zero.
pub data NamedOdds { options: [Text], odds: [F64] }

pub spec fn NamedOdds.is_valid(self) -> Bool {
  has_only_weights(@odds) and @odds.size <= @options.size and are_distinct(@options)
}

// An option's position, or -1 if it isn't listed.
pub spec fn NamedOdds.position(self, name: Str) -> Int { @options.find(name) else -1 }

// An option's exact weight, which is zero if it isn't listed.
pub spec fn NamedOdds.weight(self, name: Str) -> Int { exact_weight(@odds, @position(name)) }

// Whether the odds of `option` against `rival` are better after than before, as in `has_improved`.
pub spec fn has_improved_by_name(
  option: Str,
  rival: Str,
  before: NamedOdds,
  after: NamedOdds,
) -> Bool {
  after.weight(option) * before.weight(rival) > before.weight(option) * after.weight(rival)
}

// Returns the position of the option that a named step would have given under other odds. The seed
// decides its luck, and the new odds have no say in that.
pub fn replay_step(recorded: NamedOdds, observed: Int, rolled: NamedOdds, seed: u64) -> Int {
  proved require recorded.is_valid(), is_possible(recorded.odds, observed)
  proved require rolled.is_valid(), can_roll(rolled.odds)

  spec favorite = recorded.options[observed]

  claim is_possible(rolled.odds, result)
  claim rolled.options[result] == favorite
    or has_improved_by_name(rolled.options[result], favorite, recorded, rolled)
  claim wins_race(rolled.options[result], rolled, recorded, favorite, seed)

  distances = distances_given(recorded, observed, rolled.options, seed)
  outcome = winner(distances, rolled, recorded.options[observed])
  spec name = rolled.options[outcome]
  prove wins_race(name, rolled, recorded, favorite, seed)

  // The recorded odds give the observed option, since no distance is less than its option's weight.
  prove wins_race(favorite, recorded, recorded, favorite, seed)
  proof winners_agree(favorite, recorded, name, rolled, recorded, favorite, seed)
  outcome
}

// The same for a roll that has no step to meet, so that nothing is known of its luck.
pub fn unrecorded_step(rolled: NamedOdds, seed: u64) -> Int {
  proved require rolled.is_valid(), can_roll(rolled.odds)

  claim is_possible(rolled.odds, result)
  claim wins_race(rolled.options[result], rolled, NamedOdds { options: [], odds: [] }, none, seed)

  winner(rolled.options.map(name => Amount.of_float(exponential_for(name, seed))), rolled, none)
}

// Draws a distance for each of `options`, as luck.stet's function of this name does.
fn distances_given(recorded: NamedOdds, observed: Int, options: [Text], seed: u64) -> List<Amount> {
  proved require recorded.is_valid(), 0 <= observed < recorded.options.size

  claim result.size == options.size
  claim every at, distance in result {
    distance.units() == distance_of(options[at], recorded, recorded.options[observed], seed)
  }

  total = Amount.sum_of(recorded.odds)
  winning_time = exponential_for(recorded.options[observed], seed)
  positions = positions_by_name(recorded.options)
  options.map(name => {
    option = positions.get(name) else -1
    covered = weight_of(recorded.odds, option)
    if option == observed {
      covered
    } else {
      covered.plus(total.times(exponential_for(name, seed) / winning_time))
    }
  })
}

// Searching the list for each name would make a step with many options take quadratic time.
fn positions_by_name(options: [Text]) -> Map<Str, Int> {
  claim every name: Str { result.get(name) == options.find(name) }

  var positions = Map<Str, Int>()
  for option, name in options { _ = positions.get_or_insert(name, option) }
  positions
}

// Returns the position of the option that finishes first.
fn winner(distances: [Amount], rolled: NamedOdds, favorite: Str?) -> Int {
  proved require rolled.is_valid(), can_roll(rolled.odds), distances.size == rolled.options.size

  claim is_possible(rolled.odds, result)
  claim every option in 0..rolled.odds.size {
    not beats(distances, rolled, favorite, option, result)
  }

  var leader = rolled.odds.find_where(weight => weight > 0.0) else never
  for option in leader + 1..rolled.odds.size {
    invariant is_possible(rolled.odds, leader)
    invariant every other in 0..option { not beats(distances, rolled, favorite, other, leader) }

    if rolled.odds[option] == 0.0 { continue }
    (speed, leader_speed) = (weight_of(rolled.odds, option), weight_of(rolled.odds, leader))
    takes_lead = if goes_first(rolled.options[option], rolled.options[leader], favorite) {
      not is_product_less(distances[leader], speed, distances[option], leader_speed)
    } else {
      is_product_less(distances[option], leader_speed, distances[leader], speed)
    }

    if takes_lead {
      // Whatever beat the new leader would have beaten the last.
      prove every other in 0..option { not beats(distances, rolled, favorite, other, option) } by {
        // Ties included, the options finish in one order.
        beating_is_transitive(distances, rolled, favorite, other, option, leader)
      }

      leader = option
    }
  }

  leader
}

// Whether a wins a tie with b.
fn goes_first(a: Str, b: Str, favorite: Str?) -> Bool { favorite != b and (favorite == a or a < b) }

// Its twin for claims (proof_limits.stet).
spec fn goes_first_spec(a: Str, b: Str, favorite: Str?) -> Bool {
  favorite != b and (favorite == a or a < b)
}

fn exponential_for(option: Str, seed: u64) -> F64 { exponential(number_for(option, seed)) }

// Gives each name and seed a random number of its own. Nothing here is secret, so the key is fixed.
pub fn number_for(name: Str, seed: u64) -> u64 {
  claim never panics
  claim terminates

  siphash.siphash13([0; 16], seed, name.bytes)
}

// An option's luck, in units. It's decided by its name, the step's seed and what was recorded, if
// anything was.
spec fn distance_of(option: Str, recorded: NamedOdds, observed: Str?, seed: u64) -> Int {
  claim result >= recorded.weight(option) or observed is none
  claim result >= 0

  if not fits_size(max(option.size, (observed else "").size)) { return recorded.weight(option) }

  own = exponential_for(option, seed)
  winner = observed else return exact(own)
  if option == winner { return recorded.weight(option) }
  to_go = Amount.sum_of(recorded.odds).times(own / exponential_for(winner, seed))
  weight_of(recorded.odds, recorded.position(option)).plus(to_go).units()
}

// Whether `outcome` wins under these odds, with the luck that the other three arguments decide.
pub spec fn wins_race(
  outcome: Str,
  rolled: NamedOdds,
  recorded: NamedOdds,
  observed: Str?,
  seed: u64,
) -> Bool {
  rolled.weight(outcome) > 0 and every rival in rolled.options {
    own = distance_of(outcome, recorded, observed, seed) * rolled.weight(rival)
    rivals = distance_of(rival, recorded, observed, seed) * rolled.weight(outcome)
    if rolled.weight(rival) > 0 and goes_first_spec(rival, outcome, observed) {
      own < rivals
    } else {
      own <= rivals
    }
  }
}

// With one step's luck, two lists of odds only give different outcomes if the second outcome's odds
// improved relative to the first's. So the same odds give the same outcome, in any order.
pub proof fn winners_agree(
  one: Str,
  one_odds: NamedOdds,
  other: Str,
  other_odds: NamedOdds,
  recorded: NamedOdds,
  observed: Str?,
  seed: u64,
) {
  require wins_race(one, one_odds, recorded, observed, seed)
  require wins_race(other, other_odds, recorded, observed, seed)

  claim one == other or has_improved_by_name(other, one, one_odds, other_odds)

  // If either is impossible under the other's odds, there's nothing to show.
  if one != other and one_odds.weight(other) > 0 and other_odds.weight(one) > 0 {
    luck.overtaking_takes_speed(
      distance_of(one, recorded, observed, seed),
      distance_of(other, recorded, observed, seed),
      (one_odds.weight(one), one_odds.weight(other)),
      (other_odds.weight(one), other_odds.weight(other)),
    )
  }
}

// Whether a and b are both possible, and a finishes sooner than b or wins a tie with it.
spec fn beats(distances: [Amount], rolled: NamedOdds, favorite: Str?, a: Int, b: Int) -> Bool {
  is_possible(rolled.odds, a)
    and is_possible(rolled.odds, b)
    and max(a, b) < min(rolled.options.size, distances.size)
    and if goes_first_spec(rolled.options[a], rolled.options[b], favorite) {
      not is_sooner(distances, rolled.odds, b, a)
    } else {
      is_sooner(distances, rolled.odds, a, b)
    }
}

proof fn beating_is_transitive(
  distances: [Amount],
  rolled: NamedOdds,
  favorite: Str?,
  a: Int,
  b: Int,
  c: Int,
) {
  claim if beats(distances, rolled, favorite, a, b) and beats(distances, rolled, favorite, b, c) {
    beats(distances, rolled, favorite, a, c)
  }
}
