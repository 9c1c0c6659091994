// Which luck each roll meets. The record, the draw and the seed fix it for the nth roll of each
// event, and claims call the outcome that it gives "fated".
part of sameluck

// The seed of a named event's nth roll. Each event's seeds count up from a random start of its own.
fn seed_for(event: Str, nth: Int, names_seed: u64) -> u64 {
  named_luck.number_for(event, names_seed) +% u64.wrap(nth)
}

// Its twin for claims (proof_limits.stet), which works `names_seed` out from the draw and the seed.
spec fn seed_for_spec(event: Str, nth: Int, draw: Int, seed: Int) -> u64 {
  named_luck.number_for(event, nth_number(stream_spec(seed, draw), 0)) +% u64.wrap(nth)
}

// Whether `outcome` is what these odds give in a draw's nth unnamed roll. Nothing that was rolled
// earlier has a say in it.
pub spec fn is_fated(
  outcome: Int,
  odds: [F64],
  steps: [Step],
  nth: Int,
  draw: Int,
  seed: Int,
) -> Bool {
  step_seed = nth_number(stream_spec(seed, draw), nth)
  step = nth_step(steps, none, nth) else return luck.wins_race(outcome, odds, [], none, step_seed)
  luck.wins_race(outcome, odds, step.odds, step.outcome, step_seed)
}

// The same for the nth roll of a named event.
pub spec fn is_fated_by_name(
  outcome: Str,
  rolled: NamedOdds,
  steps: [Step],
  event: Str,
  nth: Int,
  draw: Int,
  seed: Int,
) -> Bool {
  step_seed = seed_for_spec(event, nth, draw, seed)
  if nth_step(steps, event, nth) is some(step) {
    named_luck.wins_race(
      outcome,
      rolled,
      step.with_names(step.odds),
      step.outcome_name(),
      step_seed,
    )
  } else {
    named_luck.wins_race(outcome, rolled, NamedOdds { options: [], odds: [] }, none, step_seed)
  }
}

// With the luck of one step, an outcome only gives way to one whose odds improved relative to it.
pub proof fn fated_outcomes_agree(
  one: Int,
  one_odds: [F64],
  other: Int,
  other_odds: [F64],
  steps: [Step],
  at: Int,
  draw: Int,
  seed: Int,
) {
  require fits_int(draw), fits_int(seed)
  require has_only_weights(one_odds), has_only_weights(other_odds)
  require is_fated(one, one_odds, steps, at, draw, seed)
  require is_fated(other, other_odds, steps, at, draw, seed)

  claim one == other or has_improved(other, one, one_odds, other_odds)

  // Both outcomes won a race over the same distances.
  step_seed = nth_number(stream_spec(seed, draw), at)
  if nth_step(steps, none, at) is some(step) {
    luck.winners_agree(one, one_odds, other, other_odds, step.odds, step.outcome, step_seed)
  } else {
    luck.winners_agree(one, one_odds, other, other_odds, [], none, step_seed)
  }
}

// The same for a named event.
pub proof fn fated_names_agree(
  one: Str,
  one_odds: NamedOdds,
  other: Str,
  other_odds: NamedOdds,
  steps: [Step],
  event: Str,
  nth: Int,
  draw: Int,
  seed: Int,
) {
  require fits_size(event.size), fits_int(nth), fits_int(draw), fits_int(seed)
  require is_fated_by_name(one, one_odds, steps, event, nth, draw, seed)
  require is_fated_by_name(other, other_odds, steps, event, nth, draw, seed)

  claim one == other or has_improved_by_name(other, one, one_odds, other_odds)

  step_seed = seed_for_spec(event, nth, draw, seed)
  if nth_step(steps, event, nth) is some(step) {
    recorded = step.with_names(step.odds)
    named_luck.winners_agree(
      one,
      one_odds,
      other,
      other_odds,
      recorded,
      step.outcome_name(),
      step_seed,
    )
  } else {
    unrecorded = NamedOdds { options: [], odds: [] }
    named_luck.winners_agree(one, one_odds, other, other_odds, unrecorded, none, step_seed)
  }
}
