// Takes a recorded series of random outcomes, and draws what would have happened under different
// odds or decisions, holding the underlying luck fixed.

pub module

part step, record, report, tally, odds_table

must not panic
must terminate

import random
import splitmix

import ./events { find_nth, rank }
import ./luck { fits_int }
import ./named_luck { has_improved_by_name }
import ./names {
  event_at, event_in, name_at, name_in, names_of, outcome_at, outcome_in, weights_of,
}
import ./odds {
  can_roll, fault_in_observation, fault_in_odds, has_improved, has_only_weights, is_possible,
}
import ./sequence { Rewinder, advanced, first_number, nth_number, stream }

pub type NamedOdds = named_luck.NamedOdds

pub type Names = names.Names
pub type NamedOutcome = names.NamedOutcome

pub type Reason = odds.Reason
pub type NamedReason = names.NamedReason

// Says which step was refused, counting from 0, and why.
pub data Refusal { step: Int, reason: Reason }

Refusal is Shown {
  fn text(self) -> Text { "step {@step}: {@reason}" }
}

// One alternative history in the making. Its nth roll of an event meets the luck of the record's
// nth step of that event. Unnamed rolls and steps count as one more event.
pub type Replay {
  pub readonly record: read Record,

  // What has been rolled and not taken back. Each outcome is a position among the options of its
  // own roll.
  pub readonly outcomes: List<Int>,
  pub readonly names: List<NamedOutcome?>,  // Their names, at least to the last named roll.

  matched: Size,  // How many rolls came before any departure.
  has_taken_back: Bool,
  counts: events.Counts,
  step_seeds: random.Rng,  // For the unnamed rolls.
  rewinder: Rewinder,      // Winds `step_seeds` back.
  names_seed: u64,
  draw: ProofOnly<Int>,
  seed: ProofOnly<Int>,
}
  claim @names.size <= @outcomes.size
  claim every event: Str? { @counts.of(event) == @roll_count(event) }

  // Whatever has been rolled, each unnamed roll that's left has used exactly one of this draw's
  // numbers.
  claim identical(@step_seeds, advanced(stream(@seed, @draw), @counts.of(none)))
  claim identical(@rewinder.start, stream(@seed, @draw))
  claim @names_seed == nth_number(stream(@seed, @draw), 0)
  claim is_shared_start(@matched, @outcomes, @names, @record.steps)

// Whether it was started with this draw and seed.
pub spec fn Replay.has_luck(self, draw: Int, seed: Int) -> Bool { @draw == draw and @seed == seed }

// How many of its rolls are of this event.
pub spec fn Replay.roll_count(self, event: Str?) -> Int {
  roll_events(@outcomes, @names).count_of(event)
}

// Whether it's `before` with one more roll, which is of this event.
pub spec fn Replay.follows(self, before: Replay, event: Str?) -> Bool {
  at = before.outcomes.size
  @outcomes.size == at + 1
    and @outcomes[..at] == before.outcomes
    and event_in(@names, at) == event
    and (every earlier in 0..at { name_in(@names, earlier) == name_in(before.names, earlier) })
    and every other: Str? {
      @roll_count(other) == before.roll_count(other) + Int(other == event)
    }
}

// Starts an alternative history. Each of a seed's 2^62 draws is an independent guess at the hidden
// luck, and the same two numbers always give the same luck, whatever odds are rolled with it. Other
// records share that luck, so give each its own seed if you combine their histories.
pub fn Record.replay(self, draw: Int, seed: Int = 0) -> Replay {
  claim identical(result.record.steps, @steps) and result.outcomes.is_empty()
  claim result.has_luck(draw, seed)

  // The seed is scrambled, since a stream's index only adds a multiple of the golden ratio to it.
  // Seeds that differ by such a multiple would otherwise have the same draws under other numbers.
  step_seeds = random.stream(splitmix.mix(u64.wrap(seed)), draw)
  Replay {
    record: self,
    outcomes: [],
    names: [],
    matched: 0,
    has_taken_back: false,
    counts: events.Counts(),
    step_seeds,
    rewinder: Rewinder(step_seeds),
    names_seed: first_number(step_seeds),
    draw: proof_only(draw),
    seed: proof_only(seed),
  }
}

// Rolls an unnamed step under these odds, and returns its outcome. Options are matched with the
// record's by position, and one that either list leaves off has a weight of zero there. Once the
// record has no unnamed step left, the luck is fresh.
pub fn Replay.roll(edit self, odds: [F64]) -> Int fails Refusal {
  spec at = (old @outcomes).size
  spec nth = (old self).roll_count(none)

  claim succeeds == can_roll(odds)
  claim if fails Refusal { step, .. } { step == at and identical(self, old self) }
  claim identical(@record.steps, (old self).record.steps)
  claim if succeeds {
    @outcomes == old @outcomes + [result] and is_possible(odds, result)
  }

  claim if succeeds { @follows(old self, none) }
  claim if succeeds and nth_step(@record.steps, none, nth) is some(met) { met.allows(result, odds) }
  claim @has_luck(old @draw, old @seed)
  claim if succeeds { is_fated(result, odds, @record.steps, nth, @draw, @seed) }

  if fault_in_odds(odds) is some(reason) { fail Refusal { step: @outcomes.size, reason } }

  // Each step has its own generator, so that a step with more options doesn't shift later luck.
  seed = @step_seeds.next()
  outcome = if @record.index.find(none, @counts.next(none)) is some(met) {
    luck.replay_step(@record.steps[met].odds, @record.steps[met].outcome, odds, seed)
  } else {
    luck.unrecorded_step(odds, seed)
  }

  if @matched == @outcomes.size and @record.has_at(@matched, outcome, none) { @matched += 1 }
  @outcomes.push(outcome)
  proof one_more_roll(old @outcomes, old @names, @outcomes, @names)
  outcome
}

// Rolls a named event, and returns the name of its outcome. Each option is a name and a weight.
// They're matched with the record's by name, and one that either side leaves off has a weight of
// zero there. Once the record has no step of this event left, the luck is fresh.
pub fn Replay.roll_named(edit self, event: Str, options: [(Text, F64)]) -> Text fails Refusal {
  spec at = (old @outcomes).size
  spec nth = (old self).roll_count(event)
  spec rolled = named_odds(options)

  claim succeeds == can_roll_named(event, options)
  claim if fails Refusal { step, .. } { step == at and identical(self, old self) }
  claim identical(@record.steps, (old self).record.steps)
  claim if succeeds { @follows(old self, event) and @outcome_name(at) == result }
  claim if succeeds {
    options.get(@outcomes[at]) is some((name, weight)) and name == result and weight > 0.0
  }

  claim if succeeds and nth_step(@record.steps, event, nth) is some(met) {
    met.allows_by_name(result, rolled)
  }

  claim @has_luck(old @draw, old @seed)
  claim if succeeds {
    is_fated_by_name(result, rolled, @record.steps, event, nth, @draw, @seed)
  }

  options[@roll_listed(names_of(event, options), weights_of(options))].0
}

fn fault_in_roll(odds: [F64], listed: read Names?) -> Reason? {
  in_weights = fault_in_odds(odds)
  (listed else return in_weights).fault(odds.size, in_weights)
}

// Returns the outcome's position among the listed options.
fn Replay.roll_listed(edit self, listed: Names, odds: [F64]) -> Int fails Refusal {
  spec at = (old @outcomes).size
  spec earlier = (old self).roll_count(listed.event)
  spec given = NamedOdds { options: listed.options, odds }

  claim succeeds == (listed.fit(odds.size) and can_roll(odds))
  claim if fails Refusal { step, .. } { step == at and identical(self, old self) }
  claim identical(@record.steps, (old self).record.steps) and @has_luck(old @draw, old @seed)
  claim if succeeds {
    @outcomes == old @outcomes + [result] and is_possible(odds, result)
  }

  claim if succeeds {
    @follows(old self, listed.event) and @outcome_name(at) == listed.options[result]
  }

  claim if succeeds and nth_step(@record.steps, listed.event, earlier) is some(met) {
    met.allows_by_name(listed.options[result], given)
  }

  claim if succeeds {
    is_fated_by_name(
      listed.options[result],
      given,
      @record.steps,
      listed.event,
      earlier,
      @draw,
      @seed,
    )
  }

  if fault_in_roll(odds, listed) is some(reason) { fail Refusal { step: @outcomes.size, reason } }

  nth = @counts.next(listed.event)
  seed = seed_for(listed.event, nth, @names_seed)
  rolled = NamedOdds { options: listed.options, odds }
  outcome = if @record.index.find(listed.event, nth) is some(met) {
    step = @record.steps[met]
    named_luck.replay_step(step.with_names(step.odds), step.outcome, rolled, seed)
  } else {
    named_luck.unrecorded_step(rolled, seed)
  }

  name = NamedOutcome { event: listed.event, outcome: listed.options[outcome] }
  if @matched == @outcomes.size and @record.has_at(@matched, outcome, name) { @matched += 1 }
  @names.grow_to(@outcomes.size, none)
  @names.push(name)
  @outcomes.push(outcome)
  proof one_more_roll(old @outcomes, old @names, @outcomes, @names)
  outcome
}

// The seed of a named event's nth roll. Each event's seeds count up from a random start of its own.
fn seed_for(event: Str, nth: Int, names_seed: u64) -> u64 {
  named_luck.number_for(event, names_seed) +% u64.wrap(nth)
}

// Removes the last roll from the history, named or not, and returns whether there was one. Its luck
// is put back, so the next roll of that event meets the same luck again.
pub fn Replay.take_back(edit self) -> Bool {
  claim result == not (old @outcomes).is_empty()
  claim if result {
    (old self).follows(self, event_in(old @names, @outcomes.size))
  } else {
    identical(self, old self)
  }

  claim identical(@record.steps, (old self).record.steps) and @has_luck(old @draw, old @seed)

  if @outcomes.pop() is none { return false }

  at = @outcomes.size
  event = event_at(@names, at)
  nth = @counts.take_back(event)
  if event is none { @step_seeds = @rewinder.after(nth) }
  @matched = min(@matched, at)
  @has_taken_back = true

  // Any nones before it stay. Otherwise each named roll that's tried after a long run of unnamed
  // ones would have to fill that run in again.
  @names.truncate(at)
  proof one_more_roll(@outcomes, @names, old @outcomes, old @names)
  true
}

// The event of the roll at this position, or none if it's unnamed or there's no such roll.
pub fn Replay.event(self, at: Int) -> Str? {
  claim result == event_in(@names, at)

  event_at(@names, at)
}

// The name of that roll's outcome, or none likewise.
pub fn Replay.outcome_name(self, at: Int) -> Str? {
  claim result == outcome_in(@names, at)

  outcome_at(@names, at)
}

// Returns the first step at which this history differs from the record in its event or its outcome,
// or none if they're the same. If one is only the start of the other, that's the step where the
// shorter one stops. It doesn't search the history, so a policy may ask at every step.
pub fn Replay.departure(self) -> Int? {
  claim is_first_departure(result, @outcomes, @names, @record.steps)

  if @matched == @outcomes.size == @record.steps.size { none } else { @matched }
}

fn Record.departure_of(self, outcomes: [Int], named: [NamedOutcome?]) -> Int? {
  claim is_first_departure(result, outcomes, named, @steps)

  for at, outcome in outcomes {
    if not @has_at(at, outcome, name_at(named, at)) { return at }
  }

  if outcomes.size < @steps.size { outcomes.size } else { none }
}

// Whether the record has a step at this position with the event and the outcome of this roll.
fn Record.has_at(self, at: Int, outcome: Int, name: read NamedOutcome?) -> Bool {
  step = @steps.get(at) else return false
  named = name else return step.names is none and step.outcome == outcome
  step.event() == named.event and step.outcome_name() == named.outcome
}

// Its outcomes and names, as a report keeps them: with no room for rolls that were taken back.
fn Replay.into_history(take self) -> (List<Int>, List<NamedOutcome?>) {
  var outcomes = @outcomes, named = names.trimmed(@names)
  if @has_taken_back {
    outcomes.shrink_to_fit()
    named.shrink_to_fit()
  }

  (outcomes, named)
}

// What might have happened. `outcomes`, `departure` and `names` are as in a `Replay`, and `names`
// ends at the last named roll.
pub data History<Ending: Owned> {
  outcomes: List<Int>,
  departure: Int?,
  ending: Ending,
  names: List<NamedOutcome?> = [],
}

// The event of the roll at this position, or none if it's unnamed or there's no such roll.
pub fn History.event(self, at: Int) -> Str? {
  claim result == event_in(@names, at)

  event_at(@names, at)
}

// The name of that roll's outcome, or none likewise.
pub fn History.outcome_name(self, at: Int) -> Str? {
  claim result == outcome_in(@names, at)

  outcome_at(@names, at)
}

// The event of each roll in a history.
pub spec fn roll_events(outcomes: [Int], named: [NamedOutcome?]) -> [Str?] {
  range_list(0, outcomes.size).map(at => event_in(named, at))
}

proof fn one_more_roll(
  outcomes: [Int],
  named: [NamedOutcome?],
  next_outcomes: [Int],
  next_named: [NamedOutcome?],
) {
  require next_outcomes.size == outcomes.size + 1
  require every at in 0..outcomes.size { event_in(next_named, at) == event_in(named, at) }

  claim roll_events(next_outcomes, next_named)
    == roll_events(outcomes, named) + [event_in(next_named, outcomes.size)]
}

// Whether `outcome` is what these odds give in a draw's nth unnamed roll. Nothing that was rolled
// earlier has a say in it.
pub spec fn is_fated(
  outcome: Int,
  odds: [F64],
  steps: [Step],
  nth: Int,
  draw: Int,
  seed: Int,
) -> Bool {
  step_seed = nth_number(stream(seed, draw), nth)
  step = nth_step(steps, none, nth) else return luck.wins_race(outcome, odds, [], none, step_seed)
  luck.wins_race(outcome, odds, step.odds, step.outcome, step_seed)
}

// The same for the nth roll of a named event.
pub spec fn is_fated_by_name(
  outcome: Str,
  rolled: NamedOdds,
  steps: [Step],
  event: Str,
  nth: Int,
  draw: Int,
  seed: Int,
) -> Bool {
  step_seed = named_seed(event, nth, draw, seed)
  if nth_step(steps, event, nth) is some(step) {
    named_luck.wins_race(
      outcome,
      rolled,
      step.with_names(step.odds),
      step.outcome_name(),
      step_seed,
    )
  } else {
    named_luck.wins_race(outcome, rolled, NamedOdds { options: [], odds: [] }, none, step_seed)
  }
}

spec fn named_seed(event: Str, nth: Int, draw: Int, seed: Int) -> u64 {
  named_luck.number_for(event, nth_number(stream(seed, draw), 0)) +% u64.wrap(nth)
}

// With the luck of one step, an outcome only gives way to one whose odds improved relative to it.
pub proof fn fated_outcomes_agree(
  one: Int,
  one_odds: [F64],
  other: Int,
  other_odds: [F64],
  steps: [Step],
  at: Int,
  draw: Int,
  seed: Int,
) {
  require fits_int(draw), fits_int(seed)
  require has_only_weights(one_odds), has_only_weights(other_odds)
  require is_fated(one, one_odds, steps, at, draw, seed)
  require is_fated(other, other_odds, steps, at, draw, seed)

  claim one == other or has_improved(other, one, one_odds, other_odds)

  // Both outcomes won a race over the same distances.
  step_seed = nth_number(stream(seed, draw), at)
  if nth_step(steps, none, at) is some(step) {
    luck.winners_agree(one, one_odds, other, other_odds, step.odds, step.outcome, step_seed)
  } else {
    luck.winners_agree(one, one_odds, other, other_odds, [], none, step_seed)
  }
}

// The same for a named event.
pub proof fn fated_names_agree(
  one: Str,
  one_odds: NamedOdds,
  other: Str,
  other_odds: NamedOdds,
  steps: [Step],
  event: Str,
  nth: Int,
  draw: Int,
  seed: Int,
) {
  require event.size <= Size.max_items(), fits_int(nth), fits_int(draw), fits_int(seed)
  require is_fated_by_name(one, one_odds, steps, event, nth, draw, seed)
  require is_fated_by_name(other, other_odds, steps, event, nth, draw, seed)

  claim one == other or has_improved_by_name(other, one, one_odds, other_odds)

  step_seed = named_seed(event, nth, draw, seed)
  if nth_step(steps, event, nth) is some(step) {
    recorded = step.with_names(step.odds)
    named_luck.winners_agree(
      one,
      one_odds,
      other,
      other_odds,
      recorded,
      step.outcome_name(),
      step_seed,
    )
  } else {
    unrecorded = NamedOdds { options: [], odds: [] }
    named_luck.winners_agree(one, one_odds, other, other_odds, unrecorded, none, step_seed)
  }
}

// Whether the roll at `at` has this step's event and outcome. Named outcomes go by their names.
pub spec fn repeats_step(outcomes: [Int], named: [NamedOutcome?], at: Int, step: Step) -> Bool {
  0 <= at < outcomes.size
    and event_in(named, at) == step.event()
    and if step.names is none {
      outcomes[at] == step.outcome
    } else {
      outcome_in(named, at) == step.outcome_name()
    }
}

// Whether two histories agree for exactly their first `size` steps.
spec fn is_shared_start(size: Int, outcomes: [Int], named: [NamedOutcome?], steps: [Step]) -> Bool {
  0 <= size <= min(outcomes.size, steps.size)
    and (every at in 0..size { repeats_step(outcomes, named, at, steps[at]) })
    and (size == steps.size or not repeats_step(outcomes, named, size, steps[size]))
}

// Whether two histories agree before `departure` and not at it, or with none, agree throughout.
pub spec fn is_first_departure(
  departure: Int?,
  outcomes: [Int],
  named: [NamedOutcome?],
  steps: [Step],
) -> Bool {
  shared = departure else outcomes.size
  0 <= shared <= min(outcomes.size, steps.size)
    and (every at in 0..shared { repeats_step(outcomes, named, at, steps[at]) })
    and if shared < min(outcomes.size, steps.size) {
      not repeats_step(outcomes, named, shared, steps[shared])
    } else {
      (departure is none) == (outcomes.size == steps.size)
    }
}
