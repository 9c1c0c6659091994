// A replay: one alternative history, which a policy makes by rolling and taking back.
part of sameluck

// One alternative history in the making. Its nth roll of an event meets the luck of the record's
// nth step of that event. Unnamed rolls and steps count as one more event.
pub type Replay {
  pub readonly record: read Record,

  // What has been rolled and not taken back. Each outcome is a position among the options of its
  // own roll.
  pub readonly outcomes: List<Int>,
  pub readonly names: List<NamedOutcome?>,  // Their names, at least to the last named roll.

  bookkeeper: Bookkeeper,
  counts: events.Counts,
  step_seeds: random.Rng,  // For the unnamed rolls.
  rewinder: Rewinder,      // Winds `step_seeds` back.
  names_seed: u64,
  draw: ProofOnly<Int>,
  seed: ProofOnly<Int>,
}
  claim @names.size <= @outcomes.size
  claim every event: Str? { @counts.of(event) == @roll_count(event) }

  // Whatever has been rolled, each unnamed roll that's left has used exactly one of this draw's
  // numbers.
  claim identical(@step_seeds, advanced(stream_spec(@seed, @draw), @counts.of(none)))
  claim identical(@rewinder.start, stream_spec(@seed, @draw))
  claim @names_seed == nth_number(stream_spec(@seed, @draw), 0)
  claim is_shared_start(@bookkeeper.matched, @outcomes, @names, @record.steps)

// Starts an alternative history. Each of a seed's 2^62 draws is an independent guess at the hidden
// luck, and the same two numbers always give the same luck, whatever odds are rolled with it. Other
// records share that luck, so give each its own seed if you combine their histories.
pub fn Record.replay(self, draw: Int, seed: Int = 0) -> Replay {
  claim identical(result.record.steps, @steps) and result.outcomes.is_empty()
  claim result.has_luck(draw, seed)

  step_seeds = stream(seed, draw)
  Replay {
    record: self,
    outcomes: [],
    names: [],
    bookkeeper: Bookkeeper {},
    counts: events.Counts(),
    step_seeds,
    rewinder: Rewinder(step_seeds),
    names_seed: first_number(step_seeds),
    draw: proof_only(draw),
    seed: proof_only(seed),
  }
}

// Rolls an unnamed step under these odds, and returns its outcome. Options are matched with the
// record's by position, and one that either list leaves off has a weight of zero there. Once the
// record has no unnamed step left, the luck is fresh.
pub fn Replay.roll(edit self, odds: [F64]) -> Int fails Refusal {
  spec at = (old @outcomes).size
  spec nth = (old self).roll_count(none)

  claim succeeds == can_roll(odds)
  claim if fails Refusal { step, .. } { step == at and identical(self, old self) }
  claim identical(@record.steps, (old self).record.steps)
  claim if succeeds {
    @outcomes == old @outcomes + [result] and is_possible(odds, result)
  }

  claim if succeeds { @follows(old self, none) }
  claim if succeeds and nth_step(@record.steps, none, nth) is some(met) { met.allows(result, odds) }
  claim @has_luck(old @draw, old @seed)
  claim if succeeds { is_fated(result, odds, @record.steps, nth, @draw, @seed) }

  if fault_in_odds(odds) is some(reason) { fail Refusal { step: @outcomes.size, reason } }

  // Each step has its own generator, so that a step with more options doesn't shift later luck.
  seed = @step_seeds.next()
  outcome = if @record.index.find(none, @counts.next(none)) is some(met) {
    luck.replay_step(@record.steps[met].odds, @record.steps[met].outcome, odds, seed)
  } else {
    luck.unrecorded_step(odds, seed)
  }

  @bookkeeper.push(edit @outcomes, @record, outcome, none)
  proof one_more_roll(old @outcomes, old @names, @outcomes, @names)
  outcome
}

// Rolls a named event, and returns the name of its outcome. Each option is a name and a weight.
// They're matched with the record's by name, and one that either side leaves off has a weight of
// zero there. Once the record has no step of this event left, the luck is fresh.
pub fn Replay.roll_named(edit self, event: Str, options: [(Text, F64)]) -> Text fails Refusal {
  spec at = (old @outcomes).size
  spec nth = (old self).roll_count(event)
  spec rolled = named_odds(options)

  claim succeeds == can_roll_named(event, options)
  claim if fails Refusal { step, .. } { step == at and identical(self, old self) }
  claim identical(@record.steps, (old self).record.steps)
  claim if succeeds { @follows(old self, event) and @outcome_name(at) == result }
  claim if succeeds {
    options.get(@outcomes[at]) is some((name, weight)) and name == result and weight > 0.0
  }

  claim if succeeds and nth_step(@record.steps, event, nth) is some(met) {
    met.allows_by_name(result, rolled)
  }

  claim @has_luck(old @draw, old @seed)
  claim if succeeds {
    is_fated_by_name(result, rolled, @record.steps, event, nth, @draw, @seed)
  }

  options[@roll_listed(names_of(event, options), weights_of(options))].0
}

// Returns the outcome's position among the listed options.
fn Replay.roll_listed(edit self, listed: Names, odds: [F64]) -> Int fails Refusal {
  spec at = (old @outcomes).size
  spec earlier = (old self).roll_count(listed.event)
  spec given = NamedOdds { options: listed.options, odds }

  claim succeeds == (listed.fit(odds.size) and can_roll(odds))
  claim if fails Refusal { step, .. } { step == at and identical(self, old self) }
  claim identical(@record.steps, (old self).record.steps) and @has_luck(old @draw, old @seed)
  claim if succeeds {
    @outcomes == old @outcomes + [result] and is_possible(odds, result)
  }

  claim if succeeds {
    @follows(old self, listed.event) and @outcome_name(at) == listed.options[result]
  }

  claim if succeeds and nth_step(@record.steps, listed.event, earlier) is some(met) {
    met.allows_by_name(listed.options[result], given)
  }

  claim if succeeds {
    is_fated_by_name(
      listed.options[result],
      given,
      @record.steps,
      listed.event,
      earlier,
      @draw,
      @seed,
    )
  }

  if fault_in_roll(odds, listed) is some(reason) { fail Refusal { step: @outcomes.size, reason } }

  nth = @counts.next(listed.event)
  seed = seed_for(listed.event, nth, @names_seed)
  rolled = NamedOdds { options: listed.options, odds }
  outcome = if @record.index.find(listed.event, nth) is some(met) {
    step = @record.steps[met]
    named_luck.replay_step(step.with_names(step.odds), step.outcome, rolled, seed)
  } else {
    named_luck.unrecorded_step(rolled, seed)
  }

  name = NamedOutcome { event: listed.event, outcome: listed.options[outcome] }
  @bookkeeper.push_named(edit @outcomes, edit @names, @record, outcome, name)
  proof one_more_roll(old @outcomes, old @names, @outcomes, @names)
  outcome
}

fn fault_in_roll(odds: [F64], listed: read Names?) -> Reason? {
  in_weights = fault_in_odds(odds)
  (listed else return in_weights).fault(odds.size, in_weights)
}

// Removes the last roll from the history, named or not, and returns whether there was one. Its luck
// is put back, so the next roll of that event meets the same luck again.
pub fn Replay.take_back(edit self) -> Bool {
  claim result == not (old @outcomes).is_empty()
  claim if result {
    (old self).follows(self, event_at_spec(old @names, @outcomes.size))
  } else {
    identical(self, old self)
  }

  claim identical(@record.steps, (old self).record.steps) and @has_luck(old @draw, old @seed)

  if @outcomes.is_empty() { return false }

  event = event_at(@names, @outcomes.size - 1)
  nth = @counts.take_back(event)
  if event is none { @step_seeds = @rewinder.after(nth) }
  @bookkeeper.pop(edit @outcomes, edit @names)
  proof one_more_roll(@outcomes, @names, old @outcomes, old @names)
  true
}

// The event of the roll at this position, or none if it's unnamed or there's no such roll.
pub fn Replay.event(self, at: Int) -> Str? {
  claim result == event_at_spec(@names, at)

  event_at(@names, at)
}

// The name of that roll's outcome, or none likewise.
pub fn Replay.outcome_name(self, at: Int) -> Str? {
  claim result == outcome_at_spec(@names, at)

  outcome_at(@names, at)
}

// Its outcomes and names, as a report keeps them.
fn Replay.into_history(take self) -> (List<Int>, List<NamedOutcome?>) {
  @bookkeeper.finish(@outcomes, @names)
}

// Whether it was started with this draw and seed.
pub spec fn Replay.has_luck(self, draw: Int, seed: Int) -> Bool { @draw == draw and @seed == seed }

// How many of its rolls are of this event.
pub spec fn Replay.roll_count(self, event: Str?) -> Int {
  roll_events(@outcomes, @names).count_of(event)
}

// Whether it's `before` with one more roll, which is of this event.
pub spec fn Replay.follows(self, before: Replay, event: Str?) -> Bool {
  at = before.outcomes.size
  @outcomes.size == at + 1
    and @outcomes[..at] == before.outcomes
    and event_at_spec(@names, at) == event
    and (every earlier in 0..at {
      name_at_spec(@names, earlier) == name_at_spec(before.names, earlier)
    })
    and every other: Str? {
      @roll_count(other) == before.roll_count(other) + Int(other == event)
    }
}
