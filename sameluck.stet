// Takes a recorded series of random outcomes, and draws what would have happened under different
// odds or decisions, holding the underlying luck fixed.

pub module

part tally

must not panic
must terminate

import random
import splitmix

import ./events
import ./luck
import ./named_luck { NamedOdds }
import ./names { event_at, name_at, names_of, outcome_at, weights_of }
import ./odds {
  can_roll, fault_in_observation, fault_in_odds, has_improved, has_only_weights, is_possible,
}
import ./sequence { advanced, first_number, nth_number, stream }

// One random event that was observed. `odds` has a weight for each option, and needn't add up to 1.
// `outcome` is the position of the option that came up, counting from 0.
pub data Step { odds: List<F64>, outcome: Int, names: Names? = none }

pub type Names = names.Names
pub type NamedOutcome = names.NamedOutcome

// A step of a named event. Each option is a name and a weight, and `outcome` is one of the names.
pub fn Step.named(event: Str, options: [(Text, F64)], outcome: Str) -> Step {
  var listed = names_of(event, options)
  position = listed.options.find(outcome) else options.size

  // An outcome that isn't an option gets a name and no weight, so that its refusal can print it.
  if position == options.size { listed.options.push(outcome) }
  Step { odds: weights_of(options), outcome: position, names: listed }
}

// The name of its event, or none if it's unnamed.
pub fn Step.event(self) -> Str? { (try @names).event }

// The name of its outcome, or none if it's unnamed.
pub fn Step.outcome_name(self) -> Str? { try (try @names).options.get(@outcome) }

fn Step.named_odds(self) -> NamedOdds {
  NamedOdds { options: (@names else never).options, odds: @odds }
}

fn Step.fault(self) -> Reason? {
  in_weights = fault_in_observation(@odds, @outcome)
  if @names is some(listed) { listed.fault(@odds.size, in_weights) } else { in_weights }
}

pub type Reason = odds.Reason
pub type NamedReason = names.NamedReason

// Says which step was refused, counting from 0, and why.
pub data Refusal { step: Int, reason: Reason }

Refusal is Shown {
  fn text(self) -> Text { "step {@step}: {@reason}" }
}

// What really happened.
pub type Record { pub readonly steps: List<Step>, index: events.Index }
  claim every step in @steps { step.could_happen() }

Record is Equal

// Fails at the first step that couldn't have happened, since no luck would agree with it.
pub fn Record.new(take steps: List<Step>) -> Record fails Refusal {
  claim succeeds == every step in old steps { step.could_happen() }
  claim if succeeds { identical(result.steps, old steps) }
  claim if fails Refusal { step: at, .. } {
    0 <= at < (old steps).size
      and not (old steps)[at].could_happen()
      and every step in (old steps)[..at] { step.could_happen() }
  }

  for at, step in steps {
    if step.fault() is some(reason) { fail Refusal { step: at, reason } }
  }

  index = events.Index(steps.map(step => step.event()))
  Record { steps, index }
}

pub fn Record.outcomes(self) -> List<Int> {
  claim result.size == @steps.size and every at, step in @steps { result[at] == step.outcome }

  @steps.map(step => step.outcome)
}

// One alternative history in the making. Its nth roll of an event meets the luck of the record's
// nth step of that event. Unnamed rolls and steps count as one more event.
pub type Replay {
  pub readonly record: read Record,

  // What has been rolled so far. Each outcome is a position among the options of its own roll.
  pub readonly outcomes: List<Int>,
  pub readonly names: List<NamedOutcome?>,  // Their names, as far as the last named roll.

  matched: Size,  // How many rolls came before any departure.
  counts: events.Counts,
  step_seeds: random.Rng,  // For the unnamed rolls.
  names_seed: u64,
  draw: ProofOnly<Int>,
  seed: ProofOnly<Int>,
}
  // Whatever has been rolled, each unnamed roll has used exactly one of this draw's numbers.
  claim identical(@step_seeds, advanced(stream(@seed, @draw), count_rolls(@outcomes, @names, none)))
  claim is_shared_start(@matched, @outcomes, @names, @record.steps)

// Whether it was started with this draw and seed.
pub spec fn Replay.has_luck(self, draw: Int, seed: Int) -> Bool { @draw == draw and @seed == seed }

// Starts an alternative history. Each of a seed's 2^62 draws is an independent guess at the hidden
// luck, and the same two numbers always give the same luck, whatever odds are rolled with it.
pub fn Record.replay(self, draw: Int, seed: Int = 0) -> Replay {
  claim identical(result.record.steps, @steps) and result.outcomes.is_empty()
  claim result.has_luck(draw, seed)

  // The seed is scrambled, since a stream's index only adds a multiple of the golden ratio to it.
  // Seeds that differ by such a multiple would otherwise have the same draws under other numbers.
  step_seeds = random.stream(splitmix.mix(u64.wrap(seed)), draw)
  Replay {
    record: self,
    outcomes: [],
    names: [],
    matched: 0,
    counts: events.Counts(),
    step_seeds,
    names_seed: first_number(step_seeds),
    draw: proof_only(draw),
    seed: proof_only(seed),
  }
}

// Rolls an unnamed step under these odds, and returns its outcome. Options are matched with the
// record's by position, and one that either list leaves off has a weight of zero there. Once the
// record has no unnamed step left, the luck is fresh.
pub fn Replay.roll(edit self, odds: [F64]) -> Int fails Refusal {
  spec at = (old @outcomes).size
  spec nth = count_rolls(old @outcomes, old @names, none)

  claim succeeds == can_roll(odds)
  claim if fails Refusal { step, .. } { step == at and identical(self, old self) }
  claim identical(@record.steps, (old self).record.steps)
  claim if succeeds {
    @outcomes == old @outcomes + [result] and is_possible(odds, result)
  }

  claim if succeeds and nth_step(@record.steps, none, nth) is some(met) { met.allows(result, odds) }
  claim @has_luck(old @draw, old @seed)
  claim if succeeds { is_fated(result, odds, @record.steps, nth, @draw, @seed) }

  if fault_in_odds(odds) is some(reason) { fail Refusal { step: @outcomes.size, reason } }

  // Each step has its own generator, so that a step with more options doesn't shift later luck.
  seed = @step_seeds.next()
  outcome = if @record.index.find(none, @counts.next(none)) is some(met) {
    luck.replay_step(@record.steps[met].odds, @record.steps[met].outcome, odds, seed)
  } else {
    luck.unrecorded_step(odds, seed)
  }

  if @matched == @outcomes.size and @record.has_at(@matched, outcome, none) { @matched += 1 }
  @outcomes.push(outcome)
  outcome
}

// Rolls a named event, and returns the name of its outcome. Each option is a name and a weight.
// They're matched with the record's by name, and one that either side leaves off has a weight of
// zero there. Once the record has no step of this event left, the luck is fresh.
pub fn Replay.roll_named(edit self, event: Str, options: [(Text, F64)]) -> Text fails Refusal {
  listed = names_of(event, options)
  odds = weights_of(options)
  if fault_in_roll(odds, listed) is some(reason) { fail Refusal { step: @outcomes.size, reason } }

  options[@roll_listed(listed, odds)].0
}

fn fault_in_roll(odds: [F64], listed: read Names?) -> Reason? {
  in_weights = fault_in_odds(odds)
  (listed else return in_weights).fault(odds.size, in_weights)
}

fn Replay.roll_listed(edit self, listed: Names, odds: [F64]) -> Int {
  nth = @counts.next(listed.event)
  seed = seed_for(listed.event, nth, @names_seed)
  rolled = NamedOdds { options: listed.options, odds }
  outcome = if @record.index.find(listed.event, nth) is some(met) {
    step = @record.steps[met]
    named_luck.replay_step(step.named_odds(), step.outcome, rolled, seed)
  } else {
    named_luck.unrecorded_step(rolled, seed)
  }

  name = NamedOutcome { event: listed.event, outcome: listed.options[outcome] }
  if @matched == @outcomes.size and @record.has_at(@matched, outcome, name) { @matched += 1 }
  @names.grow_to(@outcomes.size, none)
  @names.push(name)
  @outcomes.push(outcome)
  outcome
}

// The seed of a named event's nth roll. Each event's seeds count up from a random start of its own.
fn seed_for(event: Str, nth: Int, names_seed: u64) -> u64 {
  named_luck.number_for(event, names_seed) +% u64.wrap(nth)
}

// The event of the roll at this position, or none if it's unnamed or there's no such roll.
pub fn Replay.event(self, at: Int) -> Str? { event_at(@names, at) }

// The name of that roll's outcome, or none likewise.
pub fn Replay.outcome_name(self, at: Int) -> Str? { outcome_at(@names, at) }

// Returns the first step at which this history differs from the record in its event or its outcome,
// or none if they're the same. If one is only the start of the other, that's the step where the
// shorter one stops. It doesn't search the history, so a policy may ask at every step.
pub fn Replay.departure(self) -> Int? {
  claim is_first_departure(result, @outcomes, @names, @record.steps)

  if @matched == @outcomes.size == @record.steps.size { none } else { @matched }
}

fn Record.departure_of(self, outcomes: [Int], named: [NamedOutcome?]) -> Int? {
  claim is_first_departure(result, outcomes, named, @steps)

  for at, outcome in outcomes {
    if not @has_at(at, outcome, name_at(named, at)) { return at }
  }

  if outcomes.size < @steps.size { outcomes.size } else { none }
}

// Whether the record has a step at this position with the event and the outcome of this roll.
fn Record.has_at(self, at: Int, outcome: Int, name: read NamedOutcome?) -> Bool {
  step = @steps.get(at) else return false
  named = name else return step.names is none and step.outcome == outcome
  step.event() == named.event and step.outcome_name() == named.outcome
}

// How many alternative histories to draw.
pub type Draws = Size where it >= 1

// What might have happened. `outcomes`, `departure` and `names` are as in a `Replay`.
pub data History<Ending: Owned> {
  outcomes: List<Int>,
  departure: Int?,
  ending: Ending,
  names: List<NamedOutcome?> = [],
}

// The event of the roll at this position, or none if it's unnamed or there's no such roll.
pub fn History.event(self, at: Int) -> Str? { event_at(@names, at) }

// The name of that roll's outcome, or none likewise.
pub fn History.outcome_name(self, at: Int) -> Str? { outcome_at(@names, at) }

pub type Report<Ending: Owned> {
  pub readonly histories: List<History<Ending>>,  // One for each draw, in order.
  pub readonly changed_count: Size,               // How many of them didn't end as the record did.

  // How many first departed at each step. The last is for those that went on past the record's end.
  pub readonly departure_counts: List<Int>,
  pub readonly step_counts: List<StepCounts>,  // One for each recorded step.

  // Each name that was rolled but is nowhere in the record, once, in order of first appearance.
  pub readonly unknown_events: List<Text>,
}

// How often the ending changed, from 0 to 1.
pub fn Report.change_rate(self) -> F64 { F64(@changed_count) / F64(@histories.size) }

// Draws alternative histories under a policy, and compares their endings with the actual one.
//
// The policy is called once for each draw. It plays from the first step, calls `roll` or
// `roll_named` for each random event, and returns how things ended. It may choose its odds by what
// it has rolled so far, and stop before or after the record does. If it fails, so does this call.
pub fn Record.what_if<Ending: Owned + Equal, E>(
  self,
  actual_ending: Ending,
  policy: fn(edit Replay) -> Ending fails E,
  draws: Draws = 10_000,
  seed: Int = 0,
) -> Report<Ending> fails E {
  claim if succeeds {
    result.histories.size == draws
      and result.changed_count == result.histories.count(drawn => drawn.ending != actual_ending)
      and has_true_departures(result.histories, @steps)
      and result.departure_counts.size == @steps.size + 1
      and counts_departures(result.departure_counts, result.histories)
  }

  var histories = List<History<Ending>>()
  for draw in 0..draws {
    var replay = @replay(draw, seed)
    ending = policy(edit replay)

    // The replay's own departure wouldn't do, since a policy can swap in another record's replay.
    departure = @departure_of(replay.outcomes, replay.names)
    histories.push(History { outcomes: replay.outcomes, departure, ending, names: replay.names })
  }

  changed_count = histories.count(history => history.ending != actual_ending)
  departure_counts = count_departures(histories.map(history => history.departure), @steps.size)
  rolls = histories.map(history => Rolls { outcomes: history.outcomes, names: history.names })
  step_counts = @count_steps(rolls)
  unknown_events = @unknown_events(rolls)
  Report { histories, changed_count, departure_counts, step_counts, unknown_events }
}

// Like `what_if`, for new odds that are known in advance, with one list for each step. `ending_of`
// says how a list of outcomes ends, and judges the record's too. The nth row replays the nth step,
// named or not, with its options in their recorded order. Rows past the record's end are unnamed.
pub fn Record.what_if_odds<Ending: Owned + Equal>(
  self,
  new_odds: [List<F64>],
  ending_of: fn([Int]) -> Ending,
  draws: Draws = 10_000,
  seed: Int = 0,
) -> Report<Ending> fails Refusal {
  claim succeeds == can_replay(new_odds, @steps)
  claim if fails Refusal { step, .. } {
    0 <= step < new_odds.size
      and not can_replay_row(new_odds[step], @steps, step)
      and can_replay(new_odds[..step], @steps)
  }

  claim if succeeds {
    result.histories.size == draws
      and every history in result.histories { obeys_odds(history.outcomes, new_odds, @steps) }
  }

  claim if succeeds {
    every draw, history in result.histories {
      are_fated(history.outcomes, new_odds, @steps, draw, seed)
    }
  }

  claim if succeeds {
    has_true_departures(result.histories, @steps)
      and result.departure_counts.size == @steps.size + 1
      and counts_departures(result.departure_counts, result.histories)
  }

  claim if succeeds {
    (every history in result.histories { identical(history.ending, ending_of(history.outcomes)) })
      and result.changed_count
        == result.histories.count(drawn => drawn.ending != ending_of(@outcomes()))
  }

  for step, odds in new_odds {
    if fault_in_roll(odds, @names_at(step)) is some(reason) { fail Refusal { step, reason } }
  }

  @what_if(ending_of(@outcomes()), (edit replay) => {
    replay.roll_all(new_odds)
    ending_of(replay.outcomes)
  }, draws, seed)
}

fn Replay.roll_all(edit self, new_odds: [List<F64>]) {
  require @outcomes.is_empty()
  proved require can_replay(new_odds, @record.steps)

  claim succeeds
  claim if succeeds { obeys_odds(@outcomes, new_odds, (old self).record.steps) }
  claim if succeeds {
    are_fated(@outcomes, new_odds, (old self).record.steps, old @draw, old @seed)
  }

  record = @record
  for at, odds in new_odds {
    _ = if record.names_at(at) is some(listed) { @roll_listed(listed, odds) } else { @roll(odds) }
  }
}

fn Record.names_at(self, at: Int) -> read Names? { (try @steps.get(at)).names }

// This isn't generic, since a user's release would have to prove its index again for each type of
// ending, and would fail to.
fn count_departures(departures: [Int?], step_count: Size) -> List<Int> {
  proved require every departure in departures {
    if departure is some(at) { 0 <= at <= step_count }
  }

  claim result.size == step_count + 1
  claim every at, count in result { count == departures.count(departure => departure == at) }

  var counts = List.filled(step_count + 1, 0)
  for departure in departures {
    if departure is some(at) { counts[at] += 1 }
  }

  counts
}

// How many of a history's rolls are of this event.
pub spec fn count_rolls(outcomes: [Int], named: [NamedOutcome?], event: Str?) -> Int {
  range_list(0, outcomes.size).count(at => event_at(named, at) == event)
}

// The step that an event's nth roll meets, if there is one.
pub spec fn nth_step(steps: [Step], event: Str?, nth: Int) -> Step? {
  steps.filter(step => step.event() == event).get(nth)
}

// Whether `outcome` is what these odds give in a draw's nth unnamed roll. Nothing that was rolled
// earlier has a say in it.
pub spec fn is_fated(
  outcome: Int,
  odds: [F64],
  steps: [Step],
  nth: Int,
  draw: Int,
  seed: Int,
) -> Bool {
  step_seed = nth_number(stream(seed, draw), nth)
  step = nth_step(steps, none, nth) else return luck.wins_race(outcome, odds, [], none, step_seed)
  luck.wins_race(outcome, odds, step.odds, step.outcome, step_seed)
}

pub spec fn are_fated(
  outcomes: [Int],
  new_odds: [List<F64>],
  steps: [Step],
  draw: Int,
  seed: Int,
) -> Bool {
  outcomes.size == new_odds.size
    and every at, outcome in outcomes { is_fated(outcome, new_odds[at], steps, at, draw, seed) }
}

// With the luck of one step, an outcome only gives way to one whose odds improved relative to it.
internal proof fn fated_outcomes_agree(
  one: Int,
  one_odds: [F64],
  other: Int,
  other_odds: [F64],
  steps: [Step],
  at: Int,
  draw: Int,
  seed: Int,
) {
  require has_only_weights(one_odds), has_only_weights(other_odds)
  require is_fated(one, one_odds, steps, at, draw, seed)
  require is_fated(other, other_odds, steps, at, draw, seed)

  claim one == other or has_improved(other, one, one_odds, other_odds)

  // Both outcomes won a race over the same distances.
  step_seed = nth_number(stream(seed, draw), at)
  if nth_step(steps, none, at) is some(step) {
    luck.winners_agree(one, one_odds, other, other_odds, step.odds, step.outcome, step_seed)
  } else {
    luck.winners_agree(one, one_odds, other, other_odds, [], none, step_seed)
  }
}

// Whether each row of a table can be rolled, and has no more weights than a named step has options.
pub spec fn can_replay(new_odds: [List<F64>], steps: [Step]) -> Bool {
  every at, odds in new_odds { can_replay_row(odds, steps, at) }
}

pub spec fn can_replay_row(odds: [F64], steps: [Step], at: Int) -> Bool {
  can_roll(odds)
    and if steps.get(at) is some(step) and step.names is some(listed) {
      odds.size <= listed.options.size
    }
}

// Whether each step has an outcome that its new odds make possible, and that the record allows.
pub spec fn obeys_odds(outcomes: [Int], new_odds: [List<F64>], steps: [Step]) -> Bool {
  outcomes.size == new_odds.size and every at, outcome in outcomes {
    is_possible(new_odds[at], outcome)
      and (at >= steps.size or steps[at].allows(outcome, new_odds[at]))
  }
}

pub spec fn has_true_departures<Ending: Owned>(
  histories: [History<Ending>],
  steps: [Step],
) -> Bool {
  every history in histories {
    is_first_departure(history.departure, history.outcomes, history.names, steps)
  }
}

pub spec fn counts_departures<Ending: Owned>(counts: [Int], histories: [History<Ending>]) -> Bool {
  every at, count in counts { count == histories.count(history => history.departure == at) }
}

// Whether the roll at `at` has this step's event and outcome. Named outcomes go by their names.
pub spec fn repeats_step(outcomes: [Int], named: [NamedOutcome?], at: Int, step: Step) -> Bool {
  0 <= at < outcomes.size
    and event_at(named, at) == step.event()
    and if step.names is none {
      outcomes[at] == step.outcome
    } else {
      outcome_at(named, at) == step.outcome_name()
    }
}

// Whether two histories agree for exactly their first `size` steps.
spec fn is_shared_start(size: Int, outcomes: [Int], named: [NamedOutcome?], steps: [Step]) -> Bool {
  0 <= size <= min(outcomes.size, steps.size)
    and (every at in 0..size { repeats_step(outcomes, named, at, steps[at]) })
    and (size == steps.size or not repeats_step(outcomes, named, size, steps[size]))
}

// Whether two histories agree before `departure` and not at it, or with none, agree throughout.
pub spec fn is_first_departure(
  departure: Int?,
  outcomes: [Int],
  named: [NamedOutcome?],
  steps: [Step],
) -> Bool {
  shared = departure else outcomes.size
  0 <= shared <= min(outcomes.size, steps.size)
    and (every at in 0..shared { repeats_step(outcomes, named, at, steps[at]) })
    and if shared < min(outcomes.size, steps.size) {
      not repeats_step(outcomes, named, shared, steps[shared])
    } else {
      (departure is none) == (outcomes.size == steps.size)
    }
}

// Whether an outcome is the observed one, or one whose odds improved relative to the observed
// one's.
pub spec fn Step.allows(self, outcome: Int, new_odds: [F64]) -> Bool {
  outcome == @outcome or has_improved(outcome, @outcome, @odds, new_odds)
}

// Whether a step's weights are finite and not negative, its outcome's is above zero, and any names
// that it has are in order.
pub spec fn Step.could_happen(self) -> Bool {
  has_only_weights(@odds) and is_possible(@odds, @outcome) and @has_names_for(@odds)
}

pub spec fn Step.has_names_for(self, odds: [F64]) -> Bool {
  listed = @names else return true
  listed.fit(odds.size)
}
