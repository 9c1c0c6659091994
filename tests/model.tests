// Random records and policies, with named and unnamed steps mixed, against plain versions of the
// rules that search everything from the start.
import sameluck { Record, Replay, Step, StepCounts }

import ./helpers { float_from }

const events: [Str?; 4] = [none, "a", "b", "c"]
const option_names: [Str; 4] = ["w", "x", "y", "z"]

// Stands for a step or a roll. It lists up to three of the four options, starting with any of them.
data Plan { event: u8, first_option: u8, size: u8, weights: [u8; 3] }

fn Plan.name(self) -> Str? { events[@event % 4] }

fn Plan.options(self) -> List<(Text, F64)> {
  List.filled_by(1 + Int(@size % 3), at => {
    ("{option_names[(Int(@first_option) + at) % 4]}", F64(@weights[at] % 4))
  })
}

fn Plan.odds(self) -> List<F64> { @options().map(option => option.1) }

// A step needs a possible outcome, and a roll with none is refused.
fn Plan.step(self) -> Step? {
  outcome = try @odds().find_last_where(weight => weight > 0.0)
  name = @name() else return Step { odds: @odds(), outcome }
  Step.named(name, @options(), @options()[outcome].0)
}

// Returns the outcome as text, or none if the roll was refused.
fn Plan.roll(self, edit replay: Replay, is_reversed: Bool = false) -> Text? {
  options = if is_reversed { @options().reversed() } else { @options() }
  name = @name() else return "{replay.roll(@odds()) catch _ { return none }}"
  replay.roll_named(name, options) catch _ { return none }
}

fn record_of(plans: [Plan]) -> Record { Record(plans.filter_map(plan => plan.step())) }

// An event and its outcome, as a reader would see them.
data Seen { event: Text?, outcome: Text }

fn seen_in_step(step: Step) -> Seen {
  Seen { event: step.event(), outcome: step.outcome_name() else "{step.outcome}" }
}

// The policy skips the next plan after an "x" or a 1, so its histories differ in their events.
fn play(plans: [Plan], edit replay: Replay) -> List<Seen> {
  var seen = List<Seen>(), is_skipping = false
  for plan in plans {
    if replace(edit is_skipping, false) { continue }
    outcome = plan.roll(edit replay) else continue
    is_skipping = outcome is "x" | "1"
    seen.push(Seen { event: plan.name(), outcome })
  }

  seen
}

fn plain_departure(rolled: [Seen], recorded: [Seen]) -> Int? {
  for at in 0..max(rolled.size, recorded.size) {
    if rolled.get(at) != recorded.get(at) { return at }
  }

  none
}

fn plain_counts(histories: [List<Seen>], recorded: [Seen], at: Int) -> StepCounts {
  step = recorded[at]
  nth = recorded[..at].count(earlier => earlier.event == step.event)
  met = histories.filter_map(
    rolled => copy rolled.filter(roll => roll.event == step.event).get(nth)
  )
  StepCounts {
    same: met.count(roll => roll.outcome == step.outcome),
    different: met.count(roll => roll.outcome != step.outcome),
    never_met: histories.size - met.size,
  }
}

test "a report is true of what the policy saw" (steps: List<Plan>, others: List<Plan>, seed: Int) {
  record = record_of(steps)
  recorded = record.steps.map(seen_in_step)

  // Starting with some of the record's own steps makes late departures common.
  plans = steps.first_items(each(0, 3, steps.size)) + others
  report = record.what_if([], (edit replay) => {
    seen = play(plans, edit replay)
    expect replay.departure() == plain_departure(seen, recorded)
    seen
  }, 5, seed)

  var unknown = List<Text>()
  for history in report.histories {
    expect history.departure == plain_departure(history.ending, recorded)
    expect history.outcomes.size == history.ending.size
    for at, roll in history.ending {
      expect history.event(at) == roll.event
      expect roll.outcome == (history.outcome_name(at) else "{history.outcomes[at]}")
      if roll.event is some(name) and not recorded.any(step => step.event == name) {
        unknown.push_unique(name)
      }
    }
  }

  histories = report.histories.map(history => history.ending)
  expect report.step_counts
    == List.filled_by(recorded.size, at => plain_counts(histories, recorded, at))
  expect report.unknown_events == unknown
}

test "an event's rolls are the same with no other event's, and with their options reversed" (
  steps: List<Plan>,
  plans: List<Plan>,
  draw: Int,
  seed: Int,
) {
  record = record_of(steps)
  var mixed = record.replay(draw, seed)
  outcomes = plans.map(plan => plan.roll(edit mixed))
  for event in events {
    var alone = record.replay(draw, seed)
    for at, plan in plans {
      if plan.name() == event {
        expect plan.roll(edit alone, is_reversed: true) == outcomes[at]
      }
    }
  }
}

// The weight that a plan gives an outcome that `roll` returned.
fn Plan.weight(self, outcome: Str) -> F64 {
  if @name() is none { return @odds().get(outcome.to_int() else -1) else 0.0 }
  @options().sum(((name, weight)) => if name == outcome { weight } else { 0.0 })
}

test "a roll only switches from its step's outcome to one whose odds improved relative to it" (
  steps: List<Plan>,
  plans: List<Plan>,
  draw: Int,
  seed: Int,
) {
  record = record_of(steps)
  var replay = record.replay(draw, seed), unmet = steps.filter(plan => plan.step() is not none)
  for plan in plans {
    outcome = plan.roll(edit replay) else continue
    expect plan.weight(outcome) > 0.0

    at = unmet.find_where(step => step.name() == plan.name()) else continue
    met = unmet.remove(at)
    observed = seen_in_step(met.step() else panic("it's in the record")).outcome
    expect outcome == observed
      or plan.weight(outcome) * met.weight(observed) > met.weight(outcome) * plan.weight(observed)
  }
}

test "unchanged odds reproduce a named record, with weights from all over a float's range" (
  steps: List<(u8, List<u64>)>,
  draw: Int,
  seed: Int,
) {
  rolls = steps.map(((event, bits)) => {
    weights = bits.map(float_from) + [F64.from_bits(1)]
    ("e{event % 3}", List.filled_by(weights.size, at => ("o{at}", weights[at])))
  })

  // What was observed is as unlikely as it can be, so rounding makes ties common.
  record =
    Record(rolls.map(((event, options)) => Step.named(event, options, "o{options.size - 1}")))
  var replay = record.replay(draw, seed)
  for (event, options) in rolls {
    expect replay.roll_named(event, options.reversed()) == "o{options.size - 1}"
  }

  expect replay.departure() is none
}

type Move = roll(Plan) | back

// Makes one move, and keeps the plans whose rolls should be left on the replay.
fn Move.make(self, edit replay: Replay, edit kept: List<Plan>) {
  match self {
    :roll(plan) => if plan.roll(edit replay) is not none { kept.push(plan) }
    :back => expect replay.take_back() == (kept.pop() is not none)
  }
}

// Starts with some of the record's own steps, so that taking back often undoes a departure.
fn moves_after(steps: [Plan], others: [Move]) -> List<Move> {
  steps.first_items(each(0, 3, steps.size)).map(plan => Move.roll(plan)) + others
}

test "after any moves, a replay is like a new one with just the rolls that are left" (
  steps: List<Plan>,
  others: List<Move>,
  draw: Int,
  seed: Int,
) {
  record = record_of(steps)
  var replay = record.replay(draw, seed), kept = List<Plan>()
  for move in moves_after(steps, others) {
    move.make(edit replay, edit kept)

    var fresh = record.replay(draw, seed)
    for plan in kept { _ = plan.roll(edit fresh) }
    expect replay.outcomes == fresh.outcomes and replay.departure() == fresh.departure()
    for at in 0..=kept.size {
      expect replay.event(at) == fresh.event(at)
      expect replay.outcome_name(at) == fresh.outcome_name(at)
    }
  }
}

test "a policy that takes rolls back gets the report of one that never made them" (
  steps: List<Plan>,
  others: List<Move>,
  seed: Int,
) {
  record = record_of(steps)
  moves = moves_after(steps, others)
  var kept = List<Plan>()
  wavering = record.what_if(0, (edit replay) => {
    kept.clear()
    for move in moves { move.make(edit replay, edit kept) }
    replay.outcomes.sum()
  }, 5, seed)

  direct = record.what_if(0, (edit replay) => {
    for plan in kept { _ = plan.roll(edit replay) }
    replay.outcomes.sum()
  }, 5, seed)

  expect wavering.histories == direct.histories and wavering.changed_count == direct.changed_count
  expect wavering.departure_counts == direct.departure_counts
  expect wavering.step_counts == direct.step_counts
  expect wavering.unknown_events == direct.unknown_events
}
