// What a report counts about its histories' rolls: where they departed, how each step fared, and
// which events were unknown. None of this code is generic, since a user's release would have to
// prove it again for each type of ending, and would fail to for the index in `count_departures`.
part of sameluck

// A history without its ending.
data Rolls { outcomes: [Int], names: [NamedOutcome?] }

// Departures.

fn count_departures(departures: [Int?], step_count: Size) -> List<Int> {
  proved require every departure in departures {
    if departure is some(at) { 0 <= at <= step_count }
  }

  claim result.size == step_count + 1
  claim every at, count in result { count == departures.count(departure => departure == at) }

  var counts = List.filled(step_count + 1, 0)
  for departure in departures {
    if departure is some(at) { counts[at] += 1 }
  }

  counts
}

pub spec fn counts_departures<Ending: Owned>(counts: [Int], histories: [History<Ending>]) -> Bool {
  every at, count in counts { count == histories.count(history => history.departure == at) }
}

// Steps.

// How many histories met a recorded step and got the same outcome, met it and got another, or never
// met it. The three add up to the draws.
pub data StepCounts { same: Int, different: Int, never_met: Int }

// It only visits the steps that each history met, so short histories of a long record stay cheap.
fn Record.count_steps(self, histories: [Rolls]) -> List<StepCounts> {
  claim result.size == @steps.size
  claim every at, total in result {
    total.same == histories.count(rolls => fate(rolls.outcomes, rolls.names, @steps, at) is :same)
      and total.different
        == histories.count(rolls => fate(rolls.outcomes, rolls.names, @steps, at) is :different)
      and total.never_met
        == histories.count(rolls => fate(rolls.outcomes, rolls.names, @steps, at) is :never_met)
      and total.same + total.different + total.never_met == histories.size
  }

  var totals =
    List.filled(@steps.size, StepCounts { same: 0, different: 0, never_met: histories.size })
  for done, rolls in histories {
    invariant every at, total in totals {
      total.same == histories[..done].count(it => fate(it.outcomes, it.names, @steps, at) is :same)
        and total.different
          == histories[..done].count(it => fate(it.outcomes, it.names, @steps, at) is :different)
        and total.never_met
          == histories.size
            - done
            + histories[..done].count(it => fate(it.outcomes, it.names, @steps, at) is :never_met)
        and total.same + total.different + total.never_met == histories.size
    }

    @count_meetings(rolls, edit totals)
  }

  totals
}

// Moves one history out of `never_met`, for each step that it met.
fn Record.count_meetings(self, rolls: Rolls, edit totals: List<StepCounts>) {
  proved require totals.size == @steps.size
  proved require every total in totals {
    total.never_met > 0 and max(total.same, total.different) < Int.max_value()
  }

  claim totals.size == @steps.size
  claim every step, total in totals {
    total.adds_to((old totals)[step], fate(rolls.outcomes, rolls.names, @steps, step))
  }

  spec rolled = roll_events(rolls.outcomes, rolls.names)
  var counts = events.Counts()
  for at, outcome in rolls.outcomes {
    invariant totals.size == @steps.size
    invariant every event: Str? { counts.of(event) == rolled[..at].count_of(event) }
    invariant every step, total in totals {
      if meeting(rolled, @steps, step) is some(roll) and roll < at {
        total.adds_to((old totals)[step], fate(rolls.outcomes, rolls.names, @steps, step))
      } else {
        total == (old totals)[step]
      }
    }

    proof meeting_is_mutual(rolled, @steps, at)
    event = event_at(rolls.names, at)
    met = @index.find(event, counts.next(event)) else continue
    totals[met].never_met -= 1
    if @has_at(met, outcome, name_at(rolls.names, at)) {
      totals[met].same += 1
    } else {
      totals[met].different += 1
    }
  }
}

pub spec fn counts_steps<Ending: Owned>(
  totals: [StepCounts],
  histories: [History<Ending>],
  steps: [Step],
) -> Bool {
  totals.size == steps.size and every at, total in totals {
    total.same == histories.count(it => fate(it.outcomes, it.names, steps, at) is :same)
      and total.different
        == histories.count(it => fate(it.outcomes, it.names, steps, at) is :different)
      and total.never_met
        == histories.count(it => fate(it.outcomes, it.names, steps, at) is :never_met)
      and total.same + total.different + total.never_met == histories.size
  }
}

type Fate = same | different | never_met

// How the recorded step at `at` fared in a history.
spec fn fate(outcomes: [Int], names: [NamedOutcome?], steps: [Step], at: Int) -> Fate {
  roll = meeting(roll_events(outcomes, names), steps, at) else return :never_met
  if repeats_step(outcomes, names, roll, steps[at]) { :same } else { :different }
}

spec fn StepCounts.adds_to(self, before: StepCounts, fared: Fate) -> Bool {
  @same == before.same + Int(fared is :same)
    and @different == before.different + Int(fared is :different)
    and @never_met == before.never_met - Int(fared is not :never_met)
}

// The position of the roll that meets a step. An event's nth step is met by its nth roll.
spec fn meeting(rolled: [Str?], steps: [Step], at: Int) -> Int? {
  if not 0 <= at < steps.size { return none }
  find_nth(rolled, steps[at].event(), rank(step_events(steps), at))
}

// A roll meets just the step that's looked up for it.
proof fn meeting_is_mutual(rolled: [Str?], steps: [Step], roll: Int) {
  require 0 <= roll < rolled.size

  claim every step in 0..steps.size {
    (meeting(rolled, steps, step) == roll)
      == (find_nth(step_events(steps), rolled[roll], rank(rolled, roll)) == step)
  } by {
    events.rank_is_found(rolled, roll)
  }
}

// Unknown events.

fn Record.unknown_events(self, histories: [Rolls]) -> List<Text> {
  claim result == first_appearances(all_unknown_in(histories, @steps))

  var unknown = Set<Text>()
  for done, rolls in histories {
    spec earlier = all_unknown_in(histories[..done], @steps)

    invariant unknown.keys() == first_appearances(earlier)

    for at, name in rolls.names {
      spec so_far = earlier + unknown_in(rolls.names[..at], @steps)

      invariant unknown.keys() == first_appearances(so_far)

      if name is some(roll) and @index.find(roll.event, 0) is none {
        prove earlier + unknown_in(rolls.names[..at + 1], @steps) == so_far + [roll.event]
        proof one_more_appearance(so_far, roll.event)
        unknown.add(roll.event)
      }
    }
  }

  unknown.keys()
}

// Whether `unknown` has each event that was rolled and that no step has, once, in order of first
// appearance.
pub spec fn lists_unknown<Ending: Owned>(
  unknown: [Text],
  histories: [History<Ending>],
  steps: [Step],
) -> Bool {
  rolls = histories.map(history => Rolls { outcomes: history.outcomes, names: history.names })
  unknown == first_appearances(all_unknown_in(rolls, steps))
}

spec fn all_unknown_in(histories: [Rolls], steps: [Step]) -> [Text] {
  last = histories.last() else return []
  all_unknown_in(histories[..histories.size - 1], steps) + unknown_in(last.names, steps)
}

// The events of a history's named rolls, without those that any step has.
spec fn unknown_in(names: [NamedOutcome?], steps: [Step]) -> [Text] {
  last = names.last() else return []
  earlier = unknown_in(names[..names.size - 1], steps)
  roll = last else return earlier
  if any step in steps { step.event() == roll.event } { earlier } else { earlier + [roll.event] }
}

// Each of these events once, in order of first appearance.
spec fn first_appearances(rolled: [Text]) -> [Text] {
  claim every event: Text { result.count_of(event) == Int(rolled.has(event)) }

  last = rolled.last() else return []
  earlier = rolled[..rolled.size - 1]
  if earlier.has(last) { first_appearances(earlier) } else { first_appearances(earlier) + [last] }
}

proof fn one_more_appearance(rolled: [Text], event: Text) {
  spec before = first_appearances(rolled)

  claim first_appearances(rolled + [event])
    == if before.has(event) { before } else { before + [event] }
}
