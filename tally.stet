// What a report counts besides departures and endings. None of this is generic, so that a user's
// release needn't prove it again for each type of ending.
part of sameluck

// How many histories met a recorded step and got the same outcome, met it and got another, or never
// met it. The three add up to the draws.
pub data StepCounts { same: Int, different: Int, never_met: Int }

// A history without its ending.
data Rolls { outcomes: [Int], names: [NamedOutcome?] }

// It only visits the steps that each history met, so short histories of a long record stay cheap.
fn Record.count_steps(self, histories: [Rolls]) -> List<StepCounts> {
  var totals =
    List.filled(@steps.size, StepCounts { same: 0, different: 0, never_met: histories.size })
  for rolls in histories { @count_meetings(rolls, edit totals) }
  totals
}

fn Record.count_meetings(self, rolls: Rolls, edit totals: List<StepCounts>) {
  var counts = events.Counts()
  for at, outcome in rolls.outcomes {
    event = event_at(rolls.names, at)
    met = @index.find(event, counts.next(event)) else continue
    totals[met].never_met -= 1
    if @has_at(met, outcome, name_at(rolls.names, at)) {
      totals[met].same += 1
    } else {
      totals[met].different += 1
    }
  }
}

fn Record.unknown_events(self, histories: [Rolls]) -> List<Text> {
  var unknown = Set<Text>()
  for rolls in histories {
    for name in rolls.names {
      if name is some(named) and @index.find(named.event, 0) is none { unknown.add(named.event) }
    }
  }

  unknown.keys()
}
