// A parcel was late. Would another route have got it there on time, on that particular day?

must not panic

import sameluck { Record, Replay, Step }

const leg_count = 4
const deadline_minutes = 60

type Traffic = clear | slow | jammed

// Both lists have an item for each kind of Traffic, in its order.
table Road | odds: [F64; 3]     | minutes: [Int; 3] {
  highway  | [0.75, 0.15, 0.10] | [10, 16, 32]
  avenue   | [0.50, 0.45, 0.05] | [13, 17, 26]
}

table Plan     | title: Str {
  highway      | "The highway again"
  avenue       | "The avenue all the way"
  avenue_first | "The avenue for two legs, then the highway"
  cautious     | "The highway, but the avenue after any delay"
}

fn Plan.road(self, leg: Int, last_traffic: Traffic) -> Road {
  match self {
    :highway => :highway
    :avenue => :avenue
    :avenue_first => if leg < 2 { :avenue } else { :highway }
    :cautious => if last_traffic is :clear { :highway } else { :avenue }
  }
}

// The policy: an ordinary simulation, which gets its random outcomes from the replay.
fn is_on_time(plan: Plan, edit replay: Replay) -> Bool {
  claim if is_all_traffic(old replay.outcomes) { is_all_traffic(replay.outcomes) }

  var minutes = 0, traffic = Traffic.clear
  for leg in 0..leg_count {
    road = plan.road(leg, traffic)
    outcome = replay.roll(road.odds)
    minutes += road.minutes[outcome]
    traffic = Traffic.all[outcome]
  }

  minutes <= deadline_minutes
}

spec fn is_all_traffic(outcomes: [Int]) -> Bool {
  every outcome in outcomes { 0 <= outcome < Traffic.all.size }
}

fn describe(outcomes: [Int]) -> Text {
  proved require is_all_traffic(outcomes)

  outcomes.map(outcome => Traffic.all[outcome].name).join(", ")
}

fn percent(share: F64) -> Text { "{(100.0 * share).to_fixed(0)}%" }

fn main() {
  observed: List<Traffic> = [:clear, :jammed, :slow, :clear]
  that_day =
    Record(observed.map(traffic => Step { odds: Road.highway.odds.list(), outcome: Int(traffic) }))
  any_day = Record([])  // With nothing observed, all of the luck is fresh.
  Console.print("The parcel went by the highway, and was late: {describe(that_day.outcomes())}.")

  for plan in Plan.all {
    report = that_day.what_if(false, (edit replay) => is_on_time(plan, edit replay))

    // Saying this here saves a long search where `describe` is called.
    prove every history in report.histories { is_all_traffic(history.outcomes) }

    usual = any_day.what_if(false, (edit replay) => is_on_time(plan, edit replay))
    Console.print("\n{plan.title}")
    Console.print(
      "  on time: {percent(report.change_rate())} that day, {percent(usual.change_rate())} on any day"
    )

    for leg, count in report.departure_counts {
      share = F64(count) / F64(report.histories.size)
      if count > 0 {
        Console.print("  traffic first differs on leg {leg + 1}: {percent(share)}")
      }
    }

    if report.histories.first_where(history => history.ending) is some(history) {
      Console.print("  one way to be on time: {describe(history.outcomes)}")
    }
  }
}
