// Makes every call, with endings and failures of types that the package itself never uses.
import sameluck { Record, Replay, Step }

type Verdict = won | lost(Int)
data Score { team: Text, points: F64 }
data GaveUp {}

fn play(edit replay: Replay) -> Int {
  outcome = replay.roll([1.0, 3.0])
  if outcome > 1 { fail GaveUp {} }
  outcome
}

fn verdict(outcome: Int) -> Verdict {
  if outcome == 1 { :won } else { :lost(outcome) }
}

fn score(outcomes: [Int]) -> Score { Score { team: "{outcomes}", points: F64(outcomes.size) } }

fn main() {
  record = Record([Step { odds: [1.0, 1.0], outcome: 0 }])
  var single = record.replay(1, seed: 2)
  Console.print("{record.outcomes()} {play(edit single)} {single.departure() else -1}")

  new_odds: List<List<F64>> = [[1.0, 3.0]]
  rates = [
    record.what_if("0", (edit replay) => "{play(edit replay)}").change_rate(),
    record.what_if(0.0, (edit replay) => F64(play(edit replay))).change_rate(),
    record.what_if(verdict(0), (edit replay) => verdict(play(edit replay))).change_rate(),
    record.what_if_odds(new_odds, score).change_rate(),
    record.what_if_odds(new_odds, outcomes => outcomes.find(1)).change_rate(),
    record.what_if_odds(new_odds, outcomes => Set.of(outcomes)).change_rate(),
  ]

  // Each ending tells the two outcomes apart, and they all meet the same luck.
  Console.print("{rates.all(rate => rate == rates[0] and 0.48 <= rate <= 0.52)}")
}
