# sameluck
Would another decision have helped, that particular time? This Stet package takes a recorded series of random outcomes, and draws what would have happened under different odds or decisions, holding the luck fixed.

Each option at each step has a hidden Gumbel score, and the outcome is the option with the highest score + ln(weight). The package draws scores that agree with what you observed, and replays them under your new odds.

## Start here
Add it to your project with `stet add PATH/TO/THIS/FOLDER local/sameluck`.

```stet
import local/sameluck { Record, Step }

const miss = 0
const hit = 1

fn main() {
  // We took three shots at 30%, missed them all, and lost. One hit would have won.
  record = Record(List.filled(3, Step { odds: [0.7, 0.3], outcome: miss }))

  // What if we had moved in to 40% after the first miss?
  report = record.what_if("lost", (edit replay) => {
    if replay.roll([0.7, 0.3]) == hit { return "won" }
    for _ in 0..2 {
      if replay.roll([0.6, 0.4]) == hit { return "won" }
    }

    "lost"
  })

  Console.print("the ending changes in {report.changed_count} of {report.histories.size} draws")
  Console.print("first departures, by step: {report.departure_counts}")
}
```
```text
the ending changes in 2603 of 10000 draws
first departures, by step: [0, 1372, 1231, 0]
```
That plan wins 75% of all games, but would have saved this one only about one time in four. [demo/main.stet](demo/main.stet) is a longer program, which compares four routes for a late parcel.

## The calls
| Call | What it does |
|-|-|
| `Record(steps)` | Takes what happened. Each `Step` has its `odds`, and the position of its `outcome` among them. |
| `record.what_if(actual_ending, policy)` | Calls your policy once for each draw. It calls `replay.roll(odds)` for each random event, and returns an ending, which is any value that has `==`. |
| `record.what_if_odds(new_odds, ending_of)` | The same, for a list of odds for each step. `ending_of` turns a list of outcomes into an ending. |
| `record.replay(draw)` | Starts a single history, which has `roll(odds)`, `outcomes` and `departure()`. |

Both `what_if` calls take `draws` (10,000 by default), and all three take a `seed` (0). With one seed, history n of every policy meets the same luck, so you can compare policies draw by draw.

| A `Report` has | Which is |
|-|-|
| `histories` | Each draw's `outcomes`, `ending` and `departure`. That's the first step whose outcome differs from the record's, or where one of the two stops before the other. It's none if they're the same. |
| `changed_count`, `change_rate()` | How often the ending differs from the actual one. The rate's standard error is at most 0.5 / √draws. |
| `departure_counts` | How many histories first departed at each step. One more item counts those that matched the whole record and went on. |

- **Odds** are a weight for each option, and needn't add up to 1. Steps and options count from 0.
- **Luck goes by position.** The nth roll meets the luck of the record's nth step, so give each option the same position in the old and new odds. An option that a list leaves off has a weight of zero. Rolls past the record's end get fresh luck. A policy that adds or skips a roll shifts the luck of all that follow.
- **Endings are compared by `==`,** so one that is or holds a NaN always counts as changed.
- **If you roll a record with this package, replay it with another seed.** The numbers that made it would bias its replay.
- **A `Refusal`** has the `step` and a `reason`, and prints as "step 1: outcome 1 was observed, but had zero probability". An outcome that isn't an option is refused too, as are a weight that's negative or isn't finite, and new odds with no weight above zero.
- **Gumbel scores are an assumption** about how luck works, which no record can confirm. Other models fit the same odds and give other answers, and with three or more options, so do some that keep the rule about switching.
- **A report keeps every history,** at 8 bytes or more for a step. For more than memory holds, loop over `record.replay(draw)`. 10,000 draws of 1,000 steps with four options take about two seconds.

## What's proved
These hold for all weights, however large or small, since odds are compared with no rounding.
- Unchanged odds reproduce the observed history exactly.
- An outcome switches to another only if that other's odds improved relative to its own.
- No roll gives an outcome whose new weight is zero, and valid odds are never refused.
- A record is accepted exactly when each of its steps could have happened. Otherwise the refusal names the first that couldn't.
- With one draw and seed, every policy meets the same luck at every step, in the record or past its end, whatever it rolled or had refused earlier. The same odds give the same outcome there, and other odds only switch it to one whose odds improved relative to it.
- `what_if` calls your policy once for each draw, on that draw's own replay, and reports exactly the outcomes that it left on that replay and the ending that it returned, or passes on its first failure. `what_if_odds` rolls its table with the same luck.
- Each history's departure is right, and a report's `changed_count` and `departure_counts` are right for its histories.
- No call panics or loops forever, unless your own policy or `ending_of` does, `draws` is out of range, or memory runs out.

The rules about reports are proved for any policy whose endings are Ints and whose failures are Refusals. The same code serves other types.

**The proofs stop short of probability.** They show that each step and each option uses its own number from the generator for that draw and seed, that the total weight counts every option, and that each sum and product of weights loses at most one part in 2^52. They don't show that the generator's numbers are random, or that the formula turns them into fair Gumbel scores.

## What's checked at run time
Only that `draws` is from 1 to 2^56, where your program passes it.

## What's only tested
- That alternatives come up with the right frequencies. The tests compare them with chances worked out by hand, and with a plain version that draws Gumbel scores until they agree with the record. In separate cases, they reach 100,000 options, 70,000 steps and an outcome with a chance of one in a million.
- That steps, options, draws and seeds are independent, that luck doesn't repeat, that every bit of a seed counts, and that evenly spaced seeds share no draws.
- The range and the precision of the exponential numbers that scores are made from. No proof relies on either.
- The reason in a refusal, and `change_rate()`.
- That another project can release a program that uses the package. [test/importer.sh](test/importer.sh) releases the example above, the demo and the programs in callers/.

`stet prove --thorough` checks the proofs, and `stet test --thorough --scripts` runs the tests, with the largest cases in [test/large.stet](test/large.stet).
