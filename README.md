# sameluck
Would another decision have helped, that particular time? This Stet package takes a recorded series of random outcomes, and draws what would have happened under different odds or decisions, holding the luck fixed.

Each option at each step has a hidden Gumbel score, and the outcome is the option with the highest score + ln(weight). The package draws scores that agree with what you observed, and replays them under your new odds.

You give it a *record* of what happened, and a *policy*, which is a function that plays the same events again with your other decisions. Each *draw* is one guess at the hidden luck, and gives one alternative *history*. A *report* says how often the ending changed, and where each history first *departed* from the record.

## Start here
Add it to your project with `stet add PATH/TO/THIS/FOLDER local/sameluck`. That command mentions "2 unproved guards that could panic", but they can't, as [the section on panics](#can-it-panic) explains.

```stet
import local/sameluck { Record, Step }

const miss = 0
const hit = 1

fn main() {
  // We took three shots at 30%, missed them all, and lost. One hit would have won.
  record = Record(List.filled(3, Step { odds: [0.7, 0.3], outcome: miss }))

  // What if we had moved in to 40% after the first miss?
  report = record.what_if("lost", (edit replay) => {
    if replay.roll([0.7, 0.3]) == hit { return "won" }
    for _ in 0..2 {
      if replay.roll([0.6, 0.4]) == hit { return "won" }
    }

    "lost"
  })

  Console.print("the ending changes in {report.changed_count} of {report.histories.size} draws")
  Console.print("first departures, by step: {report.departure_counts}")
}
```
```text
the ending changes in 2603 of 10000 draws
first departures, by step: [0, 1372, 1231, 0]
```
That plan wins 75% of all games, but would have saved this one only about one time in four. [demo/main.stet](demo/main.stet) is a longer program, which compares four routes for a late parcel.

## Name your events
Another decision usually adds, drops or reorders events. Give them names, and each keeps its own luck wherever it comes.

```stet
import local/sameluck { Record, Step }

const shot: List<(Text, F64)> = [("miss", 0.7), ("hit", 0.3)]

fn main() {
  // We hit two of ten shots, and lost. Three hits would have won.
  observed = ["miss", "miss", "hit", "miss", "miss", "miss", "hit", "miss", "miss", "miss"]
  record = Record(observed.map(outcome => Step.named("shot", shot, outcome)))

  // What if we had tossed a coin first?
  report = record.what_if("lost", (edit replay) => {
    _ = replay.roll_named("toss", [("heads", 1.0), ("tails", 1.0)])
    var hits = 0
    for _ in 0..10 {
      if replay.roll_named("shot", shot) == "hit" { hits += 1 }
    }

    if hits >= 3 { "won" } else { "lost" }
  })

  Console.print("the ending changes in {report.changed_count} of {report.histories.size} draws")
  Console.print("the first shot goes the same way in {report.step_counts[0].same}")
  Console.print("events that the record doesn't have: {report.unknown_events.join(", ")}")
}
```
```text
the ending changes in 0 of 10000 draws
the first shot goes the same way in 10000
events that the record doesn't have: toss
```
With no names at all, each shot would get the next one's luck, and the toss would seem to win about 30% of the time.

## Take a roll back
`replay.take_back()` undoes the last roll, so you can go back to a decision and try it another way.

```stet
import local/sameluck { Record, Step }

const shot: List<(Text, F64)> = [("miss", 0.7), ("hit", 0.3)]
const closer_shot: List<(Text, F64)> = [("miss", 0.35), ("hit", 0.65)]

fn main() {
  record = Record(List.filled(3, Step.named("shot", shot, "miss")))

  // Replay the first shot as it was. Then take it back, and try it from closer in.
  report = record.what_if("miss", (edit replay) => {
    _ = replay.roll_named("shot", shot)
    _ = replay.take_back()
    replay.roll_named("shot", closer_shot)
  })

  Console.print("the closer shot hits in {report.changed_count} of {report.histories.size} draws")
  Console.print("rolls in the first history: {report.histories[0].outcomes.size}")
}
```
```text
the closer shot hits in 5050 of 10000 draws
rolls in the first history: 1
```
The second roll meets the first shot's luck again, so these are the histories of a policy that only ever took the closer shot. Be careful if what you do next depends on the roll that you took back. That's hindsight, which [can mislead you](#ways-to-get-a-misleading-answer).

## The calls
| Call | What it does |
|-|-|
| `Record(steps)` | Takes what happened. Each `Step` has its `odds`, and the position of its `outcome` among them. |
| `Step.named(event, options, outcome)` | Makes a named step. Each option is a name and a weight, and the outcome is one of the names. `event()`, `outcome_name()` and `option_name(n)` read them back. |
| `record.what_if(actual_ending, policy)` | Calls your policy once for each draw. It calls `replay.roll(odds)` or `replay.roll_named(event, options)` for each random event, and returns an ending, which is any value that has `==`. |
| `record.what_if_odds(new_odds, ending_of)` | The same, for a list of odds for each step. `ending_of` turns a list of outcomes into an ending. The nth row replays the nth step, named or not, with its options in their recorded order. Rows past the record's end are unnamed rolls. |
| `record.replay(draw)` | Starts a single history, which has both kinds of roll, `outcomes`, `event(at)`, `outcome_name(at)` and `departure()`. |
| `replay.take_back()` | Removes the last roll from the history, named or not, and returns whether there was one. You can do so as far as the start, and go on rolling. A policy may too, and a report only has the rolls that it left. |

Both `what_if` calls take `draws`, which is 10,000 by default. They and `replay` also take a `seed`, which is 0 by default. With one seed, history n of every policy meets the same luck, so you can compare policies draw by draw.

| A `Report` has | Which is |
|-|-|
| `histories` | Each draw's `outcomes`, `event(at)`, `outcome_name(at)`, `ending` and `departure`. That's the first position whose event or outcome differs from the record's, or where one of the two stops before the other. It's none if they're the same. |
| `changed_count`, `change_rate()` | How often the ending differs from the actual one. The rate's standard error is at most 0.5 / √draws. |
| `departure_counts` | How many histories first departed at each step. One more item counts those that matched the whole record and went on. |
| `step_counts` | For each recorded step, how many histories met it and got the `same` outcome, met it and got a `different` one, or `never_met` it. |
| `unknown_events` | Each event name that was rolled but is nowhere in the record, once, in order of first appearance. Look here for a misspelled event. Only events are listed, and never options. |

## The rules
- **Odds are a weight for each option,** and needn't add up to 1. Steps and options count from 0.
- **A name is any text that isn't empty,** and names are compared exactly. Records and policies may mix named and unnamed steps.
- **Luck goes by event.** The nth roll of an event meets the luck of the record's nth step of that event. Unnamed rolls and steps count as one more event.
- **Named options are matched by name,** in any order, and unnamed ones by position. An option that either side leaves off has a weight of zero there.
- **A roll with no step left to meet gets fresh luck,** as does an option that its step didn't list. With one draw and seed, every policy meets the same fresh luck.
- **Taking a roll back puts its luck back.** That event's next roll meets the same luck, so the same odds give the same outcome again, and only other odds can change it.
- **Only events and outcomes decide a departure.** A policy whose decisions differ but whose rolls don't has none, though its ending may change.

## Ways to get a misleading answer
The package gives no error for any of these.
- **Taking back lets a policy use hindsight.** Say that a policy rolls a long shot at even odds, and if that misses, takes it back and rolls a lob at even odds. It ends on a hit in about three draws out of four, where a real player would get half, and every history shows just one roll. Rolling on a copy of the replay gives hindsight too, since those rolls aren't reported. To ask what someone could really have done, decide only by the rolls that you keep.
- **If you roll a named record without its names, all of the luck is fresh.** After three misses of "shot" at 30%, three calls of `roll([0.7, 0.3])` get a hit in about 65% of draws, where `roll_named` gets none. No event is reported as unknown. The signs are that every history departs at step 0, and that every step is `never_met`.
- **Adding or skipping an unnamed roll shifts the luck** of the unnamed ones that follow. Name your events if a policy can change which ones happen.
- **A misspelled event gets fresh luck.** Look for it in `unknown_events`.
- **A misspelled option counts as a new one,** and changes your answer with no warning. To check your spelling, have your policy replay the recorded odds, making the recorded decisions, and see that no history departs. That can miss an option that seldom or never comes up at those odds.
- **Different records with one seed share their luck,** so give each record its own seed before you combine their reports draw by draw. Two lost games that are each saved in half of the draws can be saved in the very same half. With their own seeds, both are saved in about a quarter.
- **If you roll a record with this package, replay it with another seed.** The numbers that made it would bias its replay.
- **`outcomes` holds positions,** each among the options as its own roll listed them, so compare named rolls by `outcome_name(at)`. That and `event(at)` are none for an unnamed roll.
- **Endings are compared by `==`,** so one that is or holds a NaN always counts as changed.
- **Gumbel scores are an assumption** about how luck works, which no record can confirm. Other models fit the same odds and give other answers. With three or more options, that's true even of some that only switch an outcome to one whose odds improved.

## Refusals
A record, a roll or a table fails with a `Refusal` if it has any of these faults:
- An observed outcome had zero probability, or isn't one of the options.
- A weight is negative or isn't finite.
- New odds have no weight above zero.
- A name is empty, or an option is listed twice.
- A table's row has more weights than its named step has options, even if the extra ones are zero.

A `Refusal` has the `step` and a `reason`, and prints as "step 1: outcome 1 was observed, but had zero probability". With names, the reason is like `:named("shot", :repeated_option("hit"))`, which prints as `in "shot", option "hit" is listed twice`.

It always prints on one line. In a name, a carriage return, a line feed and a tab are shown as `\r`, `\n` and `\t`, and any other control character as in `\u{1b}`. The reason holds the exact name.

A roll that's refused changes nothing and uses up no luck, so a policy may catch the refusal and go on.

## Time and memory
- **A report keeps every history.** 10,000 draws of 1,000 unnamed steps with four options take about two seconds, and 8 bytes for each roll. With short names, they take about four seconds, and 100 bytes for each roll. For more than memory holds, loop over `record.replay(draw)`.
- **In a report, the unnamed rolls before a named one cost as much memory as named ones.** With one named roll after 1,000 unnamed, a report of 10,000 draws goes from 81 MB to about 1 GB.
- **Taking back takes constant time on average.** The first time that a replay takes back an unnamed roll, it goes once through the earlier ones, and from then on it keeps up to 32 more bytes for each. A report keeps none of that.

## Libraries for other languages
Your library for another language can fail with a `Refusal`, and take or return a `Step`, a `History` or `StepCounts`. Keep a `Record` or a `Report` in a private field of your own type.

## What's proved
These hold for all weights, however large or small, since odds are compared with no rounding.
- Unchanged odds reproduce the observed history exactly, however named options are listed.
- An outcome switches to another only if that other's odds improved relative to its own.
- No roll gives an outcome whose new weight is zero. A roll or a table is refused exactly when its odds or names aren't valid, and a refused roll changes nothing.
- Taking back removes exactly the last roll, and leaves the earlier outcomes and names as they were. With no roll to take, it says so and changes nothing. A replay's departure is always that of its history as it stands.
- A record is accepted exactly when each of its steps could have happened and has valid names, if any. Otherwise the refusal gives the position of the first step that fails.
- The luck is fixed. With one record, draw and seed, every policy meets the same luck at its nth roll of an event, whatever it did earlier. Rolls that were refused or taken back don't count toward n. This holds for unnamed rolls too, and for rolls with no step to meet.
- With that luck, the same odds give the same outcome, however named options are ordered. Other odds only switch it to an outcome whose odds improved relative to it.
- `what_if` calls your policy once for each draw, on that draw's own replay. It reports exactly the rolls that the policy left there and the ending that it returned. If the policy fails, `what_if` stops with that failure. `what_if_odds` rolls its table with the same luck.
- Each history's departure is right, and a report's `changed_count`, `departure_counts`, `step_counts` and `unknown_events` are right for its histories. Each step's three counts add up to the draws.
- No call panics or loops forever, unless your own policy or `ending_of` does, `draws` is out of range, or memory runs out.

The rules about reports are proved for any policy whose endings are Ints and whose failures are Refusals. The same code serves other types.

**Your own program can rely on these,** in its claims or under `must not panic`. Its release proves them again for your types, which can take a minute the first time. [callers/claims_each_call.stet](callers/claims_each_call.stet) repeats each call's promises as a user would, with words such as `can_roll` from `local/sameluck/odds`. [callers/claims_several_calls.stet](callers/claims_several_calls.stet) does so for those about several calls, some of which need a lemma that it cites. Two things can't be relied on from another project, because their proofs are private:
- The three parts about fairness, below.
- That a larger float is a larger weight, for floats that your program doesn't know in advance. So state the rule about switching with `step.allows` or `step.allows_by_name`, and not by comparing weights yourself.

**The proofs don't show that the luck is fair.** That the generator's numbers are random, and that the formula turns them into fair Gumbel scores, is only tested. These parts are proved:
- Each unnamed roll, and each of its options, uses its own number from the generator for that draw and seed.
- A named option's number depends on nothing but its name, its event, which roll of that event it is, the draw and the seed. That different names get different luck is only tested.
- The total weight counts every option, and each sum and product of weights loses at most one part in 2^52.

## Can it panic?
The only check at run time that can fail is that `draws` is from 1 to 2^56. Asking for no draws is the caller's mistake, and panics.

`stet add` says that the package "has 2 unproved guards that could panic. Its claims may rule those out." They do. A guard is a test at run time, such as that a number is in range, and `stet add` counts guards without proving the package's claims. With those claims, `stet prove` shows that none of its guards can fail. For the same reason, your release's report may list places in the package that "can panic". You needn't do anything about either. To have your own release prove that there's no panic, put `must not panic` at the top of your program, as the demo does.

## What's only tested
Tests check each of these, and no proof does:
- That alternatives come up with the right frequencies. The tests compare them with chances worked out by hand, and with a plain version that draws Gumbel scores until they agree with the record. In separate cases, they reach 100,000 options, 70,000 steps and an outcome with a chance of one in a million.
- That steps, events, repeats of an event, options, draws and seeds are independent, that luck doesn't repeat, that every bit of a seed counts, and that evenly spaced seeds share no draws.
- That the exponential numbers that scores are made from have the right range and precision. No proof relies on either.
- That neither a roll nor a replay's `departure()` gets slower as the record or the history grows. The tests reach 100,000 different events, a million repeats of one, and 100,000 named options.
- That taking back doesn't either, on average, and doesn't slow later rolls. The tests reach a history of a million rolls.
- That some draws and seeds give exactly the answers that the tests list, with names and without.
- That a refusal's reason is a fault that your input has, that its names print as described above, and that `change_rate()` is right.
- That another project can release a program or a library that uses the package, and that the examples above print what's shown. [callers/README.md](callers/README.md) says which script checks what.

`stet prove --thorough` checks the proofs, and `stet test --thorough --scripts` runs the tests, with the largest cases in [test/large.stet](test/large.stet). Neither runs the two scripts in slow/, so run those too after changing a claim, a spec function or any generic code.
