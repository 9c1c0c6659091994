# Reviews

## 2027-01-09, a second look, where the review below didn't go
**One bug was found.** It stops a user's release. No wrong answer was found.

### Bug: a program that released before there were names no longer does
**Input.** Run `stet new app tool empty`, and in that project `stet add PATH local/sameluck`. Put this in src/main.stet, and run `stet release`.
```stet
must not panic

import local/sameluck { Record, Step }

fn main() {
  record = Record([Step { odds: [0.7, 0.3], outcome: 0 }])
  report = record.what_if_odds([[0.6, 0.4]], outcomes => outcomes.has(1), 3)
  for history in report.histories { Console.print("{history.outcomes[0]}") }
}
```
**The right answer** is a release, which prints 0 three times. NOTES.md's rule 10 promises one "even under `must not panic`", and `what_if_odds` claims an outcome for each row, so the index is safe. The same program releases with the package as it was at b6fd146, before names. It also passes `stet prove` from inside today's package, in callers/.

**What happened.** No release was built, and `stet prove --thorough` rejects it too. It already failed at b7dc6b5, before taking back.
```text
src/main.stet:8:53: error: unproved: Can't prove `history.outcomes.size > 0` for `history.outcomes[0]`. It depends on the result of `Record.what_if_odds`, so check that a `claim` there covers this.
```
These releases fail too:
- The same program under `must only panic explicitly`, or with `names[history.outcomes[0]]` for an array of two names.
- A function that returns `record.what_if_odds(rows, …)`, and repeats that call's claim about `obeys_odds`. The errors point into the package, at named_luck.stet:154 and :198 and luck.stet:146.
- This function, with no `must` line, which repeats the rule about switching from `roll_named`. Its errors point at the same two lines of named_luck.stet. It's proved from inside the package, and its twin for `roll` and `allows` releases.
```stet
fn first(record: Record, options: [(Text, F64)]) -> Text {
  claim if succeeds and sameluck.nth_step(record.steps, "a", 0) is some(step) {
    step.allows_by_name(result, sameluck.named_odds(options))
  }

  var replay = record.replay(0)
  replay.roll_named("a", options)
}
```
The first program does release with `outcomes.first()` in place of the index, or with `what_if` in place of the table. `stet publish` passes, but gives 27 `not-assumed` warnings, and says that programs will have to prove the package's claims for themselves.

### What else was tried
- Releases of other programs, most of them under `must not panic`. They read CSV and wrote JSON, made reports inside a policy, ran policies in tasks that wait, stored and restored replays, wrapped `what_if` generically, and had the package's own types as endings. A package that imports this one was released for C and Rust, and used beside it in a program. `stet prove deps` passes in a user's project.
- 100,000 random records, policies and tables against the package before names, and 100,000 with names against the package before taking back. Every answer and refusal was the same (rules 12 and 14).
- The spread of a report's count over 33,000 seeds with no names, 3,000 with names, and 3,000 event names. It was as chance allows. With five options, alternatives averaged over what could have been observed gave the new odds, and the chance of staying matched its formula.
- Time and memory for policies that read the record through their replay, go back to a saved copy, use long and similar names, or try and take back 4,200,000 different events. None took three seconds.

### For the owner to decide
None of these breaks a documented rule. Each report has 10,000 draws and the default seed.
1. **Different records share their luck, and README.md doesn't say so.** One lost game has odds [0.7, 0.3] and new odds [0.35, 0.65], and another has [0.8, 0.2] and [0.4, 0.6]. Each report saves its game in 5,000 draws, and they're the same 5,000. So joining the reports draw by draw says that both are saved half the time, where one record of both steps gives 2,415. Should README.md say to give each record its own seed?
2. **A table can't carry a named event past the record's end.** After three missed steps of "shot", a table with a fourth row and a policy with a fourth "shot" have the same odds, but end differently in 4,220 draws. That row is an unnamed roll, as README.md says, so comparing the two draw by draw misleads.
3. **One named roll makes all of the earlier unnamed ones cost as much memory.** A report of 1,000 unnamed steps takes 81 MB. With one named roll at the end it takes 998 MB, about as much as if they were all named.
4. **Two refusals could puzzle someone who reads a record from a file.** A blank outcome prints as "an option's name is empty", though no option's is. An outcome of "hit" and a carriage return is put in the message unescaped, so the fault is hard to see.

## 2027-01-09, after taking back was added
**No bug was found.**

### What was tried
Every caller was in another project, which added the package as a user would.
- 20,000 random records and policies, against a separate model with exact fractions. They mixed named and unnamed rolls, refusals and take-backs, and had ties, weights from 5e-324 to the largest float, -0.0, odd names and the extreme seeds. Every switch, departure and step count was right, as were the unknown events. Each history was also that of a policy that made only the rolls that were left, with its named options reversed.
- Frequencies for random pairs of odds, at tiny, plain and huge scales, against drawing luck until it agrees with the record. Of 125 counts in 60,000 draws each, the worst was off by 2.9 standard errors, as chance allows.
- Ten patterns of rolling, taking back and reporting, at sizes of 100,000, 400,000 and 1,600,000. Time and memory grew about in proportion, and none took two seconds. README.md's time and memory for a named record held.
- Empty records, tables and options, steps that were edited by hand, and a policy that goes back to a saved copy of its replay.
- Releases of seven new programs, six of them under `must not panic`, with endings that were maps, tuples, records and trees. A library that imports the package was released for JavaScript and Wasm too, and gave the native answers for three seeds.

### For the owner to decide
Each of these follows the documented rules, but can mislead a user without warning. In the first two, the record is three steps of "shot" (miss 0.7, hit 0.3), all missed, and a report has 10,000 draws.
1. **A misspelled option isn't pointed out, as a misspelled event is.** Rolling "shot" (Miss 0.7, hit 0.3) turns the first miss into a hit in 1,858 draws, where the right spelling gives none. `unknown_events` is empty. Should a report list unknown options too?
2. **Nor is forgetting the names.** Three unnamed rolls of [0.7, 0.3] get fresh luck, and have a hit in 6,493 draws. `unknown_events` is empty, though every history departs at step 0 and each step is `never_met`. Should a report count the unnamed rolls that met no step?
3. **Taking back lets a policy use hindsight.** A policy rolls "long shot" (miss 0.5, hit 0.5), takes it back if it misses, and rolls "lob" with the same odds. It hits in 7,568 of 10,000 draws with one roll in each history, where no real player could beat half. NOTES.md says that a policy can see its luck, but README.md only says that the same odds give the same outcome again. Should it warn of this?

Two more are in README.md, and an earlier ticket chose to keep them. Both still happen:
- A NaN ending counts as changed in all 10,000 draws under unchanged odds, with no departure.
- A record that was rolled with the same draw and seed as its replay is biased. A new chance of 65% came up 50% of the time, named or not, and 65% with another seed.

One limit isn't documented. A user's `export fn` that `fails Refusal` is released for JavaScript and Wasm, but not for Python, which says that `Reason` "isn't pub, or is in a private module". It's released once the function catches the refusal.
