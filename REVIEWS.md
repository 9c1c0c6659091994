# Reviews

## 2027-01-09, after taking back was added
**No bug was found.**

### What was tried
Every caller was in another project, which added the package as a user would.
- 20,000 random records and policies, against a separate model with exact fractions. They mixed named and unnamed rolls, refusals and take-backs, and had ties, weights from 5e-324 to the largest float, -0.0, odd names and the extreme seeds. Every switch, departure and step count was right, as were the unknown events. Each history was also that of a policy that made only the rolls that were left, with its named options reversed.
- Frequencies for random pairs of odds, at tiny, plain and huge scales, against drawing luck until it agrees with the record. Of 125 counts in 60,000 draws each, the worst was off by 2.9 standard errors, as chance allows.
- Ten patterns of rolling, taking back and reporting, at sizes of 100,000, 400,000 and 1,600,000. Time and memory grew about in proportion, and none took two seconds. README.md's time and memory for a named record held.
- Empty records, tables and options, steps that were edited by hand, and a policy that goes back to a saved copy of its replay.
- Releases of seven new programs, six of them under `must not panic`, with endings that were maps, tuples, records and trees. A library that imports the package was released for JavaScript and Wasm too, and gave the native answers for three seeds.

### For the owner to decide
Each of these follows the documented rules, but can mislead a user without warning. In the first two, the record is three steps of "shot" (miss 0.7, hit 0.3), all missed, and a report has 10,000 draws.
1. **A misspelled option isn't pointed out, as a misspelled event is.** Rolling "shot" (Miss 0.7, hit 0.3) turns the first miss into a hit in 1,858 draws, where the right spelling gives none. `unknown_events` is empty. Should a report list unknown options too?
2. **Nor is forgetting the names.** Three unnamed rolls of [0.7, 0.3] get fresh luck, and have a hit in 6,493 draws. `unknown_events` is empty, though every history departs at step 0 and each step is `never_met`. Should a report count the unnamed rolls that met no step?
3. **Taking back lets a policy use hindsight.** A policy rolls "long shot" (miss 0.5, hit 0.5), takes it back if it misses, and rolls "lob" with the same odds. It hits in 7,568 of 10,000 draws with one roll in each history, where no real player could beat half. NOTES.md says that a policy can see its luck, but README.md only says that the same odds give the same outcome again. Should it warn of this?

Two more are in README.md, and an earlier ticket chose to keep them. Both still happen:
- A NaN ending counts as changed in all 10,000 draws under unchanged odds, with no departure.
- A record that was rolled with the same draw and seed as its replay is biased. A new chance of 65% came up 50% of the time, named or not, and 65% with another seed.

One limit isn't documented. A user's `export fn` that `fails Refusal` is released for JavaScript and Wasm, but not for Python, which says that `Reason` "isn't pub, or is in a private module". It's released once the function catches the refusal.
