# Notes

## Open questions
None.

## Rules that must always hold
1. If I change no odds, I get back exactly what happened, with or without names.
2. An outcome switches to another only if that other's odds improved relative to its own. Named
   options are matched by name for this, and others by position.
3. If my record has an outcome that had zero probability, it's refused, and I'm told the step. That
   refusal, like any other, names a fault that my input really has.
4. No alternative history has an outcome that my new odds rule out.
5. The luck is fair: alternatives come up as often as they would among all the Gumbel scores that
   agree with my record. Different events, repeats of an event and options have independent luck.
6. The luck is fixed: with one draw and seed, every policy that I try meets the same luck. The nth
   roll of an event under the same odds has the same outcome, whatever else my policy rolls, skips
   or reorders, and however it orders named options. Unnamed rolls count as one more event, and
   rolls that were refused or taken back don't count at all.
7. A report is true. Each history is what my policy rolled, didn't take back and returned with that
   draw's luck, and the first points of departure and all of the counts are true of those histories.
8. Taking back removes exactly the last roll, and leaves the earlier ones as they were.
9. No record, names or odds that I pass can make a call panic or hang.
10. I can release a program that imports the package, whatever its endings are, even under
    `must not panic`, and even if it relies on what the package says that it proves. My library for
    another language can pass on a refusal, a step or a history.
11. Neither a roll nor a replay's `departure()` gets slower as the record or the history grows, even
    if every step has a different name.

## Other rules
- A step or a roll with a fault in both its names and its weights is refused for its names. An
  outcome that isn't an option, even a blank one, comes after both.
- Unicode's line and paragraph separators count as control characters in a refusal. Backslashes,
  quotes and marks of direction don't, so a name with a backslash and an r prints as one with a
  carriage return does.
- Weights are taken as exactly the floats that they are, and -0.0 is zero. In an exact tie, the
  observed outcome stays. Between other named options, the name that sorts first wins it.
- Once a named roll is taken back, a replay's `names` may end in nones, which read as unnamed rolls.
  A report's histories never have them.
- A seed has 2^62 different draws. Two whose numbers differ by a multiple of that share their luck.
