# Notes

## Open questions
None.

## Rules that must always hold
1. If I change no odds, I get back exactly what happened, with or without names.
2. An outcome switches to another only if that other's odds improved relative to its own. Named
   options are matched by name for this, and others by position.
3. If my record has an outcome that had zero probability, it's refused, and I'm told the step.
4. No alternative history has an outcome that my new odds rule out.
5. The luck is fair: alternatives come up as often as they would among all the Gumbel scores that
   agree with my record. Different events, repeats of an event and options have independent luck.
6. The luck is fixed: with one draw and seed, every policy that I try meets the same luck. The nth
   roll of an event under the same odds has the same outcome, whatever else my policy rolls, skips,
   reorders or takes back, and however it orders named options. Unnamed rolls count as one more
   event.
7. A report's first points of departure, and all of its counts, are true of the histories that I'm
   given.
8. Each history is what my policy rolled, didn't take back and returned with that draw's luck.
9. No record, names or odds that I pass can make a call panic or hang.
10. I can release a program that imports the package, whatever its endings are, even under
    `must not panic`, and even if it relies on what the package says that it proves.
11. A roll doesn't get slower as the record or the history grows, even if every step has a different
    name.
12. If I use no names, a draw and a seed give the answers that they gave before there were names.
13. Taking back removes exactly the last roll, and leaves the earlier ones as they were.
14. If I never take a roll back, a draw and a seed give the answers that they gave before I could,
    with names or without.
15. A refusal names a fault that my input really has.
16. My library for another language can pass on a refusal, a step or a history.

## Other rules
- A roll that's refused changes nothing, uses up no luck and doesn't count as a roll of its event,
  so a policy may catch it and go on.
- A roll that's taken back no longer counts as a roll of its event, so that event's next roll meets
  the same luck again (rule 6). Taking back never gives a second chance at the same odds.
- A step or a roll with a fault in both its names and its weights is refused for its names. An
  outcome that isn't an option, even a blank one, comes after both.
- Unicode's line and paragraph separators count as control characters in a refusal. Backslashes,
  quotes and marks of direction don't, so a name with a backslash and an r prints as one with a
  carriage return does.
- A table's row with more weights than its named step has options is refused, even if they're zero.
- Weights are taken as exactly the floats that they are, and -0.0 is zero. In an exact tie, the
  observed outcome stays. Between other named options, the name that sorts first wins it.
- Only events and outcomes decide a departure. A policy whose decisions differ but whose rolls don't
  has none, though its ending may change.
- A history is what's on the policy's replay when it returns. Rolls on a copy of it aren't reported,
  and nor are rolls that were taken back. Both let a policy see its luck in advance.
- Once a named roll is taken back, a replay's `names` may end in nones, which read as unnamed rolls.
  Dropping them each time would break rule 11. A report's histories never have them.
- A seed has 2^62 different draws. Two whose numbers differ by a multiple of that share their luck.
- A replay's `departure()` takes the same time however long its history is.
- Asking for no draws is the caller's mistake, and panics.
