# Notes

## Open questions
- **Which luck does a step get once the histories have parted?** The spec says "one piece of luck
  per option" and no more. Here luck belongs to a position: option 2 of the alternative's fifth step
  gets the luck of option 2 of the record's fifth step, whatever led there. So a policy that adds
  one roll, even a certain one, gives each later event the luck of the next. Should a caller be able
  to name a step, or skip one?
- **What is an ending?** The spec doesn't say, so the caller does. It's any value that can be
  compared, such as who won or whether the parcel was late.
- **Is a NaN ending the same as another?** Here it isn't, since endings are compared by `==`. So if
  the actual ending is or holds a NaN, such as an average of nothing, every draw counts as changed,
  even under unchanged odds. Should such an ending be refused?
- **Should different records have different luck?** Here a draw and a seed give every record the
  same random numbers. If a record was itself rolled with that draw and seed, its replay is biased:
  a new chance of 65% came up 50% of the time. Mixing the record into the seed would end that, but
  correcting one step of a record would then change the luck of all the others.

## Rules that must always hold
1. If I change no odds, I get back exactly what happened.
2. An outcome switches to another only if that other's odds improved relative to its own.
3. If my record has an outcome that had zero probability, it's refused, and I'm told the step.
4. No alternative history has an outcome that my new odds rule out.
5. The luck is fair: alternatives come up as often as they would among all the Gumbel scores that
   agree with my record.
6. The luck is fixed: with one seed, every policy that I try meets the same luck.
7. The first points of departure and the count of changed endings are true of the histories that
   I'm given.
8. Each history is what my policy rolled and returned with that draw's luck.
9. No record or odds that I pass can make a call panic or hang.
10. I can release a program that imports the package, whatever its endings are, even under
    `must not panic`.

## Other rules
- A roll that's refused changes nothing and uses up no luck, so a policy may catch it and go on.
- Weights are taken as exactly the floats that they are, and -0.0 is zero. In an exact tie, the
  observed outcome stays.
- Only the outcomes decide a departure. A policy whose decisions differ but whose outcomes don't has
  none, though its ending may change.
- A history is what's on the policy's replay when it returns. Rolls on a copy of it aren't reported,
  and a copy lets a policy see its luck in advance.
- A seed has 2^62 different draws. Two whose numbers differ by a multiple of that share their luck.
- A replay's `departure()` takes the same time however long its history is.
- Asking for no draws is the caller's mistake, and panics.
