// The odds of one step are a list of weights, one for each option. An option's probability is its
// weight over their total. An option that's past the end of the list has a weight of zero.

// A user's library for Python or Rust can only pass on a type that's declared in a pub module.
pub module

import ./amount { Amount, exact, largest_float }
import ./naming { NamedReason, quoted }

// Why a step was refused. A case's Int is the option at fault. A step or a roll that has names is
// refused as `named`, with its event's name.
pub type Reason =
  | bad_weight(Int)
  | nothing_possible
  | unknown_outcome(Int)
  | impossible_outcome(Int)
  | named(Text, NamedReason)

Reason is Shown {
  fn text(self) -> Text {
    match self {
      :bad_weight(option) => "the weight of option {option} is negative or isn't finite"
      :nothing_possible => "no option has a weight above zero"
      :unknown_outcome(option) => "outcome {option} was observed, but isn't one of the options"
      :impossible_outcome(option) => "outcome {option} was observed, but had zero probability"
      :named(event, reason) => "in {quoted(event)}, {reason}"
    }
  }
}

pub spec fn has_only_weights(odds: [F64]) -> Bool {
  every x in odds { 0.0 <= x <= largest_float }
}

pub spec fn can_roll(odds: [F64]) -> Bool {
  has_only_weights(odds) and any x in odds { x > 0.0 }
}

pub spec fn is_possible(odds: [F64], option: Int) -> Bool {
  0 <= option < odds.size and odds[option] > 0.0
}

// An option's weight as an exact whole number, so that claims can multiply it with no rounding.
pub spec fn exact_weight(odds: [F64], option: Int) -> Int {
  claim result >= 0

  if 0 <= option < odds.size { exact(odds[option]) } else { 0 }
}

// Whether the odds of `option` against `rival` are better after than before. It's cross-multiplied,
// so it also holds if the option became possible, or is possible and its rival no longer is.
pub spec fn has_improved(option: Int, rival: Int, before: [F64], after: [F64]) -> Bool {
  exact_weight(after, option) * exact_weight(before, rival)
    > exact_weight(before, option) * exact_weight(after, rival)
}

internal fn weight_of(odds: [F64], option: Int) -> Amount {
  claim result.units() == exact_weight(odds, option)

  if odds.get(option) is some(x) { Amount.of_float(x) } else { amount.zero }
}

// Says why these odds can't give any outcome, if they can't.
internal fn fault_in_odds(odds: [F64]) -> Reason? {
  claim (result is none) == can_roll(odds)

  if fault_in_weights(odds) is some(reason) { return reason }
  if odds.any(x => x > 0.0) { none } else { :nothing_possible }
}

// Says why these odds can't have given this outcome, if they can't.
internal fn fault_in_observation(odds: [F64], outcome: Int) -> Reason? {
  claim (result is none) == (has_only_weights(odds) and is_possible(odds, outcome))
  claim if has_only_weights(odds) and 0 <= outcome < odds.size and odds[outcome] == 0.0 {
    result == Reason.impossible_outcome(outcome)
  }

  if fault_in_weights(odds) is some(reason) { return reason }
  weight = odds.get(outcome) else return :unknown_outcome(outcome)
  if weight == 0.0 { :impossible_outcome(outcome) } else { none }
}

// Names the first weight that's negative or isn't finite, if there is one.
internal fn fault_in_weights(odds: [F64]) -> Reason? {
  :bad_weight(try odds.find_where(x => not x.is_finite() or x < 0.0))
}
