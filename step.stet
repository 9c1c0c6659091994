// A step of a record: what was observed, whether it could have happened, and which other outcomes
// it allows under new odds.
part of sameluck

// One random event that was observed. `odds` has a weight for each option, and needn't add up to 1.
// `outcome` is the position of the option that came up, counting from 0.
pub data Step { odds: List<F64>, outcome: Int, names: Names? = none }

// A step of a named event. Each option is a name and a weight, and `outcome` is one of the names.
pub fn Step.named(event: Str, options: [(Text, F64)], outcome: Str) -> Step {
  claim result.event() == event and result.outcome_name() == outcome
  claim every at, option in options {
    result.option_name(at) == option.0 and identical(result.odds.get(at), option.1)
  }

  claim result.odds.size == options.size
  claim result.could_happen()
    == (can_roll_named(event, options) and named_odds(options).weight(outcome) > 0)

  var listed = names_of(event, options)
  position = listed.place_outcome(outcome)
  Step { odds: weights_of(options), outcome: position, names: listed }
}

// The name of its event, or none if it's unnamed.
pub fn Step.event(self) -> Str? { (try @names).event }

// The name of its outcome, or none if it's unnamed.
pub fn Step.outcome_name(self) -> Str? { @option_name(@outcome) }

// The name of the option at this position, or none if it's unnamed or there's no such option.
pub fn Step.option_name(self, option: Int) -> Str? { try (try @names).options.get(option) }

// These odds, with the step's names for their options.
internal fn Step.with_names(self, odds: [F64]) -> NamedOdds {
  NamedOdds { options: if @names is some(listed) { listed.options } else { [] }, odds }
}

fn Step.fault(self) -> Reason? {
  listed = @names else return fault_in_observation(@odds, @outcome)
  listed.fault_in_step(@odds, @outcome)
}

// Whether a step's weights are finite and not negative, its outcome's is above zero, and any names
// that it has are in order.
pub spec fn Step.could_happen(self) -> Bool {
  has_only_weights(@odds) and is_possible(@odds, @outcome) and @has_names_for(@odds)
}

pub spec fn Step.has_names_for(self, odds: [F64]) -> Bool {
  listed = @names else return true
  listed.fit(odds.size)
}

// A named roll's options, as a list of names and a list of weights.
pub spec fn named_odds(options: [(Text, F64)]) -> NamedOdds {
  NamedOdds { options: options.map(option => option.0), odds: options.map(option => option.1) }
}

// Whether no name is empty, no option is listed twice, and the weights can be rolled.
pub spec fn can_roll_named(event: Str, options: [(Text, F64)]) -> Bool {
  not event.is_empty()
    and (every option in options { not option.0.is_empty() })
    and naming.are_distinct(named_odds(options).options)
    and can_roll(named_odds(options).odds)
}

// Whether an outcome is the observed one, or one whose odds improved relative to the observed
// one's.
pub spec fn Step.allows(self, outcome: Int, new_odds: [F64]) -> Bool {
  outcome == @outcome or has_improved(outcome, @outcome, @odds, new_odds)
}

// The same for a named outcome.
pub spec fn Step.allows_by_name(self, outcome: Str, rolled: NamedOdds) -> Bool {
  observed = @outcome_name() else return false
  outcome == observed or has_improved_by_name(outcome, observed, @with_names(@odds), rolled)
}
