// The names that a step or a roll may have.

// A user's library for Python or Rust can only pass on a type that's declared in a pub module.
pub module

import ./odds { Reason, fault_in_observation, fault_in_weights, has_only_weights, is_possible }

// An event's name, and a name for each option in its odds.
pub data Names { event: Text, options: List<Text> }

// Why a named step or roll was refused. A case's Text is the option at fault.
pub type NamedReason =
  | bad_weight(Text)
  | nothing_possible
  | unknown_outcome(Text)
  | impossible_outcome(Text)
  | empty_event_name
  | empty_option_name
  | repeated_option(Text)
  | too_many_weights

NamedReason is Shown {
  fn text(self) -> Text {
    match self {
      :bad_weight(name) => "the weight of option {quoted(name)} is negative or isn't finite"
      :nothing_possible => "no option has a weight above zero"
      :unknown_outcome(name) => "outcome {quoted(name)} was observed, but isn't one of the options"
      :impossible_outcome(name) => "outcome {quoted(name)} was observed, but had zero probability"
      :empty_event_name => "the event's name is empty"
      :empty_option_name => "an option's name is empty"
      :repeated_option(name) => "option {quoted(name)} is listed twice"
      :too_many_weights => "there are more weights than options"
    }
  }
}

// A name as a refusal prints it. A character that would break the line or drive a terminal is
// written as an escape.
internal fn quoted(name: Str) -> Text {
  var printed = "\""
  for c in name.chars {
    match c {
      '\r' => printed.add(`\r`)
      '\n' => printed.add(`\n`)
      '\t' => printed.add(`\t`)
      '\u{0}'..='\u{1f}' | '\u{7f}'..='\u{9f}' | '\u{2028}' | '\u{2029}' =>
        printed.add("\\u\{{Int(c).hex(1)}}")
      else => printed.push_char(c)
    }
  }

  printed + "\""
}

internal fn names_of(event: Str, options: [(Text, F64)]) -> Names {
  Names { event, options: options.map(option => option.0) }
}

internal fn weights_of(options: [(Text, F64)]) -> List<F64> { options.map(option => option.1) }

// Whether no name is empty, no option is listed twice, and each of this many weights has an option.
pub spec fn Names.fit(self, weight_count: Int) -> Bool {
  not @event.is_empty()
    and weight_count <= @options.size
    and (every name in @options { not name.is_empty() })
    and are_distinct(@options)
}

pub spec fn are_distinct(options: [Text]) -> Bool {
  every option, name in options {
    every earlier in 0..option { options[earlier] != name }
  }
}

// Says why these names won't do for this many weights, if they won't. Otherwise it passes on any
// fault that was found in the weights, with a name in place of its option's position.
internal fn Names.fault(self, weight_count: Int, in_weights: Reason?) -> Reason? {
  claim (result is none) == (@fit(weight_count) and in_weights is none)

  if @own_fault(weight_count) is some(reason) { return :named(@event, reason) }
  reason = try in_weights
  :named(@event, @reword(reason) else return reason)
}

fn Names.own_fault(self, weight_count: Int) -> NamedReason? {
  claim (result is none) == @fit(weight_count)

  if @event.is_empty() { return :empty_event_name }

  var seen = Set<Str>()
  for name in @options {
    if name.is_empty() { return :empty_option_name }
    if not seen.add(name) { return :repeated_option(name) }
  }

  if weight_count > @options.size { :too_many_weights } else { none }
}

// Returns none if the option at fault has no name, as when a step's outcome was edited by hand.
fn Names.reword(self, reason: Reason) -> NamedReason? {
  match reason {
    :bad_weight(option) => :bad_weight(try @options.get(option))
    :nothing_possible => :nothing_possible
    :unknown_outcome(option) => :unknown_outcome(try @options.get(option))
    :impossible_outcome(option) => :impossible_outcome(try @options.get(option))
    :named(_, named) => named
  }
}

// An outcome that isn't an option is a stray, and only the next two functions know about those.
// Making a step can't fail, so a stray is listed after the options, with no weight, for the record
// to refuse by name.

// Returns the position of a step's outcome, which is added to the list if it's a stray.
internal fn Names.place_outcome(edit self, outcome: Str) -> Int {
  if @options.find(outcome) is some(option) { return option }
  @options.push(outcome)
  @options.size - 1
}

// Says why a step with these names couldn't have happened, if it couldn't.
internal fn Names.fault_in_step(self, odds: [F64], outcome: Int) -> Reason? {
  claim (result is none)
    == (@fit(odds.size) and has_only_weights(odds) and is_possible(odds, outcome))

  is_stray =
    outcome == odds.size == @options.size - 1 and @options.find(@options[outcome]) == outcome
  if not is_stray {
    return @fault(odds.size, fault_in_observation(odds, outcome))
  }

  // The real options are checked without it, so that a blank outcome isn't blamed on one of them.
  offered = Names { event: @event, options: @options[..outcome] }
  offered.fault(odds.size, fault_in_weights(odds))
    else :named(@event, :unknown_outcome(@options[outcome]))
}
