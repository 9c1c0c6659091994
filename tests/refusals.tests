// Whatever is refused, the refusal has to help its reader find a fault in their own data.
import sameluck { NamedReason, Reason, Record, Refusal, Step }

import ./helpers {
  bad_morning, coin, even_record, fair_toss, hit_count, hits_in_ten, shot, ten_shots, three_misses,
}

// Unnamed steps.

test "an outcome that had zero probability is refused with its step" {
  at = each(0..3)
  var steps = List.filled(3, fair_toss())
  steps[at].odds = [each(1.0, 0.0), each(0.0, -0.0)]
  expect Record(steps) fails Refusal { step: at, reason: :impossible_outcome(1) }
}

test "an outcome that wasn't an option is refused with its step" {
  outcome = each(-1, 2, Int.min_value(), Int.max_value())
  expect Record([fair_toss(), Step { odds: [0.5, 0.5], outcome }]) fails Refusal {
    step: 1,
    reason: :unknown_outcome(outcome),
  }

  expect Record([Step { odds: [], outcome: 0 }]) fails Refusal {
    step: 0,
    reason: :unknown_outcome(0),
  }
}

test "a weight that's negative or isn't finite is refused with its step" {
  weight = each(-1e-300, F64.nan(), F64.infinity(), -F64.infinity())
  expect Record([fair_toss(), Step { odds: [1.0, 1.0, weight], outcome: 0 }]) fails Refusal {
    step: 1,
    reason: :bad_weight(2),
  }
}

test "the first of two bad steps is the one that's named" {
  impossible = Step { odds: [1.0, 0.0], outcome: 1 }
  message = {
    _ = Record([fair_toss(), impossible, impossible])
    "accepted"
  } catch e {
    "{e}"
  }

  expect message == "step 1: outcome 1 was observed, but had zero probability"
}

// Named steps.

fn record_message(steps: List<Step>) -> Text {
  _ = Record(steps) catch e { return "{e}" }
  "accepted"
}

// Says how a record fares that has this step after a valid one.
fn step_message(step: Step) -> Text { record_message([Step { odds: [1.0], outcome: 0 }, step]) }

fn shot_message(options: [(Text, F64)], outcome: Str) -> Text {
  step_message(Step.named("shot", options, outcome))
}

test "a named outcome that had zero probability is refused with its step and its names" {
  options: List<(Text, F64)> = [("miss", 1.0), ("hit", 0.0)]
  expect shot_message(options, "miss") == "accepted"
  expect shot_message(options, "hit")
    == `step 1: in "shot", outcome "hit" was observed, but had zero probability`
  expect Record([Step.named("shot", options, "hit")]) fails Refusal {
    step: 0,
    reason: :named("shot", :impossible_outcome("hit")),
  }
}

test "names are compared exactly" {
  outcome = each("Miss", "miss ", "mis")
  expect shot_message([("miss", 1.0), ("hit", 0.0)], outcome)
    == "step 1: in \"shot\", outcome \"{outcome}\" was observed, but isn't one of the options"
  expect shot_message([("miss", 1.0), (outcome, 1.0), (" ", 1.0)], outcome) == "accepted"
}

test "a named step with no options is refused" {
  expect shot_message([], "hit")
    == `step 1: in "shot", outcome "hit" was observed, but isn't one of the options`
}

test "an option that's listed twice is refused, whatever its weights" {
  expect shot_message([("miss", 1.0), ("miss", 2.0)], "miss")
    == `step 1: in "shot", option "miss" is listed twice`
  expect shot_message([("hit", 0.0), ("miss", 1.0), ("hit", each(0.0, -1.0))], "miss")
    == `step 1: in "shot", option "hit" is listed twice`
}

test "an empty name is refused" {
  expect step_message(Step.named("", [("miss", 1.0), ("hit", 0.0)], "miss"))
    == `step 1: in "", the event's name is empty`
  expect shot_message([("miss", 1.0), ("", 0.0)], "miss")
    == `step 1: in "shot", an option's name is empty`
  expect shot_message([("", 0.7), ("hit", 0.3)], "")
    == `step 1: in "shot", an option's name is empty`
}

test "a blank outcome is refused like any other that isn't one of the options" {
  expect shot_message([("miss", 0.7), ("hit", 0.3)], "")
    == `step 1: in "shot", outcome "" was observed, but isn't one of the options`
  expect shot_message([("miss", -1.0), ("hit", 0.3)], each("", "x"))
    == `step 1: in "shot", the weight of option "miss" is negative or isn't finite`
}

test "a bad weight is refused with its option's name" {
  expect shot_message([("miss", 1.0), ("hit", each(-1.0, F64.nan(), F64.infinity()))], "miss")
    == `step 1: in "shot", the weight of option "hit" is negative or isn't finite`
}

test "a named step is refused if it was edited to have an outcome or a weight with no name" {
  var step = Step.named("shot", [("miss", 1.0)], "miss")
  step.outcome = 1
  expect step_message(step) == "step 1: outcome 1 was observed, but isn't one of the options"
  step.odds.push(1.0)
  expect step_message(step) == `step 1: in "shot", there are more weights than options`
}

test "an empty name with no weight is still refused, unless it's just a blank outcome's" {
  var step = Step.named("shot", [("miss", 1.0)], "")
  step.outcome = 0
  expect step_message(step) == `step 1: in "shot", an option's name is empty`
}

test "a step with several faults is refused for its names first" {
  (step, message) = each(
    (
      Step.named("shot", [("hit", 0.7), ("hit", 0.3)], ""),
      `step 0: in "shot", option "hit" is listed twice`,
    ),
    (
      Step.named("shot", [("", 0.7), ("hit", -1.0)], "x"),
      `step 0: in "shot", an option's name is empty`,
    ),
    (Step.named("", [("hit", 0.7)], ""), `step 0: in "", the event's name is empty`),
  )

  expect record_message([step]) == message
}

test "a step whose outcome has a name and no weight is still refused if that name is a repeat" {
  var step = Step.named("shot", [("hit", 0.7), ("hit", 0.3)], "hit")
  step.odds = [0.7]
  step.outcome = 1
  expect step_message(step) == `step 1: in "shot", option "hit" is listed twice`
}

// Rolls.

test "bad odds are refused with their step, and use up no luck" {
  record = even_record([0, 0])
  var replay = record.replay(each(0..20)), undisturbed = copy replay
  expect replay.roll([1.0, 2.0]) == undisturbed.roll([1.0, 2.0])
  expect replay.roll([]) fails Refusal { step: 1, reason: :nothing_possible }
  expect replay.roll([0.0, -0.0]) fails Refusal { step: 1, reason: :nothing_possible }
  expect replay.roll([1.0, F64.nan()]) fails Refusal { step: 1, reason: :bad_weight(1) }
  expect replay.roll([1.0, 3.0]) == undisturbed.roll([1.0, 3.0])
}

test "a refused roll doesn't count as a roll of its event" {
  report = ten_shots().what_if(2, (edit replay) => {
    expect replay.roll_named("shot", [("hit", 1.0), ("hit", 1.0)]) fails Refusal {
      step: 0,
      reason: :named("shot", :repeated_option("hit")),
    }

    hits_in_ten(edit replay)
  })

  expect report.changed_count == 0 and report.histories.all(history => history.departure is none)
}

// Says how a roll fares after two others.
fn roll_message(event: Str, options: [(Text, F64)]) -> Text {
  record = ten_shots()
  var replay = record.replay(0)
  _ = replay.roll([1.0]) catch _ { return "unnamed" }
  _ = replay.roll_named("shot", shot) catch _ { return "named" }
  replay.roll_named(event, options) catch e { "{e}" }
}

test "a refusal has the roll's position in the history, and its names" {
  expect roll_message("", shot) == `step 2: in "", the event's name is empty`
  expect roll_message("shot", [("hit", 1.0), ("", 0.0)])
    == `step 2: in "shot", an option's name is empty`
  expect roll_message("toss", coin + coin) == `step 2: in "toss", option "heads" is listed twice`
  expect roll_message("shot", [("hit", 1.0), ("miss", each(-1.0, F64.nan(), F64.infinity()))])
    == `step 2: in "shot", the weight of option "miss" is negative or isn't finite`
  expect roll_message("shot", []) == `step 2: in "shot", no option has a weight above zero`
  expect roll_message("shot", [("hit", -0.0)])
    == `step 2: in "shot", no option has a weight above zero`
}

// Tables.

test "a table is refused at its first bad step" {
  expect three_misses().what_if_odds([[1.0], [0.0, 0.0], [-1.0]], hit_count) fails Refusal {
    step: 1,
    reason: :nothing_possible,
  }
}

test "a row with more weights than its named step has options is refused" {
  expect bad_morning().what_if_odds([[0.6, 0.4, each(0.1, 0.0)], [-1.0]], _ => 0) fails Refusal {
    step: 0,
    reason: :named("weather", :too_many_weights),
  }
}

test "a bad row is refused with the names of its step" {
  expect bad_morning().what_if_odds([[1.0], [1.0, -1.0]], _ => 0) fails Refusal {
    step: 1,
    reason: :named("traffic", :bad_weight("slow")),
  }

  expect bad_morning().what_if_odds([[1.0], [1.0], []], _ => 0) fails Refusal {
    step: 2,
    reason: :nothing_possible,
  }
}

// Any names and weights.

// So few names and weights that blanks, repeats and bad weights are all common.
const some_names: [Str; 4] = ["", "a", "b", "c"]
const some_weights: [F64; 6] = [1.0, 2.0, 0.0, -1.0, F64.nan(), F64.infinity()]

fn options_from(picks: [(u8, u8)]) -> List<(Text, F64)> {
  picks.first_items(each(0..=3))
    .map(((name, weight)) => { ("{some_names[name % 4]}", some_weights[weight % 6]) })
}

// Every fault in what a user passed. A roll has no outcome.
fn faults_in(event: Str, options: [(Text, F64)], outcome: Str?) -> List<NamedReason> {
  var faults = List<NamedReason>()
  if event.is_empty() { faults.push(:empty_event_name) }
  for (name, weight) in options {
    if name.is_empty() { faults.push(:empty_option_name) }
    if options.count(other => other.0 == name) > 1 { faults.push(:repeated_option(name)) }
    if weight < 0.0 or not weight.is_finite() { faults.push(:bad_weight(name)) }
    if name == outcome and weight == 0.0 { faults.push(:impossible_outcome(name)) }
  }

  if outcome is some(observed) {
    if options.all(option => option.0 != observed) { faults.push(:unknown_outcome(observed)) }
  } else if options.all(option => option.1 == 0.0) {
    faults.push(:nothing_possible)
  }

  faults
}

fn is_one_of(refusal: Refusal, event: Str, faults: [NamedReason]) -> Bool {
  refusal.reason is :named(name, fault) and name == event and faults.has(fault)
}

test "a named step is refused just if it has a fault, and for one that it has" (
  picks: List<(u8, u8)>,
) {
  (event, options, outcome) = (each("", "shot"), options_from(picks), some_names[each(0..4)])
  faults = faults_in(event, options, outcome)
  _ = Record([Step.named(event, options, outcome)]) catch e {
    expect is_one_of(e, event, faults)
    return
  }

  expect faults.is_empty()
}

test "a named roll is refused just if it has a fault, and for one that it has" (
  picks: List<(u8, u8)>,
) {
  (event, options) = (each("", "shot"), options_from(picks))
  faults = faults_in(event, options, none)
  record = Record([])
  var replay = record.replay(0)
  _ = replay.roll_named(event, options) catch e {
    expect is_one_of(e, event, faults)
    return
  }

  expect faults.is_empty()
}

// How a refusal prints.

fn message_for(reason: Reason) -> Text { "{Refusal { step: 4, reason }}" }

test message_for {
  :bad_weight(2)      => "step 4: the weight of option 2 is negative or isn't finite"
  :nothing_possible   => "step 4: no option has a weight above zero"
  :unknown_outcome(7) => "step 4: outcome 7 was observed, but isn't one of the options"
}

test "a line ending in a name is printed as an escape, and the reason keeps the exact name" {
  options: List<(Text, F64)> = [("miss", 0.7), ("hit", 0.3)]
  expect shot_message(options, "hit\r")
    == `step 1: in "shot", outcome "hit\r" was observed, but isn't one of the options`
  expect Record([Step.named("shot", options, "hit\r")]) fails Refusal {
    step: 0,
    reason: :named("shot", :unknown_outcome("hit\r")),
  }

  expect step_message(Step.named("a\nb", [("hit", 0.7), ("hit", 0.3)], "hit"))
    == `step 1: in "a\nb", option "hit" is listed twice`
}

// A message for each place where a refusal prints a name.
fn messages_with(name: Str) -> List<Text> {
  reasons: List<Reason> = [
    :named(name, :nothing_possible),
    :named("shot", :bad_weight(name)),
    :named("shot", :unknown_outcome(name)),
    :named("shot", :impossible_outcome(name)),
    :named("shot", :repeated_option(name)),
  ]

  reasons.map(reason => "{Refusal { step: 0, reason }}")
}

fn prints_as(name: Str, printed: Str) -> Bool {
  messages_with(name) == messages_with("NAME").map(message => message.replace("NAME", printed))
}

// Unicode's control characters, and the two others that end a line.
fn is_control(code: Int) -> Bool { code is 0..=0x1f | 0x7f..=0x9f | 0x2028 | 0x2029 }

test "a refusal prints on one line, with no control characters, whatever its names" (name: Text) {
  for message in messages_with(name) { expect not message.chars.any(c => is_control(Int(c))) }
}

test "each control character is printed as an escape of its own" {
  for code in 0..0x3000 {
    if not is_control(code) { continue }
    escape = match code {
      9 => `\t`
      10 => `\n`
      13 => `\r`
      else => "\\u\{{code.to_radix(16)}}"
    }

    c = Char.of(u32(code)) else panic("it isn't a surrogate")
    expect prints_as("{c}é{c}{c}", "{escape}é{escape}{escape}")
  }
}

test "every other character is printed as it is" {
  var name = ""
  for code in 0..=0x10_ffff {
    if not is_control(code) and Char.of(u32(code)) is some(c) { name.push_char(c) }
  }

  expect prints_as(name, name)
}
