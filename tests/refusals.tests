// Whatever is refused, the refusal has to help its reader find a fault in their own data.
import sameluck { NamedReason, Reason, Record, Refusal, Step }

// So few names and weights that blanks, repeats and bad weights are all common.
const some_names: [Str; 4] = ["", "a", "b", "c"]
const some_weights: [F64; 6] = [1.0, 2.0, 0.0, -1.0, F64.nan(), F64.infinity()]

fn options_from(picks: [(u8, u8)]) -> List<(Text, F64)> {
  picks.first_items(each(0..=3))
    .map(((name, weight)) => { ("{some_names[name % 4]}", some_weights[weight % 6]) })
}

// Every fault in what a user passed. A roll has no outcome.
fn faults_in(event: Str, options: [(Text, F64)], outcome: Str?) -> List<NamedReason> {
  var faults = List<NamedReason>()
  if event.is_empty() { faults.push(:empty_event_name) }
  for (name, weight) in options {
    if name.is_empty() { faults.push(:empty_option_name) }
    if options.count(other => other.0 == name) > 1 { faults.push(:repeated_option(name)) }
    if weight < 0.0 or not weight.is_finite() { faults.push(:bad_weight(name)) }
    if name == outcome and weight == 0.0 { faults.push(:impossible_outcome(name)) }
  }

  if outcome is some(observed) {
    if options.all(option => option.0 != observed) { faults.push(:unknown_outcome(observed)) }
  } else if options.all(option => option.1 == 0.0) {
    faults.push(:nothing_possible)
  }

  faults
}

fn is_one_of(refusal: Refusal, event: Str, faults: [NamedReason]) -> Bool {
  refusal.reason is :named(name, fault) and name == event and faults.has(fault)
}

test "a named step is refused just if it has a fault, and for one that it has" (
  picks: List<(u8, u8)>,
) {
  (event, options, outcome) = (each("", "shot"), options_from(picks), some_names[each(0..4)])
  faults = faults_in(event, options, outcome)
  _ = Record([Step.named(event, options, outcome)]) catch e {
    expect is_one_of(e, event, faults)
    return
  }

  expect faults.is_empty()
}

test "a named roll is refused just if it has a fault, and for one that it has" (
  picks: List<(u8, u8)>,
) {
  (event, options) = (each("", "shot"), options_from(picks))
  faults = faults_in(event, options, none)
  record = Record([])
  var replay = record.replay(0)
  _ = replay.roll_named(event, options) catch e {
    expect is_one_of(e, event, faults)
    return
  }

  expect faults.is_empty()
}

// A message for each place where a refusal prints a name.
fn messages_with(name: Str) -> List<Text> {
  reasons: List<Reason> = [
    :named(name, :nothing_possible),
    :named("shot", :bad_weight(name)),
    :named("shot", :unknown_outcome(name)),
    :named("shot", :impossible_outcome(name)),
    :named("shot", :repeated_option(name)),
  ]

  reasons.map(reason => "{Refusal { step: 0, reason }}")
}

fn prints_as(name: Str, printed: Str) -> Bool {
  messages_with(name) == messages_with("NAME").map(message => message.replace("NAME", printed))
}

// Unicode's control characters, and the two others that end a line.
fn is_control(code: Int) -> Bool { code is 0..=0x1f | 0x7f..=0x9f | 0x2028 | 0x2029 }

test "a refusal prints on one line, with no control characters, whatever its names" (name: Text) {
  for message in messages_with(name) { expect not message.chars.any(c => is_control(Int(c))) }
}

test "each control character is printed as an escape of its own" {
  for code in 0..0x3000 {
    if not is_control(code) { continue }
    escape = match code {
      9 => `\t`
      10 => `\n`
      13 => `\r`
      else => "\\u\{{code.to_radix(16)}}"
    }

    c = Char.of(u32(code)) else panic("it isn't a surrogate")
    expect prints_as("{c}é{c}{c}", "{escape}é{escape}{escape}")
  }
}

test "every other character is printed as it is" {
  var name = ""
  for code in 0..=0x10_ffff {
    if not is_control(code) and Char.of(u32(code)) is some(c) { name.push_char(c) }
  }

  expect prints_as(name, name)
}
