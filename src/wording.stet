// Describes an order, and what became of it, in the words of a rule file.
import ./replays { Turn }
import ./rules { Field, FieldId }
import ./trial { Fact, Sample }
import ./values { Value }

pub fn order(fields: [Field], start: Sample) -> Text {
  start.keys().sorted().map(id => setting(fields[id], start[id])).join(", ")
}

// `pair` has the names of the two rules that ran.
pub fn outcome(fields: [Field], pair: [Text], facts: [Fact]) -> Text {
  phrases = facts.filter_map(fact => match fact {
    :holds(id, value) => some(setting(fields[id], value))
    :sent(message, times) => some("email {email(fields, message)} is sent {how_often(times)}")
    :changed_back(id) => some("{fields[id].name} changes and changes back, triggering its watchers")
    :waits_again(side) => some("{pair[side]} is triggered again")
    :rounded(id, _) if shows_value(facts, id) => none
    :rounded(id, _) => some("{fields[id].name} may round its own way on other amounts")
  })

  if phrases.is_empty() { "that doesn't happen" } else { phrases.join(", ") }
}

// Returns what a turn changed and sent, which may be nothing.
pub fn turn(fields: [Field], taken: Turn) -> Text {
  changes = taken.changes.map(((id, value)) => setting(fields[id], value))
  (changes + taken.emails.map(message => "email {email(fields, message)}")).join(", ")
}

fn shows_value(facts: [Fact], field: FieldId) -> Bool {
  facts.any(fact => fact is :holds(id, _) and id == field)
}

fn email(fields: [Field], message: rules.Message) -> Text {
  if message.quoted.is_empty() { return message.name }
  "{message.name} ({message.quoted.map(((id, value)) => setting(fields[id], value)).join(", ")})"
}

fn how_often(times: Int) -> Text {
  match times {
    1 => "once"
    2 => "twice"
    else => "{times} times"
  }
}

fn setting(field: Field, value: Value) -> Text {
  is_on = value == values.on
  match field.kind {
    :number => "{field.name} is {number(value)}"
    :choice(choices) => "{field.name} is {choices.key_at(Int(value))}"
    :tag => if is_on { "tagged {field.name}" } else { "not tagged {field.name}" }
    :hold => if is_on { "held" } else { "not held" }
    :switch => if is_on { "{field.name} is enabled" } else { "{field.name} is disabled" }
  }
}

fn number(hundredths: Value) -> Text {
  sign = if hundredths < 0 { "-" } else { "" }
  units = hundredths.abs() / 100
  cents = Int(hundredths.abs() % 100)
  if cents == 0 { "{sign}{units}" } else { "{sign}{units}.{cents.zero_pad(2)}" }
}
