// Random rules for the shop in helpers.tests. They use few fields and numbers of a few cents, so
// that they often meet. Nothing here uses the program's own types.
import random { Rng }
import ./helpers { big, held, points, status, total, vip }

pub const field_names = ["held", "total", "points", "status", "vip", "big"]
const statuses = ["new", "paid", "shipped"]

pub table Comparison | text: Str {
  equal              | "is"
  unequal            | "is not"
  below              | "<"
  above              | ">"
}

pub data Test { field: Int, comparison: Comparison, value: Int }

pub type Action =
  | set(field: Int, value: Int)
  | add(field: Int, cents: Int)
  | discount(field: Int, percent: Int)
  | email(name: Int, quoted: Int?)
  | switch(rule: Int, is_enabled: Bool)

pub data Sketch { watches: List<Int>, tests: List<Test>, actions: List<Action> }

pub fn draw_fields(edit rng: Rng) -> List<Int> {
  count = rng.between(2, 4)
  rng.sample([held, total, points, status, vip, big], count)
}

pub fn draw(edit rng: Rng, fields: [Int], rule_count: Int) -> List<Sketch> {
  List.filled_by(rule_count, _ => {
    watches = some_of(edit rng, fields, 1)
    tests = some_of(edit rng, fields, 0).map(field => draw_test(edit rng, field))
    var actions = some_of(edit rng, fields, 0).map(field => draw_write(edit rng, field))
    if rng.chance(0.2) {
      actions.push(:switch(rng.below(rule_count), rng.chance(0.3)))
    }

    if actions.is_empty() or rng.chance(0.15) {
      actions.push(:email(rng.below(2), if rng.chance(0.4) { rng.choice(fields) } else { none }))
    }

    Sketch { watches, tests, actions }
  })
}

fn some_of(edit rng: Rng, fields: [Int], at_least: Int) -> List<Int> {
  count = max(rng.between(0, 2), at_least)
  rng.sample(fields, count)
}

pub fn is_number(field: Int) -> Bool { field == total or field == points }

fn value_count(field: Int) -> Int {
  if is_number(field) { 4 } else if field == status { 3 } else { 2 }
}

// Every value of a field, where a number may go `margin` cents beyond those that rules name.
pub fn values_of(field: Int, margin: Int) -> List<Int> {
  beyond = if is_number(field) { margin } else { 0 }
  List.filled_by(value_count(field) + 2 * beyond, value => value - beyond)
}

fn draw_test(edit rng: Rng, field: Int) -> Test {
  comparison = Comparison.all[rng.below(if is_number(field) { 4 } else { 2 })]
  Test { field, comparison, value: rng.below(value_count(field)) }
}

fn draw_write(edit rng: Rng, field: Int) -> Action {
  if not is_number(field) or rng.chance(0.4) { return :set(field, rng.below(value_count(field))) }
  if rng.chance(0.7) {
    :add(field, rng.between(-2, 2))
  } else {
    :discount(field, 30 * rng.between(1, 2))
  }
}

// Returns the rule as `helpers.shop` takes it.
pub fn Sketch.text(self) -> Text {
  var text = "{@watches.map(field => field_names[field]).join(" or ")} changes"
  if not @tests.is_empty() { text.add(" if {@tests.map(test_text).join(" and ")}") }
  "{text} then {@actions.map(action_text).join(", ")}"
}

fn value_text(field: Int, value: Int) -> Text {
  if field == status {
    statuses[value]
  } else {
    "{if value < 0 { "-" } else { "" }}0.0{value.abs()}"
  }
}

fn test_text(tested: Test) -> Text {
  name = field_names[tested.field]
  if value_count(tested.field) > 2 {
    return "{name} {tested.comparison.text} {value_text(tested.field, tested.value)}"
  }

  flag = if tested.field == held { "held" } else { "tagged {name}" }
  if (tested.comparison == :equal) == (tested.value == 1) { flag } else { "not {flag}" }
}

fn action_text(action: Action) -> Text {
  match action {
    :set(field, value) if field == held => if value == 1 { "hold" } else { "release" }
    :set(field, value) if value_count(field) == 2 =>
      "{["untag", "tag"][value]} {field_names[field]}"
    :set(field, value) => "set {field_names[field]} to {value_text(field, value)}"
    :add(field, cents) => "add {value_text(field, cents)} to {field_names[field]}"
    :discount(field, percent) => "discount {field_names[field]} by {percent}%"
    :email(name, none) => "email e{name}"
    :email(name, some(field)) => "email e{name} ({field_names[field]})"
    :switch(rule, is_enabled) => "{if is_enabled { "enable" } else { "disable" }} r{rule}"
  }
}
