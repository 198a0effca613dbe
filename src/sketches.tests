// Random rules and orders for the shop in helpers.tests. They use few fields and few amounts, so
// that they often meet. Nothing here uses the program's own types.
import random { Rng }
import ./helpers { big, held, points, status, total, vip }

pub const field_names = ["held", "total", "points", "status", "vip", "big"]
const statuses = ["new", "paid", "shipped"]

// In basis points, which are hundredths of a percent.
const discounts = [1, 10_00, 12_50, 30_00, 50_00, 60_00, 99_99, 100_00]

pub table Comparison | text: Str {
  equal              | "is"
  unequal            | "is not"
  below              | "<"
  above              | ">"
  at_most            | "<="
  at_least           | ">="
}

// Only a test of the status has several values, which are joined by `or`.
pub data Test { field: Int, comparison: Comparison, values: List<Int> }

pub type Action =
  | set(field: Int, value: Int)
  | add(field: Int, cents: Int)
  | subtract(field: Int, cents: Int)
  | flat_discount(field: Int, cents: Int)
  | discount(field: Int, basis_points: Int)
  | email(name: Int, quoted: List<Int>)
  | switch(rule: Int, is_enabled: Bool)

pub data Sketch { watches: List<Int>, tests: List<Test>, actions: List<Action> }

// What one shop's rules are made of. Its amounts are at or beside small multiples of `unit` cents.
pub data Palette { fields: List<Int>, unit: Int, never_negative: List<Int> = [] }

// With a unit of one cent, every rounding and every tie comes up often. These are for real prices.
pub const larger_units = [7, 5_00, 19_99, 250_00, 1_000_000_000_00]

// If it `has_floors`, the rules use the total, which is never negative, as the points may be too.
pub fn draw_palette(edit rng: Rng, units: [Int], has_floors: Bool = false) -> Palette {
  count = rng.between(2, 4)
  fields = rng.sample([held, total, points, status, vip, big], count)
  var palette = Palette { fields, unit: one_of(edit rng, units) }
  if has_floors {
    if not fields.has(total) { palette.fields[0] = total }
    palette.never_negative = if rng.chance(0.5) { [total] } else { [total, points] }
  }

  palette
}

// Returns a value that the field may hold.
fn Palette.storable(self, field: Int, value: Int) -> Int {
  if @never_negative.has(field) { value.abs() } else { value }
}

pub fn draw(edit rng: Rng, palette: Palette, rule_count: Int) -> List<Sketch> {
  List.filled_by(rule_count, _ => draw_rule(edit rng, palette, rule_count))
}

pub fn draw_rule(edit rng: Rng, palette: Palette, rule_count: Int) -> Sketch {
  Palette { fields, unit, .. } = palette
  watches = some_of(edit rng, fields, 1)
  var tests = List<Test>()
  for field in some_of(edit rng, fields, 0) {
    tests.push(draw_test(edit rng, field, unit))
    if rng.chance(if is_flag(field) { 0.03 } else { 0.25 }) {
      tests.push(draw_test(edit rng, field, unit))
    }
  }

  var actions = some_of(edit rng, fields, 0).map(field => draw_write(edit rng, field, palette))
  if rng.chance(0.2) {
    actions.push(:switch(rng.below(rule_count), rng.chance(0.3)))
  }

  while actions.is_empty() or rng.chance(0.15) {
    quoted = if rng.chance(0.5) { some_of(edit rng, fields, 1) } else { [] }
    actions.push(:email(rng.below(2), quoted))
  }

  rng.shuffle(edit actions)
  Sketch { watches, tests, actions }
}

pub fn one_of(edit rng: Rng, choices: [Int]) -> Int { choices[rng.below(choices.size)] }

fn some_of(edit rng: Rng, fields: [Int], at_least: Int) -> List<Int> {
  count = max(rng.between(0, 2), at_least)
  rng.sample(fields, min(count, fields.size))
}

pub fn is_number(field: Int) -> Bool { field == total or field == points }
fn is_flag(field: Int) -> Bool { value_count(field) == 2 }

fn value_count(field: Int) -> Int {
  if is_number(field) { 4 } else if field == status { 3 } else { 2 }
}

// Every value of a field, where a number may go `margin` cents beyond those that rules name.
pub fn values_of(field: Int, margin: Int) -> List<Int> {
  beyond = if is_number(field) { margin } else { 0 }
  List.filled_by(value_count(field) + 2 * beyond, value => value - beyond)
}

fn draw_value(edit rng: Rng, field: Int, unit: Int) -> Int {
  if not is_number(field) { return rng.below(value_count(field)) }
  draw_amount(edit rng, [-1, 0, 0, 1, 1, 2, 2, 3, 3], unit)
}

fn draw_amount(edit rng: Rng, multiples: [Int], unit: Int) -> Int {
  amount = one_of(edit rng, multiples) * unit
  if unit > 1 and rng.chance(0.3) { amount + rng.between(-1, 1) } else { amount }
}

pub fn draw_test(edit rng: Rng, field: Int, unit: Int) -> Test {
  comparison = Comparison.all[rng.below(if is_number(field) { Comparison.all.size } else { 2 })]
  count = if field == status { rng.between(1, 2) } else { 1 }
  Test { field, comparison, values: List.filled_by(count, _ => draw_value(edit rng, field, unit)) }
}

fn draw_write(edit rng: Rng, field: Int, palette: Palette) -> Action {
  unit = palette.unit
  if not is_number(field) or rng.chance(0.35) {
    return :set(field, palette.storable(field, draw_value(edit rng, field, unit)))
  }

  match rng.below(6) {
    0..=1 => :add(field, draw_amount(edit rng, [-2, -1, 0, 1, 2], unit))
    2 => :subtract(field, draw_amount(edit rng, [-2, -1, 0, 1, 2], unit))
    3 => :flat_discount(field, draw_amount(edit rng, [1, 2], unit))
    else => :discount(field, one_of(edit rng, discounts))
  }
}

// ## Orders

// Returns a value for each field.
pub fn draw_order(edit rng: Rng, rules: [Sketch], palette: Palette) -> List<Int> {
  unit = palette.unit
  List.filled_by(field_names.size, field => {
    if not is_number(field) { return rng.below(value_count(field)) }
    aimed = if rng.chance(0.7) { aim_at_a_limit(edit rng, rules, field, unit) } else { none }
    palette.storable(field, aimed else rng.between(-2 * unit, 5 * unit))
  })
}

// Returns a number that up to two of the rules would take to about an amount that rules name. It
// gives up on one that's far out, which could overflow the model.
fn aim_at_a_limit(edit rng: Rng, rules: [Sketch], field: Int, unit: Int) -> Int? {
  var number = draw_value(edit rng, field, unit)
  for _ in 0..rng.below(3) {
    for action in rules[rng.below(rules.size)].actions {
      number = match action {
        :add(written, cents) if written == field => number - cents
        :subtract(written, cents) if written == field => number + cents
        :flat_discount(written, cents) if written == field => number + cents
        :discount(written, rate) if written == field and rate < 100_00 =>
          number * 100_00 / (100_00 - rate)
        else => number
      }

      if number.abs() > 8 * unit { return none }
    }
  }

  number + one_of(edit rng, [-1, 0, 0, 1])
}

// ## Text

// Returns the rule as `helpers.shop` takes it.
pub fn Sketch.text(self) -> Text {
  var text = "{@watches.map(field => field_names[field]).join(" or ")} changes"
  if not @tests.is_empty() { text.add(" if {@tests.map(test_text).join(" and ")}") }
  "{text} then {@actions.map(action_text).join(", ")}"
}

fn value_text(field: Int, value: Int) -> Text {
  if field == status { statuses[value] } else { number_text(value) }
}

fn number_text(hundredths: Int) -> Text {
  sign = if hundredths < 0 { "-" } else { "" }
  "{sign}{hundredths.abs() / 100}.{(hundredths.abs() % 100).zero_pad(2)}"
}

pub fn test_text(tested: Test) -> Text {
  name = field_names[tested.field]
  if not is_flag(tested.field) {
    listed = tested.values.map(value => value_text(tested.field, value))
    return "{name} {tested.comparison.text} {listed.join(" or ")}"
  }

  flag = if tested.field == held { "held" } else { "tagged {name}" }
  if (tested.comparison == :equal) == tested.values.has(1) { flag } else { "not {flag}" }
}

fn action_text(action: Action) -> Text {
  match action {
    :set(field, value) if field == held => if value == 1 { "hold" } else { "release" }
    :set(field, value) if is_flag(field) => "{["untag", "tag"][value]} {field_names[field]}"
    :set(field, value) => "set {field_names[field]} to {value_text(field, value)}"
    :add(field, cents) => "add {number_text(cents)} to {field_names[field]}"
    :subtract(field, cents) => "subtract {number_text(cents)} from {field_names[field]}"
    :flat_discount(field, cents) => "discount {field_names[field]} by {number_text(cents)}"
    :discount(field, rate) => "discount {field_names[field]} by {number_text(rate)}%"
    :email(name, []) => "email e{name}"
    :email(name, quoted) => "email e{name} ({quoted.map(field => field_names[field]).join(", ")})"
    :switch(rule, is_enabled) => "{if is_enabled { "enable" } else { "disable" }} r{rule}"
  }
}

// The other tests would still pass if one of these were never drawn.
test "random rules use every form of the language" {
  var rng = random.new(1)
  drawn = draw(edit rng, Palette { fields: [held, total, status, vip], unit: 1 }, 2000)
  text = drawn.map(rule => rule.text()).join("\n")
  comparisons = ["<", "<=", ">", ">=", "is", "is not"].map(comparison => "total {comparison} 0")
  conditions = ["is new or paid", "is not new or paid", "if held", "not held", "not tagged vip"]
  arithmetic = ["add ", "subtract ", "by 0.01,", "by 12.50%", "by 100.00%"]
  settings = ["set total", "set status", "untag vip", "release", "enable ", "disable "]
  emails = ["(total)", "(total, vip)", "(vip, total)", "e0, email e1", "), hold"]
  expect comparisons.all(form => text.contains(form))
  forms = conditions[..] + arithmetic + settings + emails
  expect forms.filter(form => not text.contains(form)) == []
  expect drawn.any(rule => rule.tests.count(tested => tested.field == total) == 2)
}
