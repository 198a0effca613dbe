// A small shop for tests to write rules for, and the steps that many of them take with it.
import ./cascades { Cascade }
import ./links
import ./parser
import ./rules { FieldId, RuleSet }
import ./trial { Pair }

// The fields that `shop` declares.
pub const held = 0
pub const total = 1
pub const points = 2
pub const status = 3
pub const vip = 4
pub const big = 5

pub const declarations = declarations_with([])

pub fn declarations_with(never_negative: [Int]) -> Text {
  kinds = [total, points].map(field => {
    if never_negative.has(field) { "number, never negative" } else { "number" }
  })

  "field total: {kinds[0]} field points: {kinds[1]} field status: new, paid, shipped tags vip, big\n"
}

// Returns a file of rules that are each written from after their `when`, and named r0, r1 and so
// on. `rest` has any other lines, such as priorities and examples.
pub fn shop_text(rules: [Str], never_negative: [Int] = [], rest: Str = "") -> Text {
  var text = declarations_with(never_negative)
  for id, rule in rules { text.add("rule r{id} when {rule}\n") }
  text + rest
}

pub fn shop(rules: [Str], never_negative: [Int] = [], rest: Str = "") -> RuleSet {
  parser.parse(shop_text(rules, never_negative, rest))
}

// Each priority is (first, second).
pub fn priority_lines(priorities: [(Int, Int)]) -> Text {
  priorities.map(((first, second)) => "priority r{first} before r{second}\n").join("")
}

pub fn cascade_of(set: RuleSet) -> Cascade { Cascade(set.rules, links.find(set.rules), set.saves) }

// Returns the first two rules as a pair.
pub fn pair_of(set: RuleSet, observed: [FieldId] = []) -> Pair {
  Pair { rules: [set.rules[0], set.rules[1]], observed: copy observed }
}
