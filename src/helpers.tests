import ./parser
import ./rules { RuleSet }

// The fields that `shop` declares.
pub const held = 0
pub const total = 1
pub const points = 2
pub const status = 3
pub const vip = 4
pub const big = 5

pub const declarations = declarations_with([])

pub fn declarations_with(never_negative: [Int]) -> Text {
  kinds = [total, points].map(field => {
    if never_negative.has(field) { "number, never negative" } else { "number" }
  })

  "field total: {kinds[0]} field points: {kinds[1]} field status: new, paid, shipped tags vip, big\n"
}

// Reads rules that are each written from after their `when`, and names them r0, r1 and so on.
pub fn shop(rules: [Str], never_negative: [Int] = []) -> RuleSet {
  var text = declarations_with(never_negative)
  for id, rule in rules { text.add("rule r{id} when {rule}\n") }
  parser.parse(text)
}
