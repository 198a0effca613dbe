import ./parser
import ./rules { RuleSet }

// The fields that `shop` declares.
pub const held = 0
pub const total = 1
pub const points = 2
pub const status = 3
pub const vip = 4
pub const big = 5

pub const declarations =
  "field total: number field points: number field status: new, paid, shipped tags vip, big\n"

// Reads rules that are each written from after their `when`, and names them r0, r1 and so on.
pub fn shop(rules: [Str]) -> RuleSet {
  var text = copy declarations
  for id, rule in rules { text.add("rule r{id} when {rule}\n") }
  parser.parse(text)
}
