import ./helpers { cascade_of, priority_lines, shop }

fn suggested(written: [Str], ranked: [(RuleId, RuleId)]) -> List<(RuleId, RuleId)> {
  set = shop(written, rest: priority_lines(ranked))
  cascade = cascade_of(set)
  advice = settle(cascade, clashes.find(set, cascade), set.priorities, [])
  advice.suggestions.map(each => (each.first, each.second))
}

const three_rivals = [
  "vip changes then set points to 1",
  "vip changes then set points to 2",
  "vip changes then set points to 3",
]

test "rivals go in the file's order, and nothing that follows from a chain is suggested" {
  expect suggested(three_rivals, []) == [(0, 1), (1, 2)]
  expect suggested(three_rivals, [(2, 1), (1, 0)]).is_empty()
}

test "an existing priority wins over the file's order" {
  expect suggested(three_rivals, [(2, 0)]) == [(0, 1)]
}

test "the rule that's earlier in a chain goes first, unless the owner chose otherwise" {
  rules = ["big changes then release", "vip changes then tag big", "vip changes then hold"]
  expect suggested(rules, []) == [(2, 0)]
  expect suggested(rules, [(0, 2)]) == [(1, 2)]
}
