import ./helpers { cascade_of, priority_lines, shop }

// Describes each race as its clash's rules and then its leaders.
fn races_in(written: [Str], ranked: [(RuleId, RuleId)]) -> List<Text> {
  set = shop(written, rest: priority_lines(ranked))
  cascade = cascade_of(set)
  found = clashes.find(set, cascade)
  find(cascade, found, set.priorities).map(race => {
    "{found[race.clash].first} and {found[race.clash].second}, led by {race.leaders}"
  })
}

test "a priority settles a clash, directly or through a chain" {
  rules = ["vip changes then hold", "vip changes then release", "big changes then email note"]
  expect races_in(rules, []) == ["0 and 1, led by (0, 1)"]
  expect races_in(rules, [(1, 0)]).is_empty()
  expect races_in(rules, [(0, 2), (2, 1)]).is_empty()
}

test "a priority doesn't settle a clash if the favored rule may be triggered too late" {
  rules = ["vip changes then tag big", "vip changes then hold", "big changes then release"]
  expect races_in(rules, []) == ["1 and 2, led by (1, 2)"]
  expect races_in(rules, [(1, 2)]).is_empty()
  expect races_in(rules, [(2, 1)]) == ["1 and 2, led by (0, 1)"]
  expect races_in(rules, [(2, 1), (0, 1)]).is_empty()
}

test "the favored rule may be at the end of a longer chain" {
  rules = [
    "vip changes then tag big",
    "vip changes then hold",
    "big changes then set points to 1",
    "points changes then release",
  ]
  expect races_in(rules, [(2, 1), (3, 1)]) == ["1 and 3, led by (0, 1)"]
}

test "both rules of a clash may be triggered by leaders that don't clash" {
  rules = [
    "vip changes then tag big",
    "vip changes then set points to 1",
    "big changes then hold",
    "points changes then release",
  ]
  expect races_in(rules, [(2, 1), (3, 2)]) == ["2 and 3, led by (0, 1)"]
}

test "a clash that heals is no race, unless another rule can cut in" {
  rules = [
    "vip changes then tag big",
    "vip or big changes then hold",
    "held changes then set points to 1",
  ]
  expect races_in(rules, []).is_empty()
  expect races_in(rules, [(2, 1)]) == ["0 and 1, led by (0, 1)"]
  expect races_in(rules, [(2, 0)]) == ["0 and 1, led by (0, 1)"]
}
