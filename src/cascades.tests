import ./helpers { cascade_of, shop }

// Whether the first two rules can be waiting at once.
fn meet(written: [Str], rest: Str = "") -> Bool {
  set = shop(written, rest: rest)
  cascade_of(set).companions(set.priorities)[0].has(1)
}

test "one change triggers together the watchers that its value suits" {
  expect meet(["total changes if total >= 5 then hold", "total changes if total <= 5 then release"])
  expect not meet([
    "total changes if total > 5 then hold",
    "total changes if total <= 5 then release",
  ])
  expect not meet(["vip changes then hold", "big changes then release"])
}

test "one rule's writes trigger their watchers together" {
  expect meet([
    "vip changes then hold",
    "big changes then release",
    "total changes then tag vip, tag big",
  ])
}

test "a save triggers its fields' watchers together, but lines aren't merged" {
  (a, b) = ("vip changes then hold", "big changes then release")
  expect meet([a, b], "together big, total, vip")
  expect not meet([a, b], "together vip, total together total, big")
  expect not meet(
    [a, b, "total or points changes then hold"],
    "together vip, total together points, big",
  )
}

test "a rule may still be waiting far down a chain, unless it has priority" {
  waiter = "total changes then hold"
  chain = ["big changes then release", "vip changes then tag big", "total changes then tag vip"]
  expect meet([waiter] + chain)
  expect not meet([waiter] + chain, "priority r0 before r2")
}
