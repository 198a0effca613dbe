import ./helpers { points, shop }

fn cycles(written: [Str]) -> List<List<RuleId>>? {
  :may_loop(found) = ending(shop(written).rules) else return none
  found.map(each => each.cycle)
}

fn finishes(written: [Str]) -> Bool { cycles(written) is none }

const hold_big = "held changes if not held and total >= 500 then hold"

test "two rules that undo each other loop, unless no order suits both" {
  expect cycles([hold_big, "held changes if held and total <= 500 then release"]) == [[0, 1, 0]]
  expect finishes([hold_big, "held changes if held and total < 500 then release"])
}

test "a rule that triggers itself loops, unless it guards against that" {
  expect cycles(["total changes then discount total by 10%"]) == [[0, 0]]
  expect finishes(["total changes if not tagged big then discount total by 10%, tag big"])
  expect finishes(["total changes then discount total by 10%, disable r0"])
}

test "a guard is no help if the loop itself resets it" {
  once = "total changes then add 1 to points, disable r0"
  expect finishes([once, "points changes then add 1 to total", "vip changes then enable r0"])
  expect cycles([once, "points changes then add 1 to total, enable r0"]) == [[0, 1, 0]]
}

test "a contradicted link still loops if a third rule mends the value in between" {
  first = "total changes then add 1 to points, untag vip"
  second = "points changes if tagged vip then add 1 to total"
  expect finishes([first, second, "big changes then tag vip"])
  expect cycles([first, second, "points changes then tag vip"]) == [[0, 1, 0]]
}

test "rules that write the same values each time come to rest" {
  expect finishes(["vip changes then tag big", "big changes then tag vip"])
}

test "counting is a loop even toward a limit, unless there's only room for one step" {
  count = "points changes if points < 3 then add 1 to points"
  expect not finishes([count])
  expect not finishes(["total changes if total <= 1000000 then add 0.01 to total"])
  expect not finishes(["points changes if points > 3 then subtract 1 from points"])
  expect not finishes(["points changes if points < 3 then subtract 1 from points"])
  expect not finishes(["points changes if points is not 3 then add 1 to points"])
  expect not finishes([count, "points changes if points is 3 then set points to 0"])
  expect finishes(["points changes if points >= 2 and points < 3 then add 1 to points"])
}

fn finishes_floored(rule: Str) -> Bool {
  ending(shop(["points changes {rule}"], never_negative: [points]).rules) is :finishes
}

test finishes_floored {
  "then subtract 10 from points"                    => false
  "if points <= 10.01 then subtract 10 from points" => false
  "if points <= 10 then subtract 10 from points"    => true
  "if points < 10 then add 10 to points"            => true
  "if points <= 10 then add 10 to points"           => false
  "if points < 0 then add 1 to points"              => true
}

test "separate loops are reported apart, with all their rules" {
  set = shop([
    "total changes then add 1 to total",
    "points changes then add 1 to points",
    "total changes then add 2 to total",
    "total changes then email receipt",
  ])
  expect ending(set.rules)
    == :may_loop([Loop { cycle: [0, 0], others: [2] }, Loop { cycle: [1, 1], others: [] }])
}

expect finishes([])
