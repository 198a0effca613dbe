// What the command says of competing pairs, and of the priorities that would settle them.
import server/scenarios { CommandResult, run_command }
import ./main { certified, check_each, expect_report, hold_and_release, with_rules }

test "a priority that comes too late is explained, and the suggestion mends it" with scenarios {
  text = """
    tags vip, trusted
    rule trust when vip changes then tag trusted
    rule warn when vip changes then email warning
    rule hush when trusted changes then disable warn
    priority hush before warn
    """
  stdout = """
    3 rules, 1 link kept, 0 dropped.

    {certified}

    1 competing pair:

      warn and hush
        Starting from: warn is enabled
          warn first: email warning is sent once
          hush first: that doesn't happen
        Their order depends on whether trust or warn goes first.

    These priorities would settle every pair:
      priority trust before warn
    {check_each}

    """
  with_rules(text, () => {
    expect run_command("shop.rules") == CommandResult { exit_code: 1, stdout }
    expect run_command("", input: "{text}\npriority trust before warn").exit_code == 0
  })
}

test "a fee and a coupon compete near 0, and are shown there" with scenarios {
  text = """
    field total: number, never negative
    tags paid
    rule coupon when paid changes then discount total by 10
    rule fee when paid changes then add 3 to total
    """
  stdout = """
    2 rules, 0 links kept, 0 dropped.

    {certified}

    1 competing pair:

      coupon and fee
        Starting from: total is 0
          coupon first: total is 3
          fee first: total is 0

    These priorities would settle every pair:
      priority coupon before fee
    {check_each}

    """
  expect_report(text, stdout, exit_code: 1)
}

test "a pair may be settled by ranking the rule that triggers one of them" with scenarios {
  text = """
    field total: number
    tags coupon, sale
    rule mark when coupon changes then tag sale
    rule receipt when coupon changes then email receipt (total)
    rule markdown when sale changes then subtract 5 from total
    priority markdown before receipt
    """
  stdout = """
    3 rules, 1 link kept, 0 dropped.

    {certified}

    1 competing pair:

      receipt and markdown
        Starting from: total is 100
          receipt first: email receipt (total is 100) is sent once
          markdown first: email receipt (total is 95) is sent once
        Their order depends on whether mark or receipt goes first.

    These priorities would settle every pair:
      priority mark before receipt
    {check_each}

    """
  expect_report(text, stdout, exit_code: 1)
}

test "one suggestion may settle two pairs, through an existing priority" with scenarios {
  text = """
    field shipping: number
    tags paid
    rule standard when paid changes then set shipping to 5
    rule express when paid changes then set shipping to 15
    rule pickup when paid changes then set shipping to 0
    priority pickup before standard
    """
  stdout = """
    3 rules, 0 links kept, 0 dropped.

    {certified}

    2 competing pairs:

      standard and express
        Starting from: shipping is 100
          standard first: shipping is 15
          express first: shipping is 5

      express and pickup
        Starting from: shipping is 100
          express first: shipping is 0
          pickup first: shipping is 15

    These priorities would settle every pair:
      priority standard before express
    {check_each}

    """
  expect_report(text, stdout, exit_code: 1)
}

test "a change that's undone makes a pair, if another rule watches it" with scenarios {
  text = """
    field total: number
    tags vip
    rule screen when total changes if not tagged vip then hold
    rule trust when total changes then tag vip, release
    rule tell when held changes then email owner
    priority screen before tell
    priority trust before tell
    """
  stdout = """
    3 rules, 2 links kept, 0 dropped.

    {certified}

    1 competing pair:

      screen and trust
        Starting from: not held, not tagged vip
          screen first: held changes and changes back, triggering its watchers
          trust first: that doesn't happen

    These priorities would settle every pair:
      priority screen before trust
    {check_each}

    """
  expect_report(text, stdout, exit_code: 1)
}

test "two percentages are shown on a total where they end a cent apart" with scenarios {
  text = """
    field total: number
    tags vip
    rule ten-off when vip changes then discount total by 10%
    rule fifteen-off when vip changes then discount total by 15%
    """
  stdout = """
    2 rules, 0 links kept, 0 dropped.

    {certified}

    1 competing pair:

      ten-off and fifteen-off
        Starting from: total is 49.95
          ten-off first: total is 38.22
          fifteen-off first: total is 38.21

    These priorities would settle every pair:
      priority ten-off before fifteen-off
    {check_each}

    """
  expect_report(text, stdout, exit_code: 1)
}

test "points that run out in one step are no loop, beside a pair at 0" with scenarios {
  text = """
    field total: number, never negative
    field points: number, never negative
    tags paid
    rule coupon when paid changes then discount total by 10
    rule fee when paid changes then add 3 to total
    rule expire when points changes if points <= 10 then subtract 10 from points
    """
  stdout = """
    3 rules, 1 link kept, 0 dropped.

    Links:
      expire -> expire, by points

    {certified}

    1 competing pair:

      coupon and fee
        Starting from: total is 0
          coupon first: total is 3
          fee first: total is 0

    These priorities would settle every pair:
      priority coupon before fee
    {check_each}

    """
  expect_report(text, stdout, exit_code: 1, options: "--links")
}

// ## Saves that change several fields

test "rules compete if one save changes the fields that they watch" with scenarios {
  stdout = """
    2 rules, 0 links kept, 0 dropped.

    {certified}

    1 competing pair:

      hold-risky and free-vip
        Starting from: not held, tagged risky, tagged vip
          hold-risky first: not held
          free-vip first: held

    These priorities would settle every pair:
      priority hold-risky before free-vip
    {check_each}

    """
  expect_report(hold_and_release + "together risky, vip", stdout, exit_code: 1)
}

test "a priority, or separate saves, earn the all-clear for any one save" with scenarios {
  lines = each(
    "priority free-vip before hold-risky\ntogether vip, held, risky",
    "together risky, gift\ntogether gift, vip",
  )
  stdout = """
    2 rules, 0 links kept, 0 dropped.

    {certified}

    No competing pairs: after any one save, the firing order doesn't matter.

    """
  expect_report(hold_and_release + lines, stdout)
}

test "the rules of one save may only meet further down a chain" with scenarios {
  text = """
    field total: number
    field buyer: retail, trade
    tags coupon, wholesale, gift
    together coupon, buyer, gift
    rule redeem when coupon changes if tagged coupon then discount total by 10
    rule mark-trade when buyer changes if buyer is trade then tag wholesale
    rule trade-price when wholesale changes if tagged wholesale then discount total by 20%
    rule wrap when gift changes if tagged gift then email packers
    """
  stdout = """
    4 rules, 1 link kept, 0 dropped.

    Links:
      mark-trade -> trade-price, by wholesale

    {certified}

    1 competing pair:

      redeem and trade-price
        Starting from: total is 100, tagged coupon, tagged wholesale
          redeem first: total is 72
          trade-price first: total is 70

    These priorities would settle every pair:
      priority redeem before trade-price
    {check_each}

    """
  expect_report(text, stdout, exit_code: 1, options: "--links")
}
