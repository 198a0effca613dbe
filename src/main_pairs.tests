// What the command says of competing pairs, and of the priorities that would settle them.
import server/scenarios { CommandResult, run_command }
import ./main { certified, check_each, expect_report, hold_and_release, with_rules }

test "a priority that comes too late is explained, and the suggestion mends it" with scenarios {
  text = """
    tags vip, trusted
    rule trust when vip changes then tag trusted
    rule warn when vip changes then email warning
    rule hush when trusted changes then disable warn
    priority hush before warn
    """
  stdout = """
    3 rules, 1 link kept, 0 dropped.

    {certified}

    1 competing pair:

      warn and hush
        Starting from: warn is enabled
          warn first: email warning is sent once
          hush first: that doesn't happen
        Their order depends on whether trust or warn goes first.

    These priorities would settle every pair:
      priority trust before warn
    {check_each}

    """
  with_rules(text, () => {
    expect run_command("shop.rules") == CommandResult { exit_code: 1, stdout }
    expect run_command("", input: "{text}\npriority trust before warn").exit_code == 0
  })
}

test "a fee and a coupon compete near 0, and are shown there" with scenarios {
  text = """
    field total: number, never negative
    tags paid
    rule coupon when paid changes then discount total by 10
    rule fee when paid changes then add 3 to total
    """
  stdout = """
    2 rules, 0 links kept, 0 dropped.

    {certified}

    1 competing pair:

      coupon and fee
        Starting from: total is 0
          coupon first: total is 3
          fee first: total is 0

    These priorities would settle every pair:
      priority coupon before fee
    {check_each}

    """
  expect_report(text, stdout, exit_code: 1)
}

// ## Saves that change several fields

test "rules compete if one save changes the fields that they watch" with scenarios {
  stdout = """
    2 rules, 0 links kept, 0 dropped.

    {certified}

    1 competing pair:

      hold-risky and free-vip
        Starting from: not held, tagged risky, tagged vip
          hold-risky first: not held
          free-vip first: held

    These priorities would settle every pair:
      priority hold-risky before free-vip
    {check_each}

    """
  expect_report(hold_and_release + "together risky, vip", stdout, exit_code: 1)
}

test "a priority, or separate saves, earn the all-clear for any one save" with scenarios {
  lines = each(
    "priority free-vip before hold-risky\ntogether vip, held, risky",
    "together risky, gift\ntogether gift, vip",
  )
  stdout = """
    2 rules, 0 links kept, 0 dropped.

    {certified}

    No competing pairs: after any one save, the firing order doesn't matter.

    """
  expect_report(hold_and_release + lines, stdout)
}

test "the rules of one save may only meet further down a chain" with scenarios {
  text = """
    field total: number
    field buyer: retail, trade
    tags coupon, wholesale, gift
    together coupon, buyer, gift
    rule redeem when coupon changes if tagged coupon then discount total by 10
    rule mark-trade when buyer changes if buyer is trade then tag wholesale
    rule trade-price when wholesale changes if tagged wholesale then discount total by 20%
    rule wrap when gift changes if tagged gift then email packers
    """
  stdout = """
    4 rules, 1 link kept, 0 dropped.

    Links:
      mark-trade -> trade-price, by wholesale

    {certified}

    1 competing pair:

      redeem and trade-price
        Starting from: total is 100, tagged coupon, tagged wholesale
          redeem first: total is 72
          trade-price first: total is 70

    These priorities would settle every pair:
      priority redeem before trade-price
    {check_each}

    """
  expect_report(text, stdout, exit_code: 1, options: "--links")
}
