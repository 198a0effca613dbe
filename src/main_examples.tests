// What the command says of the owner's examples.
import server/scenarios { CommandResult, run_command }
import ./main { all_clear, certified, check_each, expect_report, with_rules }

// ## Verdicts

test "examples that all pass leave the exit code at 0" with scenarios {
  text = """
    field total: number
    field status: new, paid, packed
    field risk: low, high
    rule pack when status or held changes if status is paid and not held then set status to packed
    rule fraud-hold when risk or status changes if risk is high then hold, email owner (total)
    rule receipt when status changes if status is paid and not held then email receipt (total, status)
    priority fraud-hold before receipt
    priority receipt before pack
    example risky-order
      given risk is high, total is 80
      save status is paid
      expect held and emailed owner (total is 80) and not emailed receipt
    example plain-order
      given total is 19.99
      save status is paid
      expect status is not new or paid and emailed receipt (total is 19.99) and not emailed receipt (total is 20) and not emailed owner
    example saved-again
      given status is paid
      save status is paid
      expect status is paid and total is 0 and not emailed receipt
    """
  stdout = """
    3 rules, 1 link kept, 3 dropped.

    {all_clear}

    3 examples:
      risky-order passes
      plain-order passes
      saved-again passes

    """
  expect_report(text, stdout)
}

test "a failing example shows its real changes, its emails and what's unmet" with scenarios {
  text = """
    field total: number
    field shipping: number
    tags coupon
    tags sale
    rule redeem when coupon changes if tagged coupon then untag coupon, tag sale, discount total by 10%, disable welcome, email thanks (shipping, total)
    rule charge-shipping when total changes if total < 100 then set shipping to 5.95
    rule welcome when held changes then email welcome
    example keeps-free-shipping
      given total is 105.05, tagged sale
      save tagged coupon
      expect shipping is 0 and not tagged coupon and total >= 100 and emailed thanks
    example coupons-off
      given total is 105.05, redeem is disabled
      save tagged coupon
      expect total is 105.05 and tagged coupon
    example nothing-happens
      save tagged sale
      expect emailed welcome
    """
  stdout = """
    3 rules, 1 link kept, 1 dropped.

    {all_clear}

    3 examples:
      keeps-free-shipping fails
        redeem: not tagged coupon, total is 94.55, welcome is disabled, email thanks (total is 94.55, shipping is 0)
        charge-shipping: shipping is 5.95
        Unmet: shipping is 0 and total >= 100
      coupons-off passes
      nothing-happens fails
        Unmet: emailed welcome

    """
  expect_report(text, stdout, exit_code: 1)
}

test "an endless run stops at its first return, and a runaway counter is undecided" with scenarios {
  text = """
    field tries: number
    field laps: number
    tags big
    tags vip
    rule hold-big when big or held changes if tagged big and not held then hold
    rule free-vip when held changes if held and tagged vip then release
    rule retry when tries changes if tries < 3 then add 1 to tries
    rule count when laps changes then add 1 to laps
    example big-vip
      given tagged vip
      save tagged big
      expect not held
    example big-stranger
      save tagged big
      expect held
    example three-tries
      save tries is 1
      expect tries is 3
    example runaway
      save laps is 1
      expect laps > 0
    """
  stdout = """
    4 rules, 4 links kept, 2 dropped.

    Not certified to finish. 3 possible loops:
      hold-big -> free-vip -> hold-big
      retry -> retry
      count -> count

    No competing pairs were found, but that's only sure once the rules finish.

    4 examples:
      big-vip may never end
        hold-big: held
        free-vip: not held
        hold-big: held
        And so on.
      big-stranger passes
      three-tries passes
      runaway is undecided

    """
  expect_report(text, stdout, exit_code: 1)
}

// ## Suggestions that serve them

test "the suggestion is the one that an example needs" with scenarios {
  text = """
    field total: number
    field status: new, paid, packed
    field risk: low, high
    rule pack when status or held changes if status is paid and not held then set status to packed
    rule fraud-hold when risk or status changes if risk is high then hold, email owner (total)
    example risky-order
      given risk is high, total is 80
      save status is paid
      expect held and status is paid and emailed owner (total is 80)
    """
  stdout = """
    2 rules, 1 link kept, 2 dropped.

    {certified}

    1 competing pair:

      pack and fraud-hold
        Starting from: not held, total is 100, status is paid, risk is high
          pack first: status is packed
          fraud-hold first: status is paid

    These priorities would settle every pair:
      priority fraud-hold before pack
    {check_each}

    1 example:
      risky-order depends on the firing order
        pack: status is packed
        fraud-hold: held, email owner (total is 80)
        Unmet: status is paid

    """
  expect_report(text, stdout, exit_code: 1)
}

test "of two examples that can't both pass, the first is kept" with scenarios {
  text = """
    tags risky
    tags vip
    together risky, vip
    rule hold-risky when risky changes if tagged risky then hold
    rule free-vip when vip changes if tagged vip then release
    example vip-is-held
      save tagged vip
      expect held
    example safety-first
      save tagged risky, tagged vip
      expect held
    example vips-first
      given held
      save tagged vip, tagged risky
      expect not held
    """
  stdout = """
    2 rules, 0 links kept, 0 dropped.

    {certified}

    1 competing pair:

      hold-risky and free-vip
        Starting from: not held, tagged risky, tagged vip
          hold-risky first: not held
          free-vip first: held

    These priorities would settle every pair:
      priority free-vip before hold-risky
    {check_each}

    3 examples:
      vip-is-held fails
        Unmet: held
      safety-first depends on the firing order
        hold-risky: held
        free-vip: not held
        Unmet: held
      vips-first depends on the firing order
        free-vip: not held
        hold-risky: held
        Unmet: not held
        The suggestions don't fix it.

    """
  expect_report(text, stdout, exit_code: 1)
}

// ## Many firing orders

test "40 rules on separate fields and one competing pair are decided" with scenarios {
  var text = "field status: new, paid\n", turns = ""
  for n in 1..=40 { text.add("tags t{n}\n") }
  for n in 1..=40 {
    text.add("rule r{n} when status changes then tag t{n}\n")
    turns.add("    r{n}: tagged t{n}\n")
  }

  text.add("""
    rule stop when status changes then hold
    rule go when status changes then release
    example all-tagged save status is paid expect tagged t1 and tagged t40
    example ends-held save status is paid expect held
    """)
  stdout = """
    42 rules, 0 links kept, 0 dropped.

    {certified}

    1 competing pair:

      stop and go
        Starting from: not held
          stop first: not held
          go first: held

    These priorities would settle every pair:
      priority go before stop
    {check_each}

    2 examples:
      all-tagged passes
      ends-held depends on the firing order
    {turns}    stop: held
        go: not held
        Unmet: held

    """
  expect_report(text, stdout, exit_code: 1)
}

test "18 bonuses that don't compete leave no example undecided" with scenarios {
  var text = "field points: number tags paid, gold\n", turns = ""
  for n in 1..=18 {
    text.add("rule bonus{n} when paid changes then add {n} to points\n")
    turns.add("    bonus{n}: points is {n * (n + 1) / 2}\n")
  }

  text.add("rule tier when points changes if points >= 100 then tag gold\n")
  opening = "19 rules, 18 links kept, 0 dropped.\n\n{all_clear}\n\n1 example:\n"
  failure = "  e fails\n{turns}    tier: tagged gold\n    Unmet: not tagged gold\n"
  with_rules(text, () => {
    expect run_command("", input: "{text}example e save tagged paid expect tagged gold")
      == CommandResult { stdout: "{opening}  e passes\n" }
    expect run_command("", input: "{text}example e save tagged paid expect not tagged gold")
      == CommandResult { exit_code: 1, stdout: opening + failure }
  })
}

// ## Fields that are never negative

test "a coupon stops at 0, and the receipt quotes that" with scenarios {
  text = """
    field total: number, never negative
    tags coupon
    rule redeem when coupon changes if tagged coupon then discount total by 10, untag coupon, email receipt (total)
    example small-order
      given total is 6
      save tagged coupon
      expect total is 0 and not tagged coupon and emailed receipt (total is 0)
    example exact-order
      given total is 10
      save tagged coupon
      expect total is 0
    example a-cent-over
      given total is 10.01
      save tagged coupon
      expect total is 0.01
    """
  stdout = """
    1 rule, 0 links kept, 1 dropped.

    {all_clear}

    3 examples:
      small-order passes
      exact-order passes
      a-cent-over passes

    """
  expect_report(text, stdout)
}

test "a field that was 0 already doesn't change, and triggers nothing" with scenarios {
  text = """
    field points: number, never negative
    field status: paid, refunded
    tags refund-done
    rule take-points when status changes if status is refunded then subtract 10 from points, tag refund-done
    rule tell when points changes then email balance (points)
    example no-points
      save status is refunded
      expect points is 0 and tagged refund-done and not emailed balance
    example few-points
      given points is 4
      save status is refunded
      expect not emailed balance
    example told-anyway
      save status is refunded
      expect emailed balance
    """
  stdout = """
    2 rules, 1 link kept, 0 dropped.

    {all_clear}

    3 examples:
      no-points passes
      few-points fails
        take-points: points is 0, tagged refund-done
        tell: email balance (points is 0)
        Unmet: not emailed balance
      told-anyway fails
        take-points: tagged refund-done
        Unmet: emailed balance

    """
  expect_report(text, stdout, exit_code: 1)
}

test "other numbers still go below 0, and a test may name any number" with scenarios {
  text = """
    field total: number, never negative
    field margin: number
    tags coupon
    rule redeem when coupon changes if tagged coupon then subtract 10 from total, subtract 10 from margin
    example at-a-loss
      given total is 6, margin is 2.50
      save tagged coupon
      expect total is 0 and margin is -7.50
    example we-owe-them
      given total is 6, margin is -1
      save tagged coupon
      expect total is -4
    """
  stdout = """
    1 rule, 0 links kept, 0 dropped.

    {all_clear}

    2 examples:
      at-a-loss passes
      we-owe-them fails
        redeem: total is 0, margin is -11
        Unmet: total is -4

    """
  expect_report(text, stdout, exit_code: 1)
}
