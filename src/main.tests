// These tests run the real main on a simulated machine.
import server/scenarios { CommandResult, run_command, start_command, write_file }

fn with_rules(text: Str, scene: fn()) {
  scenarios.run(main, autostart: false, files: [("shop.rules", text)], scene)
}

fn expect_report(text: Str, stdout: Str, exit_code: u8 = 0, options: Str = "") {
  with_rules(text, () => {
    expect run_command("shop.rules {options}") == CommandResult { exit_code, stdout }
  })
}

// Lines that many reports have.
const certified = "Certified to finish: no cycle of triggers can keep going."

const all_clear = """
  {certified}

  No competing pairs: after any one field changes, the firing order doesn't matter.
  """

const check_each =
  "Check that each gives the result you want. If not, add the opposite one and run again."

test "--links lists the links, and says why some were dropped" with scenarios {
  text = """
    field status: new, paid
    tags seen
    rule pay when seen changes then set status to paid, disable nag
    rule thank when status changes if status is paid then email thanks
    rule greet when status changes if status is new then email hello
    rule nag when status changes then email reminder
    rule muddle when seen changes if held and not held then release
    """
  stdout = """
    5 rules, 1 link kept, 2 dropped.
    muddle never acts: its condition can't hold.

    Links:
      pay -> thank, by status
      pay -> greet, by status (dropped: its test of status would fail)
      pay -> nag, by status (dropped: it's disabled)

    {all_clear}

    """
  expect_report(text, stdout, options: "--links")
}

test "a possible loop exits with 1" with scenarios {
  text = """
    field total: number
    rule fee when total changes then add 2 to total
    rule sale when total changes then discount total by 5%
    """
  stdout = """
    2 rules, 4 links kept, 0 dropped.

    Not certified to finish. 1 possible loop:
      fee -> fee
        It may also go through sale.

    1 competing pair:

      fee and sale
        Starting from: total is 100
          fee first: total is 98.90
          sale first: total is 92.15

    These priorities would settle every pair:
      priority fee before sale
    {check_each}

    """
  with_rules("", () => {
    expect run_command("", input: text) == CommandResult { exit_code: 1, stdout }
  })
}

test "a discount that keeps triggering itself is a loop, though it has a floor" with scenarios {
  text = """
    field total: number
    rule five-off when total changes if total > 50 then discount total by 5, email saved
    """
  stdout = """
    1 rule, 1 link kept, 0 dropped.

    Not certified to finish. 1 possible loop:
      five-off -> five-off

    No competing pairs were found, but that's only sure once the rules finish.

    """
  expect_report(text, stdout, exit_code: 1)
}

test "a comment doesn't hide the rules in a file whose lines end in CR" with scenarios {
  text = "# Fees\rfield total: number\rrule fee when total changes then add 2 to total\r"
  with_rules(text, () => {
    expect run_command("shop.rules").stdout.contains("1 possible loop:\n  fee -> fee")
  })
}

test "a priority that comes too late is explained, and the suggestion mends it" with scenarios {
  text = """
    tags vip, trusted
    rule trust when vip changes then tag trusted
    rule warn when vip changes then email warning
    rule hush when trusted changes then disable warn
    priority hush before warn
    """
  stdout = """
    3 rules, 1 link kept, 0 dropped.

    {certified}

    1 competing pair:

      warn and hush
        Starting from: warn is enabled
          warn first: email warning is sent once
          hush first: that doesn't happen
        Their order depends on whether trust or warn goes first.

    These priorities would settle every pair:
      priority trust before warn
    {check_each}

    """
  with_rules(text, () => {
    expect run_command("shop.rules") == CommandResult { exit_code: 1, stdout }
    expect run_command("", input: "{text}\npriority trust before warn").exit_code == 0
  })
}

const hold_and_release = """
  tags risky, vip, gift
  rule hold-risky when risky changes if tagged risky then hold
  rule free-vip when vip changes if tagged vip then release

  """

test "rules compete if one save changes the fields that they watch" with scenarios {
  stdout = """
    2 rules, 0 links kept, 0 dropped.

    {certified}

    1 competing pair:

      hold-risky and free-vip
        Starting from: not held, tagged risky, tagged vip
          hold-risky first: not held
          free-vip first: held

    These priorities would settle every pair:
      priority hold-risky before free-vip
    {check_each}

    """
  expect_report(hold_and_release + "together risky, vip", stdout, exit_code: 1)
}

test "a priority, or separate saves, earn the all-clear for any one save" with scenarios {
  lines = each(
    "priority free-vip before hold-risky\ntogether vip, held, risky",
    "together risky, gift\ntogether gift, vip",
  )
  stdout = """
    2 rules, 0 links kept, 0 dropped.

    {certified}

    No competing pairs: after any one save, the firing order doesn't matter.

    """
  expect_report(hold_and_release + lines, stdout)
}

test "the rules of one save may only meet further down a chain" with scenarios {
  text = """
    field total: number
    field buyer: retail, trade
    tags coupon, wholesale, gift
    together coupon, buyer, gift
    rule redeem when coupon changes if tagged coupon then discount total by 10
    rule mark-trade when buyer changes if buyer is trade then tag wholesale
    rule trade-price when wholesale changes if tagged wholesale then discount total by 20%
    rule wrap when gift changes if tagged gift then email packers
    """
  stdout = """
    4 rules, 1 link kept, 0 dropped.

    Links:
      mark-trade -> trade-price, by wholesale

    {certified}

    1 competing pair:

      redeem and trade-price
        Starting from: total is 100, tagged coupon, tagged wholesale
          redeem first: total is 72
          trade-price first: total is 70

    These priorities would settle every pair:
      priority redeem before trade-price
    {check_each}

    """
  expect_report(text, stdout, exit_code: 1, options: "--links")
}

test "a rule can test a Hindi tag, and a value named `number`" with scenarios {
  text = """
    field size: number, letter
    tags ज़रूरी
    rule r when size or ज़रूरी changes if size is number and tagged ज़रूरी then hold
    """
  stdout = """
    1 rule, 0 links kept, 0 dropped.

    {all_clear}

    """
  expect_report(text, stdout)
}

test "input that can't be used exits with 2" with scenarios {
  with_rules("tags vip\nrule a when vpi changes then hold", () => {
    expect run_command("shop.rules") == refusal("line 2, column 13: 'vpi' isn't declared above")
    expect run_command("other") == refusal(`"other": no such file or folder`)
    expect run_command("", input: "tags risky, vip\ntogether risky, vips")
      == refusal("line 2, column 17: 'vips' isn't declared above")
    expect run_command("", input: "field paid: not, part, all")
      == refusal("line 1, column 13: 'not' is a reserved word")
    write_file("binary", [u8(255)])
    expect run_command("binary") == refusal("the rules aren't UTF-8 text")
  })
}

test "input with no rules earns no certificate" with scenarios {
  text = each(
    "",
    "\u{feff}\n",
    "# The export stopped here.\nfield total: number\ntags vip\n",
    "tags vip\ntogether vip, held\n# rule a when vip changes then hold",
  )
  with_rules(text, () => {
    expect run_command("shop.rules") == refusal("there are no rules to check")
    expect run_command("", input: text) == refusal("there are no rules to check")
  })
}

fn refusal(message: Str) -> CommandResult {
  CommandResult { exit_code: 2, stderr: "automations: {message}\n" }
}

test "a report that can't be written exits with 3" with scenarios {
  with_rules(hold_and_release, () => {
    process = start_command("shop.rules")
    process.close_output()
    expect process.wait_for_exit(1m) == 3
  })
}

const example_rules: [u8] = embed "../examples/shop.rules"
const example_report: [u8] = embed "../examples/shop.report"

test "the example shop gets its report" with scenarios {
  with_rules("", () => {
    write_file("example.rules", example_rules)
    expect run_command("example.rules")
      == CommandResult { exit_code: 1, stdout: example_report.utf8_lossy() }
  })
}

// ## Examples

test "examples that all pass leave the exit code at 0" with scenarios {
  text = """
    field total: number
    field status: new, paid, packed
    field risk: low, high
    rule pack when status or held changes if status is paid and not held then set status to packed
    rule fraud-hold when risk or status changes if risk is high then hold, email owner (total)
    rule receipt when status changes if status is paid and not held then email receipt (total, status)
    priority fraud-hold before receipt
    priority receipt before pack
    example risky-order
      given risk is high, total is 80
      save status is paid
      expect held and emailed owner (total is 80) and not emailed receipt
    example plain-order
      given total is 19.99
      save status is paid
      expect status is not new or paid and emailed receipt (total is 19.99) and not emailed receipt (total is 20) and not emailed owner
    example saved-again
      given status is paid
      save status is paid
      expect status is paid and total is 0 and not emailed receipt
    """
  stdout = """
    3 rules, 1 link kept, 3 dropped.

    {all_clear}

    3 examples:
      risky-order passes
      plain-order passes
      saved-again passes

    """
  expect_report(text, stdout)
}

test "a failing example shows its real changes, its emails and what's unmet" with scenarios {
  text = """
    field total: number
    field shipping: number
    tags coupon
    tags sale
    rule redeem when coupon changes if tagged coupon then untag coupon, tag sale, discount total by 10%, disable welcome, email thanks (shipping, total)
    rule charge-shipping when total changes if total < 100 then set shipping to 5.95
    rule welcome when held changes then email welcome
    example keeps-free-shipping
      given total is 105.05, tagged sale
      save tagged coupon
      expect shipping is 0 and not tagged coupon and total >= 100 and emailed thanks
    example coupons-off
      given total is 105.05, redeem is disabled
      save tagged coupon
      expect total is 105.05 and tagged coupon
    example nothing-happens
      save tagged sale
      expect emailed welcome
    """
  stdout = """
    3 rules, 1 link kept, 1 dropped.

    {all_clear}

    3 examples:
      keeps-free-shipping fails
        redeem: not tagged coupon, total is 94.55, welcome is disabled, email thanks (total is 94.55, shipping is 0)
        charge-shipping: shipping is 5.95
        Unmet: shipping is 0 and total >= 100
      coupons-off passes
      nothing-happens fails
        Unmet: emailed welcome

    """
  expect_report(text, stdout, exit_code: 1)
}

test "an endless run stops at its first return, and a runaway counter is undecided" with scenarios {
  text = """
    field tries: number
    field laps: number
    tags big
    tags vip
    rule hold-big when big or held changes if tagged big and not held then hold
    rule free-vip when held changes if held and tagged vip then release
    rule retry when tries changes if tries < 3 then add 1 to tries
    rule count when laps changes then add 1 to laps
    example big-vip
      given tagged vip
      save tagged big
      expect not held
    example big-stranger
      save tagged big
      expect held
    example three-tries
      save tries is 1
      expect tries is 3
    example runaway
      save laps is 1
      expect laps > 0
    """
  stdout = """
    4 rules, 4 links kept, 2 dropped.

    Not certified to finish. 3 possible loops:
      hold-big -> free-vip -> hold-big
      retry -> retry
      count -> count

    No competing pairs were found, but that's only sure once the rules finish.

    4 examples:
      big-vip may never end
        hold-big: held
        free-vip: not held
        hold-big: held
        And so on.
      big-stranger passes
      three-tries passes
      runaway is undecided

    """
  expect_report(text, stdout, exit_code: 1)
}

test "an example that can't be used exits with 2" with scenarios {
  both = """
    together risky, gift
    together gift, vip
    example both
      save tagged risky, tagged vip
      expect held
    """
  quiet = """
    field status: new, paid
    example quiet
      save status is paid
      expect not emailed reciept
    rule thank when status changes then email receipt
    """
  with_rules(hold_and_release + both, () => {
    expect run_command("shop.rules")
      == refusal("line 7, column 3: this save needs a 'together' line that has all of risky, vip")
    expect run_command("", input: quiet)
      == refusal("line 4, column 22: 'reciept' isn't an email that any rule sends")
  })
}

test "the suggestion is the one that an example needs" with scenarios {
  text = """
    field total: number
    field status: new, paid, packed
    field risk: low, high
    rule pack when status or held changes if status is paid and not held then set status to packed
    rule fraud-hold when risk or status changes if risk is high then hold, email owner (total)
    example risky-order
      given risk is high, total is 80
      save status is paid
      expect held and status is paid and emailed owner (total is 80)
    """
  stdout = """
    2 rules, 1 link kept, 2 dropped.

    {certified}

    1 competing pair:

      pack and fraud-hold
        Starting from: not held, total is 100, status is paid, risk is high
          pack first: status is packed
          fraud-hold first: status is paid

    These priorities would settle every pair:
      priority fraud-hold before pack
    {check_each}

    1 example:
      risky-order depends on the firing order
        pack: status is packed
        fraud-hold: held, email owner (total is 80)
        Unmet: status is paid

    """
  expect_report(text, stdout, exit_code: 1)
}

test "of two examples that can't both pass, the first is kept" with scenarios {
  text = """
    tags risky
    tags vip
    together risky, vip
    rule hold-risky when risky changes if tagged risky then hold
    rule free-vip when vip changes if tagged vip then release
    example vip-is-held
      save tagged vip
      expect held
    example safety-first
      save tagged risky, tagged vip
      expect held
    example vips-first
      given held
      save tagged vip, tagged risky
      expect not held
    """
  stdout = """
    2 rules, 0 links kept, 0 dropped.

    {certified}

    1 competing pair:

      hold-risky and free-vip
        Starting from: not held, tagged risky, tagged vip
          hold-risky first: not held
          free-vip first: held

    These priorities would settle every pair:
      priority free-vip before hold-risky
    {check_each}

    3 examples:
      vip-is-held fails
        Unmet: held
      safety-first depends on the firing order
        hold-risky: held
        free-vip: not held
        Unmet: held
      vips-first depends on the firing order
        free-vip: not held
        hold-risky: held
        Unmet: not held
        The suggestions don't fix it.

    """
  expect_report(text, stdout, exit_code: 1)
}

test "40 rules on separate fields and one competing pair are decided" with scenarios {
  var text = "field status: new, paid\n", turns = ""
  for n in 1..=40 { text.add("tags t{n}\n") }
  for n in 1..=40 {
    text.add("rule r{n} when status changes then tag t{n}\n")
    turns.add("    r{n}: tagged t{n}\n")
  }

  text.add("""
    rule stop when status changes then hold
    rule go when status changes then release
    example all-tagged save status is paid expect tagged t1 and tagged t40
    example ends-held save status is paid expect held
    """)
  stdout = """
    42 rules, 0 links kept, 0 dropped.

    {certified}

    1 competing pair:

      stop and go
        Starting from: not held
          stop first: not held
          go first: held

    These priorities would settle every pair:
      priority go before stop
    {check_each}

    2 examples:
      all-tagged passes
      ends-held depends on the firing order
    {turns}    stop: held
        go: not held
        Unmet: held

    """
  expect_report(text, stdout, exit_code: 1)
}

// ## Fields that are never negative

test "a coupon stops at 0, and the receipt quotes that" with scenarios {
  text = """
    field total: number, never negative
    tags coupon
    rule redeem when coupon changes if tagged coupon then discount total by 10, untag coupon, email receipt (total)
    example small-order
      given total is 6
      save tagged coupon
      expect total is 0 and not tagged coupon and emailed receipt (total is 0)
    example exact-order
      given total is 10
      save tagged coupon
      expect total is 0
    example a-cent-over
      given total is 10.01
      save tagged coupon
      expect total is 0.01
    """
  stdout = """
    1 rule, 0 links kept, 1 dropped.

    {all_clear}

    3 examples:
      small-order passes
      exact-order passes
      a-cent-over passes

    """
  expect_report(text, stdout)
}

test "a field that was 0 already doesn't change, and triggers nothing" with scenarios {
  text = """
    field points: number, never negative
    field status: paid, refunded
    tags refund-done
    rule take-points when status changes if status is refunded then subtract 10 from points, tag refund-done
    rule tell when points changes then email balance (points)
    example no-points
      save status is refunded
      expect points is 0 and tagged refund-done and not emailed balance
    example few-points
      given points is 4
      save status is refunded
      expect not emailed balance
    example told-anyway
      save status is refunded
      expect emailed balance
    """
  stdout = """
    2 rules, 1 link kept, 0 dropped.

    {all_clear}

    3 examples:
      no-points passes
      few-points fails
        take-points: points is 0, tagged refund-done
        tell: email balance (points is 0)
        Unmet: not emailed balance
      told-anyway fails
        take-points: tagged refund-done
        Unmet: emailed balance

    """
  expect_report(text, stdout, exit_code: 1)
}

test "other numbers still go below 0, and a test may name any number" with scenarios {
  text = """
    field total: number, never negative
    field margin: number
    tags coupon
    rule redeem when coupon changes if tagged coupon then subtract 10 from total, subtract 10 from margin
    example at-a-loss
      given total is 6, margin is 2.50
      save tagged coupon
      expect total is 0 and margin is -7.50
    example we-owe-them
      given total is 6, margin is -1
      save tagged coupon
      expect total is -4
    """
  stdout = """
    1 rule, 0 links kept, 0 dropped.

    {all_clear}

    2 examples:
      at-a-loss passes
      we-owe-them fails
        redeem: total is 0, margin is -11
        Unmet: total is -4

    """
  expect_report(text, stdout, exit_code: 1)
}

test "a rule that needs such a field to be below 0 never acts" with scenarios {
  text = """
    field total: number, never negative
    field margin: number
    rule owe when total changes if total < 0 then email owner
    rule loss when margin changes if margin < 0 then hold
    """
  stdout = """
    2 rules, 0 links kept, 0 dropped.
    owe never acts: its condition can't hold.

    {all_clear}

    """
  expect_report(text, stdout)
}

test "`never` and `negative` can still be names" with scenarios {
  text = """
    field answer: number, never
    field negative: number, never negative
    tags never
    rule never when answer changes if answer is never then subtract 1 from negative, tag never
    example negative
      given negative is 0.50
      save answer is never
      expect negative is 0 and tagged never
    """
  stdout = """
    1 rule, 0 links kept, 0 dropped.

    {all_clear}

    1 example:
      negative passes

    """
  expect_report(text, stdout)
}

test "a negative number for such a field exits with 2" with scenarios {
  (rest, place) = each(
    ("-0.01", "line 3, column 47"),
    (
      "0\nexample e\n  given total is -5\n  save tagged void\n  expect total is 0",
      "line 5, column 18",
    ),
    (
      "0\nexample e\n  given total is 5\n  save total is -5\n  expect not held",
      "line 6, column 17",
    ),
  )
  text = """
    field total: number, never negative
    tags void
    rule wipe when void changes then set total to {rest}
    """
  with_rules(text, () => {
    expect run_command("shop.rules") == refusal("{place}: 'total' is never negative")
  })
}

test "a fee and a coupon compete near 0, and are shown there" with scenarios {
  text = """
    field total: number, never negative
    tags paid
    rule coupon when paid changes then discount total by 10
    rule fee when paid changes then add 3 to total
    """
  stdout = """
    2 rules, 0 links kept, 0 dropped.

    {certified}

    1 competing pair:

      coupon and fee
        Starting from: total is 0
          coupon first: total is 3
          fee first: total is 0

    These priorities would settle every pair:
      priority coupon before fee
    {check_each}

    """
  expect_report(text, stdout, exit_code: 1)
}

// ## Numbers

test "a number with three decimals exits with 2, though the last is 0" with scenarios {
  text = """
    field total: number
    rule big when total changes if total >= 1.500 then hold
    example e save total is 5 expect held
    """
  problem = "'1.500' is too large, or isn't a number with up to 2 decimals"
  with_rules(text, () => {
    expect run_command("shop.rules") == refusal("line 2, column 41: {problem}")
  })
}

// ## Links that a third rule may keep

const comp_and_insure = """
  field total: number
  field shipping: number
  tags gift, free, wrapped, vip
  rule comp when gift changes if tagged gift then set total to 0, tag free, tag wrapped
  rule insure when free changes if total >= 500 then set shipping to 20
  rule wrap when wrapped changes then set shipping to 3

  """

const comp_links = """
  Links:
    comp -> insure, by free (dropped: its test of total would fail)
    comp -> wrap, by wrapped

  """

test "a discount doesn't keep a link that needs a larger total" with scenarios {
  action = each("discount total by 10%", "subtract 10 from total")
  text = "{comp_and_insure}rule vip-discount when vip changes if tagged vip then {action}"
  stdout = "4 rules, 1 link kept, 1 dropped.\n\n{comp_links}\n{all_clear}\n"
  expect_report(text, stdout, options: "--links")
}

test "nor does a coupon keep a cycle going that needs one" with scenarios {
  text = """
    field total: number, never negative
    field points: number field visits: number field gifts: number
    rule comp when gifts changes then set total to 0, add 1 to points
    rule big when points changes if total >= 500 then add 1 to visits
    rule coupon when visits changes then subtract 5 from total, add 1 to gifts
    """
  stdout = "3 rules, 2 links kept, 1 dropped.\n\n{all_clear}\n"
  expect_report(text, stdout)
}

test "a discount does keep a link if it raises a negative number far enough" with scenarios {
  text = """
    field margin: number
    tags gift, free, vip
    rule comp when gift changes if tagged gift then set margin to -10, tag free
    rule alert when free changes if margin >= -9 then email owner
    rule vip-discount when vip changes if tagged vip then discount margin by 10%
    """
  stdout = "3 rules, 1 link kept, 0 dropped.\n\nLinks:\n  comp -> alert, by free\n\n{all_clear}\n"
  expect_report(text, stdout, options: "--links")
}

// ## Examples whose firing order can't matter

test "18 bonuses that don't compete leave no example undecided" with scenarios {
  var text = "field points: number tags paid, gold\n", turns = ""
  for n in 1..=18 {
    text.add("rule bonus{n} when paid changes then add {n} to points\n")
    turns.add("    bonus{n}: points is {n * (n + 1) / 2}\n")
  }

  text.add("rule tier when points changes if points >= 100 then tag gold\n")
  opening = "19 rules, 18 links kept, 0 dropped.\n\n{all_clear}\n\n1 example:\n"
  failure = "  e fails\n{turns}    tier: tagged gold\n    Unmet: not tagged gold\n"
  with_rules(text, () => {
    expect run_command("", input: "{text}example e save tagged paid expect tagged gold")
      == CommandResult { stdout: "{opening}  e passes\n" }
    expect run_command("", input: "{text}example e save tagged paid expect not tagged gold")
      == CommandResult { exit_code: 1, stdout: opening + failure }
  })
}

// ## Rules that never act

const dead_note = "dead never acts: its condition can't hold.\n"

test "a rule that never acts keeps no link between others" with scenarios {
  text = comp_and_insure + """
    field points: number, never negative
    rule dead when vip changes if points < 0 then set total to 600
    """
  stdout = "4 rules, 1 link kept, 1 dropped.\n{dead_note}\n{comp_links}\n{all_clear}\n"
  expect_report(text, stdout, options: "--links")
}

test "nor does it cause a pair by watching a change that's undone" with scenarios {
  text = """
    tags t
    rule a when held changes if held then release, untag t
    rule b when t or held changes if held then tag t
    rule dead when t changes if held and not held then email z
    """
  stdout = "3 rules, 1 link kept, 4 dropped.\n{dead_note}\n{all_clear}\n"
  expect_report(text, stdout)
}

test "nor by being the only rule to disable another" with scenarios {
  text = """
    tags vip, big, seen
    rule flag when vip or big or seen changes if not tagged big then tag big
    rule look when vip changes then tag seen
    rule note when seen changes then email note
    rule dead when vip changes if held and not held then disable flag
    priority note before look
    """
  stdout = "4 rules, 2 links kept, 1 dropped.\n{dead_note}\n{all_clear}\n"
  expect_report(text, stdout)
}
