// What the command says of links, loops and rules that never act.
import server/scenarios { CommandResult, run_command }
import ./main { all_clear, check_each, expect_report, with_rules }

test "--links lists the links, and says why some were dropped" with scenarios {
  text = """
    field status: new, paid
    tags seen
    rule pay when seen changes then set status to paid, disable nag
    rule thank when status changes if status is paid then email thanks
    rule greet when status changes if status is new then email hello
    rule nag when status changes then email reminder
    rule muddle when seen changes if held and not held then release
    """
  stdout = """
    5 rules, 1 link kept, 2 dropped.
    muddle never acts: its condition can't hold.

    Links:
      pay -> thank, by status
      pay -> greet, by status (dropped: its test of status would fail)
      pay -> nag, by status (dropped: it's disabled)

    {all_clear}

    """
  expect_report(text, stdout, options: "--links")
}

test "a link to a rule that the writer disables is dropped, and still earns the all-clear"
    with scenarios {
  text = """
    field status: new, paid
    tags seen
    rule pay when seen changes if tagged seen then set status to paid, disable nag
    rule nag when status changes then email reminder
    rule thank when status changes if status is paid then email thanks
    """
  stdout = """
    3 rules, 1 link kept, 1 dropped.

    Links:
      pay -> nag, by status (dropped: it's disabled)
      pay -> thank, by status

    {all_clear}

    """
  expect_report(text, stdout, options: "--links")
}

// ## Loops

test "a possible loop exits with 1" with scenarios {
  text = """
    field total: number
    rule fee when total changes then add 2 to total
    rule sale when total changes then discount total by 5%
    """
  stdout = """
    2 rules, 4 links kept, 0 dropped.

    Not certified to finish. 1 possible loop:
      fee -> fee
        It may also go through sale.

    1 competing pair:

      fee and sale
        Starting from: total is 100
          fee first: total is 98.90
          sale first: total is 92.15

    These priorities would settle every pair:
      priority fee before sale
    {check_each}

    """
  with_rules("", () => {
    expect run_command("", input: text) == CommandResult { exit_code: 1, stdout }
  })
}

test "a discount that keeps triggering itself is a loop, though it has a floor" with scenarios {
  text = """
    field total: number
    rule five-off when total changes if total > 50 then discount total by 5, email saved
    """
  stdout = """
    1 rule, 1 link kept, 0 dropped.

    Not certified to finish. 1 possible loop:
      five-off -> five-off

    No competing pairs were found, but that's only sure once the rules finish.

    """
  expect_report(text, stdout, exit_code: 1)
}

test "a loop names the other rules that it may go through" with scenarios {
  text = """
    rule free when held changes if held then release
    rule stop when held changes if not held then hold
    rule stop-and-tell when held changes if not held then hold, email owner
    """
  stdout = """
    3 rules, 4 links kept, 5 dropped.

    Not certified to finish. 1 possible loop:
      free -> stop -> free
        It may also go through stop-and-tell.

    1 competing pair:

      stop and stop-and-tell
        Starting from: not held
          stop-and-tell first: email owner is sent once
          stop first: that doesn't happen

    These priorities would settle every pair:
      priority stop before stop-and-tell
    {check_each}

    """
  expect_report(text, stdout, exit_code: 1)
}

// ## Links that a third rule may keep

const comp_and_insure = """
  field total: number
  field shipping: number
  tags gift, free, wrapped, vip
  rule comp when gift changes if tagged gift then set total to 0, tag free, tag wrapped
  rule insure when free changes if total >= 500 then set shipping to 20
  rule wrap when wrapped changes then set shipping to 3

  """

const comp_links = """
  Links:
    comp -> insure, by free (dropped: its test of total would fail)
    comp -> wrap, by wrapped

  """

test "a discount doesn't keep a link that needs a larger total" with scenarios {
  action = each("discount total by 10%", "subtract 10 from total")
  text = "{comp_and_insure}rule vip-discount when vip changes if tagged vip then {action}"
  stdout = "4 rules, 1 link kept, 1 dropped.\n\n{comp_links}\n{all_clear}\n"
  expect_report(text, stdout, options: "--links")
}

test "nor does a coupon keep a cycle going that needs one" with scenarios {
  text = """
    field total: number, never negative
    field points: number field visits: number field gifts: number
    rule comp when gifts changes then set total to 0, add 1 to points
    rule big when points changes if total >= 500 then add 1 to visits
    rule coupon when visits changes then subtract 5 from total, add 1 to gifts
    """
  stdout = "3 rules, 2 links kept, 1 dropped.\n\n{all_clear}\n"
  expect_report(text, stdout)
}

test "a discount does keep a link if it raises a negative number far enough" with scenarios {
  text = """
    field margin: number
    tags gift, free, vip
    rule comp when gift changes if tagged gift then set margin to -10, tag free
    rule alert when free changes if margin >= -9 then email owner
    rule vip-discount when vip changes if tagged vip then discount margin by 10%
    """
  stdout = "3 rules, 1 link kept, 0 dropped.\n\nLinks:\n  comp -> alert, by free\n\n{all_clear}\n"
  expect_report(text, stdout, options: "--links")
}

// ## Rules that never act

test "a rule that needs such a field to be below 0 never acts" with scenarios {
  text = """
    field total: number, never negative
    field margin: number
    rule owe when total changes if total < 0 then email owner
    rule loss when margin changes if margin < 0 then hold
    """
  stdout = """
    2 rules, 0 links kept, 0 dropped.
    owe never acts: its condition can't hold.

    {all_clear}

    """
  expect_report(text, stdout)
}

const dead_note = "dead never acts: its condition can't hold.\n"

test "a rule that never acts keeps no link between others" with scenarios {
  text = comp_and_insure + """
    field points: number, never negative
    rule dead when vip changes if points < 0 then set total to 600
    """
  stdout = "4 rules, 1 link kept, 1 dropped.\n{dead_note}\n{comp_links}\n{all_clear}\n"
  expect_report(text, stdout, options: "--links")
}

test "nor does it cause a pair by watching a change that's undone" with scenarios {
  text = """
    tags t
    rule a when held changes if held then release, untag t
    rule b when t or held changes if held then tag t
    rule dead when t changes if held and not held then email z
    """
  stdout = "3 rules, 1 link kept, 4 dropped.\n{dead_note}\n{all_clear}\n"
  expect_report(text, stdout)
}

test "nor by being the only rule to disable another" with scenarios {
  text = """
    tags vip, big, seen
    rule flag when vip or big or seen changes if not tagged big then tag big
    rule look when vip changes then tag seen
    rule note when seen changes then email note
    rule dead when vip changes if held and not held then disable flag
    priority note before look
    """
  stdout = "4 rules, 2 links kept, 1 dropped.\n{dead_note}\n{all_clear}\n"
  expect_report(text, stdout)
}
