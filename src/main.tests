// These tests run the real main on a simulated machine. They're about its input and its exit codes,
// and main_links.tests, main_pairs.tests and main_examples.tests are about each part of its report.
import server/scenarios { CommandResult, run_command, start_command, write_file }

pub fn with_rules(text: Str, scene: fn()) {
  scenarios.run(main, autostart: false, files: [("shop.rules", text)], scene)
}

pub fn expect_report(text: Str, stdout: Str, exit_code: u8 = 0, options: Str = "") {
  with_rules(text, () => {
    expect run_command("shop.rules {options}") == CommandResult { exit_code, stdout }
  })
}

// Lines that many reports have.
pub const certified = "Certified to finish: no cycle of triggers can keep going."

pub const all_clear = """
  {certified}

  No competing pairs: after any one field changes, the firing order doesn't matter.
  """

pub const check_each =
  "Check that each gives the result you want. If not, add the opposite one and run again."

pub const hold_and_release = """
  tags risky, vip, gift
  rule hold-risky when risky changes if tagged risky then hold
  rule free-vip when vip changes if tagged vip then release

  """

// ## Whole reports

const example_rules: [u8] = embed "../examples/shop.rules"
const example_report: [u8] = embed "../examples/shop.report"

test "the example shop gets its report" with scenarios {
  with_rules("", () => {
    write_file("example.rules", example_rules)
    expect run_command("example.rules")
      == CommandResult { exit_code: 1, stdout: example_report.utf8_lossy() }
  })
}

const readme: [u8] = embed "../README.md"
const coupon_rules: [u8] = embed "../examples/coupon.rules"
const coupon_report: [u8] = embed "../examples/coupon.report"

test "README.md's first run goes as it's shown" with scenarios {
  (text, stdout) = (coupon_rules.utf8_lossy(), coupon_report.utf8_lossy())
  expect readme.contains("```\n{text}```") and readme.contains("```\n{stdout}```")
  expect_report(text, stdout, exit_code: 1)
  expect_report(
    "{text}priority vip-discount before coupon",
    "2 rules, 0 links kept, 0 dropped.\n\n{all_clear}\n",
  )
}

test "a report that can't be written exits with 3" with scenarios {
  with_rules(hold_and_release, () => {
    process = start_command("shop.rules")
    process.close_output()
    expect process.wait_for_exit(1m) == 3
  })
}

// ## Input that can be used

test "a comment doesn't hide the rules in a file whose lines end in CR" with scenarios {
  text = "# Fees\rfield total: number\rrule fee when total changes then add 2 to total\r"
  with_rules(text, () => {
    expect run_command("shop.rules").stdout.contains("1 possible loop:\n  fee -> fee")
  })
}

test "a rule can test a Hindi tag, and a value named `number`" with scenarios {
  text = """
    field size: number, letter
    tags ज़रूरी
    rule r when size or ज़रूरी changes if size is number and tagged ज़रूरी then hold
    """
  stdout = """
    1 rule, 0 links kept, 0 dropped.

    {all_clear}

    """
  expect_report(text, stdout)
}

test "`never` and `negative` can still be names" with scenarios {
  text = """
    field answer: number, never
    field negative: number, never negative
    tags never
    rule never when answer changes if answer is never then subtract 1 from negative, tag never
    example negative
      given negative is 0.50
      save answer is never
      expect negative is 0 and tagged never
    """
  stdout = """
    1 rule, 0 links kept, 0 dropped.

    {all_clear}

    1 example:
      negative passes

    """
  expect_report(text, stdout)
}

// ## Input that can't

fn refusal(message: Str) -> CommandResult {
  CommandResult { exit_code: 2, stderr: "automations: {message}\n" }
}

test "input that can't be used exits with 2" with scenarios {
  with_rules("tags vip\nrule a when vpi changes then hold", () => {
    expect run_command("shop.rules") == refusal("line 2, column 13: 'vpi' isn't declared above")
    expect run_command("other") == refusal(`"other": no such file or folder`)
    expect run_command("", input: "tags risky, vip\ntogether risky, vips")
      == refusal("line 2, column 17: 'vips' isn't declared above")
    expect run_command("", input: "field paid: not, part, all")
      == refusal("line 1, column 13: 'not' is a reserved word")
    write_file("binary", [u8(255)])
    expect run_command("binary") == refusal("the rules aren't UTF-8 text")
  })
}

test "input with no rules earns no certificate" with scenarios {
  text = each(
    "",
    "\u{feff}\n",
    "# The export stopped here.\nfield total: number\ntags vip\n",
    "tags vip\ntogether vip, held\n# rule a when vip changes then hold",
  )
  with_rules(text, () => {
    expect run_command("shop.rules") == refusal("there are no rules to check")
    expect run_command("", input: text) == refusal("there are no rules to check")
  })
}

test "priorities that contradict each other exit with 2" with scenarios {
  text = """
    tags paid
    rule a when paid changes then hold
    rule b when paid changes then release
    rule c when paid changes then email note
    priority a before b
    priority b before c
    priority c before a
    """
  problem = "'c' would come before itself, so the priorities contradict each other"
  with_rules(text, () => {
    expect run_command("shop.rules") == refusal("line 7, column 10: {problem}")
  })
}

test "a number with three decimals exits with 2, though the last is 0" with scenarios {
  text = """
    field total: number
    rule big when total changes if total >= 1.500 then hold
    example e save total is 5 expect held
    """
  problem = "'1.500' is too large, or isn't a number with up to 2 decimals"
  with_rules(text, () => {
    expect run_command("shop.rules") == refusal("line 2, column 41: {problem}")
  })
}

test "a negative number for such a field exits with 2" with scenarios {
  (rest, place) = each(
    ("-0.01", "line 3, column 47"),
    (
      "0\nexample e\n  given total is -5\n  save tagged void\n  expect total is 0",
      "line 5, column 18",
    ),
    (
      "0\nexample e\n  given total is 5\n  save total is -5\n  expect not held",
      "line 6, column 17",
    ),
  )
  text = """
    field total: number, never negative
    tags void
    rule wipe when void changes then set total to {rest}
    """
  with_rules(text, () => {
    expect run_command("shop.rules") == refusal("{place}: 'total' is never negative")
  })
}

test "an example that can't be used exits with 2" with scenarios {
  both = """
    together risky, gift
    together gift, vip
    example both
      save tagged risky, tagged vip
      expect held
    """
  quiet = """
    field status: new, paid
    example quiet
      save status is paid
      expect not emailed reciept
    rule thank when status changes then email receipt
    """
  with_rules(hold_and_release + both, () => {
    expect run_command("shop.rules")
      == refusal("line 7, column 3: this save needs a 'together' line that has all of risky, vip")
    expect run_command("", input: quiet)
      == refusal("line 4, column 22: 'reciept' isn't an email that any rule sends")
  })
}
