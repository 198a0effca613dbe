import random
import ./example_model { Survey }
import ./helpers
import ./loops
import ./parser
import ./rules { RuleSet }
import ./sketches

// A verdict, with just the rules that take turns in its run.
type Outline =
  | passes
  | always_fails(List<RuleId>)
  | depends(List<RuleId>)
  | may_never_end(List<RuleId>)
  | undecided

fn verdict_on(set: RuleSet) -> Outline {
  match judge(Shop(set, set.examples[0]), set.priorities, loops.ending(set.rules) is :finishes) {
    :passes => :passes
    :always_fails(run) => :always_fails(run.turns.map(turn => turn.rule))
    :depends(run) => :depends(run.turns.map(turn => turn.rule))
    :may_never_end(run) => :may_never_end(run.turns.map(turn => turn.rule))
    :undecided => :undecided
  }
}

// The rules are as `helpers.shop` takes them, and other lines may follow the example.
fn verdict(written: [Str], example: Str) -> Outline {
  var text = copy helpers.declarations
  for id, rule in written { text.add("rule r{id} when {rule}\n") }
  verdict_on(parser.parse("{text}example e {example}"))
}

fn wanted_by(survey: Survey) -> Outline {
  if survey.endless is some(run) { return :may_never_end(run) }
  run = survey.failing else return :passes
  if survey.has_passing { :depends(run) } else { :always_fails(run) }
}

test "the verdict and its run are those that trying every firing order gives" (seed: u64) {
  var rng = random.new(seed)
  for _ in 0..20 {
    palette = sketches.draw_palette(edit rng, [1, 1, 19_99])
    size = rng.between(2, 7)
    shop = example_model.draw_shop(edit rng, palette, size)
    case = example_model.draw_case(edit rng, shop, palette)
    survey = case.survey(shop)
    if survey.is_cut_off { continue }

    text = example_model.file_text(shop, [case])
    expect (text, verdict_on(parser.parse(text))) == (text, wanted_by(survey))
  }
}

// The test above would still pass if one of these were never drawn.
test "random examples get every verdict" {
  var rng = random.new(1), counts = [0; 4]
  for _ in 0..500 {
    palette = sketches.draw_palette(edit rng, [1])
    shop = example_model.draw_shop(edit rng, palette, 5)
    survey = example_model.draw_case(edit rng, shop, palette).survey(shop)
    if survey.is_cut_off { continue }
    match wanted_by(survey) {
      :passes => counts[0] += 1
      :always_fails(_) => counts[1] += 1
      :depends(_) => counts[2] += 1
      else => counts[3] += 1
    }
  }

  expect counts.all(count => count >= 10)
}

test "expectations that can each be met may still fail together" {
  rules = ["vip changes then hold, tag big", "vip changes then release, untag big"]
  expect verdict(rules, "save tagged vip expect held and not tagged big") == :always_fails([0, 1])
}

test "priorities can tie together rules that share no field" {
  rules = [
    "vip changes then hold",
    "vip changes then release",
    "vip changes then tag big",
    "vip changes then untag big",
  ]
  example = "save tagged vip expect not held and not tagged big priority r1 before r2"
  expect verdict(rules, example) == :depends([0, 1, 3, 2])
  expect verdict(rules, "{example} priority r3 before r0") == :always_fails([1, 2, 3, 0])
}

test "a disabled rule still holds up those that it outranks" {
  rules = ["vip changes then hold", "vip changes then tag big", "vip changes then release"]
  expect verdict(
    rules,
    "given r2 is disabled save tagged vip expect not held priority r2 before r0",
  ) == :always_fails([1, 2, 0])
}

test "a counter is followed as far as the limit on turns" {
  example = "save points is 1 expect points > 1"
  expect verdict(["points changes if points < 100000 then add 1 to points"], example) == :passes
  expect verdict(["points changes if points < 100001 then add 1 to points"], example) == :undecided
}

const flip = "held changes if held then release"
const flop = "held changes if not held then hold"
const counter = "held or points changes then add 1 to points"

test "a counter that grows forever doesn't hide a run that comes back" {
  example = "save held expect held"
  expect verdict([flip, flop, counter], example) == :may_never_end([0, 0, 1])
  expect verdict([counter, flip, flop], example) == :may_never_end([0, 0, 0, 0, 1, 1, 2])
}

test "a loop that has to count as it goes never comes back" {
  rules = [flip, flop, "held changes then add 1 to points"]
  expect verdict(rules, "save held expect held priority r2 before r0 priority r2 before r1")
    == :undecided
}
