import random { Rng }
import ./analysis
import ./example_model { Case, Survey }
import ./helpers { big, held, points, status, vip }
import ./loops
import ./model
import ./parser
import ./rules { RuleSet }
import ./shops
import ./sketches { Palette, Sketch, Test }

// A verdict, with just the rules that take turns in its run.
type Outline =
  | passes
  | always_fails(List<RuleId>)
  | depends(List<RuleId>)
  | may_never_end(List<RuleId>)
  | undecided

// This always searches, as if some pair competed.
fn verdict_on(set: RuleSet) -> Outline {
  known: Known = if loops.ending(set.rules) is :finishes { :all_end } else { :nothing }
  outline(judge(Shop(set, set.examples[0]), set.priorities, known))
}

fn outline(found: Verdict) -> Outline {
  match found {
    :passes => :passes
    :always_fails(run) => :always_fails(run.turns.map(turn => turn.rule))
    :depends(run) => :depends(run.turns.map(turn => turn.rule))
    :may_never_end(run) => :may_never_end(run.turns.map(turn => turn.rule))
    :undecided => :undecided
  }
}

// The example is written from after its name. The other arguments are as `helpers.shop` takes them.
fn verdict(written: [Str], example: Str, never_negative: [Int] = [], rest: Str = "") -> Outline {
  verdict_on(helpers.shop(written, never_negative, "example e {example}\n{rest}"))
}

fn wanted_by(survey: Survey) -> Outline {
  if survey.endless is some(run) { return :may_never_end(run) }
  run = survey.failing else return :passes
  if survey.has_passing { :depends(run) } else { :always_fails(run) }
}

test "the verdict and its run are those that trying every firing order gives" (seed: u64) {
  has_floors = each(false, true)
  var rng = random.new(seed)
  for _ in 0..20 {
    palette = sketches.draw_palette(edit rng, [1, 1, 19_99], has_floors)
    size = rng.between(2, 7)
    shop = shops.draw(edit rng, palette, size)
    case = example_model.draw_case(edit rng, shop, palette)
    survey = case.survey(shop)
    if survey.is_cut_off { continue }

    text = example_model.file_text(shop, [case])
    expect (text, verdict_on(parser.parse(text))) == (text, wanted_by(survey))
  }
}

// The test above would still pass if one of these were never drawn.
test "random examples get every verdict" {
  var rng = random.new(1), counts = [0; 4]
  for _ in 0..500 {
    palette = sketches.draw_palette(edit rng, [1])
    shop = shops.draw(edit rng, palette, 5)
    survey = example_model.draw_case(edit rng, shop, palette).survey(shop)
    if survey.is_cut_off { continue }
    match wanted_by(survey) {
      :passes => counts[0] += 1
      :always_fails(_) => counts[1] += 1
      :depends(_) => counts[2] += 1
      else => counts[3] += 1
    }
  }

  expect counts.all(count => count >= 10)
}

test "expectations that can each be met may still fail together" {
  rules = ["vip changes then hold, tag big", "vip changes then release, untag big"]
  expect verdict(rules, "save tagged vip expect held and not tagged big") == :always_fails([0, 1])
}

test "priorities can tie together rules that share no field" {
  rules = [
    "vip changes then hold",
    "vip changes then release",
    "vip changes then tag big",
    "vip changes then untag big",
  ]
  example = "save tagged vip expect not held and not tagged big"
  expect verdict(rules, example, rest: "priority r1 before r2") == :depends([0, 1, 3, 2])
  expect verdict(rules, example, rest: "priority r1 before r2 priority r3 before r0")
    == :always_fails([1, 2, 3, 0])
}

test "a disabled rule still holds up those that it outranks" {
  rules = ["vip changes then hold", "vip changes then tag big", "vip changes then release"]
  example = "given r2 is disabled save tagged vip expect not held"
  expect verdict(rules, example, rest: "priority r2 before r0") == :always_fails([1, 2, 0])
}

test "a counter is followed as far as the limit on turns" {
  example = "save points is 1 expect points > 1"
  expect verdict(["points changes if points < 100000 then add 1 to points"], example) == :passes
  expect verdict(["points changes if points < 100001 then add 1 to points"], example) == :undecided
}

const flip = "held changes if held then release"
const flop = "held changes if not held then hold"
const counter = "held or points changes then add 1 to points"

test "a counter that grows forever doesn't hide a run that comes back" {
  example = "save held expect held"
  floored: List<Int> = if each(false, true) { [helpers.points] } else { [] }
  expect verdict([flip, flop, counter], example, floored) == :may_never_end([0, 0, 1])
  expect verdict([counter, flip, flop], example, floored) == :may_never_end([0, 0, 0, 0, 1, 1, 2])
}

test "a countdown ends at 0 if its field is never negative" {
  rules = ["points changes then subtract 1 from points"]
  example = "save points is 20.50 expect points is 0"
  expect verdict(rules, example, never_negative: [helpers.points]) == :passes
}

test "a loop that has to count as it goes never comes back" {
  rules = [flip, flop, "held changes then add 1 to points"]
  counter_first = "priority r2 before r0 priority r2 before r1"
  expect verdict(rules, "save held expect held", rest: counter_first) == :undecided
}

// ## More firing orders than could be tried

// Declares 40 tags, and repeats the lines for each, with its name in place of N.
fn forty(lines: Str, rest: Str, never_negative: [Int] = []) -> Outline {
  var text = helpers.declarations_with(never_negative)
  for n in 0..40 { text.add("tags t{n} {lines.replace("N", "t{n}")}\n") }
  verdict_on(parser.parse(text + rest))
}

const stop_and_go = "rule stop when vip changes then hold rule go when vip changes then release"

test "40 rules whose order can't matter are decided, beside a pair whose order does" {
  (lines, expected) = each(
    ("rule N when vip changes then tag N", "tagged t0 and tagged t39"),
    ("rule N when vip changes then add 1 to points", "points is 40"),
    ("rule N when vip changes then tag big, email note", "tagged big and emailed note"),
    ("rule N when vip or held changes then tag N", "tagged t0 and tagged t39"),
    ("rule N when vip changes if status is paid then release", "total is 0"),
    (
      "rule N when vip changes then tag N rule N-next when N changes then add 1 to total",
      "total is 40",
    ),
    ("rule N when vip changes then tag N priority stop before N", "tagged t0 and tagged t39"),
  )
  example = "{stop_and_go} example e save tagged vip expect {expected}"
  expect forty(lines, example) == :passes
  expect forty(lines, "{example} and held") is :depends(_)
  expect forty(lines, "{example} and held and not held") is :always_fails(_)
}

test "so are 40 that all add to a field that's never negative, or all subtract from it" {
  (sign, expected) = each(("", 850), ("-", 0))
  var rest = "example e given points is 30 save tagged vip expect points is {expected}\n"
  for n in 1..=40 {
    rest.add("rule r{n} when vip changes then add {sign}{n} to points\n")
  }

  expect forty("", rest, never_negative: [helpers.points]) == :passes
}

test "so are 40 separate pairs" {
  pair = "rule off-N when vip changes then untag N rule on-N when vip changes then tag N"
  untagged = List.filled_by(40, n => "not tagged t{n}").join(" and ")
  example = "{stop_and_go} example e save tagged vip expect {untagged} and held"
  expect forty(pair, example) is :depends(_)
  expect forty(pair, "{example} and not held") is :always_fails(_)
}

test "and 40 rules that wait for the pair's outcome" {
  tagged = List.filled_by(40, n => "tagged t{n}").join(" and ")
  rest = """
    rule pay when vip changes if not held then set status to paid
    rule stop when vip changes then hold
    example e save tagged vip expect {tagged}
    """
  lines = "rule N when vip or status changes if status is paid then tag N"
  expect forty(lines, rest) is :depends(_)
  expect forty(lines, "{rest} and status is new") is :always_fails(_)
}

test "and 40 rules beside a loop, with or without a counter" {
  first = each("", "rule counter when {counter}")
  looping = "{first} rule flip when {flip} rule flop when {flop} example e save held expect held"
  expect forty("rule N when held changes then tag N", looping) is :may_never_end(_)
}

// ## Shops that get the all-clear

fn expect_all_clear_with(shop: model.Shop, cases: [Case], wanted: [Outline]) {
  text = example_model.file_text(shop, cases)
  found = analysis.analyze(parser.parse(text))
  expect (text, found.ending, found.competitors.size) == (text, :finishes, 0)
  expect (text, found.findings.map(each => outline(each.verdict))) == (text, copy wanted)
}

test "with no competitors, verdicts are still those of every firing order" (seed: u64) {
  has_floors = each(false, true)
  var rng = random.new(seed)
  for _ in 0..10 {
    palette = sketches.draw_palette(edit rng, [1, 1, 19_99], has_floors)
    size = rng.between(2, 7)
    drawn = shops.draw(edit rng, palette, size)
    found = shops.analysis_of(drawn)
    if found.ending is not :finishes { continue }
    shop = shops.with_suggestions(drawn, found)

    var cases = List<Case>(), wanted = List<Outline>()
    for _ in 0..5 {
      case = example_model.draw_case(edit rng, shop, palette)
      survey = case.survey(shop)
      if survey.is_cut_off { continue }
      cases.push(case)
      wanted.push(wanted_by(survey))
    }

    expect_all_clear_with(shop, cases, wanted)
  }
}

// One of a crowd of rules that `vip` triggers. They read what the others write, but don't compete.
fn draw_member(edit rng: Rng) -> Sketch {
  free = Test { field: held, comparison: :equal, values: [0] }
  enough = Test { field: points, comparison: :at_least, values: [rng.between(1, 200)] }
  match rng.below(8) {
    0 => Sketch { watches: [vip], tests: [free], actions: [:set(held, 1)] }
    1 => Sketch { watches: [points], tests: [enough], actions: [:set(big, 1)] }
    2 => Sketch { watches: [held, big], tests: [], actions: [:set(status, 1)] }
    else => Sketch { watches: [vip], tests: [], actions: [:add(points, rng.between(1, 20))] }
  }
}

fn verdict_of_first_run(shop: model.Shop, case: Case) -> Outline {
  var state = case.start(shop), takers = List<Int>()
  while shop.ready(state).first() is some(id) {
    takers.push(id)
    state = shop.after_turn(state, id)
  }

  if case.wishes.all(wish => wish.is_met(state)) { :passes } else { :always_fails(takers) }
}

test "and they're those of the first run, however many firing orders there are" (seed: u64) {
  var rng = random.new(seed)
  never_negative: List<Int> = if rng.chance(0.5) { [points] } else { [] }
  palette = Palette { fields: [held, points, status, big], unit: 30, never_negative }
  rules = List.filled_by(36, _ => draw_member(edit rng))
  shop = model.Shop { rules, priorities: [], together: [palette.fields], never_negative }

  var cases = List.filled_by(4, _ => example_model.draw_case(edit rng, shop, palette))
  for edit case in cases { (case.given[vip], case.save) = (0, [(vip, 1)]) }
  expect_all_clear_with(shop, cases, cases.map(case => verdict_of_first_run(shop, case)))
}

// Each rule triggers all those above it, so the first run has 131,071 turns. The last rule has one.
test "a run that's too long to follow leaves an example undecided, unless it's not needed" {
  var text = List.filled_by(17, n => "field f{n}: number\n").join("")
  for n in 0..17 {
    watched = List.filled_by(16 - n, below => " or f{n + below + 1}").join("")
    text.add("rule r{n} when held{watched} changes then add 1 to f{n}\n")
  }

  (expected, wanted) = each(
    ("f16 is 1", Outline.passes),
    ("f16 is 2", Outline.undecided),
    ("f0 > 0", Outline.undecided),
  )
  set = parser.parse("{text}example e save held expect {expected}")
  expect outline(judge(Shop(set, set.examples[0]), set.priorities, :all_end_alike)) == wanted
}
