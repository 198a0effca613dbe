// Holds the suggestions for examples, from the file's text on, against example_model.tests.
import random { Rng }
import ./analysis { Analysis }
import ./example_model { Case }
import ./helpers
import ./model
import ./parser
import ./shops { with_suggestions }
import ./sketches { Palette }

fn analysis_of_text(text: Str) -> Analysis { analysis.analyze(parser.parse(text)) }

fn always_passes(shop: model.Shop, case: Case) -> Bool {
  survey = case.survey(shop)
  survey.failing is none and survey.endless is none and not survey.is_cut_off
}

// Returns the shop with its rules in each order that its priorities allow, after those in `placed`.
fn rankings(shop: model.Shop, placed: [Int]) -> List<model.Shop> {
  left = List.filled_by(shop.rules.size, id => id).filter(id => not placed.has(id))
  if left.is_empty() {
    priorities = List.filled_by(placed.size - 1, at => (placed[at], placed[at + 1]))
    return [model.Shop { ..shop, priorities }]
  }

  tops = left.filter(id => not left.any(other => shop.outranks(other, id)))
  tops.flat_map(id => rankings(shop, placed + [id]))
}

// Returns up to four examples that depend on the firing order, and perhaps one that passes.
fn draw_cases(edit rng: Rng, shop: model.Shop, palette: Palette) -> List<Case> {
  var cases = List<Case>()
  for attempt in 0..20 {
    case = example_model.draw_case(edit rng, shop, palette)
    survey = case.survey(shop)
    if survey.is_cut_off or survey.endless is not none { break }
    if survey.has_passing and (attempt == 0 or survey.failing is not none) { cases.push(case) }
  }

  cases.truncate(5)
  cases
}

test "the examples that some ranking could serve are kept, and then pass" (seed: u64) {
  has_floors = each(false, true)
  var rng = random.new(seed)
  for _ in 0..5 {
    palette = sketches.draw_palette(edit rng, [1], has_floors)
    size = rng.between(3, 5)
    shop = shops.draw(edit rng, palette, size)
    cases = draw_cases(edit rng, shop, palette)
    text = example_model.file_text(shop, cases)
    (found, without) = (analysis_of_text(text), shops.analysis_of(shop))
    expect found.links == without.links and found.ending == without.ending
    expect found.competitors == without.competitors

    var serving = rankings(shop, []), kept = List<Case>()
    for id, case in cases {
      still_serving = serving.filter(ranked => always_passes(ranked, case))
      expect (text, id, found.findings[id].stays_unsettled) == (text, id, still_serving.is_empty())
      if still_serving.is_empty() { continue }
      serving = still_serving
      kept.push(case)
    }

    settled = with_suggestions(shop, found)
    expect kept.all(case => always_passes(settled, case))
    again = analysis_of_text(example_model.file_text(settled, kept))
    expect again.competitors.is_empty() and again.findings.all(each => each.verdict is :passes)

    usual = with_suggestions(shop, without)
    if kept.all(case => always_passes(usual, case)) { expect settled == usual }
  }
}

// Returns the suggestions, and the examples that they don't fix. The rules are as `helpers.shop`
// takes them, and each example is what's expected of saving the tag `vip`.
fn advised(written: [Str], expected: [Str]) -> (List<(RuleId, RuleId)>, List<Int>) {
  var examples = ""
  for id, each in expected {
    examples.add("example x{id} save tagged vip expect {each}\n")
  }

  found = analysis.analyze(helpers.shop(written, rest: examples))
  unfixed = List.filled_by(expected.size, id => id).filter(id => found.findings[id].stays_unsettled)
  (found.advice.suggestions.map(each => (each.first, each.second)).sorted(), unfixed)
}

fn rivals(count: Int) -> List<Text> {
  List.filled_by(count, id => "vip changes then set points to {id}")
}

test "an example that's kept may be served another way, to make room for a later one" {
  expected = ["points < 2", "points is 0", "points is 1", "points < 1"]
  expect advised(rivals(3).map(rule => rule[..]), expected) == ([(1, 2), (2, 0)], [2])
}

test "a run that no priorities could force doesn't keep an example" {
  rules = [
    "vip or big changes then set points to 1, email first (points, total)",
    "vip or big changes then add 1 to total",
    "total changes if total is 1 and points is 1 then tag big",
  ]
  expected = "emailed first (total is 0) and emailed first (total is 2)"
  expect advised(rules, [expected]).1 == [0]
}

test "the fix may be further up a chain, and a loop elsewhere doesn't stop it" {
  rules = [
    "vip changes then hold",
    "vip changes then tag big",
    "big changes then release",
    "points changes then add 1 to points",
  ]
  expect advised(rules, ["held"]) == ([(1, 0), (2, 0)], [])
}

test "ten rivals, two of which are wanted last, don't take a try for each ranking" {
  (suggested, unfixed) =
    advised(rivals(10).map(rule => rule[..]), ["points < 5", "points is 0", "points is 1"])
  expect unfixed == [2] and suggested.size == 9 and suggested.all(each => each.0 != 0)
}

test "rules whose order doesn't matter to an example get no priority for its sake" {
  rules = [
    "vip changes then hold",
    "vip changes then tag big",
    "vip changes if held then add 1 to points",
    "big changes then add 1 to points",
  ]
  expect advised(rules, ["points is 1"]) == ([(2, 0)], [])
}

test "rules that only have to go ahead of another aren't ranked among themselves" {
  var text = "field points: number tags vip rule note when vip changes then email note (points)\n"
  for n in 0..20 {
    text.add("tags t{n} rule a{n} when vip changes then tag t{n}\n")
    text.add("rule b{n} when t{n} changes then add 1 to points\n")
  }

  found = analysis_of_text("{text} example e save tagged vip expect emailed note (points is 20)")
  expect found.advice.suggestions.map(each => each.second) == List.filled(40, 0)
}
