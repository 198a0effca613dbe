// Puts an analysis into words for the shop's owner.
import ./analysis { Analysis, Competitors }
import ./examples { Example }
import ./links { Link }
import ./loops { Ending }
import ./priorities { Priority }
import ./replays { Run }
import ./rules { RuleId, RuleSet }
import ./verdicts { Verdict }
import ./wording

pub fn write(set: RuleSet, found: Analysis, lists_links: Bool) -> Text {
  // With no rules, every check would pass.
  proved require not set.rules.is_empty()

  var sections: List<Text> = [summary(set, found.links)]
  if lists_links and not found.links.is_empty() { sections.push(link_list(set, found.links)) }
  sections.push(loop_list(set, found.ending))
  if found.competitors.is_empty() {
    sections.push(
      if found.ending is :finishes {
        start = if set.saves.is_empty() { "any one field changes" } else { "any one save" }
        "No competing pairs: after {start}, the firing order doesn't matter.\n"
      } else {
        "No competing pairs were found, but that's only sure once the rules finish.\n"
      }
    )
  } else {
    sections.push("{found.competitors.size.with_noun("competing pair", "competing pairs")}:\n")
    for pair in found.competitors { sections.push(competition(set, pair)) }
  }

  suggestions = found.advice.suggestions
  if not suggestions.is_empty() { sections.push(suggestion_list(set, suggestions)) }
  if not set.examples.is_empty() { sections.push(example_list(set, found)) }
  sections.join("\n")
}

fn summary(set: RuleSet, found: [Link]) -> Text {
  dropped = found.count(link => link.obstacle is not none)
  kept = (found.size - dropped).with_noun("link", "links")
  var text = "{set.rules.size.with_noun("rule", "rules")}, {kept} kept, {dropped} dropped.\n"
  able = Set.of(rules.able_to_act(set.rules))
  for id, rule in set.rules {
    if not able.has(id) {
      text.add("{rule.name} never acts: its condition can't hold.\n")
    }
  }

  text
}

fn link_list(set: RuleSet, found: [Link]) -> Text {
  var text = "Links:\n"
  for link in found {
    to = set.rules[link.to].name
    text.add("  {set.rules[link.from].name} -> {to}, by {set.fields[link.field].name}")
    if link.obstacle is some(obstacle) {
      field = set.fields[obstacle]
      reason = if field.kind is :switch {
        "it's disabled"
      } else {
        "its test of {field.name} would fail"
      }

      text.add(" (dropped: {reason})")
    }

    text.add("\n")
  }

  text
}

fn loop_list(set: RuleSet, ending: Ending) -> Text {
  :may_loop(found) =
    ending else return "Certified to finish: no cycle of triggers can keep going.\n"
  var text = "Not certified to finish. {found.size.with_noun("possible loop", "possible loops")}:\n"
  for each in found {
    text.add("  {names(set, each.cycle).join(" -> ")}\n")
    if each.others.is_empty() { continue }
    text.add("    It may also go through {names(set, each.others).join(", ")}.\n")
  }

  text
}

fn competition(set: RuleSet, competitors: Competitors) -> Text {
  clash = competitors.clash
  pair = names(set, [clash.first, clash.second])
  var text = "  {pair.join(" and ")}\n"
  text.add("    Starting from: {wording.order(set.fields, clash.contrast.start)}\n")

  // An outcome with nothing of its own is worded by contrast with the other, so it goes last.
  outcomes = clash.contrast.outcomes
  for side in [0, 1].sorted_by(each => outcomes[each].is_empty()) {
    text.add("      {pair[side]} first: {wording.outcome(set.fields, pair, outcomes[side])}\n")
  }

  if competitors.leaders != (clash.first, clash.second) {
    leaders = names(set, [competitors.leaders.0, competitors.leaders.1])
    text.add("    Their order depends on whether {leaders.join(" or ")} goes first.\n")
  }

  text
}

fn suggestion_list(set: RuleSet, suggestions: [Priority]) -> Text {
  var text = "These priorities would settle every pair:\n"
  for each in suggestions {
    text.add("  priority {names(set, [each.first, each.second]).join(" before ")}\n")
  }

  "{text}Check that each gives the result you want. If not, add the opposite one and run again.\n"
}

fn example_list(set: RuleSet, found: Analysis) -> Text {
  var text = "{set.examples.size.with_noun("example", "examples")}:\n"
  for id, example in set.examples {
    finding = found.findings[id]
    text.add("  {example.name} {verdict(set, example, finding.verdict)}")
    if finding.stays_unsettled { text.add("    The suggestions don't fix it.\n") }
  }

  text
}

fn verdict(set: RuleSet, example: Example, found: Verdict) -> Text {
  match found {
    :passes => "passes\n"
    :always_fails(run) => "fails\n{turn_list(set, run)}{unmet(example, run)}"
    :depends(run) => "depends on the firing order\n{turn_list(set, run)}{unmet(example, run)}"
    :may_never_end(run) => "may never end\n{turn_list(set, run)}    And so on.\n"
    :undecided => "is undecided\n"
  }
}

fn turn_list(set: RuleSet, run: Run) -> Text {
  var text = ""
  for turn in run.turns {
    done = wording.turn(set.fields, turn)
    if not done.is_empty() { text.add("    {set.rules[turn.rule].name}: {done}\n") }
  }

  text
}

fn unmet(example: Example, run: Run) -> Text {
  "    Unmet: {run.unmet.map(id => example.expectations[id].text).join(" and ")}\n"
}

fn names(set: RuleSet, ids: [RuleId]) -> List<Text> { ids.map(id => set.rules[id].name) }
