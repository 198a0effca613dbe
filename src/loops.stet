// Certifies that a set of rules finishes, or finds the loops that may keep it from finishing.
import bitset { BitSet }
import graph { Graph }
import ./effects { Effect }
import ./endless { Need, Upkeep, Write }
import ./links
import ./rules { FieldId, Rule, RuleId, ids }

// Rules that can all trigger one another. `cycle` is a shortest way from the first of them back to
// itself, with that rule at both ends, and `others` are the rest.
pub data Loop { cycle: List<RuleId>, others: List<RuleId> }

pub type Ending = finishes | may_loop(List<Loop>)

pub fn ending(rules: [Rule]) -> Ending {
  claim if result is :finishes and upkeeps_of(rules) returns upkeeps {
    every group: BitSet, rule: RuleId {
      if endless.keeps_going(upkeeps, group) { not group.has(rule) }
    }
  }

  upkeeps = upkeeps_of(rules)
  live = endless.suspects(upkeeps)
  if live.list().is_empty() { :finishes } else { :may_loop(loops_among(upkeeps, live)) }
}

fn loops_among(upkeeps: [Upkeep], live: BitSet) -> List<Loop> {
  sources = List.filled_by(upkeeps.size, rule => {
    upkeep = upkeeps[rule]
    upkeep.sources.filter(source => live.has(rule) and endless.feeds(upkeeps, live, source, upkeep))
  })

  triggering = Graph.of_lists(sources).reversed()

  var found = List<Loop>()
  for component in triggering.strongly_connected_components().to_lists() {
    members = component.sorted()
    cycle = triggering.shortest_path(members[0], rule => rule == members[0]) else continue
    found.push(Loop { cycle, others: members.filter(rule => not cycle.has(rule)) })
  }

  found.sorted_by(each => each.cycle[0])
}

fn upkeeps_of(rules: [Rule]) -> List<Upkeep> {
  List.filled_by(rules.size, id => upkeep_of(rules, id))
}

fn upkeep_of(rules: [Rule], id: RuleId) -> Upkeep {
  rule = rules[id]
  var needs = rule.conditions.map((field, _) => condition_need(rules, id, field))
  for field, effect in rule.effects {
    if not counts_to_a_limit(rule, field, effect) { continue }
    menders = writers(rules, field, other => not counts_same_way(effect, other))
    needs.push(Need { breakers: BitSet.of([id]), menders })
  }

  // Setting a field to one value only goes on changing it if something else goes on undoing that.
  writes = rule.effects.map((field, effect) => Write {
    field,
    renewers: if effect is :set(_) {
      writers(rules, field, other => other != effect)
    } else {
      [id]
    },
  })

  sources = ids(rules).filter(source => links.triggers(rules[source], rule))
  Upkeep { sources, watches: rule.watches, writes, needs }
}

fn condition_need(rules: [Rule], id: RuleId, field: FieldId) -> Need {
  var need = Need { breakers: BitSet(), menders: [] }
  for other, rule in rules {
    if links.contradicts(rule, rules[id], field) { need.breakers.add(other) }
    if links.restores(rules, other, id, field) { need.menders.push(other) }
  }

  need
}

fn writers(rules: [Rule], field: FieldId, is_wanted: fn(Effect) -> Bool) -> List<RuleId> {
  ids(rules).filter(id => rules[id].effects.get(field) is some(effect) and is_wanted(effect))
}

// Whether the rule moves a number toward a limit in its own condition, as "if tries < 3 then add 1
// to tries" does.
fn counts_to_a_limit(rule: Rule, field: FieldId, effect: Effect) -> Bool {
  :add(amount) = effect else return false
  rule.accepted(field).spans.all(span => {
    (amount > 0 and span.high is not none) or (amount < 0 and span.low is not none)
  })
}

fn counts_same_way(a: Effect, b: Effect) -> Bool {
  a is :add(first) and b is :add(second) and (first > 0) == (second > 0)
}
