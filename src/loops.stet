// Certifies that a set of rules finishes, or finds the loops that may keep it from finishing.
import bitset { BitSet }
import graph { Graph }
import ./certificate
import ./effects { Effect }
import ./laps
import ./links
import ./rules { FieldId, Rule, RuleId, ids }
import ./semantics
import ./soundness
import ./suspects { Need, Upkeep, Write }

// Rules that can all trigger one another. `cycle` is a shortest way from the first of them back to
// itself, with that rule at both ends, and `others` are the rest.
pub data Loop { cycle: List<RuleId>, others: List<RuleId> }

pub type Ending = finishes | may_loop(List<Loop>)

pub fn ending(rules: [Rule]) -> Ending {
  claim if result is :finishes { semantics.always_finish(rules) }
  claim if result is :finishes { semantics.have_no_feasible_cycle(rules) }

  upkeeps = upkeeps_of(rules)
  live = suspects.find(upkeeps)
  if not live.list().is_empty() { return :may_loop(loops_among(upkeeps, live)) }

  proof soundness.no_group_means_finishing(rules, upkeeps)
  proof laps.no_group_means_no_cycle(rules, upkeeps)
  :finishes
}

fn loops_among(upkeeps: [Upkeep], live: BitSet) -> List<Loop> {
  sources = List.filled_by(upkeeps.size, rule => {
    upkeep = upkeeps[rule]
    upkeep.sources.filter(
      source => live.has(rule) and suspects.feeds(upkeeps, live, source, upkeep)
    )
  })

  triggering = Graph.of_lists(sources).reversed()

  var found = List<Loop>()
  for component in triggering.strongly_connected_components().to_lists() {
    members = component.sorted()
    cycle = triggering.shortest_path(members[0], rule => rule == members[0]) else continue
    found.push(Loop { cycle, others: members.filter(rule => not cycle.has(rule)) })
  }

  found.sorted_by(each => each.cycle[0])
}

fn upkeeps_of(rules: [Rule]) -> List<Upkeep> {
  claim certificate.is_table_of(rules, result)

  List.filled_by(rules.size, id => upkeep_of(rules, id))
}

fn upkeep_of(rules: [Rule], id: RuleId) -> Upkeep {
  require 0 <= id < rules.size
  claim certificate.describes(rules, id, result)

  rule = rules[id]
  writes = rule.effects.map((field, effect) => write_of(rules, id, field, effect))
  sources = ids(rules).filter(source => links.triggers(rules[source], rule))
  needs = rule.conditions.map((field, _) => need_of(rules, id, field))
  Upkeep { sources, watches: rule.watches, writes, needs }
}

// Setting a field to one value only goes on changing it if something else goes on undoing that.
fn write_of(rules: [Rule], id: RuleId, field: FieldId, effect: Effect) -> Write {
  claim result.field == field and certificate.lists_renewers(rules, id, effect, result)

  if effect.operation is not :set(_) { return Write { field, renewers: [id] } }
  renewers =
    ids(rules).filter(other => rules[other].effects.get(field) is some(theirs) and theirs != effect)
  Write { field, renewers }
}

fn need_of(rules: [Rule], id: RuleId, field: FieldId) -> Need {
  require 0 <= id < rules.size
  claim certificate.is_need_to_pass(rules, rules[id], field, result)

  var need = Need { breakers: BitSet(), menders: [] }
  for other, rule in rules {
    invariant every each in 0..rules.size {
      if need.breakers.has(each) { links.spoils(rules[each], rules[id], field) }
    }

    if links.contradicts(rule, rules[id], field) { need.breakers.add(other) }
    if links.restores(rule, rules[id], field) { need.menders.push(other) }
  }

  need
}
