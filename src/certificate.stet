// What the table in suspects.stet has to say about the rules. None of this is built.
import ./effects { Effect }
import ./links
import ./rules { FieldId, Rule, RuleId }
import ./suspects { Need, Upkeep, Write }

pub spec fn is_table_of(rules: [Rule], upkeeps: [Upkeep]) -> Bool {
  upkeeps.size == rules.size and every id in 0..rules.size { describes(rules, id, upkeeps[id]) }
}

pub spec fn describes(rules: [Rule], id: RuleId, upkeep: Upkeep) -> Bool {
  require 0 <= id < rules.size

  rule = rules[id]
  upkeep.watches == rule.watches
    and lists_sources(rules, rule, upkeep.sources)
    and lists_writes(rules, id, upkeep.writes)
    and every need in upkeep.needs { is_need_of(rules, id, need) }
}

pub spec fn lists_sources(rules: [Rule], rule: Rule, sources: [RuleId]) -> Bool {
  every source in 0..rules.size {
    if links.can_wake(rules[source], rule) { sources.has(source) }
  }
}

pub spec fn lists_writes(rules: [Rule], id: RuleId, writes: [Write]) -> Bool {
  require 0 <= id < rules.size

  every field, effect in rules[id].effects {
    any write in writes {
      write.field == field and lists_renewers(rules, id, effect, write)
    }
  }
}

pub spec fn lists_renewers(rules: [Rule], id: RuleId, effect: Effect, write: Write) -> Bool {
  if effect.operation is not :set(_) { return write.renewers.has(id) }
  every other in 0..rules.size {
    if rules[other].effects.get(write.field) is some(theirs) and theirs != effect {
      write.renewers.has(other)
    }
  }
}

pub spec fn is_need_of(rules: [Rule], id: RuleId, need: Need) -> Bool {
  require 0 <= id < rules.size

  any field: FieldId { is_need_to_pass(rules, rules[id], field, need) }
}

// The rule's test of a field has to pass.
pub spec fn is_need_to_pass(rules: [Rule], rule: Rule, field: FieldId, need: Need) -> Bool {
  every other in 0..rules.size {
    (if need.breakers.has(other) { links.spoils(rules[other], rule, field) })
      and (if links.can_mend(rules[other], rule, field) { need.menders.has(other) })
  }
}
