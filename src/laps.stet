// Why certified rules have no feasible cycle. The rules of a cycle that goes round twice are a
// group that keeps going by the table. None of this is built.
import ./certificate { is_need_to_pass, is_table_of, lists_renewers }
import ./links
import ./rules { FieldId, Rule, RuleId }
import ./semantics { Circuit, left_by, passes }
import ./suspects { Group, Need, Upkeep, Write, keeps_going }
import ./values { Amount }

pub proof fn no_group_means_no_cycle(rules: [Rule], upkeeps: [Upkeep]) {
  require is_table_of(rules, upkeeps)
  require every group: Group, rule: RuleId {
    if keeps_going(upkeeps, group) { not group.has(rule) }
  }

  claim semantics.have_no_feasible_cycle(rules)

  prove every circuit: Circuit { not circuit.goes_round_twice(rules) } by {
    cycle_keeps_going(rules, circuit, upkeeps)
  }
}

spec fn group_of(circuit: Circuit) -> Group {
  opaque

  claim every id: RuleId { result.has(id) == circuit.cycle.has(id) }

  Group { members: circuit.cycle }
}

spec fn has_any(circuit: Circuit, ids: [RuleId]) -> Bool {
  any id in ids { group_of(circuit).has(id) }
}

spec fn value(rules: [Rule], circuit: Circuit, field: FieldId, turn: Int) -> Amount {
  circuit.order(rules, turn).at(field)
}

proof fn takes_turn(rules: [Rule], circuit: Circuit, turn: Int) {
  require circuit.goes_round_twice(rules), 0 <= turn < 2 * circuit.cycle.size

  spec taker = circuit.taker(turn)
  spec next = circuit.taker(turn + 1)
  spec order = circuit.order(rules, turn)
  claim 0 <= taker < rules.size and 0 <= next < rules.size and group_of(circuit).has(taker)
  claim order.lets_act(rules[taker]) and order.wakes(rules[taker], rules[next])
  claim identical(circuit.order(rules, turn + 1), order.after(rules[taker]))
}

proof fn repeats(circuit: Circuit, turn: Int) {
  require 0 <= turn < circuit.cycle.size

  claim circuit.taker(turn) == circuit.cycle[turn]
  claim circuit.taker(turn + circuit.cycle.size) == circuit.cycle[turn]
  claim circuit.taker(turn + circuit.cycle.size + 1) == circuit.taker(turn + 1)
}

proof fn cycle_keeps_going(rules: [Rule], circuit: Circuit, upkeeps: [Upkeep]) {
  require circuit.goes_round_twice(rules), is_table_of(rules, upkeeps)

  claim keeps_going(upkeeps, group_of(circuit))

  prove every turn, id in circuit.cycle {
    0 <= id < upkeeps.size
      and suspects.is_triggered_from(upkeeps, group_of(circuit), upkeeps[id])
      and suspects.has_needs_met(group_of(circuit), upkeeps[id])
  } by {
    previous = if turn > 0 { turn - 1 } else { circuit.cycle.size - 1 }
    is_triggered(rules, circuit, upkeeps, id, previous)
    needs_are_met(rules, circuit, upkeeps[id], turn)
  }
}

// ## Each is triggered by the one before it

proof fn is_triggered(rules: [Rule], circuit: Circuit, upkeeps: [Upkeep], id: RuleId, turn: Int) {
  require circuit.goes_round_twice(rules), is_table_of(rules, upkeeps)
  require 0 <= turn < circuit.cycle.size, id == circuit.taker(turn + 1), 0 <= id < rules.size

  spec is_so = suspects.is_triggered_from(upkeeps, group_of(circuit), upkeeps[id])
  claim is_so

  source = circuit.taker(turn)
  again = turn + circuit.cycle.size
  repeats(circuit, turn)
  takes_turn(rules, circuit, turn)
  takes_turn(rules, circuit, turn + 1)

  // The first lap shows that the link is real, and the second that its write is renewed.
  prove links.can_wake(rules[source], rules[id])
  prove upkeeps[id].sources.has(source)

  takes_turn(rules, circuit, again)
  prove every field in rules[id].watches {
    if value(rules, circuit, field, again + 1) != value(rules, circuit, field, again) { is_so }
  } by {
    effect = rules[source].effects[field]
    prove certificate.lists_writes(rules, source, upkeeps[source].writes)
    prove every write in upkeeps[source].writes {
      if write.field == field and lists_renewers(rules, source, effect, write) { is_so }
    } by {
      write_is_renewed(rules, circuit, write, turn)
    }
  }
}

spec fn is_write_of(rules: [Rule], id: RuleId, write: Write) -> Bool {
  0 <= id < rules.size
    and rules[id].effects.get(write.field) is some(effect)
    and lists_renewers(rules, id, effect, write)
}

// If setting a value is a change on the second lap, another write has come in between.
proof fn write_is_renewed(rules: [Rule], circuit: Circuit, write: Write, turn: Int) {
  spec again = turn + circuit.cycle.size

  require circuit.goes_round_twice(rules), 0 <= turn < circuit.cycle.size
  require is_write_of(rules, circuit.taker(turn), write)
  require value(rules, circuit, write.field, again + 1) != value(rules, circuit, write.field, again)

  claim has_any(circuit, write.renewers)

  if not has_any(circuit, write.renewers) { stays_set(rules, circuit, write, turn, again) }
}

proof fn stays_set(rules: [Rule], circuit: Circuit, write: Write, turn: Int, end: Int) {
  require circuit.goes_round_twice(rules), 0 <= turn < end <= 2 * circuit.cycle.size
  require is_write_of(rules, circuit.taker(turn), write), not has_any(circuit, write.renewers)
  decreases end - turn

  claim rules[circuit.taker(turn)].effects.get(write.field)?.operation is some(:set(written))
    and value(rules, circuit, write.field, end).value == written

  takes_turn(rules, circuit, end - 1)
  if end > turn + 1 { stays_set(rules, circuit, write, turn, end - 1) }
}

// ## What the first lap spoils is mended in time for the second

proof fn needs_are_met(rules: [Rule], circuit: Circuit, upkeep: Upkeep, turn: Int) {
  spec id = circuit.taker(turn)

  require circuit.goes_round_twice(rules), 0 <= turn < circuit.cycle.size
  require 0 <= id < rules.size, certificate.describes(rules, id, upkeep)

  claim suspects.has_needs_met(group_of(circuit), upkeep)

  again = turn + circuit.cycle.size
  takes_turn(rules, circuit, again)
  prove every need: Need, field: FieldId, breaker: RuleId {
    if is_need_to_pass(rules, rules[id], field, need)
        and group_of(circuit).has(breaker)
        and need.breakers.has(breaker) {
      has_any(circuit, need.menders)
    }
  } by {
    spoiled = circuit.cycle.find(breaker) else 0
    repeats(circuit, spoiled)
    stays_failed(rules, circuit, rules[id], field, need, spoiled, again)
  }
}

proof fn stays_failed(
  rules: [Rule],
  circuit: Circuit,
  rule: Rule,
  field: FieldId,
  need: Need,
  turn: Int,
  end: Int,
) {
  require circuit.goes_round_twice(rules), 0 <= turn < end <= 2 * circuit.cycle.size
  require is_need_to_pass(rules, rule, field, need), not has_any(circuit, need.menders)
  require 0 <= circuit.taker(turn) < rules.size, need.breakers.has(circuit.taker(turn))
  decreases end - turn

  claim not passes(rule, field, value(rules, circuit, field, end))

  takes_turn(rules, circuit, end - 1)
  if end > turn + 1 {
    stays_failed(rules, circuit, rule, field, need, turn, end - 1)
  }
}
