// Why the certificate can be trusted. In an endless run, the rules that never stop are a group that
// keeps going by the table. So if the table has no such group, every run ends. None of this is
// built.
import ./certificate { is_need_to_pass, is_table_of }
import ./links
import ./recurrence { LongestRun, acts_again, takes_turn }
import ./rules { FieldId, Rule, RuleId }
import ./semantics { Snapshot, Time, left_by, passes }
import ./suspects { Group, Need, Upkeep, Write, keeps_going }
import ./values { Amount }

pub proof fn no_group_means_finishing(rules: [Rule], upkeeps: [Upkeep]) {
  require is_table_of(rules, upkeeps)
  require every group: Group, rule: RuleId {
    if keeps_going(upkeeps, group) { not group.has(rule) }
  }

  claim semantics.always_finish(rules)

  prove every start: Snapshot { start.finishes(rules) } by {
    run = LongestRun { rules, start }
    recurrence.becomes_steady(run)
    prove every time: Time { not run.is_steady(time.turns) } by {
      recurrence.some_rule_recurs(run, time.turns, time.turns)
      recurring_rules_keep_going(run, time.turns, upkeeps)
    }
  }
}

spec fn recurring(run: LongestRun) -> Group {
  opaque

  claim every id: RuleId {
    result.has(id) == (0 <= id < run.rules.size and run.recurs(id))
  }

  Group { members: range_list(0, run.rules.size).filter(id => run.recurs(id)) }
}

proof fn recurring_rules_keep_going(run: LongestRun, steady: Int, upkeeps: [Upkeep]) {
  require run.is_steady(steady), is_table_of(run.rules, upkeeps)

  claim keeps_going(upkeeps, recurring(run))

  prove every id in 0..upkeeps.size {
    if run.recurs(id) {
      suspects.is_triggered_from(upkeeps, recurring(run), upkeeps[id])
    }
  } by {
    is_triggered(run, steady, upkeeps, id)
  }

  prove every id in 0..upkeeps.size {
    if run.recurs(id) { suspects.has_needs_met(recurring(run), upkeeps[id]) }
  } by {
    prove every need in upkeeps[id].needs {
      if is_broken(run, need) { has_recurring(run, need.menders) }
    } by {
      need_is_met(run, steady, id, need)
    }
  }
}

spec fn has_recurring(run: LongestRun, ids: [RuleId]) -> Bool {
  any id in ids { 0 <= id < run.rules.size and run.recurs(id) }
}

spec fn is_broken(run: LongestRun, need: Need) -> Bool {
  any breaker: RuleId { run.recurs(breaker) and need.breakers.has(breaker) }
}

spec fn value(run: LongestRun, field: FieldId, turn: Int) -> Amount { run.order(turn).at(field) }

spec fn is_field(field: Int) -> Bool { Int.min_value() <= field <= Int.max_value() }

// A field is only ever changed by a recurring rule's action.
proof fn steps(run: LongestRun, steady: Int, field: FieldId, turn: Int) {
  require run.is_steady(steady), steady <= turn, is_field(field)

  spec taker = run.taker(turn)
  claim 0 <= taker < run.rules.size
  claim if run.acts(taker, turn) {
    run.recurs(taker)
      and passes(run.rules[taker], field, value(run, field, turn))
      and value(run, field, turn + 1) == left_by(run.rules[taker], field, value(run, field, turn))
  } else {
    value(run, field, turn + 1) == value(run, field, turn)
  }

  takes_turn(run, turn)
}

// ## Each is triggered by another

spec fn wakes(run: LongestRun, id: RuleId, turn: Int) -> Bool {
  0 <= id < run.rules.size
    and 0 <= run.taker(turn) < run.rules.size
    and run.order(turn).wakes(run.rules[run.taker(turn)], run.rules[id])
}

spec fn is_last_trigger(run: LongestRun, id: RuleId, turn: Int, end: Int) -> Bool {
  wakes(run, id, turn) and every field in run.rules[id].watches {
    value(run, field, turn + 1) == value(run, field, end)
  }
}

// A rule that has had a turn, and is waiting again, has been triggered since.
proof fn has_last_trigger(run: LongestRun, id: RuleId, first: Int, end: Int) {
  require run.is_endless(), 0 <= first < end, run.taker(first) == id, run.state(end).waiting.has(id)
  decreases end - first

  claim any turn in first..end { is_last_trigger(run, id, turn, end) }

  takes_turn(run, first)
  takes_turn(run, end - 1)
  if not wakes(run, id, end - 1) { has_last_trigger(run, id, first, end - 1) }
}

spec fn all_have_acted(run: LongestRun, steady: Int, count: Int, time: Time) -> Bool {
  steady <= time.turns and every id in 0..count {
    if run.recurs(id) {
      any turn in steady..time.turns { run.acts(id, turn) }
    }
  }
}

proof fn all_act(run: LongestRun, steady: Int, count: Int) {
  claim any time: Time { all_have_acted(run, steady, count, time) }

  if count <= 0 {
    prove all_have_acted(run, steady, count, Time { turns: steady })
    return
  }

  all_act(run, steady, count - 1)
  if not run.recurs(count - 1) { return }

  acts_again(run, count - 1, Time { turns: steady })
  prove every ours: Time, theirs: Time {
    if ours.turns >= steady
        and run.acts(count - 1, ours.turns)
        and all_have_acted(run, steady, count - 1, theirs) {
      all_have_acted(run, steady, count, Time { turns: max(ours.turns + 1, theirs.turns) })
    }
  }
}

proof fn is_triggered(run: LongestRun, steady: Int, upkeeps: [Upkeep], id: RuleId) {
  require run.is_steady(steady), is_table_of(run.rules, upkeeps)
  require 0 <= id < upkeeps.size, run.recurs(id)

  spec is_so = suspects.is_triggered_from(upkeeps, recurring(run), upkeeps[id])
  claim is_so

  // Take two of its actions, late enough that whatever triggers it in between has acted before.
  all_act(run, steady, upkeeps.size)
  prove every late: Time {
    if all_have_acted(run, steady, upkeeps.size, late) { is_so }
  } by {
    acts_again(run, id, late)
    prove every first: Time {
      if late.turns <= first.turns and run.acts(id, first.turns) { is_so }
    } by {
      acts_again(run, id, Time { turns: first.turns + 1 })
      prove every next: Time {
        if first.turns < next.turns and run.acts(id, next.turns) { is_so }
      } by {
        takes_turn(run, next.turns)
        has_last_trigger(run, id, first.turns, next.turns)
        prove every turn in first.turns..next.turns {
          if is_last_trigger(run, id, turn, next.turns) { is_so }
        } by {
          trigger_is_listed(run, steady, upkeeps, id, turn, next.turns)
        }
      }
    }
  }
}

proof fn trigger_is_listed(
  run: LongestRun,
  steady: Int,
  upkeeps: [Upkeep],
  id: RuleId,
  turn: Int,
  next: Int,
) {
  require run.is_steady(steady), is_table_of(run.rules, upkeeps)
  require is_last_trigger(run, id, turn, next), run.acts(id, next), steady <= turn
  require if run.recurs(run.taker(turn)) {
    any earlier in steady..turn { run.acts(run.taker(turn), earlier) }
  }

  spec is_so = suspects.is_triggered_from(upkeeps, recurring(run), upkeeps[id])
  claim is_so

  source = run.taker(turn)
  takes_turn(run, turn)
  prove every field in run.rules[id].watches {
    passes(run.rules[id], field, run.order(turn).after(run.rules[source]).at(field))
  }

  prove links.can_wake(run.rules[source], run.rules[id])
  prove upkeeps[id].sources.has(source)
  prove every field in run.rules[id].watches {
    if value(run, field, turn + 1) != value(run, field, turn) { is_so }
  } by {
    steps(run, steady, field, turn)
    effect = run.rules[source].effects[field]
    prove certificate.lists_writes(run.rules, source, upkeeps[source].writes)
    prove every write in upkeeps[source].writes {
      if write.field == field and certificate.lists_renewers(run.rules, source, effect, write) {
        is_so
      }
    } by {
      write_is_renewed(run, steady, write, turn)
    }
  }
}

proof fn write_is_renewed(run: LongestRun, steady: Int, write: Write, turn: Int) {
  spec source = run.taker(turn)

  require run.is_steady(steady), run.acts(source, turn), run.rules[source].effects.has(write.field)
  require certificate.lists_renewers(
    run.rules,
    source,
    run.rules[source].effects[write.field],
    write,
  )
  require any earlier in steady..turn { run.acts(source, earlier) }
  require value(run, write.field, turn + 1) != value(run, write.field, turn)

  claim has_recurring(run, write.renewers)

  steps(run, steady, write.field, turn)
  if run.rules[source].effects[write.field].operation is not :set(_) { return }

  // It wrote the same value before, so another write has come in between.
  prove every earlier in steady..turn {
    if run.acts(source, earlier) { has_recurring(run, write.renewers) }
  } by {
    steps(run, steady, write.field, earlier)
    stays_set(run, steady, source, write, earlier + 1, turn)
  }
}

proof fn stays_set(
  run: LongestRun,
  steady: Int,
  source: RuleId,
  write: Write,
  first: Int,
  end: Int,
) {
  require run.is_steady(steady), steady <= first <= end, not has_recurring(run, write.renewers)
  require 0 <= source < run.rules.size, run.rules[source].effects.has(write.field)

  spec effect = run.rules[source].effects[write.field]

  require certificate.lists_renewers(run.rules, source, effect, write)
  require effect.operation is :set(written) and value(run, write.field, first).value == written
  decreases end - first

  claim value(run, write.field, end) == value(run, write.field, first)

  if end == first { return }
  stays_set(run, steady, source, write, first, end - 1)
  steps(run, steady, write.field, end - 1)
}

// ## Each has its needs met

proof fn need_is_met(run: LongestRun, steady: Int, id: RuleId, need: Need) {
  require run.is_steady(steady), 0 <= id < run.rules.size, run.recurs(id)
  require certificate.is_need_of(run.rules, id, need), is_broken(run, need)

  claim has_recurring(run, need.menders)

  prove every field: FieldId, breaker: RuleId {
    if is_need_to_pass(run.rules, run.rules[id], field, need)
        and run.recurs(breaker)
        and need.breakers.has(breaker) {
      has_recurring(run, need.menders)
    }
  } by {
    test_is_mended(run, steady, id, field, need, breaker)
  }
}

proof fn test_is_mended(
  run: LongestRun,
  steady: Int,
  id: RuleId,
  field: FieldId,
  need: Need,
  breaker: RuleId,
) {
  require run.is_steady(steady), 0 <= id < run.rules.size, run.recurs(id), is_field(field)
  require is_need_to_pass(run.rules, run.rules[id], field, need)
  require run.recurs(breaker), need.breakers.has(breaker)

  spec is_so = has_recurring(run, need.menders)
  claim is_so

  acts_again(run, breaker, Time { turns: steady })
  prove every first: Time {
    if steady <= first.turns and run.acts(breaker, first.turns) { is_so }
  } by {
    steps(run, steady, field, first.turns)
    acts_again(run, id, Time { turns: first.turns + 1 })
    prove every next: Time {
      if first.turns < next.turns and run.acts(id, next.turns) { is_so }
    } by {
      stays_failed(run, steady, run.rules[id], field, need, first.turns + 1, next.turns)
      steps(run, steady, field, next.turns)
    }
  }
}

proof fn stays_failed(
  run: LongestRun,
  steady: Int,
  rule: Rule,
  field: FieldId,
  need: Need,
  first: Int,
  end: Int,
) {
  require run.is_steady(steady), steady <= first <= end, is_field(field)
  require is_need_to_pass(run.rules, rule, field, need), not has_recurring(run, need.menders)
  require not passes(rule, field, value(run, field, first))
  decreases end - first

  claim not passes(rule, field, value(run, field, end))

  if end == first { return }
  stays_failed(run, steady, rule, field, need, first, end - 1)
  steps(run, steady, field, end - 1)
}
