// How a shop runs its rules, as README.md gives it. This is what the claims about links and loops
// are claims of, so it uses nothing of the analysis. None of it is built.
import ./effects { Effect }
import ./rules { FieldId, Rule, RuleId }
import ./values { Amount }

pub spec data Order { amounts: SpecMap<FieldId, Amount> }

pub spec fn Order.at(self, field: FieldId) -> Amount {
  @amounts.get(field) else Amount { value: 0 }
}

pub spec fn passes(rule: Rule, field: FieldId, amount: Amount) -> Bool {
  if rule.conditions.get(field) is some(allowed) { allowed.admits(amount) } else { true }
}

// What a field holds once the rule has acted.
pub spec fn left_by(rule: Rule, field: FieldId, before: Amount) -> Amount {
  if rule.effects.get(field) is some(effect) { effect.outcome(before) } else { before }
}

// Whether the rule's condition holds.
pub spec fn Order.suits(self, rule: Rule) -> Bool {
  every field, _ in rule.conditions { passes(rule, field, @at(field)) }
}

// An Order may hold anything, but no real one is below 0 in a field that's never negative. So the
// claims leave out turns that would write such a field from there.
pub spec fn Order.is_possible_for(self, rule: Rule) -> Bool {
  every field, effect in rule.effects { effect.can_start_from(@at(field)) }
}

pub spec fn Order.lets_act(self, rule: Rule) -> Bool { @is_possible_for(rule) and @suits(rule) }

// On its turn, a rule does all of its actions at once, or none of them.
pub spec fn Order.after(self, rule: Rule) -> Order {
  opaque

  claim every field: FieldId {
    result.at(field) == if @lets_act(rule) { left_by(rule, field, @at(field)) } else { @at(field) }
  }

  if not @lets_act(rule) { return self }
  var amounts = @amounts
  for field, effect in rule.effects {
    amounts = amounts.with_entry(field, effect.outcome(@at(field)))
  }

  Order { amounts }
}

// Whether the writer's turn on this order changes a field that the reader watches.
pub spec fn Order.wakes(self, writer: Rule, reader: Rule) -> Bool {
  any field in reader.watches { @after(writer).at(field) != @at(field) }
}

// ## Setting a rule off

pub spec data Turns { takers: List<RuleId> }

// Whether the reader would act after these turns, none of which triggers it anew.
pub spec fn Order.leads_to(self, rules: [Rule], takers: [RuleId], reader: Rule) -> Bool {
  if takers.size == 0 { return @suits(reader) }
  taker = rules.get(takers[0]) else return false
  not @wakes(taker, reader) and @after(taker).leads_to(rules, takers[1..], reader)
}

// Whether there's an order on which the writer is the last to trigger the reader before that acts.
// Any of the rules may have turns in between, whatever is waiting or has priority.
pub spec fn can_set_off(rules: [Rule], writer: Rule, reader: Rule) -> Bool {
  any order: Order, between: Turns {
    order.wakes(writer, reader) and order.after(writer).leads_to(rules, between.takers, reader)
  }
}

// ## Going round a cycle

// The rules of a cycle take turns on an order, round and round, with no others in between.
pub spec data Circuit { start: Order, cycle: List<RuleId> }

pub spec fn Circuit.taker(self, turn: Int) -> RuleId {
  opaque

  if 0 < @cycle.size <= turn { @taker(turn - @cycle.size) } else { @cycle.get(turn) else -1 }
}

// The order just before a turn.
pub spec fn Circuit.order(self, rules: [Rule], turn: Int) -> Order {
  opaque

  if turn <= 0 { return @start }
  before = @order(rules, turn - 1)
  if rules.get(@taker(turn - 1)) is some(rule) { before.after(rule) } else { before }
}

pub spec fn Circuit.triggers_next(self, rules: [Rule], turn: Int) -> Bool {
  opaque

  writer = rules.get(@taker(turn)) else return false
  reader = rules.get(@taker(turn + 1)) else return false
  @order(rules, turn).wakes(writer, reader)
}

// A cycle is feasible if one whole lap of it can set off another.
pub spec fn Circuit.goes_round_twice(self, rules: [Rule]) -> Bool {
  @cycle.size > 0 and every turn in 0..2 * @cycle.size { @triggers_next(rules, turn) }
}

pub spec fn have_no_feasible_cycle(rules: [Rule]) -> Bool {
  every circuit: Circuit { not circuit.goes_round_twice(rules) }
}

// A check on the definitions above: a rule that adds to what it watches is a feasible cycle,
// whatever its limit, if that leaves room for two steps.
pub proof fn counting_is_a_cycle(rule: Rule, field: FieldId, start: Order) {
  require rule.watches.has(field), rule.effects.get(field) == Effect { operation: :add(1) }
  require start.lets_act(rule), start.after(rule).lets_act(rule)

  claim not have_no_feasible_cycle([rule])

  circuit = Circuit { start, cycle: [0] }
  prove circuit.triggers_next([rule], 0) and circuit.triggers_next([rule], 1)
}

// ## Finishing

pub spec data Snapshot { order: Order, waiting: List<RuleId> }

// Priorities are left out. They only forbid some turns, so they can't make a run longer.
pub spec fn Snapshot.after_turn(self, rules: [Rule], taker: RuleId) -> Snapshot {
  require 0 <= taker < rules.size

  triggered = range_list(0, rules.size).filter(id => @order.wakes(rules[taker], rules[id]))
  Snapshot {
    order: @order.after(rules[taker]),
    waiting: @waiting.filter(id => id != taker) + triggered,
  }
}

// Whether no rule is left waiting after this many turns at most, whichever goes next each time.
pub spec fn Snapshot.ends_within(self, rules: [Rule], turns: Int) -> Bool {
  decreases max(turns, 0)

  every taker in 0..rules.size {
    if @waiting.has(taker) {
      turns > 0 and @after_turn(rules, taker).ends_within(rules, turns - 1)
    }
  }
}

pub spec data Time { turns: Int }

pub spec fn Snapshot.finishes(self, rules: [Rule]) -> Bool {
  any limit: Time { @ends_within(rules, limit.turns) }
}

// What the certificate promises, for any order, and with any of the rules waiting.
pub spec fn always_finish(rules: [Rule]) -> Bool {
  every start: Snapshot { start.finishes(rules) }
}

// A check on the definitions above: a rule that keeps adding to what it watches doesn't finish,
// although it never comes back to the same state.
pub proof fn adding_forever_is_endless(rule: Rule, field: FieldId, start: Snapshot) {
  require keeps_adding(rule, field), start.waiting.has(0)

  claim not start.finishes([rule])

  prove every limit: Time { not start.ends_within([rule], limit.turns) } by {
    outlasts_limit(rule, field, start, limit.turns)
  }
}

spec fn keeps_adding(rule: Rule, field: FieldId) -> Bool {
  rule.watches.has(field)
    and rule.conditions.is_empty()
    and rule.effects.all((_, effect) => not effect.is_floored)
    and rule.effects.get(field) == Effect { operation: :add(1) }
}

proof fn outlasts_limit(rule: Rule, field: FieldId, state: Snapshot, turns: Int) {
  require keeps_adding(rule, field), state.waiting.has(0)
  decreases max(turns, 0)

  claim not state.ends_within([rule], turns)

  if turns > 0 {
    outlasts_limit(rule, field, state.after_turn([rule], 0), turns - 1)
  }
}
