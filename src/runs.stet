// Runs an example's order through the rules, a turn at a time.
import bitset { BitSet }
import ./examples { EmailTest, Example }
import ./priorities { Priorities }
import ./rules { FieldId, Rule, RuleId, RuleSet }
import ./semantics { Order }
import ./values { Amount, Value }

// A position in an example's list of expectations.
pub type ExpectationId = Int

// A point in a run. The lists are sorted, so that the same point is always the same key.
pub data State {
  values: List<(FieldId, Value)> = [],  // those that aren't 0
  waiting: List<RuleId> = [],
  emailed: List<ExpectationId> = [],  // the tests whose email has been sent
}

pub fn State.at(self, field: FieldId) -> Value {
  @values.first_where(entry => entry.0 == field)?.1 else 0
}

// Whether the state has the values of one of the orders that semantics.stet speaks of.
pub spec fn State.stands_for(self, order: Order) -> Bool {
  every field: FieldId { order.at(field).value == @at(field) }
}

fn State.write(edit self, field: FieldId, value: Value) {
  claim every other: FieldId {
    @at(other) == if other == field { value } else { (old self).at(other) }
  }

  @values.retain(entry => entry.0 != field)
  if value != 0 {
    @values.insert(@values.count(entry => entry.0 < field), (field, value))
  }
}

pub fn State.waiting_set(self) -> BitSet {
  claim every id: RuleId { result.has(id) == @waiting.has(id) }

  var waiting = BitSet()
  for id in @waiting { waiting.add(id) }
  waiting
}

pub spec fn State.allows(self, priorities: Priorities, id: RuleId) -> Bool {
  @waiting.has(id) and every other in @waiting { not priorities.outranks(other, id) }
}

// Returns the rules that may go next, in the file's order.
pub fn State.ready(self, priorities: Priorities) -> List<RuleId> {
  claim every id: RuleId { result.has(id) == @allows(priorities, id) }

  waiting = @waiting_set()
  @waiting.filter(id => not priorities.superiors[id].has_any(waiting))
}

// Adding priorities allows no new turn, and so no new run. That's why an example goes on passing.
pub proof fn more_priorities_allow_less(
  state: State,
  fewer: Priorities,
  more: Priorities,
  id: RuleId,
) {
  require more.keeps(fewer)

  claim if state.allows(more, id) { state.allows(fewer, id) }
}

// The rules, as they stand for one example.
pub type Shop {
  pub readonly rules: [Rule],
  pub readonly example: read Example,
  pub readonly start: State,
  pub readonly watchers: List<BitSet>,  // for each field
}
  claim every field, listed in @watchers {
    every id, rule in @rules { listed.has(id) == rule.watches.has(field) }
  }

pub fn Shop.new(set: RuleSet, example: Example) -> Shop {
  watchers = watchers_of(set.rules, set.fields.size)
  var start = State {}, waiting = BitSet()
  for id, field in set.fields {
    before = example.given.get(id) else if field.kind is :switch { values.on } else { 0 }
    after = example.save.get(id) else before
    if after != 0 { start.values.push((id, after)) }
    if after != before { waiting.add_all(watchers[id]) }
  }

  start.waiting = ids_in(waiting)
  Shop { rules: set.rules, example, start, watchers }
}

fn watchers_of(rules: [Rule], field_count: Size) -> List<BitSet> {
  claim every field, listed in result {
    every id, rule in rules { listed.has(id) == rule.watches.has(field) }
  }

  var watchers = List.filled(field_count, BitSet())
  for id, rule in rules {
    for done, watched in rule.watches {
      invariant every field, listed in watchers {
        every other, each in rules {
          listed.has(other)
            == ((other < id and each.watches.has(field))
              or (other == id and rule.watches[..done].has(field)))
        }
      }

      watchers[watched].add(id)
    }
  }

  watchers
}

pub fn Shop.would_act(self, state: State, id: RuleId) -> Bool {
  require 0 <= id < @rules.size
  claim every order: Order {
    if state.stands_for(order) {
      result == (not @example.disabled.has(id) and order.suits(@rules[id]))
    }
  }

  not @example.disabled.has(id)
    and @rules[id].conditions.all((field, allowed) => allowed.has(state.at(field)))
}

pub fn Shop.after_turn(self, before: State, id: RuleId) -> State {
  require 0 <= id < @rules.size

  // It's a turn as semantics.stet defines one.
  claim every order: Order {
    if before.stands_for(order)
        and order.is_possible_for(@rules[id])
        and not @example.disabled.has(id) {
      result.stands_for(order.after(@rules[id]))
    }
  }

  // The rules that wait are those that did, and those that watch a field which really changed.
  claim every other, watcher in @rules {
    result.waiting.has(other)
      == ((other != id and before.waiting.has(other))
        or any field in watcher.watches { result.at(field) != before.at(field) })
  }

  claim if @example.disabled.has(id) { result.values == before.values }

  var state = copy before, waiting = before.waiting_set()
  waiting.remove(id)

  if @would_act(before, id) {
    rule = @rules[id]
    state = before.written_by(rule)
    changed = rule.effects.keys().filter(field => state.at(field) != before.at(field))
    waiting.add_all(@watching(changed))
    if not rule.emails.is_empty() { state.emailed = @emailed_after(state, rule) }
  }

  state.waiting = ids_in(waiting)
  state
}

fn State.written_by(self, rule: Rule) -> State {
  claim every field: FieldId {
    result.at(field) == semantics.left_by(rule, field, Amount { value: @at(field) }).value
  }

  var state = copy self
  for field, effect in rule.effects { state.write(field, effect.apply(@at(field))) }

  state
}

fn Shop.watching(self, fields: [FieldId]) -> BitSet {
  claim every id, rule in @rules {
    result.has(id) == any field in fields { rule.watches.has(field) }
  }

  var found = BitSet()
  for field in fields { found.add_all(@watchers[field]) }

  found
}

fn ids_in(set: BitSet) -> List<RuleId> {
  claim every id: RuleId { result.has(id) == set.has(id) }

  set.list().map(id => RuleId(id))
}

// `state` has the rule's writes already.
fn Shop.emailed_after(self, state: State, rule: Rule) -> List<ExpectationId> {
  var emailed = copy state.emailed
  for id, expectation in @example.expectations {
    :email(test) = expectation.test else continue
    if sends(rule, state, test) { emailed.push_unique(id) }
  }

  emailed.sorted()
}

fn sends(rule: Rule, state: State, test: EmailTest) -> Bool {
  rule.emails.any(email => test.fits(email))
    and test.quoted.all(((field, value)) => state.at(field) == value)
}

// Whether an expectation is met, if the run ends here.
pub fn Shop.meets(self, state: State, id: ExpectationId) -> Bool {
  match @example.expectations[id].test {
    :field(field, allowed) => allowed.has(state.at(field))
    :email(test) => state.emailed.has(id) == test.is_wanted
  }
}
