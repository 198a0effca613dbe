// Runs an example's order through the rules, a turn at a time.
import bitset { BitSet }
import ./examples { EmailTest, Example }
import ./priorities { Priorities }
import ./rules { FieldId, Rule, RuleId, RuleSet }
import ./values { Value }

// A position in an example's list of expectations.
pub type ExpectationId = Int

// A point in a run. The lists are sorted, so that the same point is always the same key.
pub data State {
  values: List<(FieldId, Value)> = [],  // those that aren't 0
  waiting: List<RuleId> = [],
  emailed: List<ExpectationId> = [],  // the tests whose email has been sent
}

pub fn State.at(self, field: FieldId) -> Value {
  @values.first_where(entry => entry.0 == field)?.1 else 0
}

fn State.write(edit self, field: FieldId, value: Value) {
  @values.retain(entry => entry.0 != field)
  if value != 0 {
    @values.insert(@values.count(entry => entry.0 < field), (field, value))
  }
}

pub fn State.waiting_set(self) -> BitSet {
  var waiting = BitSet()
  for id in @waiting { waiting.add(id) }
  waiting
}

// Returns the rules that may go next, in the file's order.
pub fn State.ready(self, priorities: Priorities) -> List<RuleId> {
  waiting = @waiting_set()
  @waiting.filter(id => not priorities.superiors[id].has_any(waiting))
}

// The rules, as they stand for one example.
pub type Shop {
  pub readonly rules: [Rule],
  pub readonly example: read Example,
  pub readonly start: State,
  pub readonly watchers: List<BitSet>,  // for each field
}

pub fn Shop.new(set: RuleSet, example: Example) -> Shop {
  var watchers = List.filled(set.fields.size, BitSet())
  for id, rule in set.rules {
    for field in rule.watches { watchers[field].add(id) }
  }

  var start = State {}, waiting = BitSet()
  for id, field in set.fields {
    before = example.given.get(id) else if field.kind is :switch { values.on } else { 0 }
    after = example.save.get(id) else before
    if after != 0 { start.values.push((id, after)) }
    if after != before { waiting.add_all(watchers[id]) }
  }

  start.waiting = waiting.list().map(id => RuleId(id))
  Shop { rules: set.rules, example, start, watchers }
}

pub fn Shop.would_act(self, state: State, id: RuleId) -> Bool {
  not @example.idle.has(id)
    and @rules[id].conditions.all((field, allowed) => allowed.has(state.at(field)))
}

pub fn Shop.after_turn(self, before: State, id: RuleId) -> State {
  var state = copy before, waiting = before.waiting_set()
  waiting.remove(id)

  if @would_act(before, id) {
    rule = @rules[id]
    for field, effect in rule.effects {
      written = effect.apply(before.at(field))
      if written == before.at(field) { continue }
      state.write(field, written)
      waiting.add_all(@watchers[field])
    }

    if not rule.emails.is_empty() { state.emailed = @emailed_after(state, rule) }
  }

  state.waiting = waiting.list().map(each => RuleId(each))
  state
}

// `state` has the rule's writes already.
fn Shop.emailed_after(self, state: State, rule: Rule) -> List<ExpectationId> {
  var emailed = copy state.emailed
  for id, expectation in @example.expectations {
    :email(test) = expectation.test else continue
    if sends(rule, state, test) { emailed.push_unique(id) }
  }

  emailed.sorted()
}

fn sends(rule: Rule, state: State, test: EmailTest) -> Bool {
  rule.emails.any(email => test.fits(email))
    and test.quoted.all(((field, value)) => state.at(field) == value)
}

// Whether an expectation is met, if the run ends here.
pub fn Shop.meets(self, state: State, id: ExpectationId) -> Bool {
  match @example.expectations[id].test {
    :field(field, allowed) => allowed.has(state.at(field))
    :email(test) => state.emailed.has(id) == test.is_wanted
  }
}
