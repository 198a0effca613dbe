// A slow, plain shop, written from README.md's "How rules run". It tries every firing order, and
// calls nothing of the analyzer's.
import ./helpers
import ./sketches { Sketch, Test }

// Each priority is (first, second), and `together` has the fields of each such line.
pub data Shop {
  rules: List<Sketch>,
  priorities: List<(Int, Int)>,
  together: List<List<Int>> = [],
  never_negative: List<Int> = [],
}

pub data State {
  values: List<Int>,
  is_enabled: List<Bool>,
  is_waiting: List<Bool>,
  // each name, with the fields and values that it quotes
  emails: List<(Int, List<(Int, Int)>)> = [],
}

pub fn Shop.file_text(self) -> Text {
  var rest = helpers.priority_lines(@priorities)
  for fields in @together {
    rest.add("together {fields.map(field => sketches.field_names[field]).join(", ")}\n")
  }

  written = @rules.map(rule => rule.text())
  helpers.shop_text(written.map(rule => rule[..]), @never_negative, rest)
}

pub fn Shop.outranks(self, first: Int, second: Int) -> Bool {
  @priorities.any(((a, b)) => a == first and (b == second or @outranks(b, second)))
}

pub fn passes(tested: Test, value: Int) -> Bool {
  match tested.comparison {
    :equal => tested.values.has(value)
    :unequal => not tested.values.has(value)
    :below => value < tested.values[0]
    :above => value > tested.values[0]
    :at_most => value <= tested.values[0]
    :at_least => value >= tested.values[0]
  }
}

fn Shop.would_act(self, state: State, id: Int) -> Bool {
  state.is_enabled[id]
    and @rules[id].tests.all(tested => passes(tested, state.values[tested.field]))
}

fn Shop.is_triggered(self, id: Int, before: State, after: State) -> Bool {
  @rules[id].watches.any(field => after.values[field] != before.values[field])
}

pub fn Shop.after_turn(self, before: State, id: Int) -> State {
  var state = before
  state.is_waiting[id] = false
  if not @would_act(state, id) { return state }

  rule = @rules[id]
  for action in rule.actions {
    match action {
      :set(field, value) => state.values[field] = value
      :add(field, cents) => state.values[field] += cents
      :subtract(field, cents) | :flat_discount(field, cents) => state.values[field] -= cents
      :discount(field, rate) => {
        state.values[field] = (state.values[field] * (100_00 - rate) + 50_00).floor_div(100_00)
      }
      :switch(other, is_enabled) => state.is_enabled[other] = is_enabled
      :email(_, _) => {}  // It's sent after all of the writes.
    }
  }

  for field in @never_negative {
    if state.values[field] < 0 { state.values[field] = 0 }
  }

  for action in rule.actions {
    :email(name, quoted) = action else continue
    state.emails.push((name, quoted.sorted().map(field => (field, state.values[field]))))
  }

  state.emails.sort()
  for other in 0..@rules.size {
    if @is_triggered(other, before, state) { state.is_waiting[other] = true }
  }

  state
}

// Returns the rules that may go next.
pub fn Shop.ready(self, state: State) -> List<Int> {
  waiting = List.filled_by(@rules.size, id => id).filter(id => state.is_waiting[id])
  waiting.filter(id => not waiting.any(other => @outranks(other, id)))
}

// Far more turns than a few rules take to finish on the amounts that sketches.tests draws.
const endless_turns = 300

// Returns every state that a run can end in, or none if one doesn't end.
pub fn Shop.endings(self, start: State) -> Set<State>? {
  var endings = Set<State>(), states = Set.of([start])
  for _ in 0..endless_turns {
    var next = Set<State>()
    for state in states {
      ready = @ready(state)
      if ready.is_empty() { endings.add(state) }
      for id in ready { next.add(@after_turn(state, id)) }
    }

    if next.is_empty() { return endings }
    states = next
  }

  none
}

// Whether a turn of `from` triggers `to`, which can then act with no further trigger. Any two turns
// may come in between, whatever is waiting.
pub fn Shop.sets_off(self, start: State, from: Int, to: Int) -> Bool {
  triggered = @after_turn(start, from)
  @is_triggered(to, start, triggered) and @can_act_within(2, triggered, to)
}

pub fn Shop.can_act_within(self, turns: Int, state: State, id: Int) -> Bool {
  if @would_act(state, id) { return true }
  turns > 0 and List.filled_by(@rules.size, other => @after_turn(state, other)).any(next => {
    not @is_triggered(id, state, next) and @can_act_within(turns - 1, next, id)
  })
}

// Returns each of these values of a field on which the rule acts, with what it leaves there. The
// other fields are 0.
pub fn Shop.steps(self, id: Int, field: Int, tried: [Int]) -> List<(Int, Int)> {
  var state = State {
    values: List.filled(sketches.field_names.size, 0),
    is_enabled: @rules.map(_ => true),
    is_waiting: @rules.map(_ => true),
  }

  var found = List<(Int, Int)>()
  for value in tried {
    if value < 0 and @never_negative.has(field) { continue }
    state.values[field] = value
    if @would_act(state, id) { found.push((value, @after_turn(state, id).values[field])) }
  }

  found
}
