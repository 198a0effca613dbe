// Plays a run that the search found from its start, with the whole shop, to show what happens in
// it.
import ./priorities { Priorities }
import ./rules { FieldId, RuleId }
import ./runs { ExpectationId, Shop, State }
import ./trial
import ./values { Value }

// `changes` has the real changes, in the rule's order.
pub data Turn {
  rule: RuleId,
  changes: List<(FieldId, Value)> = [],
  emails: List<rules.Message> = [],
}

// `unmet` is empty if the run doesn't end.
pub data Run { turns: List<Turn>, unmet: List<ExpectationId> }

pub fn failing(shop: Shop, priorities: Priorities, takers: [RuleId]) -> Run {
  (turns, last) = play(shop, priorities, takers, _ => {})
  unmet =
    List.filled_by(shop.example.expectations.size, id => id).filter(id => not shop.meets(last, id))
  if unmet.is_empty() or not last.waiting.is_empty() { panic("a run to be shown doesn't fail") }
  Run { turns, unmet }
}

pub fn endless(shop: Shop, priorities: Priorities, takers: [RuleId]) -> Run {
  var earlier = List<State>()
  (turns, last) = play(shop, priorities, takers, state => earlier.push(state))
  if not earlier.any(s => s.values == last.values and s.waiting == last.waiting) {
    panic("a run to be shown doesn't come back")
  }

  Run { turns, unmet: [] }
}

// Visits the state before each turn, and returns the turns and the last state.
fn play(
  shop: Shop,
  priorities: Priorities,
  takers: [RuleId],
  visit: fn(State),
) -> (List<Turn>, State) {
  var turns = List<Turn>(), state = copy shop.start
  for id in takers {
    visit(state)
    if not state.ready(priorities).has(id) { panic("a run to be shown has a rule out of turn") }
    after = shop.after_turn(state, id)
    turns.push(turn(shop, id, state, after))
    state = after
  }

  (turns, state)
}

fn turn(shop: Shop, id: RuleId, before: State, after: State) -> Turn {
  if not shop.would_act(before, id) { return Turn { rule: id } }

  rule = shop.rules[id]
  changed = rule.effects.keys().filter(field => after.at(field) != before.at(field))
  emails = rule.emails.map(email => email.message(field => after.at(field)))
  Turn { rule: id, changes: changed.map(field => (field, after.at(field))), emails }
}
