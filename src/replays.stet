// Plays a run that the search found from its start, with the whole shop, to show what happens in
// it.
import ./priorities { Priorities }
import ./rules { FieldId, RuleId }
import ./runs { ExpectationId, Shop, State }
import ./trial { Message }
import ./values { Value }

// `changes` has the real changes, in the rule's order.
pub data Turn { rule: RuleId, changes: List<(FieldId, Value)> = [], emails: List<Message> = [] }

// `unmet` is empty if the run doesn't end.
pub data Run { turns: List<Turn>, unmet: List<ExpectationId> }

pub fn failing(shop: Shop, priorities: Priorities, takers: [RuleId]) -> Run {
  (turns, states) = play(shop, priorities, takers)
  last = states[takers.size]
  unmet =
    List.filled_by(shop.example.expectations.size, id => id).filter(id => not shop.meets(last, id))
  if unmet.is_empty() or not last.waiting.is_empty() { panic("a run to be shown doesn't fail") }
  Run { turns, unmet }
}

pub fn endless(shop: Shop, priorities: Priorities, takers: [RuleId]) -> Run {
  (turns, states) = play(shop, priorities, takers)
  last = states[takers.size]
  if not states[..takers.size].any(s => s.values == last.values and s.waiting == last.waiting) {
    panic("a run to be shown doesn't come back")
  }

  Run { turns, unmet: [] }
}

// Returns the turns, and the states from the start to the end.
fn play(shop: Shop, priorities: Priorities, takers: [RuleId]) -> (List<Turn>, List<State>) {
  var turns = List<Turn>(), states: List<State> = [shop.start]
  for at, id in takers {
    before = states[at]
    if not before.ready(priorities).has(id) { panic("a run to be shown has a rule out of turn") }
    after = shop.after_turn(before, id)
    turns.push(turn(shop, id, before, after))
    states.push(after)
  }

  (turns, states)
}

fn turn(shop: Shop, id: RuleId, before: State, after: State) -> Turn {
  if not shop.would_act(before, id) { return Turn { rule: id } }

  rule = shop.rules[id]
  changed = rule.effects.keys().filter(field => after.at(field) != before.at(field))
  emails = rule.emails.map(email => Message {
    name: email.name,
    quoted: email.quotes.map(field => (field, after.at(field))),
  })

  Turn { rule: id, changes: changed.map(field => (field, after.at(field))), emails }
}
