// How one rule's turn bears on the turns of the others in a scope.
import bitset { BitSet }
import ./effects { Effect }
import ./priorities { Priorities }
import ./rules { Rule, RuleId }
import ./runs { Shop }
import ./scopes { Scope }
import ./values { Amount }

pub data Ties {
  woken: BitSet = BitSet(),   // those that it may trigger
  wakers: BitSet = BitSet(),  // those that may trigger it
  rivals: BitSet = BitSet(),  // those that it can't always just as well go ahead of
}

pub fn find(shop: Shop, priorities: Priorities, scope: Scope, id: RuleId) -> Ties {
  rule = shop.rules[id]
  var ties = Ties {}
  for other_id in scope.rules.iter() {
    other = shop.rules[other_id]
    if wakes(rule, other) { ties.woken.add(other_id) }
    if wakes(other, rule) { ties.wakers.add(other_id) }
    if disturbs(rule, other, scope) or disturbs(other, rule, scope) { ties.rivals.add(other_id) }
  }

  // By going first, it may trigger a rule that holds these up.
  for other_id in scope.rules.iter() {
    if priorities.superiors[other_id].has_any(ties.woken) { ties.rivals.add(other_id) }
  }

  ties.rivals.remove(id)
  ties
}

fn wakes(writer: Rule, reader: Rule) -> Bool {
  reader.watches.any(field => writer.effects.has(field))
}

fn disturbs(writer: Rule, other: Rule, scope: Scope) -> Bool {
  writer.effects.any((field, effect) => {
    if not scope.fields.has(field) { return false }
    other.watches.has(field)
      or other.conditions.has(field)
      or other.emails.any(email => email.quotes.has(field))
      or (other.effects.get(field) is some(theirs) and not commute(effect, theirs))
  })
}

// Whether two effects leave a field the same in either order.
fn commute(a: Effect, b: Effect) -> Bool {
  claim every before: Amount {
    if result and before.value >= 0 { a.outcome(b.outcome(before)) == b.outcome(a.outcome(before)) }
  }

  (:add(ours), :add(theirs)) = (a.operation, b.operation) else return a == b
  if a == effects.no_change or b == effects.no_change { return true }

  // Near a floor, it matters whether an addition or a subtraction goes first.
  a.is_floored == b.is_floored and (not a.is_floored or (ours < 0) == (theirs < 0))
}
