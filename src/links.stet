// Which rules can trigger which others.
import ./rules { FieldId, Rule, RuleId }
import ./semantics { Order, Turns, can_set_off, left_by, passes }
import ./values { Amount }

// Whether the reader's condition on a field is sure to be false just after the writer has acted,
// because of what the writer wrote there or what it needed to find there.
pub fn contradicts(writer: Rule, reader: Rule, field: FieldId) -> Bool {
  claim if result { spoils(writer, reader, field) }
  claim if writes_refused_value(writer, reader, field) { result }

  wanted = reader.conditions.get(field) else return false
  found = writer.accepted(field)
  left = if writer.effects.get(field) is some(effect) { effect.image(found) } else { found }
  not left.overlaps(wanted)
}

// Returns a field that the writer may change and the reader watches.
fn trigger_field(writer: Rule, reader: Rule) -> FieldId? {
  claim if result is some(field) {
    reader.watches.has(field) and writer.effects.has(field)
  } else {
    every order: Order { not order.wakes(writer, reader) }
  }

  reader.watches.first_where(
    field => writer.has_effect(field, effect => effect.may_change(writer.accepted(field)))
  )
}

// Whether the writer can be the last rule to trigger the reader before the reader acts. A
// contradiction in a watched field rules that out, as mending it would trigger the reader again.
pub fn triggers(writer: Rule, reader: Rule) -> Bool {
  claim if can_wake(writer, reader) { result }

  trigger_field(writer, reader) is not none
    and not reader.watches.any(field => contradicts(writer, reader, field))
}

// Whether the helper can take a field from a value that fails the reader's test to one that passes.
pub fn restores(helper: Rule, reader: Rule, field: FieldId) -> Bool {
  claim if can_mend(helper, reader, field) { result }

  helper.has_effect(field, effect => {
    wanted = reader.accepted(field)
    effect.can_take(helper.accepted(field).without(wanted), wanted)
  })
}

// Returns the fields on which the reader's condition, once false, stays false.
fn stuck_fields(rules: [Rule], reader: Rule) -> List<FieldId> {
  claim every field in result { is_stuck(rules, reader, field) }

  reader.conditions.keys().filter(field => not rules.any(helper => restores(helper, reader, field)))
}

// `from` changes `field`, which `to` watches. If there's an obstacle, the link is dropped, because
// `to`'s condition on that field can't hold.
pub data Link { from: RuleId, to: RuleId, field: FieldId, obstacle: FieldId? }

pub fn find(rules: [Rule]) -> List<Link> {
  claim misses_nothing(rules, result)
  claim every link in result { link.is_true_of(rules) }

  stuck = rules.map(reader => stuck_fields(rules, reader))
  var links = List<Link>()
  for from, writer in rules {
    for to, reader in rules {
      invariant every link in links { link.is_true_of(rules) }
      invariant every a in 0..from {
        every b in 0..rules.size { covers(rules, links, a, b) }
      }

      invariant every b in 0..to { covers(rules, links, from, b) }

      field = trigger_field(writer, reader) else continue
      lasting = reader.watches + stuck[to]
      obstacle = lasting.first_where(tested => contradicts(writer, reader, tested))
      proof if obstacle is some(tested) { obstacles_last(rules, writer, reader, tested) }
      links.push(Link { from, to, field, obstacle })
    }
  }

  links
}

// ## What the links mean for a running shop

// If one rule can set off another, there's a link for that, and it's kept.
pub spec fn misses_nothing(rules: [Rule], links: [Link]) -> Bool {
  every from in 0..rules.size {
    every to in 0..rules.size { covers(rules, links, from, to) }
  }
}

spec fn covers(rules: [Rule], links: [Link], from: RuleId, to: RuleId) -> Bool {
  require 0 <= from < rules.size, 0 <= to < rules.size

  not can_set_off(rules, rules[from], rules[to]) or any link in links {
    link.from == from and link.to == to and link.obstacle is none
  }
}

// Whether there's a kept link between two rules, either way.
pub spec fn joins(links: [Link], a: RuleId, b: RuleId) -> Bool {
  any link in links {
    link.obstacle is none
      and ((link.from == a and link.to == b) or (link.from == b and link.to == a))
  }
}

// A dropped link is impossible, for the reason that it gives. And a link is never kept if it sets a
// watched field to a value that the watcher's condition refuses.
pub spec fn Link.is_true_of(self, rules: [Rule]) -> Bool {
  writer = rules.get(@from) else return false
  reader = rules.get(@to) else return false
  if not (writer.effects.has(@field) and reader.watches.has(@field)) { return false }
  if @obstacle is some(tested) {
    spoils(writer, reader, tested) and not can_set_off(rules, writer, reader)
  } else {
    every watched in reader.watches { not writes_refused_value(writer, reader, watched) }
  }
}

spec fn writes_refused_value(writer: Rule, reader: Rule, field: FieldId) -> Bool {
  writer.effects.get(field)?.operation is some(:set(value))
    and not passes(reader, field, Amount { value })
}

// Whether the reader's test of a field always fails just after the writer has acted.
pub spec fn spoils(writer: Rule, reader: Rule, field: FieldId) -> Bool {
  every before: Amount {
    if passes(writer, field, before) { not passes(reader, field, left_by(writer, field, before)) }
  }
}

// Whether the writer can trigger the reader, and leave the fields that it watches passing its
// tests.
pub spec fn can_wake(writer: Rule, reader: Rule) -> Bool {
  any order: Order {
    order.wakes(writer, reader)
      and every field in reader.watches { passes(reader, field, order.after(writer).at(field)) }
  }
}

// Whether the helper's action can take a field from failing the reader's test to passing it.
pub spec fn can_mend(helper: Rule, reader: Rule, field: FieldId) -> Bool {
  any order: Order {
    not passes(reader, field, order.at(field))
      and passes(reader, field, order.after(helper).at(field))
  }
}

spec fn is_stuck(rules: [Rule], reader: Rule, field: FieldId) -> Bool {
  every helper in rules { not can_mend(helper, reader, field) }
}

proof fn obstacles_last(rules: [Rule], writer: Rule, reader: Rule, field: FieldId) {
  require reader.watches.has(field) or is_stuck(rules, reader, field)
  require spoils(writer, reader, field)

  claim not can_set_off(rules, writer, reader)

  prove every order: Order, between: Turns {
    if order.wakes(writer, reader) {
      not order.after(writer).leads_to(rules, between.takers, reader)
    }
  } by {
    stays_failed(rules, order.after(writer), between.takers, reader, field)
  }
}

proof fn stays_failed(rules: [Rule], order: Order, takers: [RuleId], reader: Rule, field: FieldId) {
  require reader.watches.has(field) or is_stuck(rules, reader, field)
  require not passes(reader, field, order.at(field))

  claim not order.leads_to(rules, takers, reader)

  if takers.size > 0 and rules.get(takers[0]) is some(taker) and not order.wakes(taker, reader) {
    stays_failed(rules, order.after(taker), takers[1..], reader, field)
  }
}
