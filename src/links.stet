// Which rules can trigger which others.
import ./rules { FieldId, Rule, RuleId, ids }
import ./running { Order, left_by, passes }
import ./values { Amount }

// Whether some order meets all of the rule's conditions.
pub fn can_act(rule: Rule) -> Bool {
  claim every order: Order {
    if order.suits(rule) { result }
  }

  rule.conditions.all((_, allowed) => allowed.overlaps(values.everything()))
}

// A write is no change if the rule only acts when the field already has that value.
pub fn may_change(rule: Rule, field: FieldId) -> Bool {
  claim every before: Amount {
    if passes(rule, field, before) and left_by(rule, field, before) != before { result }
  }

  match rule.effects.get(field) else return false {
    :set(written) => rule.accepted(field).overlaps(values.all_but(written))
    :add(amount) => amount != 0
    :scale(_) => true
  }
}

// Whether the reader's condition on a field is sure to be false just after the writer has acted,
// because of what the writer wrote there or what it needed to find there.
pub fn contradicts(writer: Rule, reader: Rule, field: FieldId) -> Bool {
  claim every before: Amount {
    if result and passes(writer, field, before) {
      not passes(reader, field, left_by(writer, field, before))
    }
  }

  wanted = reader.conditions.get(field) else return false
  found = writer.accepted(field)
  left = if writer.effects.get(field) is some(effect) { effect.image(found) } else { found }
  not left.overlaps(wanted)
}

// Returns a field that the writer may change and the reader watches.
fn trigger_field(writer: Rule, reader: Rule) -> FieldId? {
  field = try reader.watches.first_where(watched => may_change(writer, watched))
  if can_act(writer) { field } else { none }
}

// Whether the writer can be the last rule to trigger the reader before the reader acts. A
// contradiction in a watched field rules that out, as mending it would trigger the reader again.
pub fn triggers(writer: Rule, reader: Rule) -> Bool {
  claim every order: Order {
    if order.wakes(writer, reader)
        and every field in reader.watches { passes(reader, field, order.after(writer).at(field)) } {
      result
    }
  }

  trigger_field(writer, reader) is not none
    and not reader.watches.any(field => contradicts(writer, reader, field))
}

// Whether a rule can make another's condition on a field come true.
pub fn restores(rules: [Rule], helper: RuleId, reader: RuleId, field: FieldId) -> Bool {
  helper != reader
    and rules[helper].effects.has(field)
    and not contradicts(rules[helper], rules[reader], field)
}

// Returns the fields on which the reader's condition, once false, stays false as long as only the
// `active` rules act.
pub fn stuck_fields(rules: [Rule], active: [RuleId], reader: RuleId) -> List<FieldId> {
  tested = rules[reader].conditions.keys()
  tested.filter(field => not active.any(helper => restores(rules, helper, reader, field)))
}

// `from` changes `field`, which `to` watches. If there's an obstacle, the link is dropped, because
// `to`'s condition on that field can't hold.
pub data Link { from: RuleId, to: RuleId, field: FieldId, obstacle: FieldId? }

pub fn find(rules: [Rule]) -> List<Link> {
  everyone = ids(rules)
  stuck = everyone.map(id => stuck_fields(rules, everyone, id))
  var links = List<Link>()
  for from, writer in rules {
    for to, reader in rules {
      field = trigger_field(writer, reader) else continue
      lasting = reader.watches + stuck[to]
      obstacle = lasting.first_where(tested => contradicts(writer, reader, tested))
      links.push(Link { from, to, field, obstacle })
    }
  }

  links
}
