// Which rules can trigger which others.
import ./rules { FieldId, Rule, RuleId, ids }
import ./values { Value }

// Whether some order meets all of the rule's conditions.
pub fn can_act(rule: Rule) -> Bool {
  rule.conditions.all((_, allowed) => allowed.overlaps(values.everything()))
}

// A write is no change if the rule only acts when the field already has that value.
pub fn may_change(rule: Rule, field: FieldId) -> Bool {
  match rule.effects.get(field) else return false {
    :set(written) => rule.accepted(field).overlaps(values.all_but(written))
    :add(amount) => amount != 0
    :scale(_) => true
  }
}

// Whether the reader's condition on a field is sure to be false just after the writer has acted,
// because of what the writer wrote there or what it needed to find there.
pub fn contradicts(writer: Rule, reader: Rule, field: FieldId) -> Bool {
  wanted = reader.conditions.get(field) else return false
  found = writer.accepted(field)
  left = if writer.effects.get(field) is some(effect) { effect.image(found) } else { found }
  not left.overlaps(wanted)
}

// Returns a field that the writer may change and the reader watches.
fn trigger_field(writer: Rule, reader: Rule) -> FieldId? {
  field = try reader.watches.first_where(watched => may_change(writer, watched))
  if can_act(writer) { field } else { none }
}

// Whether the writer can be the last rule to trigger the reader before the reader acts. A
// contradiction in a watched field rules that out, as mending it would trigger the reader again.
pub fn triggers(writer: Rule, reader: Rule) -> Bool {
  trigger_field(writer, reader) is not none
    and not reader.watches.any(field => contradicts(writer, reader, field))
}

// Whether a rule can make another's condition on a field come true.
pub fn restores(rules: [Rule], helper: RuleId, reader: RuleId, field: FieldId) -> Bool {
  helper != reader
    and rules[helper].effects.has(field)
    and not contradicts(rules[helper], rules[reader], field)
}

// Returns the fields on which the reader's condition, once false, stays false as long as only the
// `active` rules act.
pub fn stuck_fields(rules: [Rule], active: [RuleId], reader: RuleId) -> List<FieldId> {
  tested = rules[reader].conditions.keys()
  tested.filter(field => not active.any(helper => restores(rules, helper, reader, field)))
}

// `from` changes `field`, which `to` watches. If there's an obstacle, the link is dropped, because
// `to`'s condition on that field can't hold.
pub data Link { from: RuleId, to: RuleId, field: FieldId, obstacle: FieldId? }

pub fn find(rules: [Rule]) -> List<Link> {
  everyone = ids(rules)
  stuck = everyone.map(id => stuck_fields(rules, everyone, id))
  var links = List<Link>()
  for from, writer in rules {
    for to, reader in rules {
      field = trigger_field(writer, reader) else continue
      lasting = reader.watches + stuck[to]
      obstacle = lasting.first_where(tested => contradicts(writer, reader, tested))
      links.push(Link { from, to, field, obstacle })
    }
  }

  links
}

// ## What the links mean for an order
// An order is given here as the value of each field.

spec fn acts(rule: Rule, before: [Value], after: [Value]) -> Bool {
  after.size == before.size
    and every field, allowed in rule.conditions {
      0 <= field < before.size and allowed.has(before[field])
    }
    and every field in 0..before.size {
      if rule.effects.get(field) is some(effect) {
        effect.turns(before[field], after[field])
      } else {
        after[field] == before[field]
      }
    }
}

spec fn passes(rule: Rule, field: FieldId, order: [Value]) -> Bool {
  0 <= field < order.size
    and if rule.conditions.get(field) is some(allowed) { allowed.has(order[field]) }
}

pub proof fn contradictions_are_real(
  writer: Rule,
  reader: Rule,
  field: FieldId,
  before: [Value],
  after: [Value],
) {
  require acts(writer, before, after), passes(reader, field, after)

  claim not contradicts(writer, reader, field)
}

pub proof fn no_trigger_is_missed(writer: Rule, reader: Rule, before: [Value], after: [Value]) {
  require acts(writer, before, after)
  require every field in reader.watches { passes(reader, field, after) }
  require any field in reader.watches { before[field] != after[field] }

  claim triggers(writer, reader)
}
