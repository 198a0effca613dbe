// A shop's automations, reduced to what each one watches, tests, writes and sends.
import ./effects { Effect }
import ./examples { Example }
import ./priorities { Priorities }
import ./values { Value, Values }

// Positions in a RuleSet's lists.
pub type FieldId = Int
pub type RuleId = Int

// Tags, the hold, and whether a rule is enabled (its switch) are fields like any other. So
// disabling a rule is just a write that its condition reads, and the analysis has no special case
// for it.
pub type Kind = number | choice(Set<Text>) | tag | hold | switch

pub data Field { name: Text, kind: Kind, is_never_negative: Bool = false }

// An email quotes its fields as they are after all of its rule's writes.
pub data Email { name: Text, quotes: List<FieldId> }

pub data Rule {
  name: Text,
  watches: List<FieldId> = [],
  conditions: Map<FieldId, Values> = Map(),
  effects: Map<FieldId, Effect> = Map(),
  emails: List<Email> = [],
  floors: List<FieldId> = [],  // the fields that it writes which are never negative
}

// One save from outside can change some or all of these fields. Any field can also change alone.
pub data Save { fields: Set<FieldId> }

pub data RuleSet {
  fields: List<Field>,
  rules: List<Rule>,
  priorities: Priorities,
  saves: List<Save>,
  examples: List<Example>,
}

pub fn ids(rules: [Rule]) -> List<RuleId> { List.filled_by(rules.size, id => RuleId(id)) }

const any_value = values.everything()

// Returns the values of a field that let the rule act.
pub fn Rule.accepted(self, field: FieldId) -> read Values { @conditions.get(field) else any_value }

pub fn Rule.add_condition(edit self, field: FieldId, allowed: Values) {
  @conditions[field] = @accepted(field).intersection(allowed)
}

// Returns the fields whose values matter to the rule's turn: those it tests, writes or quotes.
pub fn Rule.used_fields(self) -> List<FieldId> {
  @conditions.keys() + @effects.keys() + @emails.flat_map(email => email.quotes)
}

// Returns the fields that decide when the rule acts: those it watches or tests.
pub fn Rule.inputs(self) -> List<FieldId> { @watches + @conditions.keys() }
