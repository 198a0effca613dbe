// A shop's automations, reduced to what each one watches, tests, writes and sends.
import ./effects { Effect }
import ./examples { Example }
import ./priorities { Priorities }
import ./values { Value, Values }

// Positions in a RuleSet's lists.
pub type FieldId = Int
pub type RuleId = Int

// Tags, the hold, and whether a rule is enabled (its switch) are fields like any other. So
// disabling a rule is just a write that its condition reads, and the analysis has no special case
// for it.
pub type Kind = number | choice(Set<Text>) | tag | hold | switch

// `Rule.keep_to_floor` explains fields that are never negative.
pub data Field { name: Text, kind: Kind, is_never_negative: Bool = false }

// An email quotes its fields as they are after all of its rule's writes.
pub data Email { name: Text, quotes: List<FieldId> }

// An email as it's sent, with the values that it quotes.
pub data Message { name: Text, quoted: List<(FieldId, Value)> }

pub fn Email.message(self, value_of: fn(FieldId) -> Value) -> Message {
  Message { name: @name, quoted: @quotes.map(field => (field, value_of(field))) }
}

pub data Rule {
  name: Text,
  watches: List<FieldId> = [],
  conditions: Map<FieldId, Values> = Map(),
  effects: Map<FieldId, Effect> = Map(),
  emails: List<Email> = [],
}

// One save from outside can change some or all of these fields. Any field can also change alone.
pub data Save { fields: Set<FieldId> }

pub data RuleSet {
  fields: List<Field>,
  rules: List<Rule>,
  priorities: Priorities,
  saves: List<Save>,
  examples: List<Example>,
}

pub fn ids(rules: [Rule]) -> List<RuleId> { List.filled_by(rules.size, id => RuleId(id)) }

const any_value = values.everything()

// Returns the values of a field that let the rule act.
pub fn Rule.accepted(self, field: FieldId) -> read Values { @conditions.get(field) else any_value }

pub fn Rule.add_condition(edit self, field: FieldId, allowed: Values) {
  @conditions[field] = @accepted(field).intersection(allowed)
}

// Fits a rule that has just been read to a field that's never negative.
//
// The owner's declaration, `Field.is_never_negative`, is the one source of that. It's read wherever
// an order's values are made up: the parser refuses to store a negative one, and samples.stet picks
// none. But links, loops and turns are worked out from the rules alone, so this builds it into the
// two things that a rule can do with the field:
// - Its test accepts nothing below 0, so a rule that needs `total < 0` is seen never to act.
// - Its write is floored, so it stops at 0, and is known not to start below it.
//
// Neither could stand in for the other, as a rule may test a field without writing it. And giving
// every writer a test would make rules that only add to a total seem to depend on each other.
pub fn Rule.keep_to_floor(edit self, field: FieldId) {
  if @conditions.has(field) { @add_condition(field, values.at_least(0)) }
  if @effects.get(field) is some(effect) { @effects[field] = effect.floored(@accepted(field)) }
}

// Returns the fields whose values matter to the rule's turn: those it tests, writes or quotes.
pub fn Rule.used_fields(self) -> List<FieldId> {
  @conditions.keys() + @effects.keys() + @emails.flat_map(email => email.quotes)
}

// Returns the fields that decide when the rule acts: those it watches or tests.
pub fn Rule.inputs(self) -> List<FieldId> { @watches + @conditions.keys() }
