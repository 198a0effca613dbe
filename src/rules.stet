// A shop's automations, reduced to what each one watches, tests, writes and sends.
import ./effects { Effect }
import ./examples { Example }
import ./priorities { Priorities }
import ./semantics { Order }
import ./values { Value, Values }

// Positions in a RuleSet's lists.
pub type FieldId = Int
pub type RuleId = Int

// Tags, the hold, and whether a rule is enabled (its switch) are fields like any other. So
// disabling a rule is just a write that its condition reads. A switch only differs in how it
// starts: it's on unless an example says otherwise, and a pair is only tried with it off if some
// rule that can act turns it (see `clashes.Census`).
pub type Kind = number | choice(Set<Text>) | tag | hold | switch

// `Rule.keep_to_floor` explains fields that are never negative.
pub data Field { name: Text, kind: Kind, is_never_negative: Bool = false }

// An email quotes its fields as they are after all of its rule's writes.
pub data Email { name: Text, quotes: List<FieldId> }

// An email as it's sent, with the values that it quotes.
pub data Message { name: Text, quoted: List<(FieldId, Value)> }

pub fn Email.message(self, value_of: fn(FieldId) -> Value) -> Message {
  Message { name: @name, quoted: @quotes.map(field => (field, value_of(field))) }
}

pub data Rule {
  name: Text,
  watches: List<FieldId> = [],
  conditions: Map<FieldId, Values> = Map(),
  effects: Map<FieldId, Effect> = Map(),
  emails: List<Email> = [],
}

// One save from outside can change some or all of these fields. Any field can also change alone.
pub data Save { fields: Set<FieldId> }

pub data RuleSet {
  fields: List<Field>,
  rules: List<Rule>,
  priorities: Priorities,
  saves: List<Save>,
  examples: List<Example>,
}

pub fn ids(rules: [Rule]) -> List<RuleId> { List.filled_by(rules.size, id => RuleId(id)) }

const any_value = values.everything()

// Returns the values of a field that let the rule act.
pub fn Rule.accepted(self, field: FieldId) -> read Values { @conditions.get(field) else any_value }

pub fn Rule.add_condition(edit self, field: FieldId, allowed: Values) {
  @conditions[field] = @accepted(field).intersection(allowed)
}

// Fits a rule that has just been read to a field that's never negative.
//
// The owner's declaration, `Field.is_never_negative`, is the one source of that. It's read wherever
// an order's values are made up: the parser refuses to store a negative one, and samples.stet picks
// none. But links, loops and turns are worked out from the rules alone, so this builds it into the
// two things that a rule can do with the field:
// - Its test accepts nothing below 0, so a rule that needs `total < 0` is seen never to act.
// - Its write is floored, so it stops at 0, and is known not to start below it.
//
// Neither could stand in for the other, as a rule may test a field without writing it. And giving
// every writer a test would make rules that only add to a total seem to depend on each other.
pub fn Rule.keep_to_floor(edit self, field: FieldId) {
  if @conditions.has(field) { @add_condition(field, values.at_least(0)) }
  if @effects.get(field) is some(effect) { @effects[field] = effect.floored(@accepted(field)) }
}

// Returns the fields whose values matter to the rule's turn: those it tests, writes or quotes.
pub fn Rule.used_fields(self) -> List<FieldId> {
  @conditions.keys() + @effects.keys() + @emails.flat_map(email => email.quotes)
}

// Returns the fields that decide when the rule acts: those it watches or tests.
pub fn Rule.inputs(self) -> List<FieldId> { @watches + @conditions.keys() }

// ## Rules that never act
//
// A rule whose condition can never hold must keep no link between other rules, and cause no loop or
// pair. It can't simply be left out of the set, since links to it are listed as dropped, and in an
// example it waits and holds up the rules that it outranks.
//
// So code that asks what a rule can do to others starts from `has_effect` or `able_to_act`, which
// leave it out, and not from `effects` or the whole list of rules.

// Whether some order meets all of the rule's conditions.
fn Rule.can_act(self) -> Bool {
  claim every order: Order {
    if order.suits(self) { result }
  }

  @conditions.all((_, allowed) => allowed.overlaps(any_value))
}

// Whether the rule can act, and has a wanted effect on the field. It asks the first of those last,
// since that goes through all of the rule's conditions.
pub fn Rule.has_effect(self, field: FieldId, is_wanted: fn(Effect) -> Bool) -> Bool {
  @effects.get(field) is some(effect) and is_wanted(effect) and @can_act()
}

pub fn able_to_act(rules: [Rule]) -> List<RuleId> { ids(rules).filter(id => rules[id].can_act()) }
