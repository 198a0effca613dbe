// Reads a rule file. README.md has the grammar.
part example_parser

import scan { ParseError }
import ./effects { Effect, Operation, Share }
import ./examples { EmailTest, Example, Expectation, Test }
import ./priorities { Priorities }
import ./rules { Email, Field, FieldId, Kind, Rule, RuleId, RuleSet, Save }
import ./tokens { Name, Tokens }
import ./values { Value, Values }

// Every order can be held, so this field needs no declaration.
const held: FieldId = 0

// Switches and priorities may name a rule above its definition, so those are looked up at the end.
type Parser {
  tokens: Tokens,
  fields: List<Field> = [Field { name: "held", kind: :hold }],
  field_ids: Map<Text, FieldId> = Map.of_pairs([("held", held)]),
  rules: List<Rule> = [],
  rule_ids: Map<Text, RuleId> = Map(),
  switches: Map<Text, Switch> = Map(),
  priorities: List<(Name, Name)> = [],
  saves: List<Save> = [],
  examples: Map<Text, Draft> = Map(),
}

data Switch { rule: Name, field: FieldId }

pub fn parse(text: Str) -> RuleSet fails ParseError {
  plain = tokens.with_lf_line_ends(text)
  var parser = Parser { tokens: Tokens(plain) }
  while not parser.tokens.is_at_end() { parser.declaration() }

  var rules = parser.rules
  for _, switch in parser.switches {
    rules[parser.rule_id(switch.rule)].add_condition(switch.field, values.one_of([values.on]))
  }

  priorities = parser.ranking()
  examples = parser.examples.map((_, draft) => parser.finish(draft, rules))
  RuleSet { fields: parser.fields, rules, priorities, saves: parser.saves, examples }
}

fn Parser.ranking(self) -> Priorities {
  var ranking = Priorities(@rules.size)
  for (first, second) in @priorities {
    if not ranking.add(@rule_id(first), @rule_id(second)) {
      fail @error(first, "would come before itself, so the priorities contradict each other")
    }
  }

  ranking
}

// ## Declarations

fn Parser.declaration(edit self) {
  start = @tokens.offset()
  if @tokens.eat_word("field") {
    name = @tokens.name("a field's name")
    @tokens.expect_symbol(":")
    (kind, is_never_negative) = @kind()
    @declare(name, kind, is_never_negative)
  } else if @tokens.eat_word("tags") {
    for name in @names("a tag's name") { @declare(name, :tag) }
  } else if @tokens.eat_word("rule") {
    @rule()
  } else if @tokens.eat_word("priority") {
    first = @tokens.name("a rule's name")
    @tokens.expect_word("before")
    @priorities.push((first, @tokens.name("a rule's name")))
  } else if @tokens.eat_word("together") {
    @save(start)
  } else if @tokens.eat_word("example") {
    @example()
  } else {
    fail @tokens.expected("'field', 'tags', 'rule', 'priority', 'together' or 'example'")
  }
}

fn Parser.names(edit self, wanted: Str) -> List<Name> {
  var names: List<Name> = [@tokens.name(wanted)]
  while @tokens.eat_symbol(",") { names.push(@tokens.name(wanted)) }
  names
}

// Also returns whether the field is never negative.
fn Parser.kind(edit self) -> (Kind, Bool) {
  names = @names("'number' or a list of values")
  if names is [only] and only.text == "number" { return (:number, false) }

  // No declaration starts with `negative`, so that can't follow a list of these two values.
  if names is [first, second] and first.text == "number" and second.text == "never" {
    if @tokens.eat_word("negative") { return (:number, true) }
  }

  var choices = Set<Text>()
  for name in names {
    if name.text == "not" { fail @error(name, "is a reserved word") }
    if not choices.add(name.text) { fail @error(name, "is listed twice") }
  }

  (:choice(choices), false)
}

fn Parser.declare(edit self, name: Name, take kind: Kind, is_never_negative: Bool = false) {
  if name.text is "not" | "tagged" { fail @error(name, "is a reserved word") }
  if @field_ids.has(name.text) { fail @error(name, "is already a field or a tag") }
  @field_ids[name.text] = @fields.size
  @fields.push(Field { name: name.text, kind, is_never_negative })
}

fn Parser.save(edit self, start: Size) {
  names = @names("a field or a tag")
  if names.size < 2 {
    fail @tokens.error_at(start, "'together' needs two or more fields or tags")
  }

  var fields = Set<FieldId>()
  for name in names {
    if not fields.add(@field_id(name)) { fail @error(name, "is listed twice") }
  }

  @saves.push(Save { fields })
}

fn Parser.rule(edit self) {
  name = @tokens.name("a rule's name")
  if @rule_ids.has(name.text) { fail @error(name, "is already a rule") }

  @tokens.expect_word("when")
  var rule = Rule { name: name.text, watches: [@field()] }
  while @tokens.eat_word("or") { rule.watches.push_unique(@field()) }
  @tokens.expect_word("changes")

  if @tokens.eat_word("if") { @condition(edit rule) }

  @tokens.expect_word("then")
  @action(edit rule)
  while @tokens.eat_symbol(",") or @tokens.eat_word("and") { @action(edit rule) }

  for field in Set.of(rule.used_fields()) {
    if @fields[field].is_never_negative { rule.keep_to_floor(field) }
  }

  @rule_ids[name.text] = @rules.size
  @rules.push(rule)
}

// ## Conditions

fn Parser.condition(edit self, edit rule: Rule) {
  var tests = Map<FieldId, List<Values>>()
  loop {
    (field, allowed) = @field_test()
    tests.get_or_insert(field, []).push(allowed)
    if not @tokens.eat_word("and") { break }
  }

  for field, sets in tests { rule.add_condition(field, values.common_to(sets)) }
}

fn Parser.field_test(edit self) -> (FieldId, Values) {
  if @flag() is some((field, value)) { return (field, values.one_of([value])) }

  field = @declared_field()
  :choice(choices) = @fields[field].kind else return (field, @number_test())
  (field, @choice_test(field, choices.size))
}

// Reads `held` or `tagged T`, with or without `not`, if that's next.
fn Parser.flag(edit self) -> (FieldId, Value)? {
  is_negated = @tokens.eat_word("not")
  value = if is_negated { values.off } else { values.on }
  if @tokens.eat_word("tagged") { return (@tag(), value) }
  if @tokens.eat_word("held") { return (held, value) }
  if is_negated { fail @tokens.expected("'tagged' or 'held'") }
  none
}

fn Parser.choice_test(edit self, field: FieldId, choice_count: Size) -> Values {
  @tokens.expect_word("is")
  is_negated = @tokens.eat_word("not")
  var listed: List<Value> = [@value(field)]
  while @tokens.eat_word("or") { listed.push(@value(field)) }
  named = values.one_of(listed)
  if is_negated { values.between(0, choice_count - 1).without(named) } else { named }
}

// Numbers are whole hundredths, so "below 5" is "at most 4.99".
fn Parser.number_test(edit self) -> Values {
  if @tokens.eat_symbol("<=") { return values.at_most(@tokens.number()) }
  if @tokens.eat_symbol(">=") { return values.at_least(@tokens.number()) }
  if @tokens.eat_symbol("<") { return values.at_most(@tokens.number() - 1) }
  if @tokens.eat_symbol(">") { return values.at_least(@tokens.number() + 1) }
  if not @tokens.eat_word("is") { fail @tokens.expected("'is', '<', '<=', '>' or '>='") }
  if @tokens.eat_word("not") { return values.all_but(@tokens.number()) }
  values.one_of([@tokens.number()])
}

// ## Actions

fn Parser.action(edit self, edit rule: Rule) {
  verb = @tokens.name("an action")
  if verb.text == "email" {
    rule.emails.push(@email())
    return
  }

  (field, operation) = @write(verb)
  if rule.effects.has(field) {
    fail @tokens.error_at(verb.offset, "this rule already changes '{@fields[field].name}'")
  }

  rule.effects[field] = Effect { operation }
}

// Reads the rest of an action that writes a field.
fn Parser.write(edit self, verb: Name) -> (FieldId, Operation) {
  match verb.text {
    "tag" => (@tag(), :set(values.on))
    "untag" => (@tag(), :set(values.off))
    "hold" => (held, :set(values.on))
    "release" => (held, :set(values.off))
    "enable" => (@switch(), :set(values.on))
    "disable" => (@switch(), :set(values.off))
    "set" => {
      field = @declared_field()
      @tokens.expect_word("to")
      (field, :set(@stored_value(field)))
    }
    "add" => {
      amount = @tokens.number()
      @tokens.expect_word("to")
      (@number_field(), :add(amount))
    }
    "subtract" => {
      amount = @tokens.number()
      @tokens.expect_word("from")
      (@number_field(), :add(-amount))
    }
    "discount" => {
      field = @number_field()
      @tokens.expect_word("by")
      (field, @discount())
    }
    else => fail @error(verb, "isn't an action")
  }
}

fn Parser.discount(edit self) -> Operation {
  offset = @tokens.offset()
  amount = @tokens.number()
  if amount <= 0 {
    fail @tokens.error_at(offset, "a discount has to be more than 0")
  }

  if not @tokens.eat_symbol("%") { return :add(-amount) }
  if amount > effects.whole {
    fail @tokens.error_at(offset, "a discount can't be over 100%")
  }

  if amount == effects.whole { :set(0) } else { :scale(Share(effects.whole - amount)) }
}

fn Parser.email(edit self) -> Email {
  var email = Email { name: @tokens.name("an email's name").text, quotes: [] }
  if @tokens.eat_symbol("(") {
    email.quotes.push(@field())
    while @tokens.eat_symbol(",") { email.quotes.push_unique(@field()) }
    @tokens.expect_symbol(")")
  }

  email.quotes.sort()  // It's the same email however its fields are listed.
  email
}

// ## Names

fn Parser.field(edit self) -> FieldId { @field_where("a field or a tag", _ => true) }
fn Parser.tag(edit self) -> FieldId { @field_where("a tag", kind => kind is :tag) }

fn Parser.number_field(edit self) -> FieldId {
  @field_where("a number field", kind => kind is :number)
}

fn Parser.declared_field(edit self) -> FieldId {
  @field_where("a field with a number or a list of values", kind => kind is :number | :choice(_))
}

fn Parser.field_where(edit self, wanted: Str, is_wanted: fn(Kind) -> Bool) -> FieldId {
  name = @tokens.name(wanted)
  field = @field_id(name)
  if not is_wanted(@fields[field].kind) { fail @error(name, "isn't {wanted}") }
  field
}

fn Parser.value(edit self, field: FieldId) -> Value {
  :choice(choices) = @fields[field].kind else return @tokens.number()
  name = @tokens.word()
  if choices.position(name.text) is some(position) { return position }

  wanted = "one of {choices.keys().join(", ")}"
  fail if name.text.is_empty() { @tokens.expected(wanted) } else { @error(name, "isn't {wanted}") }
}

// Reads a value that the field is to hold. A test may name any.
fn Parser.stored_value(edit self, field: FieldId) -> Value {
  offset = @tokens.offset()
  value = @value(field)
  if value < 0 and @fields[field].is_never_negative {
    fail @error(Name { text: @fields[field].name, offset }, "is never negative")
  }

  value
}

fn Parser.switch(edit self) -> FieldId {
  rule = @tokens.name("a rule's name")
  if @switches.get(rule.text) is some(known) { return known.field }

  field = @fields.size
  @fields.push(Field { name: rule.text, kind: :switch })
  @switches[rule.text] = Switch { rule, field }
  field
}

fn Parser.field_id(self, name: Name) -> FieldId {
  @field_ids.get(name.text) else fail @error(name, "isn't declared above")
}

fn Parser.rule_id(self, name: Name) -> RuleId {
  @rule_ids.get(name.text) else fail @error(name, "isn't a rule")
}

fn Parser.error(self, name: Name, problem: Str) -> ParseError {
  @tokens.error_at(name.offset, "'{name.text}' {problem}")
}
