// Reads examples.
part of parser

// An example may stand above the rules and `together` lines that it relies on, so this keeps what
// has to be looked up at the end.
data Draft {
  example: Example,
  switches: Map<Text, (Name, Value)> = Map(),
  save_offset: Size = 0,
  emails: List<(Name, EmailTest)> = [],
}

fn Parser.example(edit self) {
  name = @tokens.name("an example's name")
  if @examples.has(name.text) { fail @error(name, "is already an example") }

  var draft = Draft { example: Example { name: name.text } }
  if @tokens.eat_word("given") {
    @given(edit draft)
    while @tokens.eat_symbol(",") { @given(edit draft) }
  }

  draft.save_offset = @tokens.offset()
  @tokens.expect_word("save")
  @saved(edit draft)
  while @tokens.eat_symbol(",") { @saved(edit draft) }

  @tokens.expect_word("expect")
  @expectation(edit draft)
  while @tokens.eat_word("and") { @expectation(edit draft) }

  @examples[name.text] = draft
}

fn Parser.finish(self, draft: Draft, rules: [Rule]) -> Example {
  var example = copy draft.example
  for _, (rule, value) in draft.switches {
    id = @rule_id(rule)
    if @switches.get(rule.text) is some(switch) {
      example.given[switch.field] = value
    } else if value == values.off {
      example.disabled.add(id)
    }
  }

  saved = example.save.keys()
  if saved.size > 1 and not @saves.any(save => saved.all(field => save.fields.has(field))) {
    problem = "this save needs a 'together' line that has all of {@field_names(saved)}"
    fail @tokens.error_at(draft.save_offset, problem)
  }

  for (name, test) in draft.emails {
    if rules.any(rule => rule.emails.any(email => test.fits(email))) { continue }
    quoted = test.quoted.map(((field, _)) => field)
    quoting = if quoted.is_empty() { "" } else { " with {@field_names(quoted)}" }
    fail @error(name, "isn't an email that any rule sends{quoting}")
  }

  example
}

fn Parser.field_names(self, fields: [FieldId]) -> Text {
  fields.map(field => @fields[field].name).join(", ")
}

// ## Settings

fn Parser.given(edit self, edit draft: Draft) {
  (rule, value) = @switch_setting() else return @add_setting(edit draft.example.given)
  if draft.switches.has(rule.text) { fail @error(rule, "is listed twice") }
  draft.switches[rule.text] = (rule, value)
}

fn Parser.saved(edit self, edit draft: Draft) {
  if @switch_setting() is some((rule, _)) {
    fail @error(rule, "can't be enabled or disabled by a save")
  }

  @add_setting(edit draft.example.save)
}

fn Parser.add_setting(edit self, edit settings: Map<FieldId, Value>) {
  offset = @tokens.offset()
  (field, value) = @setting(is_stored: true)
  if settings.has(field) {
    fail @error(Name { text: @fields[field].name, offset }, "is listed twice")
  }

  settings[field] = value
}

fn Parser.setting(edit self, is_stored: Bool) -> (FieldId, Value) {
  if @flag() is some(flag) { return flag }

  field = @declared_field()
  @tokens.expect_word("is")
  (field, if is_stored { @stored_value(field) } else { @value(field) })
}

// Reads `RULE is enabled` or `RULE is disabled`, if that's next and can't be about a field.
fn Parser.switch_setting(edit self) -> (Name, Value)? {
  var ahead = @tokens
  rule = ahead.word()
  if not ahead.eat_word("is") { return none }
  state = ahead.word().text
  if state is not "enabled" | "disabled" { return none }
  if @kind_of(rule.text) is some(:choice(choices)) and choices.has(state) { return none }

  @tokens = ahead
  (rule, if state == "enabled" { values.on } else { values.off })
}

fn Parser.kind_of(self, name: Str) -> read Kind? { @fields[try @field_ids.get(name)].kind }

// ## Expectations

fn Parser.expectation(edit self, edit draft: Draft) {
  start = @tokens.offset()
  test: Test = if @email_test() is some((name, wanted)) {
    draft.emails.push((name, wanted))
    :email(wanted)
  } else {
    (field, allowed) = @field_test()
    :field(field, allowed)
  }

  draft.example.expectations.push(Expectation { text: @tokens.text_since(start), test })
}

// Reads a test of an email, if that's next and can't be about a field named `emailed`.
fn Parser.email_test(edit self) -> (Name, EmailTest)? {
  var ahead = @tokens
  is_wanted = not ahead.eat_word("not")
  if not ahead.eat_word("emailed") { return none }
  if is_wanted and @kind_of("emailed") is some(:number | :choice(_)) {
    var further = copy ahead
    if further.word().text is "" | "is" { return none }
  }

  @tokens = ahead
  name = @tokens.name("an email's name")
  var quoted = List<(FieldId, Value)>()
  if @tokens.eat_symbol("(") {
    quoted.push(@setting(is_stored: false))
    while @tokens.eat_symbol(",") { quoted.push(@setting(is_stored: false)) }
    @tokens.expect_symbol(")")
  }

  (name, EmailTest { name: name.text, quoted, is_wanted })
}
