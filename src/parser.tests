import random
import ./helpers { points, shop, status, total, vip }
import ./model { Shop }
import ./sketches

fn accepted(condition: Str, field: FieldId) -> Values {
  shop(["total changes if {condition} then hold"]).rules[0].accepted(field)
}

test accepted {
  "total >= 5", total                       => values.at_least(500)
  "total > 5", total                        => values.at_least(501)
  "total <= 5", total                       => values.at_most(500)
  "total < -5", total                       => values.at_most(-501)
  "total is 0.5", total                     => values.one_of([50])
  "total is not 0", total                   => values.all_but(0)
  "total >= 5 and total <= 5", total        => values.one_of([500])
  "total > 5 and total < 5.01", total       => values.one_of([])
  "status is shipped or new or new", status => values.one_of([0, 2])
  "status is not new or paid", status       => values.one_of([2])
  "tagged vip and not held", vip            => values.one_of([1])
  "tagged vip and not held", held           => values.one_of([0])
  "held", total                             => values.everything()
}

test "a test of a long list only takes room for the values that it names" (seed: u64) {
  var rng = random.new(seed)
  skus = List.filled_by(100, n => "s{n}")
  var text = "field sku: {skus.join(", ")} rule a when sku changes if held"
  var wanted = List.filled_by(skus.size, n => n), named_count = 0
  for _ in 0..rng.between(1, 3) {
    named =
      List.filled_by(rng.between(1, 4), _ => sketches.one_of(edit rng, [0, 1, 40, 41, 70, 99]))
    is_negated = rng.chance(0.7)
    comparison = if is_negated { "is not" } else { "is" }
    text.add(" and sku {comparison} {named.map(n => skus[n]).join(" or ")}")
    wanted.retain(n => named.has(n) != is_negated)
    named_count += named.size
  }

  allowed = parse("{text} then release").rules[0].accepted(1)
  for n in -1..=skus.size { expect allowed.has(n) == wanted.has(n) }
  expect allowed.spans.size <= named_count + 1
}

fn operation(action: Str, field: FieldId) -> Operation? {
  shop(["total changes then {action}"]).rules[0].effects.get(field)?.operation
}

test operation {
  "tag vip", vip                   => :set(1)
  "untag vip", vip                 => :set(0)
  "tag vip and hold", held         => :set(1)
  "tag vip, release", held         => :set(0)
  "set status to shipped", status  => :set(2)
  "set total to 9.99", total       => :set(999)
  "add 3 to points", points        => :add(300)
  "subtract 3 from points", points => :add(-300)
  "discount total by 5", total     => :add(-500)
  "discount total by 12.5%", total => :scale(8750)
  "discount total by 100%", total  => :set(0)
}

test "a rule watches fields, and its emails quote them" {
  rule = shop(["vip or held changes then email receipt (status, total), email thanks"]).rules[0]
  expect rule.watches == [vip, held]
  expect rule.emails[0] == Email { name: "receipt", quotes: [total, status] }
  expect rule.emails[1] == Email { name: "thanks", quotes: [] }
}

test "disabling a rule writes a switch that the rule tests" {
  set = shop(["total changes then disable r1", "total changes then enable r1"])
  switch = set.fields.size - 1
  expect set.fields[switch] == Field { name: "r1", kind: :switch }
  expect set.rules[0].effects.get(switch) == Effect { operation: :set(0) }
  expect set.rules[1].effects.get(switch) == Effect { operation: :set(1) }
  expect set.rules[1].accepted(switch) == values.one_of([1])
  expect set.rules[0].conditions.is_empty()
}

test "priorities may name later rules, but may not contradict each other" {
  three = "rule a when vip changes then hold rule b when vip changes then hold "
    + "rule c when vip changes then hold"
  chain = "priority a before b priority b before c {three}\n"
  expect parse(helpers.declarations + chain).priorities.outranks(0, 2)
  expect mistake(chain + "priority a before d") == "19: 'd' isn't a rule"
  expect mistake(chain + "priority c before a")
    == "10: 'c' would come before itself, so the priorities contradict each other"
}

test "each `together` line is a save of its own, above or below the rules" {
  set = parse("""
    {helpers.declarations}
    together vip, total
    rule a when vip changes then hold
    together total, held, status
    """)
  expect set.saves.map(save => save.fields.keys()) == [[vip, total], [total, held, status]]
}

test "`together` can still be a name" {
  set = parse("""
    tags together
    field packed: apart, together
    together together, packed
    rule together when together changes if packed is together then email together
    together held, together
    """)
  expect set.saves.map(save => save.fields.keys()) == [[1, 2], [held, 1]]
  expect set.rules.map(rule => rule.name) == ["together"]
}

test "names may have combining marks, and are compared exactly as typed" {
  names: List<Text> = ["ज़रूरी", "ด่วน", "caf\u{e9}", "cafe\u{301}"]
  expect parse("tags {names.join(", ")}").fields[1..].map(field => field.name) == names
}

test "`number` may start a list of values, and alone declares a number" {
  fields = parse("field size: number, letter field total: number tags vip, big").fields
  expect fields[1].kind is :choice(choices) and choices.keys() == ["number", "letter"]
  expect fields[2].kind == :number
}

test "`number, never negative` declares a number, and any other list is still a list" {
  fields = parse("""
    field total: number, never # on two lines
      negative
    field margin: number
    field answer: number, never
    field negative: number, never, negative
    """).fields
  expect fields[1..] == [
    Field { name: "total", kind: :number, is_never_negative: true },
    Field { name: "margin", kind: :number },
    Field { name: "answer", kind: :choice(Set.of(["number", "never"])) },
    Field { name: "negative", kind: :choice(Set.of(["number", "never", "negative"])) },
  ]
}

// Every word of the language, and every place for a name. The names are in capitals.
const every_form = """
  field AMOUNT : number
  field LIST : FIRST , SECOND
  field BALANCE : number , never negative
  tags TAG
  together AMOUNT , LIST , TAG , held
  rule RULE when AMOUNT or LIST or TAG changes
    if AMOUNT > 1 and LIST is FIRST and LIST is not SECOND and tagged TAG
    then add 1 to AMOUNT , set LIST to FIRST , tag TAG , hold , disable RULE , email EMAIL
  rule OTHER when held changes
    if LIST is SECOND or FIRST and LIST is not FIRST and not tagged TAG and not held
    then subtract 1 from AMOUNT and untag TAG , release , enable RULE , email EMAIL ( LIST , TAG )
  rule LAST when TAG changes then discount AMOUNT by 1 , discount BALANCE by 1 , set LIST to SECOND
  priority RULE before OTHER
  example EXAMPLE
    given RULE is disabled , AMOUNT is 1 , LIST is FIRST , tagged TAG , held , LAST is enabled
    save LIST is SECOND , AMOUNT is 2 , not tagged TAG
    expect AMOUNT > 1 and AMOUNT is 2 and LIST is FIRST or SECOND and emailed EMAIL
      and not emailed EMAIL ( LIST is FIRST , tagged TAG ) and emailed EMAIL
  example SHORT save AMOUNT is 1 expect LIST is not FIRST and not tagged TAG
  """

// What a file says, apart from its names.
fn meaning(text: Str) -> (List<Rule>, List<Save>, Bool, List<Example>) {
  var set = parse(text)
  for edit rule in set.rules {
    rule.name = ""
    for edit email in rule.emails { email.name = "" }
  }

  for edit example in set.examples {
    example.name = ""
    for edit expectation in example.expectations {
      expectation.text = ""
      if edit expectation.test is :email(wanted) { wanted.name = "" }
    }
  }

  (set.rules, set.saves, set.priorities.outranks(0, 1), set.examples)
}

test "any word of the language is a name like any other, or is refused where it's declared" {
  name = each("AMOUNT", "BALANCE", "LIST", "FIRST", "SECOND", "TAG", "RULE", "EMAIL", "EXAMPLE")
  is_field = name is "AMOUNT" | "BALANCE" | "LIST" | "TAG"
  is_value = name is "FIRST" | "SECOND"
  for word in every_form.words() {
    if word[0] is not 'a'..='z' { continue }
    text = every_form.replace(name, word)
    if (is_field and word is "not" | "tagged" | "held") or (is_value and word == "not") {
      expect (word, error_offset(text)) == (word, every_form.find_bytes(name))
    } else {
      expect (word, meaning(text)) == (word, meaning(every_form))
    }
  }
}

// Every place for a number, marked N.
const number_places = [
  "rule a when held changes if total < N then hold",
  "rule a when held changes if total <= N then hold",
  "rule a when held changes if total > N then hold",
  "rule a when held changes if total >= N then hold",
  "rule a when held changes if total is N then hold",
  "rule a when held changes if total is not N then hold",
  "rule a when held changes then set total to N",
  "rule a when held changes then add N to total",
  "rule a when held changes then subtract N from total",
  "rule a when held changes then discount total by N",
  "rule a when held changes then discount total by N%",
  "example e given total is N save held expect held",
  "example e save total is N expect held",
  "example e save held expect total >= N",
  "rule a when held changes then email m (total) example e save held expect emailed m (total is N)",
]

test "wherever a number stands, it's refused just if it has more than two decimals" {
  form = helpers.declarations + each(number_places)
  for decimals in ["", "0", "5", "00", "50", "05", "000", "500", "120", "125", "0000000"] {
    text = form.replace("N", "12.{decimals}")
    wanted = if decimals.size > 2 { form.find('N') } else { none }
    expect (text, error_offset(text)) == (text, wanted)
  }
}

fn error_offset(text: Str) -> Size? {
  _ = parse(text) catch e { return e.offset }
  none
}

// All that Unicode says must end a line.
const line_ends = ["\n", "\r\n", "\r", "\u{b}", "\u{c}", "\u{85}", "\u{2028}", "\u{2029}"]

test "comments and line breaks between the words don't change what's read" (seed: u64) {
  var rng = random.new(seed)
  palette = sketches.draw_palette(edit rng, [19_99])
  plain = Shop { rules: sketches.draw(edit rng, palette, 3), priorities: [(2, 0)] }.file_text()
  fillers = ["", " \t", "#", " # é # rule r9 when held changes then hold"]

  var spread = ""
  for word in plain.words() {
    spread.add("{word}{fillers[rng.below(fillers.size)]}{line_ends[rng.below(line_ends.size)]}")
  }

  (wanted, found) = (parse(plain), parse(spread))
  expect found.fields == wanted.fields and found.rules == wanted.rules
  expect found.priorities.outranks(2, 0)
}

test "each line break counts as one line" {
  end = each(line_ends)
  expect parse("# Tags{end}tags vip{end} oops") fails ParseError { line: 3, column: 2, .. }
}

fn mistake(text: Str) -> Text {
  _ = parse(helpers.declarations + text) catch e { return "{e.column}: {e.message}" }
  "no mistake"
}

test mistake {
  "tags total"                                   => "6: 'total' is already a field or a tag"
  "rules a"                                      => "1: expected 'field', 'tags', 'rule', 'priority', 'together' or 'example', but found 'rules'"
  "tags ,"                                       => "6: expected a tag's name, but found ','"
  "field size number"                            => "12: expected ':', but found 'number'"
  "rule a when vip changes if not big"           => "32: expected 'tagged' or 'held', but found 'big'"
  "rule a when vip changes if total = 1"         => "34: expected 'is', '<', '<=', '>' or '>=', but found '='"
  "tags not"                                     => "6: 'not' is a reserved word"
  "field paid: not, part, all"                   => "13: 'not' is a reserved word"
  "field paid: all, not"                         => "18: 'not' is a reserved word"
  "field size: number, number"                   => "21: 'number' is listed twice"
  "field size: s, m, s"                          => "19: 's' is listed twice"
  "together"                                     => "9: expected a field or a tag, but found the end"
  "together\nrule a when vip changes then hold"  => "1: 'together' needs two or more fields or tags"
  "tags gift together vip"                       => "11: 'together' needs two or more fields or tags"
  "together vip, big,"                           => "19: expected a field or a tag, but found the end"
  "together vip, gift tags gift"                 => "15: 'gift' isn't declared above"
  "together vip, big, vip"                       => "20: 'vip' is listed twice"
  "rule a when vip changes then disable a together vip, a" => "54: 'a' isn't declared above"
  "rule a when totl changes"                     => "13: 'totl' isn't declared above"
  "rule a when vip changes"                      => "24: expected 'then', but found the end"
  "rule a when vip changes if status is lost"    => "38: 'lost' isn't one of new, paid, shipped"
  "rule a when vip changes if status is ,"       => "38: expected one of new, paid, shipped, but found ','"
  "rule a when vip changes if status > 1"        => "35: expected 'is', but found '>'"
  "rule a when vip changes then refund"          => "30: 'refund' isn't an action"
  "rule a when vip changes then tag total"       => "34: 'total' isn't a tag"
  "rule a when vip changes then add 1 to status" => "39: 'status' isn't a number field"
  "rule a when vip changes then hold, release"   => "36: this rule already changes 'held'"
  "rule a when vip changes then discount total by 101%" => "48: a discount can't be over 100%"
  "rule a when vip changes then discount total by 0%" => "48: a discount has to be more than 0"
  "rule a when vip changes then disable b"       => "38: 'b' isn't a rule"
  "rule a when vip changes then hold rule a"     => "40: 'a' is already a rule"
}

fn balance_mistake(text: Str) -> Text { mistake("field due: number, never negative\n{text}") }

test balance_mistake {
  "rule a when vip changes then set due to -0.01"                           => "41: 'due' is never negative"
  "example e given due is -5 save held expect held"                         => "24: 'due' is never negative"
  "example e save due is -5 expect held"                                    => "23: 'due' is never negative"
  "rule a when vip changes then set due to -0, set total to -1"             => "no mistake"
  "rule a when vip changes if due > -1 then add -1 to due"                  => "no mistake"
  "example e given due is 0, total is -1 save total is -2 expect due is -1" => "no mistake"
  "rule a when vip changes then email m (due) example e save held expect emailed m (due is -1)" => "no mistake"
  "field size: number, never negative, big"                                 => "35: expected 'field', 'tags', 'rule', 'priority', 'together' or 'example', but found ','"
  "field size: small, never negative"                                       => "26: expected 'field', 'tags', 'rule', 'priority', 'together' or 'example', but found 'negative'"
}

// ## Examples

test "an example may stand above the rules, emails and `together` line that it relies on" {
  set = parse("""
    {helpers.declarations}
    example first
      given total is -1.5, a is disabled, b is disabled, c is enabled, held
      save status is paid, not tagged vip
      expect total>=5.00 and not emailed note (total is 2)
    together vip, status, total
    rule a when vip changes then disable a, email note (vip, total)
    rule b when vip changes then hold
    rule c when vip changes then hold
    """)
  switch = set.fields.size - 1
  expect set.fields[switch].name == "a"
  unwanted = EmailTest { name: "note", quoted: [(total, 200)], is_wanted: false }
  expect set.examples == [
    Example {
      name: "first",
      given: Map.of_pairs([(total, -150), (held, 1), (switch, 0)]),
      disabled: Set.of([1]),
      save: Map.of_pairs([(status, 1), (vip, 0)]),
      expectations: [
        Expectation { text: "total>=5.00", test: :field(total, values.at_least(500)) },
        Expectation { text: "not emailed note (total is 2)", test: :email(unwanted) },
      ],
    },
  ]
}

test "an expectation's text has one space for each gap, line break or comment" {
  text = "example e save held expect status  is new # or shipped\r\n\tor paid # Why not?\n and held"
  expectations = parse(helpers.declarations + text).examples[0].expectations
  expect expectations.map(each => each.text) == ["status is new or paid", "held"]
}

test "`X is disabled` is about a field with that value, or else a rule" {
  example = parse("""
    field sync: enabled, disabled
    field fee: low, high
    rule sync when held changes then hold
    rule fee when held changes then hold
    example e given sync is disabled, fee is disabled, fee is high save sync is enabled expect held
    """).examples[0]
  expect example.given == Map.of_pairs([(1, 1), (2, 1)]) and example.disabled == Set.of([1])
}

fn example_mistake(text: Str) -> Text {
  mistake("example e {text}\nrule a when vip changes then email m (total), email m (vip)")
}

test example_mistake {
  "save held expect held example e"           => "41: 'e' is already an example"
  "expect held"                               => "11: expected 'save', but found 'expect'"
  "save held"                                 => "1: expected 'expect', but found 'rule'"
  "given held, not held"                      => "23: 'held' is listed twice"
  "given a is enabled, a is enabled"          => "31: 'a' is listed twice"
  "save total is 1, total is 1"               => "28: 'total' is listed twice"
  "save total > 1"                            => "22: expected 'is', but found '>'"
  "save status is lost"                       => "26: 'lost' isn't one of new, paid, shipped"
  "save tagged gift expect held tags gift"    => "23: 'gift' isn't declared above"
  "save a is disabled"                        => "16: 'a' can't be enabled or disabled by a save"
  "given b is disabled save held expect held" => "17: 'b' isn't a rule"
  "save held, tagged vip expect held"         => "11: this save needs a 'together' line that has all of held, vip"
  "save held, tagged vip expect held together held, big together big, vip" => "11: this save needs a 'together' line that has all of held, vip"
  "save held expect not emailed n"            => "40: 'n' isn't an email that any rule sends"
  "save held expect emailed m (held)"         => "36: 'm' isn't an email that any rule sends with held"
  "save held expect emailed m (total is 1, tagged vip)" => "36: 'm' isn't an email that any rule sends with total, vip"
  "save held expect emailed m (total is 1)"   => "no mistake"
}
