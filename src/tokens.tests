fn number_in(text: Str) -> Value? {
  var tokens = Tokens(text)
  tokens.number() catch _ { return none }
}

test number_in {
  "12"                   => 1200
  " # a comment\n-0.05"  => -5
  "19.9%"                => 1990
  "0.125"                => none
  "1-2"                  => none
  "99999999999999999999" => none
  "many"                 => none
}

test "a keyword only matches a whole word" {
  var tokens = Tokens("\u{feff}tag-größe tag")
  expect not tokens.eat_word("tag")
  expect tokens.name("a name").text == "tag-größe"
  expect tokens.eat_word("tag")
  expect tokens.is_at_end()
}

test "an error says what was found, and where" {
  var tokens = Tokens("\n  than hold")
  expect tokens.expect_word("then") fails ParseError {
    message: "expected 'then', but found 'than'",
    line: 2,
    column: 3,
    ..,
  }
}
