import random

fn number_in(text: Str) -> Value? {
  var tokens = Tokens(text)
  tokens.number() catch _ { return none }
}

test number_in {
  "12"                   => 1200
  " # a comment\n-0.05"  => -5
  "19.9%"                => 1990
  "0.125"                => none
  "1-2"                  => none
  "99999999999999999999" => none
  "many"                 => none
}

test "a number is read as its digits say, if at most two follow the point" (seed: u64) {
  var rng = random.new(seed)
  (sign, factor) = each(("", 1), ("-", -1))
  for places in 0..=5 {
    units = rng.below(2000)
    digits = List.filled_by(places, _ => if rng.chance(0.6) { 0 } else { rng.below(10) })
    text = "{sign}{units}.{digits.map(digit => "{digit}").join("")}"
    cents = 10 * (digits.get(0) else 0) + (digits.get(1) else 0)
    wanted: Value? = if places <= 2 { Value(factor * (100 * units + cents)) } else { none }
    expect (text, number_in(text)) == (text, wanted)
  }
}

test "a keyword only matches a whole word" {
  var tokens = Tokens("\u{feff}tag-größe tag")
  expect not tokens.eat_word("tag")
  expect tokens.name("a name").text == "tag-größe"
  expect tokens.eat_word("tag")
  expect tokens.is_at_end()
}

fn is_name(text: Str) -> Bool {
  var tokens = Tokens(text)
  tokens.word().text == text
}

test "of all characters, names take letters, 0 to 9, - and _, and marks after the start" {
  for code in 0..=0x10ffff {
    c = Char.of(u32(code)) else continue
    category = unicode.category(c).label
    may_start = category.starts_with("L") or "0123456789-_".contains("{c}")
    may_follow = may_start or category.starts_with("M")
    expect (code, is_name("{c}a")) == (code, may_start)
    expect (code, is_name("a{c}"), is_name("1{c}{c}a")) == (code, may_follow, may_follow)
  }
}

test "an error says what was found, and where" {
  var tokens = Tokens("\n  than hold")
  expect tokens.expect_word("then") fails ParseError {
    message: "expected 'then', but found 'than'",
    line: 2,
    column: 3,
    ..,
  }
}
