import random
import ./helpers { shop }
import ./parser
import ./sketches { Palette, Sketch }

// 0 if the pair gives the same result on all the orders, 1 if that takes a rerun, and otherwise 2.
fn worst_verdict(pair: Pair, starts: [Order]) -> Int? {
  starts
    .map(start => match pair.verdict_on(start) {
      :same => 0
      :same_after_rerun(_) => 1
      :differs(_) => 2
    })
    .max()
}

fn every_small_order(pair: Pair) -> List<Order> {
  var starts: List<Order> = [Order()]
  for field in Set.of(pair.rules.flat_map(rule => rule.used_fields())) {
    starts = starts.flat_map(start => sketches.values_of(field, 8).map(value => {
      var longer = start
      longer[field] = value
      longer
    }))
  }

  starts
}

// Whether one of the orders gets a worse verdict than any of the two rules' samples does.
fn samples_miss(drawn: [Sketch], palette: Palette, others: fn(Pair) -> List<Order>) -> Bool {
  texts = drawn.map(sketch => sketch.text())
  set = shop([texts[0], texts[1]])
  pair = Pair { rules: [set.rules[0], set.rules[1]], observed: palette.fields[..1] }
  sampled = orders(set.fields, pair)
  worst_verdict(pair, sampled) != worst_verdict(pair, sampled + others(pair))
}

test "no order shows a difference that the samples miss" (seed: u64) {
  var rng = random.new(seed)
  for _ in 0..5 {
    palette = sketches.draw_palette(edit rng, [1])
    expect not samples_miss(sketches.draw(edit rng, palette, 2), palette, every_small_order)
  }
}

test "nor does one with real prices" (seed: u64) {
  var rng = random.new(seed)
  for _ in 0..5 {
    palette = sketches.draw_palette(edit rng, sketches.larger_units)
    drawn = sketches.draw(edit rng, palette, 2)

    // The last two fields are for the rules' switches.
    priced = List.filled_by(100, _ => sketches.draw_order(edit rng, drawn, palette.unit) + [1, 1])
    expect not samples_miss(drawn, palette, pair => {
      used = pair.rules.flat_map(rule => rule.used_fields())
      priced.map(order => Map.of(used, field => (field, Value(order[field]))))
    })
  }
}

test "a difference at one total in all the numbers is found" {
  set = shop([
    "vip changes then discount total by 15%",
    "vip changes if total is 7654.32 then hold",
  ])
  pair = Pair { rules: [set.rules[0], set.rules[1]], observed: [] }
  differing = orders(set.fields, pair).filter(start => pair.verdict_on(start) is :differs(_))
  expect differing.map(start => start[helpers.total]).sorted() == [7654_32, 9005_08]
}

test "rules with many fields and emails don't need a sample for each combination" {
  tags = List.filled_by(40, n => "t{n}")
  set = parser.parse("""
    tags {tags.join(", ")}
    rule a when held changes then {tags.map(tag => "tag {tag}").join(", ")}
    rule b when held changes then {tags.map(tag => "email {tag} ({tag})").join(", ")}
    """)
  expect orders(set.fields, Pair { rules: [set.rules[0], set.rules[1]], observed: [] }).size == 2
}
