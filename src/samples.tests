import random
import ./helpers { shop }
import ./parser
import ./sketches

// 0 if the pair gives the same result on all the orders, 1 if that takes a rerun, and otherwise 2.
fn worst_verdict(pair: Pair, starts: [Order]) -> Int? {
  starts
    .map(start => match pair.verdict_on(start) {
      :same => 0
      :same_after_rerun(_) => 1
      :differs(_) => 2
    })
    .max()
}

fn every_small_order(pair: Pair) -> List<Order> {
  var starts: List<Order> = [Order()]
  for field in Set.of(pair.rules.flat_map(rule => rule.used_fields())) {
    starts = starts.flat_map(start => sketches.values_of(field, 8).map(value => {
      var longer = start
      longer[field] = value
      longer
    }))
  }

  starts
}

test "no order shows a difference that the samples miss" (seed: u64) {
  var rng = random.new(seed)
  for _ in 0..5 {
    fields = sketches.draw_fields(edit rng)
    texts = sketches.draw(edit rng, fields, 2).map(sketch => sketch.text())
    set = shop([texts[0], texts[1]])
    pair = Pair { rules: [set.rules[0], set.rules[1]], observed: fields[..1] }
    sampled = orders(set.fields, pair)
    expect worst_verdict(pair, sampled) == worst_verdict(pair, sampled + every_small_order(pair))
  }
}

test "a difference at one total in all the numbers is found" {
  set = shop([
    "vip changes then discount total by 15%",
    "vip changes if total is 7654.32 then hold",
  ])
  pair = Pair { rules: [set.rules[0], set.rules[1]], observed: [] }
  differing = orders(set.fields, pair).filter(start => pair.verdict_on(start) is :differs(_))
  expect differing.map(start => start[helpers.total]).sorted() == [7654_32, 9005_08]
}

test "rules with many fields and emails don't need a sample for each combination" {
  tags = List.filled_by(40, n => "t{n}")
  set = parser.parse("""
    tags {tags.join(", ")}
    rule a when held changes then {tags.map(tag => "tag {tag}").join(", ")}
    rule b when held changes then {tags.map(tag => "email {tag} ({tag})").join(", ")}
    """)
  expect orders(set.fields, Pair { rules: [set.rules[0], set.rules[1]], observed: [] }).size == 2
}
