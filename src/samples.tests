import random { Rng }
import ./helpers { big, held, pair_of, shop, total, vip }
import ./parser
import ./rules { RuleSet }
import ./sketches { Palette, Sketch }

// 0 if the pair gives the same result on all the orders, 1 if that takes a rerun, and otherwise 2.
fn worst_agreement(pair: Pair, starts: [Sample]) -> Int? {
  starts
    .map(start => match pair.agreement_on(start) {
      :same => 0
      :same_after_rerun(_) => 1
      :differs(_) => 2
    })
    .max()
}

fn every_small_order(pair: Pair, never_negative: [Int] = []) -> List<Sample> {
  var starts: List<Sample> = [Sample()]
  for field in Set.of(pair.rules.flat_map(rule => rule.used_fields())) {
    starts = starts.flat_map(start => sketches.values_of(field, 8).map(value => {
      var longer = start
      longer[field] = value
      longer
    }))
  }

  starts.filter(start => start.all((field, value) => value >= 0 or not never_negative.has(field)))
}

// Whether one of the orders gets a worse agreement than any of the two rules' samples does.
fn samples_miss(drawn: [Sketch], palette: Palette, others: fn(Pair) -> List<Sample>) -> Bool {
  set = shop([drawn[0].text(), drawn[1].text()], palette.never_negative)
  pair = pair_of(set, observed: palette.fields[..1])
  sampled = orders(set.fields, pair)
  worst_agreement(pair, sampled) != worst_agreement(pair, sampled + others(pair))
}

test "no order shows a difference that the samples miss" (seed: u64) {
  has_floors = each(false, true)
  var rng = random.new(seed)
  for _ in 0..5 {
    palette = sketches.draw_palette(edit rng, [1], has_floors)
    drawn = sketches.draw(edit rng, palette, 2)
    expect not samples_miss(drawn, palette, pair => every_small_order(pair, palette.never_negative))
  }
}

test "nor does one with real prices" (seed: u64) {
  has_floors = each(false, true)
  var rng = random.new(seed)
  for _ in 0..5 {
    palette = sketches.draw_palette(edit rng, sketches.larger_units, has_floors)
    drawn = sketches.draw(edit rng, palette, 2)

    // The last two fields are for the rules' switches.
    priced = List.filled_by(100, _ => sketches.draw_order(edit rng, drawn, palette) + [1, 1])
    expect not samples_miss(drawn, palette, pair => {
      used = pair.rules.flat_map(rule => rule.used_fields())
      priced.map(order => Map.of(used, field => (field, Value(order[field]))))
    })
  }
}

// A missing sample seldom changes a pair's worst agreement. So the next two test each half of the
// argument at the top of samples.stet.
test "every number has the signature of one of the samples" (seed: u64) {
  never_negative: List<Int> = if each(false, true) { [total] } else { [] }
  var rng = random.new(seed)
  for _ in 0..40 {
    palette = Palette { fields: [total], unit: sketches.one_of(edit rng, [1, 7]), never_negative }
    drawn = sketches.draw(edit rng, palette, 2)
    set = shop([drawn[0].text(), drawn[1].text()], never_negative)
    pair = pair_of(set, observed: palette.fields[..1])
    sampled = distinct_values(pair, total, set.fields[total]).keys()
    lowest = if never_negative.is_empty() { -10 * palette.unit } else { 0 }
    for number in lowest..=10 * palette.unit {
      own = signature(pair, total, number)

      // Where rounding is mixed, a trial goes by the steps taken, and not by which results tie.
      expect sampled.has(own)
        or (pair.mixes_rounding(total)
          and sampled.any(each => Signature { ..each, differences: own.differences } == own))
    }
  }
}

// Random rules seldom have a subtraction beside just the write that makes two stages tie.
test "so does every number of a field that's never negative, for each pair of writes" {
  writes = [
    "add 0.09 to total",
    "add 0.02 to total",
    "subtract 0.05 from total",
    "subtract 0.13 from total",
    "set total to 0",
    "set total to 0.07",
    "set total to 0.20",
    "email note",
  ]
  (a, b) = (each(writes), each(writes))
  set = shop(["total changes then {a}", "vip changes then {b}"], never_negative: [total])
  pair = pair_of(set, observed: [total])
  every_signature = Set.of(List.filled_by(100, number => signature(pair, total, number)))
  expect Set.of(distinct_values(pair, total, set.fields[total]).keys()) == every_signature
}

fn order_signature(pair: Pair, order: Sample) -> Signature? {
  var so_far: Signature? = none
  for field, value in order {
    added = signature(pair, field, value)
    so_far = so_far?.union(added) else added
  }

  so_far
}

fn signatures_decide(pair: Pair, tried: [Sample]) -> Bool {
  alike = tried.group_by(order => order_signature(pair, order))
  alike.all((_, starts) => Set.of(starts.map(start => worst_agreement(pair, [start]))).size == 1)
}

test "orders with the same signature agree or differ alike" (seed: u64) {
  never_negative: List<Int> = if each(false, true) { [total] } else { [] }
  var rng = random.new(seed)
  for _ in 0..40 {
    palette = Palette { fields: rng.sample([held, vip, big, total], 3), unit: 1, never_negative }
    drawn = sketches.draw(edit rng, palette, 2)
    set = shop([drawn[0].text(), drawn[1].text()], never_negative)
    pair = pair_of(set, observed: palette.fields[..1])
    expect signatures_decide(pair, every_small_order(pair, never_negative))
  }
}

test "so do they if a change is undone, or one rule's email can stand in for the other's" {
  bill = "add 1 to total, email bill (total)"
  (a, b) = each(
    ("if not tagged vip then hold, tag big", "then tag vip, release, untag big"),
    ("then {bill}, email note (vip)", "then {bill}, tag vip"),
    ("then {bill}, add 1 to points, email note (points, vip)", "then {bill}, untag vip"),
  )
  set = shop(["status changes {a}", "status changes {b}"])
  pair = pair_of(set, observed: [held])
  expect signatures_decide(pair, every_small_order(pair))
}

test "a difference at one total in all the numbers is found" {
  set = shop([
    "vip changes then discount total by 15%",
    "vip changes if total is 7654.32 then hold",
  ])
  pair = pair_of(set)
  differing = orders(set.fields, pair).filter(start => pair.agreement_on(start) is :differs(_))
  expect differing.map(start => start[total]).sorted() == [7654_32, 9005_08]
}

test "rules with many fields and emails don't need a sample for each combination" {
  tags = List.filled_by(40, n => "t{n}")
  set = parser.parse("""
    tags {tags.join(", ")}
    rule a when held changes then {tags.map(tag => "tag {tag}").join(", ")}
    rule b when held changes then {tags.map(tag => "email {tag} ({tag})").join(", ")}
    """)
  expect orders(set.fields, pair_of(set)).size == 2
}

test "nor do they if both rules send the emails" {
  tags = List.filled_by(12, n => "t{n}")
  emails = tags.map(tag => "email {tag} ({tag})").join(", ")
  set = parser.parse("""
    tags {tags.join(", ")}
    rule a when held changes then {tags.map(tag => "tag {tag}").join(", ")}, {emails}
    rule b when held changes then {emails}
    """)
  expect orders(set.fields, pair_of(set)).size == 2
}

// Two rules over the numbers f0, f1 and so on. Each number has an email that quotes it, which each
// rule sends up to twice.
fn draw_mailers(edit rng: Rng, field_count: Int) -> RuleSet {
  names = List.filled_by(field_count, n => "f{n}")
  var text = names.map(name => "field {name}: number\n").join("")
  var times = names.map(_ => rng.below(3))
  for rule in ["a", "b"] {
    var watches = "held", tests = "not held", actions = "email note"
    for at, name in names {
      if rng.chance(0.3) { watches.add(" or {name}") }
      if rng.chance(0.2) { tests.add(" and {name} is not 0.0{rng.below(3)}") }
      writes = ["", ", set {name} to 0.0{rng.below(2)}", ", add 0.01 to {name}"]
      actions.add(writes[rng.below(writes.size)])
      actions.add(", email {name} ({name})".repeat(times[at]))
      if rng.chance(0.3) { times[at] = rng.below(3) }
    }

    text.add("rule {rule} when {watches} changes if {tests} then {actions}\n")
  }

  parser.parse(text)
}

test "the samples stay few, however two rules share many fields and emails" (seed: u64) {
  var rng = random.new(seed)
  for field_count in 4..=40 by 4 {
    set = draw_mailers(edit rng, field_count)
    pair = pair_of(set, observed: [1, 2])

    // Most pairs need about 40, and the worst of thousands needed 2,000.
    expect orders(set.fields, pair).size <= 20_000
  }
}

test "and emails that share a word of the signature don't hide each other" (seed: u64) {
  var rng = random.new(seed)
  for _ in 0..10 {
    field_count = rng.between(2, 5)
    set = draw_mailers(edit rng, field_count)
    tried = List.filled_by(60, _ => {
      var order = Map.of_pairs([(held, values.off)])
      for field in 1..=field_count { order[field] = rng.between(-2, 2) }
      order
    })

    expect signatures_decide(pair_of(set, observed: [1]), tried)
  }
}

test "a few of a long list's values stand for all of them" (seed: u64) {
  var rng = random.new(seed)
  skus = List.filled_by(100, n => "s{n}")
  var text = "field sku: {skus.join(", ")}\n"
  for rule in ["a", "b"] {
    named = List.filled_by(3, _ => skus[sketches.one_of(edit rng, [0, 1, 2, 40, 41, 70, 98, 99])])
    text.add("rule {rule} when {if rng.chance(0.5) { "sku" } else { "held" }} changes ")
    if rng.chance(0.8) {
      text.add("if sku {if rng.chance(0.5) { "is" } else { "is not" }} {named[0]} or {named[1]} ")
    }

    text.add(
      if rng.chance(0.6) { "then set sku to {named[2]}\n" } else { "then email note (sku)\n" }
    )
  }

  set = parser.parse(text)
  (sku, declared) = (1, set.fields[1])
  pair = pair_of(set, observed: [sku])
  every_signature = Set.of(List.filled_by(skus.size, value => signature(pair, sku, value)))
  expect Set.of(distinct_values(pair, sku, declared).keys()) == every_signature

  tried = candidates(pair, sku, declared)
  expect tried.all(value => 0 <= value < skus.size)
  expect tried.size <= 30
}
