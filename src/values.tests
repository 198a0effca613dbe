import random { Rng }

expect at_least(5).overlaps(at_most(5))
expect not at_least(5).overlaps(at_most(4))
expect not all_but(3).overlaps(one_of([3]))
expect not everything().overlaps(one_of([]))
expect at_least(5).intersection(at_most(4)).spans.is_empty()

expect all_but(3).complement() == one_of([3])
expect everything().complement() == one_of([])

test "an intersection has the values that are in both sets" (a: Values, b: Values, value: Value) {
  expect a.intersection(b).has(value) == (a.has(value) and b.has(value))
}

// Some of its spans may overlap or be empty, as they can after a discount.
fn draw_set(edit rng: Rng) -> Values {
  count = rng.below(6)
  lows = List.filled_by(count, _ => rng.between(-9, 9)).sorted()
  highs = List.filled_by(count, _ => rng.between(-9, 9)).sorted()
  var spans = List.filled_by(count, at => Span { low: lows[at], high: highs[at] })
  if count > 0 and rng.chance(0.3) { spans[0].low = none }
  if count > 0 and rng.chance(0.3) { spans[count - 1].high = none }
  Values(spans)
}

fn members(set: Values) -> List<Value> {
  List.filled_by(21, n => Value(n - 10)).filter(value => set.spans.any(span => span.has(value)))
}

test "searching and merging spans gives what looking at each one does" (seed: u64) {
  var rng = random.new(seed)
  (a, b) = (draw_set(edit rng), draw_set(edit rng))
  shared = members(a).filter(value => members(b).has(value))
  expect members(everything()).filter(value => a.has(value)) == members(a)
  expect members(everything()).filter(value => not a.has(value)) == members(a.complement())
  expect members(a.intersection(b)) == shared
  expect a.overlaps(b) == not shared.is_empty()
}
