expect at_least(5).overlaps(at_most(5))
expect not at_least(5).overlaps(at_most(4))
expect not all_but(3).overlaps(one_of([3]))
expect not everything().overlaps(one_of([]))
expect at_least(5).intersection(at_most(4)).spans.is_empty()

expect all_but(3).complement() == one_of([3])
expect everything().complement() == one_of([])

test "an intersection has the values that are in both sets" (a: Values, b: Values, value: Value) {
  expect a.intersection(b).has(value) == (a.has(value) and b.has(value))
}
