// Picks a few orders that between them show everything that a pair of rules can do.
//
// A rule tests and writes each field without regard to the others. So all that a field's starting
// value adds to a trial is its *signature*: which tests it fails and which comparisons it makes
// unequal, at each stage. An order's signature is the union of its fields', and orders with the
// same signature get the same verdict, so one of each is enough.
import bitset { BitSet }
import ./effects { Effect, whole }
import ./rules { Field, FieldId, Kind }
import ./trial { Order, Pair, Side }
import ./values { Value }

// The stages that a trial can reach after the start, which is stage 0. Each is an earlier stage and
// then one rule's action: A, B, AA, AB, BA, BB, ABA and BAB.
const later_stages: List<(Int, Side)> = [
  (0, 0),
  (0, 1),
  (1, 0),
  (1, 1),
  (2, 0),
  (2, 1),
  (4, 0),
  (5, 1),
]

// These are tried first, as they make examples that are easy to follow and often show rounding.
const everyday_numbers: List<Value> = [100_00, 10_00, 1000_00, 19_99, 49_95, 999_99]

pub fn orders(fields: [Field], pair: Pair) -> List<Order> {
  var by_signature = Map.of_pairs([(List<u64>(), Order())])
  for field in Set.of(pair.rules.flat_map(rule => rule.used_fields())) {
    options = distinct_values(pair, field, fields[field].kind)
    var extended = Map<List<u64>, Order>()
    for words, order in by_signature {
      for added, value in options {
        var union = BitSet.of_words(words)
        union.add_all(BitSet.of_words(added))
        if extended.has(union.key()) { continue }
        extended.get_or_insert(union.key(), order)[field] = value
      }
    }

    by_signature = extended
  }

  by_signature.values()
}

// Returns one value for each signature that the field can have.
fn distinct_values(pair: Pair, field: FieldId, kind: Kind) -> Map<List<u64>, Value> {
  candidates: List<Value> = match kind {
    :number => everyday_numbers + boundary_numbers(pair, field)
    :choice(choices) => List.filled_by(choices.size, position => Value(position))
    :tag | :hold => [values.off, values.on]
    :switch => [values.on, values.off]
  }

  var by_signature = Map<List<u64>, Value>()
  for value in candidates {
    _ = by_signature.get_or_insert(signature(pair, field, value).key(), value)
  }

  by_signature
}

// Returns the numbers on each side of every point where a signature can change. Here a boundary is
// given as the number just above it.
fn boundary_numbers(pair: Pair, field: FieldId) -> List<Value> {
  writes = pair.rules.filter_map(rule => copy rule.effects.get(field))
  var boundaries = Set.of(writes.flat_map(effect => equality_boundaries(effect, writes)))
  for span in pair.rules.flat_map(rule => rule.accepted(field).spans) {
    if span.low is some(low) { boundaries.add(low) }
    if span.high is some(high) { boundaries.add(high + 1) }
  }

  // Work each boundary back from each stage to the start.
  var starts = copy boundaries
  for last_stage in 1..=later_stages.size {
    for boundary in boundaries {
      var stage = last_stage, value = boundary
      while stage > 0 {
        (earlier, side) = later_stages[stage - 1]
        if pair.rules[side].effects.get(field) is some(effect) {
          value = boundary_before(effect, value)
        }

        stage = earlier
      }

      starts.add(value)
    }
  }

  var numbers = List<Value>()
  for start in starts { numbers.extend([start, start - 1]) }
  numbers.sorted_by(number => (number < 0, number % 100 != 0))
}

// Returns the boundaries around the values that an effect leaves as they are, and those that a
// written constant may go on to be.
fn equality_boundaries(effect: Effect, writes: [Effect]) -> List<Value> {
  match effect {
    :set(written) => writes.flat_map(next => [next.apply(written), next.apply(written) + 1])
    :add(_) => []
    :scale(share) => [-whole / 2, whole / 2].map(half => Value(half.floor_div(whole - share) + 1))
  }
}

// Returns the least value that the effect takes to `boundary` or above. What follows a `set`
// doesn't depend on the value before it, so there any will do.
fn boundary_before(effect: Effect, boundary: Value) -> Value {
  match effect {
    :set(written) => written
    :add(amount) => boundary - amount
    :scale(share) => (boundary * whole - whole / 2 + share - 1).floor_div(share)
  }
}

data Stage { value: Value, was_changed: Bool }

fn stages(pair: Pair, field: FieldId, start: Value) -> List<Stage> {
  var found: List<Stage> = [Stage { value: start, was_changed: false }]
  for (earlier, side) in later_stages {
    before = found[earlier]
    value = pair.rules[side].effects.get(field)?.apply(before.value) else before.value
    found.push(Stage { value, was_changed: before.was_changed or value != before.value })
  }

  found
}

// This has to have a bit for everything that trial.stet asks about a field.
fn signature(pair: Pair, field: FieldId, start: Value) -> BitSet {
  reached = stages(pair, field, start)
  is_observed = pair.observed.has(field)
  var unequal = u64(0), unlike = u64(0)
  for later, a in reached {
    for b in reached[..later] {
      push_bit(edit unequal, a.value != b.value)
      push_bit(edit unlike, a.value != b.value or (is_observed and a.was_changed != b.was_changed))
    }
  }

  var words: List<u64> = [unequal, unlike]
  for rule in pair.rules {
    accepted = rule.accepted(field)
    var failed = u64(0)
    for stage in reached { push_bit(edit failed, not accepted.has(stage.value)) }

    words.push(failed)
    words.extend(if rule.watches.has(field) { [failed, unequal] } else { [0, 0] })
    for email in rule.emails {
      words.push(if email.quotes.has(field) { unequal } else { 0 })
    }
  }

  BitSet.of_words(words)
}

fn push_bit(edit bits: u64, is_set: Bool) {
  bits = bits * 2 + if is_set { 1 } else { 0 }
}
