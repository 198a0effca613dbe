// Picks a few orders that between them show everything that a pair of rules can do.
//
// A rule tests and writes each field without regard to the others. So all that a field's starting
// value adds to a trial is its *signature*: which tests it fails and which comparisons it makes
// unequal, at each stage. An order's signature is the union of its fields', and orders with the
// same signature agree or differ alike, so one of each is enough.
import ./effects { Effect, whole }
import ./rules { Email, Field, FieldId }
import ./trial { Sample, Pair, Side }
import ./values { Value, Values }

// The stages that a trial can reach after the start, which is stage 0. Each is an earlier stage and
// then one rule's action: A, B, AA, AB, BA, BB, ABA and BAB.
const later_stages: List<(Int, Side)> = [
  (0, 0),
  (0, 1),
  (1, 0),
  (1, 1),
  (2, 0),
  (2, 1),
  (4, 0),
  (5, 1),
]

// These are tried first, as they're easy to follow in a report and often show rounding.
const everyday_numbers: List<Value> = [100_00, 10_00, 1000_00, 19_99, 49_95, 999_99]

pub fn orders(fields: [Field], pair: Pair) -> List<Sample> {
  claim every order in result { is_allowed(fields, order) }

  var by_signature = Map<Signature?, Sample>()
  by_signature[none] = Sample()
  for field in Set.of(pair.rules.flat_map(rule => rule.used_fields())) {
    invariant every _, order in by_signature { is_allowed(fields, order) }

    options = distinct_values(pair, field, fields[field])
    var extended = Map<Signature?, Sample>()
    for so_far, order in by_signature {
      for added, value in options {
        invariant every _, each in extended { is_allowed(fields, each) }

        union = so_far?.union(added) else added
        if not extended.has(union) { extended.get_or_insert(union, order)[field] = value }
      }
    }

    by_signature = extended
  }

  by_signature.values()
}

// Whether the order has nothing below 0 in a field that's never negative.
spec fn is_allowed(fields: [Field], order: Sample) -> Bool {
  every field, value in order {
    if fields.get(field) is some(declared) and declared.is_never_negative { value >= 0 }
  }
}

// Returns one value for each signature that the field can have.
fn distinct_values(pair: Pair, field: FieldId, declared: Field) -> Map<Signature, Value> {
  claim every _, value in result {
    if declared.is_never_negative { value >= 0 }
  }

  var by_signature = Map<Signature, Value>()
  for value in candidates(pair, field, declared) {
    _ = by_signature.get_or_insert(signature(pair, field, value), value)
  }

  by_signature
}

fn candidates(pair: Pair, field: FieldId, declared: Field) -> List<Value> {
  match declared.kind {
    :number if declared.is_never_negative =>
      everyday_numbers + boundary_numbers(pair, field).filter(number => number >= 0)
    :number => everyday_numbers + boundary_numbers(pair, field)
    :choice(choices) => telling_choices(pair, field, choices.size)
    :tag | :hold => [values.off, values.on]
    :switch if pair.always_on.has(field) => [values.on]
    :switch => [values.on, values.off]
  }
}

// A list's values only differ in whose tests they pass, and which rules set them. So the first of
// each such class will do.
fn telling_choices(pair: Pair, field: FieldId, choice_count: Size) -> List<Value> {
  claim every value in result { 0 <= value < choice_count }

  var dividers = List<Values>()
  for rule in pair.rules {
    dividers.push(rule.accepted(field))
    if rule.effects.get(field)?.operation is some(:set(value)) {
      dividers.push(values.one_of([value]))
    }
  }

  listed = values.between(0, choice_count - 1)
  var classes: List<Values> = [values.everything()]
  for divider in dividers {
    classes = classes.flat_map(class => [class.intersection(divider), class.without(divider)])
  }

  classes.filter_map(class => class.common_member(listed)).sorted()
}

// Returns the numbers on each side of every point where a signature can change. Here a boundary is
// given as the number just above it.
fn boundary_numbers(pair: Pair, field: FieldId) -> List<Value> {
  writes = pair.rules.filter_map(rule => copy rule.effects.get(field))
  var boundaries = Set.of(writes.flat_map(effect => equality_boundaries(effect, writes)))
  for span in pair.rules.flat_map(rule => rule.accepted(field).spans) {
    if span.low is some(low) { boundaries.add(low) }
    if span.high is some(high) { boundaries.add(high + 1) }
  }

  // Work each boundary back from each stage to the start.
  var starts = copy boundaries
  for last_stage in 1..=later_stages.size {
    for boundary in boundaries {
      var stage = last_stage, value = boundary
      while stage > 0 {
        (earlier, side) = later_stages[stage - 1]
        if pair.rules[side].effects.get(field) is some(effect) {
          value = boundary_before(effect, value)
        }

        stage = earlier
      }

      starts.add(value)
    }
  }

  var numbers = List<Value>()
  for start in starts { numbers.extend([start, start - 1]) }
  numbers.sorted_by(number => (number < 0, number % 100 != 0))
}

// Returns the boundaries around the values that an effect leaves as they are, and those that a
// written constant, or the 0 where a subtraction stops, may go on to be.
fn equality_boundaries(effect: Effect, writes: [Effect]) -> List<Value> {
  match effect.operation {
    :set(written) => writes.flat_map(next => [next.apply(written), next.apply(written) + 1])
    :add(amount) if effect.is_floored and amount < 0 => {
      after_zero = writes.map(next => next.apply(0))
      (after_zero + after_zero.map(value => effect.apply(value))).flat_map(end => [end, end + 1])
    }
    :add(_) => []
    :scale(share) => [-whole / 2, whole / 2].map(half => Value(half.floor_div(whole - share) + 1))
  }
}

// Returns the least value that the effect takes to `boundary` or above. What follows a `set`
// doesn't depend on the value before it, so there any will do. So will any where a floor keeps all
// values at the boundary or above.
fn boundary_before(effect: Effect, boundary: Value) -> Value {
  match effect.operation {
    :set(written) => written
    :add(amount) => boundary - amount
    :scale(share) => (boundary * whole - whole / 2 + share - 1).floor_div(share)
  }
}

// ## Signatures

data Stage { value: Value, was_changed: Bool = false, is_reachable: Bool = true }

fn stages(pair: Pair, field: FieldId, start: Value) -> List<Stage> {
  var found: List<Stage> = [Stage { value: start }]
  for (earlier, side) in later_stages {
    before = found[earlier]
    rule = pair.rules[side]
    value = rule.effects.get(field)?.apply(before.value) else before.value
    found.push(Stage {
      value,
      was_changed: before.was_changed or value != before.value,
      is_reachable: before.is_reachable and rule.accepted(field).has(before.value),
    })
  }

  found
}

// `unreachable` and the words of `by_stage` have a bit for each stage, and those of `by_pair` have
// one for each pair of stages.
data Signature { unreachable: u64, by_stage: List<u64>, by_pair: List<u64> }

fn stage_bits(holds: fn(Int) -> Bool) -> u64 {
  var bits = u64(0)
  for stage in 0..=later_stages.size {
    if holds(stage) { bits |= 1 << stage }
  }

  bits
}

fn pair_bits(holds: fn(Int, Int) -> Bool) -> u64 {
  var bits = u64(0)
  for later in 1..=later_stages.size {
    bits = (bits << later) | stage_bits(earlier => earlier < later and holds(earlier, later))
  }

  bits
}

// This has to have a bit for everything that trial.stet asks about a field.
fn signature(pair: Pair, field: FieldId, start: Value) -> Signature {
  at = stages(pair, field, start)
  changed =
    stage_bits(stage => stage > 0 and at[stage].value != at[later_stages[stage - 1].0].value)
  unequal = pair_bits((a, b) => at[a].value != at[b].value)
  is_observed = pair.observed.has(field)
  seen_apart = pair_bits((a, b) => is_observed and at[a].was_changed != at[b].was_changed)

  var by_stage = List<u64>(), by_pair: List<u64> = [unequal, unequal | seen_apart]
  for rule in pair.rules {
    accepted = rule.accepted(field)
    failed = stage_bits(stage => not accepted.has(at[stage].value))
    by_stage.extend(if rule.watches.has(field) { [failed, changed] } else { [0, 0] })

    // Emails that need the same stages to agree share a word, or each would double the number of
    // samples. The exception is one that both rules send equally often, as then either's can stand
    // in for the other's, so those have a second word.
    quoting = rule.emails.filter(email => email.quotes.has(field))
    for is_even in [false, true] {
      is_quoted = quoting.any(email => is_sent_evenly(pair, email) == is_even)
      by_pair.push(if is_quoted { unequal } else { 0 })
    }
  }

  Signature { unreachable: stage_bits(stage => not at[stage].is_reachable), by_stage, by_pair }
}

fn is_sent_evenly(pair: Pair, email: Email) -> Bool {
  times = pair.rules.map(rule => rule.emails.count(each => each == email))
  times[0] == times[1]
}

// What would happen at a stage that's never reached is left out, so that more orders look alike.
fn Signature.union(self, other: Signature) -> Signature {
  unreachable = @unreachable | other.unreachable
  reachable_pairs = pair_bits((a, b) => (unreachable & ((1 << a) | (1 << b))) == 0)
  Signature {
    unreachable,
    by_stage: merged(@by_stage, other.by_stage, ~unreachable),
    by_pair: merged(@by_pair, other.by_pair, reachable_pairs),
  }
}

fn merged(a: [u64], b: [u64], mask: u64) -> List<u64> {
  List.filled_by(a.size, word => (a[word] | b[word]) & mask)
}
