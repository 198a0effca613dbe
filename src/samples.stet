// Picks a few orders that between them show everything that a pair of rules can do.
//
// A rule tests and writes each field without regard to the others. So all that a field's starting
// value adds to a trial is its *signature*: which tests it fails and which comparisons it makes
// unequal, at each stage. An order's signature is the union of its fields', and orders with the
// same signature agree or differ alike, so one of each is enough.
import ./effects { Effect, whole }
import ./rules { Email, Field, FieldId, Rule }
import ./trial { Sample, Pair, Side }
import ./values { Value, Values }

// How a stage is reached: by one rule's action at an earlier stage.
data Step { from: Stage, side: Side }

// The points that a trial can reach, named for the rules that have acted by then, where `a` is side
// 0 and `b` is side 1. A trial has three turns at most: one for each rule, and then another for
// the one that went first. So `aa` is reached if b's condition fails in between.
table Stage | step: Step? {
  start     | none
  a         | Step { from: :start, side: 0 }
  b         | Step { from: :start, side: 1 }
  aa        | Step { from: :a, side: 0 }
  ab        | Step { from: :a, side: 1 }
  ba        | Step { from: :b, side: 0 }
  bb        | Step { from: :b, side: 1 }
  aba       | Step { from: :ab, side: 0 }
  bab       | Step { from: :ba, side: 1 }
}

// These are tried first, as they're easy to follow in a report and often show rounding.
const everyday_numbers: List<Value> = [100_00, 10_00, 1000_00, 19_99, 49_95, 999_99]

pub fn orders(fields: [Field], pair: Pair) -> List<Sample> {
  claim every order in result { is_allowed(fields, order) }

  var by_signature = Map<Signature?, Sample>()
  by_signature[none] = Sample()
  for field in Set.of(pair.rules.flat_map(rule => rule.used_fields())) {
    invariant every _, order in by_signature { is_allowed(fields, order) }

    options = distinct_values(pair, field, fields[field])
    var extended = Map<Signature?, Sample>()
    for so_far, order in by_signature {
      for added, value in options {
        invariant every _, each in extended { is_allowed(fields, each) }

        union = so_far?.union(added) else added
        if not extended.has(union) { extended.get_or_insert(union, order)[field] = value }
      }
    }

    by_signature = extended
  }

  by_signature.values()
}

// Whether the order has nothing below 0 in a field that's never negative.
spec fn is_allowed(fields: [Field], order: Sample) -> Bool {
  every field, value in order {
    if fields.get(field) is some(declared) and declared.is_never_negative { value >= 0 }
  }
}

// Returns one value for each signature that the field can have.
fn distinct_values(pair: Pair, field: FieldId, declared: Field) -> Map<Signature, Value> {
  claim every _, value in result {
    if declared.is_never_negative { value >= 0 }
  }

  var by_signature = Map<Signature, Value>()
  for value in candidates(pair, field, declared) {
    _ = by_signature.get_or_insert(signature(pair, field, value), value)
  }

  by_signature
}

fn candidates(pair: Pair, field: FieldId, declared: Field) -> List<Value> {
  match declared.kind {
    :number if declared.is_never_negative =>
      everyday_numbers + boundary_numbers(pair, field).filter(number => number >= 0)
    :number => everyday_numbers + boundary_numbers(pair, field)
    :choice(choices) => telling_choices(pair, field, choices.size)
    :tag | :hold => [values.off, values.on]
    :switch if pair.always_on.has(field) => [values.on]
    :switch => [values.on, values.off]
  }
}

// A list's values only differ in whose tests they pass, and which rules set them. So the first of
// each such class will do.
fn telling_choices(pair: Pair, field: FieldId, choice_count: Size) -> List<Value> {
  claim every value in result { 0 <= value < choice_count }

  var dividers = List<Values>()
  for rule in pair.rules {
    dividers.push(rule.accepted(field))
    if rule.effects.get(field)?.operation is some(:set(value)) {
      dividers.push(values.one_of([value]))
    }
  }

  listed = values.between(0, choice_count - 1)
  var classes: List<Values> = [values.everything()]
  for divider in dividers {
    classes = classes.flat_map(class => [class.intersection(divider), class.without(divider)])
  }

  classes.filter_map(class => class.common_member(listed)).sorted()
}

// Returns the numbers on each side of every point where a signature can change. Here a boundary is
// given as the number just above it.
fn boundary_numbers(pair: Pair, field: FieldId) -> List<Value> {
  writes = pair.rules.filter_map(rule => copy rule.effects.get(field))
  var boundaries = Set.of(writes.flat_map(effect => equality_boundaries(effect, writes)))
  for span in pair.rules.flat_map(rule => rule.accepted(field).spans) {
    if span.low is some(low) { boundaries.add(low) }
    if span.high is some(high) { boundaries.add(high + 1) }
  }

  // Work each boundary back from each stage to the start.
  var starts = Set<Value>()
  for last_stage in Stage.all {
    for boundary in boundaries {
      var stage = last_stage, value = boundary
      while stage.step is some(step) {
        decreases Int(stage)

        if pair.rules[step.side].effects.get(field) is some(effect) {
          value = boundary_before(effect, value)
        }

        stage = step.from
      }

      starts.add(value)
    }
  }

  var numbers = List<Value>()
  for start in starts { numbers.extend([start, start - 1]) }
  numbers.sorted_by(number => (number < 0, number % 100 != 0))
}

// Returns the boundaries around the values that an effect leaves as they are, and those that a
// written constant, or the 0 where a subtraction stops, may go on to be.
fn equality_boundaries(effect: Effect, writes: [Effect]) -> List<Value> {
  match effect.operation {
    :set(written) => writes.flat_map(next => [next.apply(written), next.apply(written) + 1])
    :add(amount) if effect.is_floored and amount < 0 => {
      after_zero = writes.map(next => next.apply(0))
      (after_zero + after_zero.map(value => effect.apply(value))).flat_map(end => [end, end + 1])
    }
    :add(_) => []
    :scale(share) => [-whole / 2, whole / 2].map(half => Value(half.floor_div(whole - share) + 1))
  }
}

// Returns the least value that the effect takes to `boundary` or above. What follows a `set`
// doesn't depend on the value before it, so there any will do. So will any where a floor keeps all
// values at the boundary or above.
fn boundary_before(effect: Effect, boundary: Value) -> Value {
  match effect.operation {
    :set(written) => written
    :add(amount) => boundary - amount
    :scale(share) => (boundary * whole - whole / 2 + share - 1).floor_div(share)
  }
}

// ## Signatures

// What a field holds at one stage, and whether its tests let a trial get there.
data Reading { value: Value, was_changed: Bool = false, is_reachable: Bool = true }

// Returns a reading for each stage.
fn readings(pair: Pair, field: FieldId, start: Value) -> List<Reading> {
  var found: List<Reading> = [Reading { value: start }]
  for stage in Stage.all {
    step = stage.step else continue
    before = found[Int(step.from)]
    rule = pair.rules[step.side]
    value = rule.effects.get(field)?.apply(before.value) else before.value
    found.push(Reading {
      value,
      was_changed: before.was_changed or value != before.value,
      is_reachable: before.is_reachable and rule.accepted(field).has(before.value),
    })
  }

  found
}

// Sets of stages, and of pairs of stages, with a bit for each.
type Stages = u64
type StagePairs = u64

fn stages_where(holds: fn(Int) -> Bool) -> Stages {
  var bits = u64(0)
  for stage in 0..Stage.all.size {
    if holds(stage) { bits |= 1 << stage }
  }

  bits
}

fn pairs_where(holds: fn(Int, Int) -> Bool) -> StagePairs {
  var bits = u64(0)
  for later in 1..Stage.all.size {
    bits = (bits << later) | stages_where(earlier => earlier < later and holds(earlier, later))
  }

  bits
}

// This has to have a bit for everything that trial.stet asks about a field. Each array has an item
// for each side.
data Signature { unreachable: Stages, watching: [Watching; 2], differences: Differences }

// Where a field that the rule watches fails its test, and where one has just changed.
data Watching { failed: Stages = 0, changed: Stages = 0 }

// Which stages can be told apart, and by what.
data Differences {
  by_value: StagePairs,
  by_value_or_observer: StagePairs,  // A third rule also sees a change that's been undone.
  by_email: [Quoting; 2],
}

// Where the values that a rule's emails quote differ. Its emails are taken together, or each would
// double the number of samples. But those that both rules send equally often are kept apart from
// the rest, as either rule's can stand in for the other's.
data Quoting { sent_evenly: StagePairs, others: StagePairs }

fn signature(pair: Pair, field: FieldId, start: Value) -> Signature {
  at = readings(pair, field, start)
  unequal = pairs_where((a, b) => at[a].value != at[b].value)
  is_observed = pair.observed.has(field)
  seen_apart = pairs_where((a, b) => is_observed and at[a].was_changed != at[b].was_changed)

  Signature {
    unreachable: stages_where(stage => not at[stage].is_reachable),
    watching: [watching(pair.rules[0], field, at), watching(pair.rules[1], field, at)],
    differences: Differences {
      by_value: unequal,
      by_value_or_observer: unequal | seen_apart,
      by_email: [quoting(pair, 0, field, unequal), quoting(pair, 1, field, unequal)],
    },
  }
}

fn watching(rule: Rule, field: FieldId, at: [Reading]) -> Watching {
  if not rule.watches.has(field) { return Watching {} }

  accepted = rule.accepted(field)
  Watching {
    failed: stages_where(stage => not accepted.has(at[stage].value)),
    changed: stages_where(
      stage => Stage.all[stage].step is some(step) and at[stage].value != at[Int(step.from)].value
    ),
  }
}

fn quoting(pair: Pair, side: Side, field: FieldId, unequal: StagePairs) -> Quoting {
  emails = pair.rules[side].emails.filter(email => email.quotes.has(field))
  Quoting {
    sent_evenly: if emails.any(email => is_sent_evenly(pair, email)) { unequal } else { 0 },
    others: if emails.any(email => not is_sent_evenly(pair, email)) { unequal } else { 0 },
  }
}

fn is_sent_evenly(pair: Pair, email: Email) -> Bool {
  times = pair.rules.map(rule => rule.emails.count(each => each == email))
  times[0] == times[1]
}

// What would happen at a stage that's never reached is left out, so that more orders look alike.
fn Signature.union(self, other: Signature) -> Signature {
  unreachable = @unreachable | other.unreachable
  reachable_pairs = pairs_where((a, b) => (unreachable & ((1 << a) | (1 << b))) == 0)
  Signature {
    unreachable,
    watching: [
      @watching[0].union(other.watching[0], ~unreachable),
      @watching[1].union(other.watching[1], ~unreachable),
    ],
    differences: @differences.union(other.differences, reachable_pairs),
  }
}

fn Watching.union(self, other: Watching, within: Stages) -> Watching {
  Watching {
    failed: (@failed | other.failed) & within,
    changed: (@changed | other.changed) & within,
  }
}

fn Differences.union(self, other: Differences, within: StagePairs) -> Differences {
  Differences {
    by_value: (@by_value | other.by_value) & within,
    by_value_or_observer: (@by_value_or_observer | other.by_value_or_observer) & within,
    by_email: [
      @by_email[0].union(other.by_email[0], within),
      @by_email[1].union(other.by_email[1], within),
    ],
  }
}

fn Quoting.union(self, other: Quoting, within: StagePairs) -> Quoting {
  Quoting {
    sent_evenly: (@sent_evenly | other.sent_evenly) & within,
    others: (@others | other.others) & within,
  }
}
