// What an action does to one field.
import ./values { Amount, Span, Value, Values }

// 100%, in hundredths of a percent.
pub const whole = 10_000

// The part of a number that a percentage discount leaves.
pub type Share = Int where 0 < it < whole

pub type Operation = set(Value) | add(Value) | scale(Share)

// A floored effect starts from no less than 0, and stops at 0. See `Rule.keep_to_floor`.
pub data Effect { operation: Operation, is_floored: Bool = false }
  where not (is_floored and operation is :set(written) and written < 0)

// Adding 0 needs no floor, so it's the same effect on any field.
pub const no_change = Effect { operation: :add(0) }

// Whether the operation turns `before` into `after`. Scaling rounds to the nearest hundredth, and a
// half goes up.
spec fn Operation.turns(self, before: Int, after: Int) -> Bool {
  match self {
    :set(written) => after == written
    :add(amount) => after == before + amount
    :scale(share) => -whole / 2 <= before * share - after * whole < whole / 2
  }
}

spec fn Operation.outcome(self, before: Amount) -> Amount {
  claim @turns(before.value, result.value)

  match self {
    :set(written) => Amount { value: written }
    :add(amount) => Amount { value: before.value + amount }
    :scale(share) => Amount { value: (before.value * share + whole / 2).floor_div(whole) }
  }
}

fn Operation.apply(self, value: Value) -> Value {
  claim @turns(value, result)

  match self {
    :set(written) => written
    :add(amount) => value + amount
    :scale(share) => (value * share + whole / 2).floor_div(whole)
  }
}

pub spec fn Effect.outcome(self, before: Amount) -> Amount {
  if not @is_floored { return @operation.outcome(before) }
  Amount { value: max(@operation.outcome(Amount { value: max(before.value, 0) }).value, 0) }
}

pub fn Effect.apply(self, value: Value) -> Value {
  claim result == @outcome(Amount { value }).value

  if @is_floored { max(@operation.apply(max(value, 0)), 0) } else { @operation.apply(value) }
}

// Whether the effect's field can hold this amount at all.
pub spec fn Effect.can_start_from(self, amount: Amount) -> Bool {
  not @is_floored or amount.value >= 0
}

// Returns the effect as it works on a field that's never negative, and holds one of `start`.
pub fn Effect.floored(self, start: Values) -> Effect {
  require if @operation is :set(written) { written >= 0 }

  // It does what it would to any other number, unless that's below 0.
  claim every before: Amount {
    if before.value >= 0 and start.admits(before) {
      result.outcome(before).value == max(@outcome(before).value, 0)
    }
  }

  claim every before: Amount {
    if before.value >= 0 { result.outcome(before).value >= 0 }
  }

  if self == no_change { return self }

  // A subtraction that always ends at 0 is no change the second time, like any other `set`.
  always_empties =
    @operation is :add(amount) and amount < 0 and not start.overlaps(values.at_least(1 - amount))
  Effect { operation: if always_empties { :set(0) } else { @operation }, is_floored: true }
}

// Whether the effect can change a field that holds one of `start`.
pub fn Effect.may_change(self, start: Values) -> Bool {
  claim every before: Amount {
    if start.admits(before) and @outcome(before) != before { result }
  }

  :set(written) = @operation else return self != no_change
  start.overlaps(values.all_but(written))
}

// Whether the effect can take its field from a value in `start` to one in `end`.
pub fn Effect.can_take(self, start: Values, end: Values) -> Bool {
  claim every before: Amount {
    if @can_start_from(before) and start.admits(before) and end.admits(@outcome(before)) { result }
  }

  if not @is_floored { return @image(start).overlaps(end) }
  @image(start.intersection(values.at_least(0))).overlaps(end)
}

// Returns what a field may hold after the effect, if it held one of `start`.
pub fn Effect.image(self, start: Values) -> Values {
  claim every before: Amount {
    if start.admits(before) { result.admits(@outcome(before)) }
  }

  Values(start.spans.map(span => @span_image(span)))
}

// No effect turns a larger value into a smaller result, so it's enough to move a span's ends.
fn Effect.span_image(self, span: Span) -> Span {
  claim every before: Amount {
    if span.admits(before) { result.admits(@outcome(before)) }
  }

  if @operation is :set(written) { return Span { low: written, high: written } }
  lowest = if @is_floored { some(span.low else 0) } else { span.low }
  Span { low: lowest.map(low => @apply(low)), high: span.high.map(high => @apply(high)) }
}
