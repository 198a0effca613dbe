// What an action does to one field.
import ./values { Amount, Span, Value, Values }

// 100%, in hundredths of a percent.
pub const whole = 10_000

// The part of a number that a percentage discount leaves.
pub type Share = Int where 0 < it < whole

// `floored_add` is for a field that's never negative. It stops at 0, and it starts from no less, so
// the analysis knows that adding 5 leaves at least 5.
pub type Effect = set(Value) | add(Value) | floored_add(Value) | scale(Share)

// Whether the effect turns `before` into `after`. Scaling rounds to the nearest hundredth, and a
// half goes up.
pub spec fn Effect.turns(self, before: Int, after: Int) -> Bool {
  match self {
    :set(written) => after == written
    :add(amount) => after == before + amount
    :floored_add(amount) => after == max(max(before, 0) + amount, 0)
    :scale(share) => -whole / 2 <= before * share - after * whole < whole / 2
  }
}

pub spec fn Effect.outcome(self, before: Amount) -> Amount {
  claim @turns(before.value, result.value)

  match self {
    :set(written) => Amount { value: written }
    :add(amount) => Amount { value: before.value + amount }
    :floored_add(amount) => Amount { value: max(max(before.value, 0) + amount, 0) }
    :scale(share) => Amount { value: (before.value * share + whole / 2).floor_div(whole) }
  }
}

pub fn Effect.apply(self, value: Value) -> Value {
  claim @turns(value, result)

  match self {
    :set(written) => written
    :add(amount) => value + amount
    :floored_add(amount) => max(max(value, 0) + amount, 0)
    :scale(share) => (value * share + whole / 2).floor_div(whole)
  }
}

// Returns the effect as it works on a field that's never negative, and holds one of `start`.
pub fn Effect.floored(self, start: Values) -> Effect {
  require if self is :set(written) { written >= 0 }

  // It does what it would to any other number, unless that's below 0.
  claim every before: Amount {
    if before.value >= 0 and start.admits(before) {
      result.outcome(before).value == max(@outcome(before).value, 0)
    }
  }

  claim every before: Amount {
    if before.value >= 0 { result.outcome(before).value >= 0 }
  }

  :add(amount) = self else return self
  if amount == 0 { return self }

  // One that always ends at 0 is no change the second time, like any other `set`.
  if amount < 0 and not start.overlaps(values.at_least(1 - amount)) { return :set(0) }
  :floored_add(amount)
}

// Returns what a field may hold after the effect, if it held one of `start`.
pub fn Effect.image(self, start: Values) -> Values {
  claim every before: Amount {
    if start.admits(before) { result.admits(@outcome(before)) }
  }

  Values(start.spans.map(span => @span_image(span)))
}

// No effect turns a larger value into a smaller result, so it's enough to move a span's ends.
fn Effect.span_image(self, span: Span) -> Span {
  claim every before: Amount {
    if span.admits(before) { result.admits(@outcome(before)) }
  }

  if self is :set(written) { return Span { low: written, high: written } }
  lowest = if self is :floored_add(_) { some(span.low else 0) } else { span.low }
  Span { low: lowest.map(low => @apply(low)), high: span.high.map(high => @apply(high)) }
}
