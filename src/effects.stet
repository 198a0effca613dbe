// What an action does to one field.
import ./values { Amount, Span, Value, Values }

// 100%, in hundredths of a percent.
pub const whole = 10_000

// The part of a number that a percentage discount leaves.
pub type Share = Int where 0 < it < whole

pub type Effect = set(Value) | add(Value) | scale(Share)

// Whether the effect turns `before` into `after`. Scaling rounds to the nearest hundredth, and a
// half goes up.
pub spec fn Effect.turns(self, before: Int, after: Int) -> Bool {
  match self {
    :set(written) => after == written
    :add(amount) => after == before + amount
    :scale(share) => -whole / 2 <= before * share - after * whole < whole / 2
  }
}

pub spec fn Effect.outcome(self, before: Amount) -> Amount {
  claim @turns(before.value, result.value)

  match self {
    :set(written) => Amount { value: written }
    :add(amount) => Amount { value: before.value + amount }
    :scale(share) => Amount { value: (before.value * share + whole / 2).floor_div(whole) }
  }
}

pub fn Effect.apply(self, value: Value) -> Value {
  claim @turns(value, result)

  match self {
    :set(written) => written
    :add(amount) => value + amount
    :scale(share) => (value * share + whole / 2).floor_div(whole)
  }
}

// Returns what a field may hold after the effect, if it held one of `start`.
pub fn Effect.image(self, start: Values) -> Values {
  claim every before: Amount {
    if start.admits(before) { result.admits(@outcome(before)) }
  }

  Values { spans: start.spans.map(span => @span_image(span)) }
}

// No effect turns a larger value into a smaller result, so it's enough to move a span's ends.
fn Effect.span_image(self, span: Span) -> Span {
  claim every before: Amount {
    if span.admits(before) { result.admits(@outcome(before)) }
  }

  if self is :set(written) { return Span { low: written, high: written } }
  Span { low: span.low.map(low => @apply(low)), high: span.high.map(high => @apply(high)) }
}
