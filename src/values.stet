// The values that a field can hold, and sets of them.

// A number is counted in hundredths, a choice by its position, and a flag is `off` or `on`. Numbers
// in a rule file fit 64 bits, so this leaves room for the few steps that the analysis takes.
pub type Value = i128

pub const off: Value = 0
pub const on: Value = 1

// A value in a running shop, for claims. It has no limit, or a rule that adds forever would seem
// to stop.
pub spec data Amount { value: Int }

// The values from `low` to `high`, inclusive. A missing end is unbounded.
pub data Span { low: Value? = none, high: Value? = none }

pub fn Span.has(self, value: Value) -> Bool { (@low else value) <= value <= (@high else value) }

pub spec fn Span.admits(self, amount: Amount) -> Bool {
  (if @low is some(low) { low <= amount.value })
    and (if @high is some(high) { amount.value <= high })
}

// Returns one of the span's values, or none if it's empty.
fn Span.member(self) -> Value? {
  claim if result is some(value) {
    @admits(Amount { value })
  } else {
    every amount: Amount { not @admits(amount) }
  }

  value = @low else @high else 0
  if @has(value) { value } else { none }
}

fn Span.intersection(self, other: Span) -> Span {
  claim every amount: Amount {
    result.admits(amount) == (@admits(amount) and other.admits(amount))
  }

  Span {
    low: if @low is some(low) { max(low, other.low else low) } else { other.low },
    high: if @high is some(high) { min(high, other.high else high) } else { other.high },
  }
}

pub data Values { spans: List<Span> }

pub fn everything() -> Values { Values { spans: [Span {}] } }
pub fn at_least(low: Value) -> Values { Values { spans: [Span { low }] } }
pub fn at_most(high: Value) -> Values { Values { spans: [Span { high }] } }
pub fn between(low: Value, high: Value) -> Values { Values { spans: [Span { low, high }] } }

pub fn one_of(listed: [Value]) -> Values {
  Values { spans: listed.map(value => Span { low: value, high: value }) }
}

pub fn all_but(value: Value) -> Values {
  Values { spans: [Span { high: value - 1 }, Span { low: value + 1 }] }
}

pub spec fn Values.admits(self, amount: Amount) -> Bool {
  any span in @spans { span.admits(amount) }
}

pub fn Values.has(self, value: Value) -> Bool {
  claim result == @admits(Amount { value })

  @spans.any(span => span.has(value))
}

// Returns a value that's in both sets, if there is one.
fn Values.common_member(self, other: Values) -> Value? {
  claim if result is some(value) {
    @admits(Amount { value }) and other.admits(Amount { value })
  } else {
    every amount: Amount { not (@admits(amount) and other.admits(amount)) }
  }

  for mine in @spans {
    for theirs in other.spans {
      if mine.intersection(theirs).member() is some(value) { return value }
    }
  }

  none
}

pub fn Values.overlaps(self, other: Values) -> Bool { @common_member(other) is not none }

pub fn Values.intersection(self, other: Values) -> Values {
  claim every amount: Amount {
    result.admits(amount) == (@admits(amount) and other.admits(amount))
  }

  spans = @spans.flat_map(mine => {
    other.spans.map(theirs => mine.intersection(theirs)).filter(span => span.member() is not none)
  })

  Values { spans }
}

// Returns the values that aren't in the set.
pub fn Values.complement(self) -> Values {
  claim every amount: Amount { result.admits(amount) != @admits(amount) }

  var rest = everything()
  for span in @spans {
    var outside = List<Span>()
    if span.low is some(low) { outside.push(Span { high: low - 1 }) }
    if span.high is some(high) { outside.push(Span { low: high + 1 }) }
    rest = rest.intersection(Values { spans: outside })
  }

  rest
}
