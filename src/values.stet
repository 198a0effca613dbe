// The values that a field can hold, and sets of them.

// A number is counted in hundredths, a choice by its position, and a flag is `off` or `on`. Numbers
// in a rule file fit 64 bits, so this leaves room for the few steps that the analysis takes.
pub type Value = i128

pub const off: Value = 0
pub const on: Value = 1

// A value in a running shop, for claims. It has no limit, or a rule that adds forever would seem
// to stop.
pub spec data Amount { value: Int }

// The values from `low` to `high`, inclusive. A missing end is unbounded.
pub data Span { low: Value? = none, high: Value? = none }

pub fn Span.has(self, value: Value) -> Bool { (@low else value) <= value <= (@high else value) }

pub spec fn Span.admits(self, amount: Amount) -> Bool {
  (if @low is some(low) { low <= amount.value })
    and (if @high is some(high) { amount.value <= high })
}

// Returns one of the span's values, or none if it's empty.
fn Span.member(self) -> Value? {
  claim if result is some(value) {
    @admits(Amount { value })
  } else {
    every amount: Amount { not @admits(amount) }
  }

  value = @low else @high else 0
  if @has(value) { value } else { none }
}

fn Span.intersection(self, other: Span) -> Span {
  claim every amount: Amount {
    result.admits(amount) == (@admits(amount) and other.admits(amount))
  }

  Span {
    low: if @low is some(low) { max(low, other.low else low) } else { other.low },
    high: if @high is some(high) { min(high, other.high else high) } else { other.high },
  }
}

// Whether the span has no value as large as this one.
fn Span.is_below(self, value: Value) -> Bool { @high is some(high) and high < value }

fn Span.ends_by(self, other: Span) -> Bool {
  theirs = other.high else return true
  @high is some(high) and high <= theirs
}

// Whether the span starts no later than the other, and ends no later. They may overlap.
pub spec fn Span.precedes(self, other: Span) -> Bool {
  (if @low is some(low) { other.low is some(theirs) and low <= theirs }) and @ends_by(other)
}

pub spec fn are_in_order(spans: [Span]) -> Bool {
  every later in 0..spans.size {
    every earlier in 0..later { spans[earlier].precedes(spans[later]) }
  }
}

// A rule may list thousands of values, so they're kept in order, to be searched and merged.
pub type Values { pub readonly spans: List<Span> }
  claim are_in_order(@spans)

pub fn Values.new(take spans: List<Span>) -> Values {
  proved require are_in_order(spans)

  Values { spans }
}

pub fn everything() -> Values { Values { spans: [Span {}] } }
pub fn at_least(low: Value) -> Values { Values { spans: [Span { low }] } }
pub fn at_most(high: Value) -> Values { Values { spans: [Span { high }] } }
pub fn between(low: Value, high: Value) -> Values { Values { spans: [Span { low, high }] } }

pub fn one_of(listed: [Value]) -> Values {
  var distinct = listed.sorted()
  distinct.dedup()
  Values { spans: distinct.map(value => Span { low: value, high: value }) }
}

pub fn all_but(value: Value) -> Values {
  Values { spans: [Span { high: value - 1 }, Span { low: value + 1 }] }
}

pub spec fn Values.admits(self, amount: Amount) -> Bool {
  any span in @spans { span.admits(amount) }
}

pub fn Values.has(self, value: Value) -> Bool {
  claim result == @admits(Amount { value })

  @spans.get(@spans.partition_point(span => span.is_below(value)))?.has(value) else false
}

// Returns a value that's in both sets, if there is one. It's the least, if they have a least.
pub fn Values.common_member(self, other: Values) -> Value? {
  claim if result is some(value) {
    @admits(Amount { value }) and other.admits(Amount { value })
  } else {
    every amount: Amount { not (@admits(amount) and other.admits(amount)) }
  }

  var mine = 0, theirs = 0
  while mine < @spans.size and theirs < other.spans.size {
    invariant every amount: Amount {
      if @admits(amount) and other.admits(amount) {
        @admits_from(mine, amount) and other.admits_from(theirs, amount)
      }
    }

    decreases @spans.size - mine + other.spans.size - theirs

    if @spans[mine].intersection(other.spans[theirs]).member() is some(value) { return value }
    if @spans[mine].ends_by(other.spans[theirs]) { mine += 1 } else { theirs += 1 }
  }

  none
}

spec fn Values.admits_from(self, first: Int, amount: Amount) -> Bool {
  any at in max(first, 0)..@spans.size { @spans[at].admits(amount) }
}

pub fn Values.overlaps(self, other: Values) -> Bool { @common_member(other) is not none }

pub fn Values.intersection(self, other: Values) -> Values {
  claim every amount: Amount {
    result.admits(amount) == (@admits(amount) and other.admits(amount))
  }

  var spans = List<Span>(), mine = 0, theirs = 0
  while mine < @spans.size and theirs < other.spans.size {
    invariant if mine < @spans.size and theirs < other.spans.size {
      every span in spans {
        span.precedes(@spans[mine].intersection(other.spans[theirs]))
      }
    }

    invariant every amount: Amount {
      (@admits(amount) and other.admits(amount))
        == ((any span in spans { span.admits(amount) })
          or (@admits_from(mine, amount) and other.admits_from(theirs, amount)))
    }

    decreases @spans.size - mine + other.spans.size - theirs

    shared = @spans[mine].intersection(other.spans[theirs])
    if shared.member() is not none { spans.push(shared) }
    if @spans[mine].ends_by(other.spans[theirs]) { mine += 1 } else { theirs += 1 }
  }

  Values { spans }
}

// Returns the values that are in all of the sets. It goes by halves, since taking one set at a time
// would copy the spans so far for each.
pub fn common_to(sets: [Values]) -> Values {
  if sets.is_empty() { return everything() }
  if sets is [only] { return only }
  common_to(sets[..sets.size / 2]).intersection(common_to(sets[sets.size / 2..]))
}

pub fn Values.without(self, other: Values) -> Values { @intersection(other.complement()) }

// Returns the values that aren't in the set.
fn Values.complement(self) -> Values {
  claim every amount: Amount { result.admits(amount) != @admits(amount) }

  var gaps = List<Span>(), start: Value? = none
  for done, span in @spans {
    invariant if done == 0 {
      start is none and gaps.is_empty()
    } else {
      @spans[done - 1].high is some(high) and start is some(next) and next == high + 1
    }

    invariant every gap in gaps {
      gap.precedes(Span { low: start })
        and gap.high is some(high)
        and every at in done..@spans.size { @spans[at].low is some(low) and high < low }
    }

    invariant every amount: Amount {
      if any gap in gaps { gap.admits(amount) } {
        not @admits(amount)
      } else {
        @admits(amount) or Span { low: start }.admits(amount)
      }
    }

    if span.low is some(low) {
      gap = Span { low: start, high: low - 1 }
      if gap.member() is not none { gaps.push(gap) }
    }

    high = span.high else return Values { spans: gaps }
    start = high + 1
  }

  gaps.push(Span { low: start })
  Values { spans: gaps }
}
