// Runs two waiting rules on one order, with each going first, and compares what comes of it.
import ./rules { FieldId, Rule }
import ./values { Value }

// An order to try a pair on. It has just the fields that the two rules test, write or quote.
pub type Sample = Map<FieldId, Value>

// One of a pair's two rules.
pub type Side = Int where 0 <= it <= 1

// `observed` are the fields that some third rule watches, and `always_on` are the switches that
// nothing ever turns. Rules that never act count for neither.
pub data Pair { rules: [Rule; 2], observed: List<FieldId>, always_on: List<FieldId> = [] }

// Something that's true after a trial. Two trials with the same facts have the same future.
pub type Fact =
  | holds(FieldId, Value)
  | sent(rules.Message, times: Int)
  | changed_back(FieldId)  // It's as it began, but the rules that watch it were triggered.
  | waits_again(Side)
  | rounded(FieldId, steps: List<Side>)  // See `Pair.mixes_rounding`.

// How the two ways differ on one sample. `outcomes[side]` has the facts that only hold if that side
// goes first.
pub data Contrast { start: Sample, outcomes: [List<Fact>; 2] }

// With `same_after_rerun`, the second rule triggers the first again, and the two ways only agree
// once that has had another turn.
pub type Agreement = same | same_after_rerun(Contrast) | differs(Contrast)

// A sample, as the two rules take their turns on it.
data Trial {
  order: Sample,
  sent: Map<rules.Message, Int> = Map(),
  changed: Set<FieldId> = Set(),
  is_triggered: [Bool; 2] = [true, true],
  acted: List<Side> = [],
}

// A triggered rule that fails its test of a watched field doesn't count as waiting, because it
// can't act before it's triggered again.
fn can_wait(rule: Rule, order: Sample) -> Bool {
  rule.conditions.all((field, allowed) => not rule.watches.has(field) or allowed.has(order[field]))
}

fn Trial.take_turn(edit self, pair: Pair, side: Side) {
  if not @is_triggered[side] { return }
  @is_triggered[side] = false
  rule = pair.rules[side]
  if not rule.conditions.all((field, allowed) => allowed.has(@order[field])) { return }

  @acted.push(side)
  for field, effect in rule.effects {
    written = effect.apply(@order[field])
    if written == @order[field] { continue }
    @order[field] = written
    @changed.add(field)
    for watcher, each in pair.rules {
      if each.watches.has(field) { @is_triggered[watcher] = true }
    }
  }

  for email in rule.emails { @sent.increment(email.message(field => @order[field])) }
}

// A percentage and other arithmetic can agree on most numbers and be a cent apart on a few, which
// samples could miss. So such a field only counts as the same if the same steps led to it.
pub fn Pair.mixes_rounding(self, field: FieldId) -> Bool {
  match (@rules[0].effects.get(field)?.operation, @rules[1].effects.get(field)?.operation) {
    (some(:scale(a)), some(:scale(b))) => a != b
    (some(:scale(_)), some(:add(amount))) | (some(:add(amount)), some(:scale(_))) => amount != 0
    else => false
  }
}

fn Trial.facts(self, pair: Pair, start: Sample) -> List<Fact> {
  var facts = @sent.map((message, times) => Fact.sent(message, times))
  for field, value in @order {
    facts.push(:holds(field, value))
    if value == start[field] and @changed.has(field) and pair.observed.has(field) {
      facts.push(:changed_back(field))
    }

    if pair.mixes_rounding(field) { facts.push(:rounded(field, @acted)) }
  }

  for side, rule in pair.rules {
    if @is_triggered[side] and can_wait(rule, @order) { facts.push(:waits_again(side)) }
  }

  facts
}

// Returns the facts once each rule has had a turn, and once the first has had any second turn.
fn Pair.facts_after(self, start: Sample, first: Side) -> [List<Fact>; 2] {
  var trial = Trial { order: start }
  trial.take_turn(self, first)
  trial.take_turn(self, 1 - first)
  before_rerun = trial.facts(self, start)
  trial.take_turn(self, first)
  [before_rerun, trial.facts(self, start)]
}

pub fn Pair.agreement_on(self, start: Sample) -> Agreement {
  if not @rules.all(rule => can_wait(rule, start)) { return :same }

  forward = @facts_after(start, 0)
  backward = @facts_after(start, 1)
  if agree(forward[0], backward[0]) { return :same }
  if forward.any(facts => backward.any(others => agree(facts, others))) {
    return :same_after_rerun(contrast(start, forward[0], backward[0]))
  }

  :differs(contrast(start, forward[1], backward[1]))
}

fn agree(a: [Fact], b: [Fact]) -> Bool { a.size == b.size and a.all(fact => b.has(fact)) }

fn contrast(start: Sample, a: [Fact], b: [Fact]) -> Contrast {
  Contrast {
    start,
    outcomes: [a.filter(fact => not b.has(fact)), b.filter(fact => not a.has(fact))],
  }
}
