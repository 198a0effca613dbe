// If a state doesn't finish, then a run from it goes on forever, and after a while only the rules
// that never stop are acting in it. This is about any rules at all, and none of it is built.
import ./rules { Rule, RuleId }
import ./semantics { Order, Snapshot, Time }

// The run that always gives the turn to a rule that keeps it from finishing.
pub spec data LongestRun { rules: List<Rule>, start: Snapshot } where rules.size <= Size.max_items()

pub spec fn LongestRun.is_endless(self) -> Bool {
  opaque

  not @start.finishes(@rules)
}

spec fn prolongs(rules: [Rule], state: Snapshot, id: RuleId) -> Bool {
  opaque

  0 <= id < rules.size and state.waiting.has(id) and not state.after_turn(rules, id).finishes(rules)
}

// Returns the last of the first `count` rules that prolongs the run, or else -1.
spec fn prolonger(rules: [Rule], state: Snapshot, count: Int) -> RuleId {
  claim prolongs(rules, state, result) or every id in 0..count { not prolongs(rules, state, id) }

  if count <= 0 { return -1 }
  if prolongs(rules, state, count - 1) { count - 1 } else { prolonger(rules, state, count - 1) }
}

pub spec fn LongestRun.state(self, turn: Int) -> Snapshot {
  opaque

  if turn <= 0 { return @start }
  before = @state(turn - 1)
  taker = prolonger(@rules, before, @rules.size)
  if 0 <= taker < @rules.size { before.after_turn(@rules, taker) } else { before }
}

pub spec fn LongestRun.order(self, turn: Int) -> Order { @state(turn).order }

pub spec fn LongestRun.taker(self, turn: Int) -> RuleId {
  opaque

  prolonger(@rules, @state(turn), @rules.size)
}

pub spec fn LongestRun.acts(self, id: RuleId, turn: Int) -> Bool {
  @taker(turn) == id and 0 <= id < @rules.size and @order(turn).lets_act(@rules[id])
}

pub spec fn LongestRun.acts_from(self, id: RuleId, first: Int) -> Bool {
  any time: Time { time.turns >= first and @acts(id, time.turns) }
}

// Whether the rule acts again and again.
pub spec fn LongestRun.recurs(self, id: RuleId) -> Bool {
  opaque

  every time: Time { @acts_from(id, time.turns) }
}

// Whether all the rules that ever stop have stopped by this turn.
pub spec fn LongestRun.is_steady(self, turn: Int) -> Bool {
  @is_endless()
    and turn >= 0
    and every id in 0..@rules.size { @recurs(id) or not @acts_from(id, turn) }
}

// ## There's always another turn

proof fn more_turns_do(rules: [Rule], state: Snapshot, turns: Int, more: Int) {
  require state.ends_within(rules, turns), turns <= more
  decreases max(turns, 0)

  claim state.ends_within(rules, more)

  prove every id in 0..rules.size {
    if state.waiting.has(id) {
      more > 0 and state.after_turn(rules, id).ends_within(rules, more - 1)
    }
  } by {
    more_turns_do(rules, state.after_turn(rules, id), turns - 1, more - 1)
  }
}

spec fn choices_end(rules: [Rule], state: Snapshot, count: Int, limit: Time) -> Bool {
  require count <= rules.size

  limit.turns >= 0 and every id in 0..count {
    if state.waiting.has(id) { state.after_turn(rules, id).ends_within(rules, limit.turns) }
  }
}

// There are only so many choices of who goes next, so the largest of their limits does for all.
proof fn one_limit_does(rules: [Rule], state: Snapshot, count: Int) {
  require 0 <= count <= rules.size, every id in 0..count { not prolongs(rules, state, id) }

  claim any limit: Time { choices_end(rules, state, count, limit) }

  if count == 0 { return }

  one_limit_does(rules, state, count - 1)
  if not state.waiting.has(count - 1) { return }

  next = state.after_turn(rules, count - 1)
  prove next.finishes(rules)
  prove every ours: Time, theirs: Time {
    if next.ends_within(rules, ours.turns) and choices_end(rules, state, count - 1, theirs) {
      choices_end(rules, state, count, Time { turns: max(ours.turns, theirs.turns) })
    }
  } by {
    most = max(ours.turns, theirs.turns)
    more_turns_do(rules, next, ours.turns, most)
  }
}

proof fn some_rule_prolongs(rules: [Rule], state: Snapshot) {
  claim state.finishes(rules) or prolongs(rules, state, prolonger(rules, state, rules.size))

  if prolongs(rules, state, prolonger(rules, state, rules.size)) { return }
  one_limit_does(rules, state, rules.size)
  prove every limit: Time {
    if choices_end(rules, state, rules.size, limit) { state.finishes(rules) }
  } by {
    finishes_by(rules, state, Time { turns: limit.turns + 1 })
  }
}

proof fn finishes_by(rules: [Rule], state: Snapshot, limit: Time) {
  require state.ends_within(rules, limit.turns)

  claim state.finishes(rules)
}

proof fn never_finishes(run: LongestRun, turn: Int) {
  require run.is_endless(), turn >= 0

  claim prolongs(run.rules, run.state(turn), run.taker(turn))

  if turn > 0 { never_finishes(run, turn - 1) }

  some_rule_prolongs(run.rules, run.state(turn))
}

pub proof fn takes_turn(run: LongestRun, turn: Int) {
  require run.is_endless(), turn >= 0

  claim 0 <= run.taker(turn) < run.rules.size and run.state(turn).waiting.has(run.taker(turn))
  claim identical(run.state(turn + 1), run.state(turn).after_turn(run.rules, run.taker(turn)))

  never_finishes(run, turn)
}

// ## It settles into a group of rules that never stop

pub proof fn acts_again(run: LongestRun, id: RuleId, time: Time) {
  require run.recurs(id)

  claim run.acts_from(id, time.turns)
}

spec fn have_stopped(run: LongestRun, count: Int, time: Time) -> Bool {
  time.turns >= 0 and every id in 0..count { run.recurs(id) or not run.acts_from(id, time.turns) }
}

proof fn stoppers_stop(run: LongestRun, count: Int) {
  claim any time: Time { have_stopped(run, count, time) }

  if count <= 0 { return }

  stoppers_stop(run, count - 1)
  if run.recurs(count - 1) { return }

  // The later of the two times does for this rule and for those before it.
  prove every ours: Time, theirs: Time {
    if not run.acts_from(count - 1, ours.turns) and have_stopped(run, count - 1, theirs) {
      have_stopped(run, count, Time { turns: max(ours.turns, theirs.turns) })
    }
  }
}

pub proof fn becomes_steady(run: LongestRun) {
  require run.is_endless()

  claim any time: Time { run.is_steady(time.turns) }

  stoppers_stop(run, run.rules.size)
}

// A turn on which nothing acts leaves fewer rules waiting, so those can't go on forever.
pub proof fn some_rule_recurs(run: LongestRun, steady: Int, turn: Int) {
  require run.is_steady(steady), steady <= turn
  decreases run.state(turn).waiting.size

  claim any id in 0..run.rules.size { run.recurs(id) }

  takes_turn(run, turn)
  if not run.acts(run.taker(turn), turn) {
    empty_turn_leaves_fewer(run.rules, run.state(turn), run.taker(turn))
    some_rule_recurs(run, steady, turn + 1)
  }
}

proof fn empty_turn_leaves_fewer(rules: [Rule], state: Snapshot, taker: RuleId) {
  require 0 <= taker < rules.size, state.waiting.has(taker), not state.order.lets_act(rules[taker])

  claim state.after_turn(rules, taker).waiting.size < state.waiting.size
}
