// Which rules go ahead of which others when both are waiting, including through chains.
import bitset { BitSet }
import ./growth
import ./rules { RuleId }

pub data Priority { first: RuleId, second: RuleId }

// `superiors` has, for each rule, all the rules that outrank it.
pub type Priorities { pub readonly superiors: List<BitSet> }
  // Priorities never contradict each other: they carry through chains, and no chain comes back.
  claim every a: RuleId { not @outranks(a, a) }
  claim every a: RuleId, b: RuleId, c: RuleId {
    if @outranks(a, b) and @outranks(b, c) { @outranks(a, c) }
  }

pub fn Priorities.new(rule_count: Size) -> Priorities {
  Priorities { superiors: List.filled(rule_count, BitSet()) }
}

pub fn Priorities.outranks(self, first: RuleId, second: RuleId) -> Bool {
  0 <= second < @superiors.size and @superiors[second].has(first)
}

pub fn Priorities.are_ordered(self, a: RuleId, b: RuleId) -> Bool {
  @outranks(a, b) or @outranks(b, a)
}

// Puts `first` ahead of `second`. Returns false, and changes nothing, if that's a contradiction.
pub fn Priorities.add(edit self, first: RuleId, second: RuleId) -> Bool {
  require 0 <= first < @superiors.size, 0 <= second < @superiors.size
  claim result == (first != second and not (old self).outranks(second, first))
  claim @superiors.size == old @superiors.size
  claim every a: RuleId, b: RuleId {
    @outranks(a, b)
      == ((old self).outranks(a, b)
        or (result
          and (a == first or (old self).outranks(a, first))
          and (b == second or (old self).outranks(second, b))))
  }

  if first == second or @outranks(second, first) { return false }

  var raised = copy @superiors[first]
  raised.add(first)
  for rule in 0..@superiors.size {
    invariant every b in 0..@superiors.size {
      every a: RuleId {
        @superiors[b].has(a)
          == ((old self).outranks(a, b)
            or (b < rule and raised.has(a) and (b == second or (old self).outranks(second, b))))
      }
    }

    if rule == second or @superiors[rule].has(second) { @superiors[rule].add_all(raised) }
  }

  true
}

// ## There are only so many priorities to add

// Whether these are two rules that could still be put either way round.
pub spec fn Priorities.leaves_open(self, pair: (RuleId, RuleId)) -> Bool {
  pair.0 != pair.1 and not @are_ordered(pair.0, pair.1)
}

pub spec fn Priorities.room(self) -> Int { growth.total_room(@superiors) }

pub spec fn Priorities.keeps(self, earlier: Priorities) -> Bool {
  @superiors.size == earlier.superiors.size and every a: RuleId, b: RuleId {
    if earlier.outranks(a, b) { @outranks(a, b) }
  }
}

pub proof fn room_shrinks(before: Priorities, after: Priorities, first: RuleId, second: RuleId) {
  require after.keeps(before), 0 <= first < before.superiors.size
  require after.outranks(first, second), not before.outranks(first, second)

  claim after.room() < before.room()

  growth.total_room_shrinks(before.superiors, after.superiors, second, Size(first))
}
