// Narrows a set of rules down to those that might act forever.
//
// In an endless run, some group of rules acts again and again, and after a while nothing else does.
// So the group has to keep itself going with no help. Rules that can't be in such a group are
// struck out until no more can be, and if none are left, every run ends.
import bitset { BitSet }
import ./growth { size }
import ./rules { FieldId, RuleId }

// What it takes for one rule to go on acting. `sources` are the rules that can trigger it.
pub data Upkeep {
  sources: List<RuleId>,
  watches: List<FieldId>,
  writes: List<Write>,
  needs: List<Need>,
}

// A write only goes on changing its field while one of the `renewers` goes on acting.
pub data Write { field: FieldId, renewers: List<RuleId> }

// A condition that each of the `breakers` leaves false, and only the `menders` can make true again.
pub data Need { breakers: BitSet, menders: List<RuleId> }

pub spec data Group { members: List<RuleId> }

pub spec fn Group.has(self, rule: RuleId) -> Bool {
  opaque

  @members.has(rule)
}

// Whether each rule of the group is triggered from inside it, and has its needs met there.
pub spec fn keeps_going(upkeeps: [Upkeep], group: Group) -> Bool {
  every rule: RuleId {
    if group.has(rule) {
      0 <= rule < upkeeps.size
        and is_triggered_from(upkeeps, group, upkeeps[rule])
        and has_needs_met(group, upkeeps[rule])
    }
  }
}

pub spec fn is_triggered_from(upkeeps: [Upkeep], group: Group, upkeep: Upkeep) -> Bool {
  any source in upkeep.sources {
    0 <= source < upkeeps.size and group.has(source) and any write in upkeeps[source].writes {
      upkeep.watches.has(write.field) and any renewer in write.renewers { group.has(renewer) }
    }
  }
}

pub spec fn has_needs_met(group: Group, upkeep: Upkeep) -> Bool {
  every need in upkeep.needs {
    every breaker: RuleId {
      if group.has(breaker) and need.breakers.has(breaker) {
        any mender in need.menders { group.has(mender) }
      }
    }
  }
}

spec fn is_within(group: Group, live: BitSet) -> Bool {
  every rule: RuleId {
    if group.has(rule) { live.has(rule) }
  }
}

// Whether `breaker` stops a rule for good, when only the `live` rules act.
fn shuts_off(live: BitSet, breaker: RuleId, upkeep: Upkeep) -> Bool {
  upkeep.needs.any(need => need.breakers.has(breaker) and not need.menders.any(id => live.has(id)))
}

// Whether one of a rule's sources can trigger it again and again, when only the `live` rules act.
pub fn feeds(upkeeps: [Upkeep], live: BitSet, source: RuleId, upkeep: Upkeep) -> Bool {
  live.has(source) and not shuts_off(live, source, upkeep) and upkeeps[source].writes.any(write => {
    upkeep.watches.has(write.field) and write.renewers.any(id => live.has(id))
  })
}

fn is_fed(upkeeps: [Upkeep], live: BitSet, rule: RuleId) -> Bool {
  claim every group: Group {
    if keeps_going(upkeeps, group) and is_within(group, live) and group.has(rule) { result }
  }

  upkeep = upkeeps[rule]
  upkeep.sources.any(source => feeds(upkeeps, live, source, upkeep))
}

fn strike(edit live: BitSet, rule: Size) {
  proved require live.has(rule)
  claim size(live) < size(old live)

  live.remove(rule)
}

fn strike_unfed(upkeeps: [Upkeep], edit live: BitSet) {
  claim every group: Group {
    if keeps_going(upkeeps, group) and is_within(group, old live) { is_within(group, live) }
  }

  claim size(live) <= size(old live)

  var is_settled = false
  while not is_settled {
    decreases size(live) + Int(not is_settled)

    spec before = live
    is_settled = true
    for rule in 0..upkeeps.size {
      invariant size(live) + Int(not is_settled) <= size(before)

      if live.has(rule) and not is_fed(upkeeps, live, rule) {
        strike(edit live, rule)
        is_settled = false
      }
    }
  }
}

// Whether a rule is still fed once all that it shuts off has stopped.
fn outlasts_itself(upkeeps: [Upkeep], live: BitSet, rule: RuleId) -> Bool {
  claim every group: Group {
    if keeps_going(upkeeps, group) and is_within(group, live) and group.has(rule) { result }
  }

  var rest = copy live
  for other, upkeep in upkeeps {
    invariant every group: Group {
      if keeps_going(upkeeps, group) and is_within(group, live) and group.has(rule) {
        is_within(group, rest)
      }
    }

    if shuts_off(live, rule, upkeep) { rest.remove(other) }
  }

  strike_unfed(upkeeps, edit rest)
  rest.has(rule)
}

pub fn find(upkeeps: [Upkeep]) -> BitSet {
  claim every group: Group {
    if keeps_going(upkeeps, group) { is_within(group, result) }
  }

  var live = BitSet(), is_settled = false
  for rule in 0..upkeeps.size { live.add(rule) }
  while not is_settled {
    decreases size(live) + Int(not is_settled)

    spec before = live
    strike_unfed(upkeeps, edit live)
    is_settled = true
    for rule in 0..upkeeps.size {
      invariant size(live) + Int(not is_settled) <= size(before)

      if live.has(rule) and not outlasts_itself(upkeeps, live, rule) {
        strike(edit live, rule)
        is_settled = false
      }
    }
  }

  live
}
