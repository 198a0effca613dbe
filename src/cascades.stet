// Which rules can be waiting for a turn at the same time, after one save from outside.
import bitset { BitSet }
import ./growth { total_room }
import ./links { Link }
import ./priorities { Priorities }
import ./rules { FieldId, Rule, RuleId, Save, able_to_act }
import ./semantics

// Each list has a set of rules for each rule.
pub type Cascade {
  pub readonly triggered: List<BitSet>,  // those that it can trigger
  compatible: List<BitSet>,  // those whose conditions let them wait beside it
  spared: List<BitSet>,  // those that can wait both before and after it acts
  peers: List<BitSet>,  // those that the same save or action can trigger along with it
}
  claim is_irreflexive(@compatible)

// Whether no rule is in its own set.
pub spec fn is_irreflexive(related: [BitSet]) -> Bool {
  every rule in 0..related.size { not related[rule].has(rule) }
}

pub fn Cascade.new(rules: [Rule], found: [Link], saves: [Save]) -> Cascade {
  proved require links.misses_nothing(rules, found)
  claim result.triggered.size == rules.size
  claim every from, writer in rules {
    every to, reader in rules {
      if semantics.can_set_off(rules, writer, reader) { result.triggered[from].has(to) }
    }
  }

  claim every a: RuleId, b: RuleId {
    if result.are_linked(a, b) { links.joins(found, a, b) }
  }

  var triggered = List.filled(rules.size, BitSet())
  for done, link in found {
    invariant every each in found[..done] {
      if each.obstacle is none and 0 <= each.from < rules.size { triggered[each.from].has(each.to) }
    }

    if link.obstacle is none { triggered[link.from].add(link.to) }
  }

  var peers = relation(rules, (a, b) => a.watches.any(field => b.watches.has(field)))
  for siblings in triggered + saves.map(save => watchers(rules, save)) {
    for sibling in siblings.iter() { peers[sibling].add_all(siblings) }
  }

  Cascade {
    triggered,
    compatible: relation(rules, can_both_wait),
    spared: relation(rules, spares),
    peers,
  }
}

// Whether either rule can trigger the other.
pub fn Cascade.are_linked(self, a: RuleId, b: RuleId) -> Bool {
  @triggered.get(a)?.has(b) == true or @triggered.get(b)?.has(a) == true
}

fn watchers(rules: [Rule], save: Save) -> BitSet {
  var found = BitSet()
  for id, rule in rules {
    if rule.watches.any(field => save.fields.has(field)) { found.add(id) }
  }

  found
}

// A rule that never acts is related to none, so it doesn't count as waiting beside another.
fn relation(rules: [Rule], holds: fn(Rule, Rule) -> Bool) -> List<BitSet> {
  claim is_irreflexive(result)

  var related = List.filled(rules.size, BitSet())
  able = able_to_act(rules)
  for a in able {
    first = rules[a]
    for b in able {
      if a != b and holds(first, rules[b]) { related[a].add(b) }
    }
  }

  related
}

fn agree_on(a: Rule, b: Rule, field: FieldId) -> Bool {
  a.accepted(field).overlaps(b.accepted(field))
}

// As in trial.stet, a rule only counts as waiting while its watched fields pass its tests.
fn can_both_wait(a: Rule, b: Rule) -> Bool {
  a.watches.all(field => not b.watches.has(field) or agree_on(a, b, field))
}

fn spares(actor: Rule, waiter: Rule) -> Bool {
  waiter.watches.all(
    field => agree_on(actor, waiter, field) and not links.contradicts(actor, waiter, field)
  )
}

// Returns, for each rule, the others that may be waiting when it is.
pub fn Cascade.companions(self, priorities: Priorities) -> List<BitSet> {
  claim is_irreflexive(result)

  var meetings = Meetings { companions: List.filled(@peers.size, BitSet()) }
  for rule, peers in @peers { meetings.meet(rule, peers, @compatible[rule]) }

  while meetings.unexplored.pop() is some((actor, waiter)) {
    invariant is_irreflexive(meetings.companions)
    decreases (total_room(meetings.companions), meetings.unexplored.size)

    if @spared[actor].has(waiter) and not priorities.outranks(waiter, actor) {
      meetings.meet(waiter, @triggered[actor], @compatible[waiter])
    }
  }

  meetings.companions
}

// The pairs that are found to wait together so far, and those whose turns are still to be followed.
data Meetings { companions: List<BitSet>, unexplored: List<(RuleId, RuleId)> = [] }

fn Meetings.meet(edit self, rule: RuleId, take others: BitSet, compatible: BitSet) {
  claim if is_irreflexive(old @companions) and not compatible.has(rule) {
    is_irreflexive(@companions)
  }

  claim total_room(@companions) < total_room(old @companions) or identical(self, old self)

  others.retain_all(compatible)
  others.remove_all(@companions[rule])
  for other in others.iter() {
    invariant total_room(@companions) < total_room(old @companions) or identical(self, old self)

    @companions[rule].add(other)
    @companions[other].add(rule)
    proof growth.total_room_shrinks(old @companions, @companions, rule, other)
    @unexplored.extend([(rule, other), (other, rule)])
  }
}
