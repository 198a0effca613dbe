// Finds the clashes that a set of priorities leaves unsettled. Their rules are the competitors.
//
// A priority only applies when both rules are waiting. So "C before B" doesn't settle their clash
// if B can take its turn ahead of A, the rule that triggers C. The test for that follows Aiken,
// Widom and Hellerstein, "Behavior of Database Production Rules" (1992).
import bitset { BitSet }
import ./cascades { Cascade }
import ./clashes { Clash }
import ./growth { room }
import ./priorities { Priorities }
import ./rules { RuleId }

// The `leaders` can be waiting together with no priority between them, and which goes first decides
// the clash at this position in the list. Usually they're the clash's own rules.
pub data Race { clash: Size, leaders: (RuleId, RuleId) }

// Returns one race for each clash that has any.
pub fn find(cascade: Cascade, found: [Clash], priorities: Priorities) -> List<Race> {
  companions = cascade.companions(priorities)
  var remaining = Remaining(companions.size)
  var races = direct_races(cascade, companions, priorities, found, edit remaining)
  each_indirect_contest(cascade, companions, priorities, (leaders, ours, theirs) => {
    for clash in remaining.take_between(ours, theirs) { races.push(Race { clash, leaders }) }
  })

  races.sorted_by(race => race.clash)
}

// Returns pairs that need a priority, of which there are some as long as there's a race. Direct
// races come first and alone, since settling them often ends the others. After that, it gives all
// the pairs that lead to a clash, as settling one at a time would take a round for each.
pub fn unordered_leaders(
  cascade: Cascade,
  found: [Clash],
  priorities: Priorities,
) -> List<(RuleId, RuleId)> {
  claim every pair in result { priorities.leaves_open(pair) }

  companions = cascade.companions(priorities)
  var remaining = Remaining(companions.size)
  direct = direct_races(cascade, companions, priorities, found, edit remaining)
  if not direct.is_empty() { return direct.map(race => race.leaders) }

  var pairs = List<(RuleId, RuleId)>()
  each_indirect_contest(cascade, companions, priorities, (leaders, ours, theirs) => {
    invariant every pair in pairs { priorities.leaves_open(pair) }

    if ours.iter().any(rule => remaining.rivals[rule].has_any(theirs)) { pairs.push(leaders) }
  })

  pairs
}

// The clashes that aren't direct races are added to `remaining`.
fn direct_races(
  cascade: Cascade,
  companions: [BitSet],
  priorities: Priorities,
  found: [Clash],
  edit remaining: Remaining,
) -> List<Race> {
  proved require cascades.is_irreflexive(companions)
  claim every race in result { priorities.leaves_open(race.leaders) }

  var races = List<Race>()
  for position, clash in found {
    if is_direct_race(cascade, companions, priorities, clash) {
      races.push(Race { clash: position, leaders: (clash.first, clash.second) })
    } else {
      remaining.add(clash, position)
    }
  }

  races
}

// Visits each pair of leaders whose camps hold more than just themselves.
fn each_indirect_contest(
  cascade: Cascade,
  companions: [BitSet],
  priorities: Priorities,
  visit: fn((RuleId, RuleId), BitSet, BitSet),
) {
  for a, others in companions {
    for b in others.iter_from(a) {
      if priorities.are_ordered(a, b) { continue }
      (ours, theirs) = camps(cascade, priorities, a, b)
      if ours.count() > 1 or theirs.count() > 1 { visit((a, b), ours, theirs) }
    }
  }
}

fn is_direct_race(
  cascade: Cascade,
  companions: [BitSet],
  priorities: Priorities,
  clash: Clash,
) -> Bool {
  if not companions[clash.first].has(clash.second) { return false }
  if priorities.are_ordered(clash.first, clash.second) { return false }

  // A clash is only sure to heal if nothing that the pair triggers can cut in ahead of the rerun.
  pair = [clash.first, clash.second]
  not clash.heals
    or pair.any(a => pair.any(b => cascade.triggered[a].has_any(priorities.superiors[b])))
}

// A leader, and the rules that it may set off which priorities put ahead of the other camp's.
data Camp { members: BitSet = BitSet(), triggered: BitSet = BitSet(), superiors: BitSet = BitSet() }

fn Camp.enlist(edit self, recruits: BitSet, cascade: Cascade, priorities: Priorities) {
  proved require are_new(recruits, @members)
  claim room(@members) <= room(old @members)
  claim if has_someone(recruits) { room(@members) < room(old @members) }

  @members.add_all(recruits)
  proof growth.room_shrinks(old @members, @members)
  for rule in recruits.iter() {
    @triggered.add_all(cascade.triggered[rule])
    @superiors.add_all(priorities.superiors[rule])
  }
}

spec fn are_new(recruits: BitSet, members: BitSet) -> Bool {
  every rule: RuleId { not (recruits.has(rule) and members.has(rule)) }
}

// Unlike `is_empty`, this names a member for proofs.
fn has_someone(rules: BitSet) -> Bool { rules.first_from(0) is not none }

fn camps(cascade: Cascade, priorities: Priorities, a: RuleId, b: RuleId) -> (BitSet, BitSet) {
  var sides = [Camp {}, Camp {}], recruits = [BitSet.of([a]), BitSet.of([b])]
  while has_someone(recruits[0]) or has_someone(recruits[1]) {
    invariant are_new(recruits[0], sides[0].members) and are_new(recruits[1], sides[1].members)
    decreases room(sides[0].members) + room(sides[1].members)

    for side in 0..2 { sides[side].enlist(recruits[side], cascade, priorities) }

    for side in 0..2 {
      recruits[side] = sides[side].triggered
      recruits[side].retain_all(sides[1 - side].superiors)
      recruits[side].remove_all(sides[side].members)
    }
  }

  (sides[0].members, sides[1].members)
}

// The clashes that have no race yet.
data Remaining { rivals: List<BitSet>, positions: Map<(RuleId, RuleId), Size> = Map() }

fn Remaining.new(rule_count: Size) -> Remaining {
  Remaining { rivals: List.filled(rule_count, BitSet()) }
}

fn Remaining.add(edit self, clash: Clash, position: Size) {
  @rivals[clash.first].add(clash.second)
  @rivals[clash.second].add(clash.first)
  @positions[(clash.first, clash.second)] = position
}

fn Remaining.take_between(edit self, ours: BitSet, theirs: BitSet) -> List<Size> {
  var taken = List<Size>()
  for a in ours.iter() {
    if not @rivals[a].has_any(theirs) { continue }
    for b in theirs.iter() {
      if not @rivals[a].remove(b) { continue }
      @rivals[b].remove(a)
      taken.push(@positions[(min(a, b), max(a, b))])
    }
  }

  taken
}
