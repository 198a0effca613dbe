// Suggests priorities that leave no competitors.
import graph { Graph }
import ./cascades { Cascade }
import ./clashes { Clash }
import ./growth
import ./priorities { Priorities, Priority }
import ./races
import ./rules { RuleId }

// `combined` has both the existing priorities and the suggested ones.
pub data Advice { suggestions: List<Priority>, combined: Priorities }

// It starts with the `wanted` ones, apart from any that would be a contradiction.
pub fn settle(
  cascade: Cascade,
  found: [Clash],
  existing: Priorities,
  wanted: [Priority],
) -> Advice {
  claim result.is_consistent_with(existing)
  claim result.leaves_nothing_out(existing)
  claim races.unordered_leaders(cascade, found, result.combined).is_empty()
  claim terminates

  // Favoring the rule that's earlier in a chain saves reruns, and seldom needs further priorities.
  depths = chain_depths(cascade)
  var advice = Advice { suggestions: [], combined: existing }
  for each in wanted { advice.suggest(each.first, each.second) }

  // A new priority can move a race up to the rules that trigger its own, so look again each time.
  loop {
    invariant advice.is_consistent_with(existing)
    invariant advice.accounts_for_all(existing)
    decreases advice.combined.room()

    unsettled = races.unordered_leaders(cascade, found, advice.combined)
    if unsettled.is_empty() { break }
    advice.rank(unsettled, depths)
  }

  advice.suggestions = advice.suggestions.filter(each => not is_implied(advice.combined, each))
  proof pasting_restores_all(advice, existing)
  advice
}

// Puts each pair in order, with the rule that has the lesser depth first.
fn Advice.rank(edit self, pairs: [(RuleId, RuleId)], depths: [Int]) {
  claim every existing: Priorities {
    if (old self).is_consistent_with(existing) { @is_consistent_with(existing) }
  }

  claim every existing: Priorities {
    if (old self).accounts_for_all(existing) { @accounts_for_all(existing) }
  }

  // So each round of `settle` gets somewhere.
  claim if pairs.first() is some(pair) and (old @combined).leaves_open(pair) {
    @combined.room() < (old @combined).room()
  }

  for done, (a, b) in pairs {
    invariant if done == 0 { identical(@combined, old @combined) }

    (first, second) = if (depths[a], a) < (depths[b], b) { (a, b) } else { (b, a) }
    @suggest(first, second)
  }
}

fn Advice.suggest(edit self, first: RuleId, second: RuleId) {
  claim every existing: Priorities {
    if (old self).is_consistent_with(existing) { @is_consistent_with(existing) }
  }

  claim every existing: Priorities {
    if (old self).accounts_for_all(existing) { @accounts_for_all(existing) }
  }

  claim @combined.keeps(old @combined)
  claim @combined.room() <= (old @combined).room()
  claim if (old @combined).leaves_open((first, second)) {
    @combined.room() < (old @combined).room()
  }

  // This is refused if the priorities added so far already put the two the other way round.
  if not @combined.outranks(first, second) and @combined.add(first, second) {
    proof priorities.room_shrinks(old @combined, @combined, first, second)
    @suggestions.push(Priority { first, second })
  }
}

fn is_implied(combined: Priorities, priority: Priority) -> Bool {
  claim if result { has_between(combined, priority.first, priority.second) }

  combined.superiors[priority.second].iter()
    .any(between => combined.outranks(priority.first, between))
}

// Returns the length of the longest chain of triggers into each rule. A cycle counts as one rule.
fn chain_depths(cascade: Cascade) -> List<Int> {
  triggering = Graph.of(cascade.triggered, (edges, targets) => {
    for target in targets.iter() { edges.add(target) }
  })

  components = triggering.strongly_connected_components()
  var depths = List.filled(components.count, 0)
  for rule in reverse components.order {
    from = components.labels[rule]
    for target in triggering.successors(rule) {
      to = components.labels[target]
      if to != from { depths[to] = max(depths[to], depths[from] + 1) }
    }
  }

  components.labels.map(label => depths[label])
}

// ## Why suggestions never contradict the owner

// One set of Priorities, which by its type has no contradiction, holds both the old and the new.
pub spec fn Advice.is_consistent_with(self, existing: Priorities) -> Bool {
  @combined.keeps(existing)
    and every each in @suggestions { @combined.outranks(each.first, each.second) }
}

// So no chain of existing and suggested priorities leads from a rule back to itself.
pub proof fn no_chain_comes_back(advice: Advice, existing: Priorities, chain: [RuleId]) {
  require advice.is_consistent_with(existing), chain.size >= 2
  require every i in 1..chain.size {
    existing.outranks(chain[i - 1], chain[i])
      or advice.suggestions.has(Priority { first: chain[i - 1], second: chain[i] })
  }

  claim chain[0] != chain[chain.size - 1]

  chains_carry(advice.combined, chain, chain.size - 1)
}

proof fn chains_carry(ranking: Priorities, chain: [RuleId], last: Int) {
  require 1 <= last < chain.size
  require every i in 1..chain.size { ranking.outranks(chain[i - 1], chain[i]) }

  claim ranking.outranks(chain[0], chain[last])

  if last > 1 { chains_carry(ranking, chain, last - 1) }
}

// ## Why the suggestions that are left out aren't missed

// Any priorities that have the existing and the suggested ones have all of `combined`.
pub spec fn Advice.leaves_nothing_out(self, existing: Priorities) -> Bool {
  every pasted: Priorities {
    if @is_taken_in(pasted, existing) { pasted.keeps(@combined) }
  }
}

spec fn Advice.is_taken_in(self, pasted: Priorities, existing: Priorities) -> Bool {
  pasted.keeps(existing) and every each in @suggestions { pasted.outranks(each.first, each.second) }
}

spec fn has_between(ranking: Priorities, first: RuleId, second: RuleId) -> Bool {
  any between: RuleId {
    ranking.outranks(first, between) and ranking.outranks(between, second)
  }
}

spec fn Advice.accounts_for_all(self, existing: Priorities) -> Bool {
  every first: RuleId, second: RuleId {
    if @combined.outranks(first, second) {
      existing.outranks(first, second)
        or @suggestions.has(Priority { first, second })
        or has_between(@combined, first, second)
    }
  }
}

proof fn pasting_restores_all(advice: Advice, existing: Priorities) {
  require advice.is_consistent_with(existing), advice.accounts_for_all(existing)

  claim advice.leaves_nothing_out(existing)

  prove every pasted: Priorities, a: RuleId, b: RuleId {
    if advice.is_taken_in(pasted, existing) and advice.combined.outranks(a, b) {
      pasted.outranks(a, b)
    }
  } by {
    pasting_restores(advice, existing, pasted, a, b)
  }
}

// How many rules outrank this one.
spec fn place(ranking: Priorities, rule: RuleId) -> Int {
  if ranking.superiors.get(rule) is some(superiors) { growth.size(superiors) } else { -1 }
}

proof fn outranked_is_later(ranking: Priorities, a: RuleId, b: RuleId) {
  require ranking.outranks(a, b)

  claim place(ranking, a) < place(ranking, b)

  if not (0 <= a < ranking.superiors.size) { return }

  // Priorities carry through chains.
  prove every id: RuleId {
    if ranking.superiors[a].has(id) { ranking.outranks(id, a) and ranking.outranks(id, b) }
  }

  // So `b` has all of `a`'s superiors, and `a` as well.
  growth.room_shrinks(ranking.superiors[a], ranking.superiors[b])
}

proof fn pasting_restores(
  advice: Advice,
  existing: Priorities,
  pasted: Priorities,
  a: RuleId,
  b: RuleId,
) {
  spec combined = advice.combined

  require advice.accounts_for_all(existing),
    advice.is_taken_in(pasted, existing),
    combined.outranks(a, b)
  decreases max(place(combined, b) - place(combined, a), 0)

  claim pasted.outranks(a, b)

  prove every between: RuleId {
    if combined.outranks(a, between) and combined.outranks(between, b) { pasted.outranks(a, b) }
  } by {
    outranked_is_later(combined, a, between)
    outranked_is_later(combined, between, b)  // So each half is shorter than the whole.
    pasting_restores(advice, existing, pasted, a, between)
    pasting_restores(advice, existing, pasted, between, b)
  }
}
