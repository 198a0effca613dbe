// Looks for priorities that make examples pass.
//
// It follows the runs of all of their expectations side by side. Where one of them could go several
// ways, it tries putting each ready rule ahead of the others. More priorities only ever rule out
// more runs, so whatever passes goes on passing.
import bitset { BitSet }
import ./priorities { Priorities, Priority }
import ./rules { RuleId }
import ./runs { Shop, State }
import ./scopes
import ./search { Budget, Outlook }
import ./verdicts { Known }

// Takes examples that depend on the firing order, and keeps each one that can pass along with those
// kept before it. Returns priorities that make the kept ones pass, or none if `usual` does.
// `known` is about the runs that `usual` allows.
pub fn needed(
  shops: [Shop],
  existing: Priorities,
  usual: Priorities,
  known: Known,
) -> List<Priority>? {
  var goals = List<Outlook>(), wanted = List<Priority>(), is_usual_enough = true
  for shop in shops {
    kept_count = goals.size
    var budget = Budget()
    found = {
      goals.append(search.doubts(shop, existing, edit budget))
      fix_newest(edit goals, kept_count, existing, wanted, edit budget)
    } catch _ {
      none
    }

    if found is some(all_wanted) {
      wanted = all_wanted
      is_usual_enough = is_usual_enough and verdicts.passes(shop, usual, known)
    } else {
      goals.truncate(kept_count)
    }
  }

  if is_usual_enough { none } else { trimmed(goals, existing, wanted) }
}

// Leaves out the priorities that the goals can do without, as far as an extra search can tell. If
// that gives up, the priorities still serve the goals, and only some of them may be needless.
fn trimmed(goals: [Outlook], existing: Priorities, take wanted: List<Priority>) -> List<Priority> {
  var budget = Budget(search.max_extra_steps), ranking = joined(existing, wanted)

  // The links of a chain go before the pair at its ends, or they could be left to stand in for it.
  places = ranking.superiors.map(superiors => superiors.count())
  wanted.sort_by(each => (places[each.second], -places[each.first]))

  // Most are usually spare, so it tries more at once for as long as that works.
  var kept = 0, batch = 1
  while kept < wanted.size {
    decreases (wanted.size - kept, batch)

    fewer = wanted[..kept] + wanted[min(kept + batch, wanted.size)..]
    looser = joined(copy existing, fewer)
    are_spare = {
      budget.spend(places.size * wanted.size / 100)  // This is for joining them.
      goals.all(goal => goal.stays_met(ranking, looser, edit budget))
    } catch _ {
      break
    }

    if are_spare {
      (wanted, ranking, batch) = (fewer, looser, batch * 2)
    } else if batch > 1 {
      batch /= 2
    } else {
      kept += 1
    }
  }

  wanted.sorted_by(each => (places[each.first], places[each.second]))
}

// `wanted` serves the first `kept_count` goals. Adding to it is quick, but may not be enough.
fn fix_newest(
  edit goals: List<Outlook>,
  kept_count: Size,
  existing: Priorities,
  wanted: [Priority],
  edit budget: Budget,
) -> List<Priority>? {
  if fix(edit goals[kept_count..], joined(existing, wanted), edit budget) is some(more) {
    return wanted + more
  }

  if kept_count == 0 { none } else { fix(edit goals, existing, edit budget) }
}

fn joined(take ranking: Priorities, more: [Priority]) -> Priorities {
  for each in more {
    if not ranking.add(each.first, each.second) { panic("a fix contradicts itself") }
  }

  ranking
}

// How far the run for one goal has got.
data Lead { goal: Size, state: State }

// All that the rest of the search depends on: the runs, and the priorities among the rules that may
// still take turns in them.
data Situation { leads: List<Lead>, superiors: List<List<Size>> }

// `failures` counts the dead ends that each goal has caused.
data Attempt { tried: Set<Situation> = Set(), failures: List<Int> }

fn fix(edit goals: [Outlook], ranking: Priorities, edit budget: Budget) -> List<Priority>? {
  var attempt = Attempt { failures: List.filled(goals.size, 0) }
  leads = List.filled_by(goals.size, goal => Lead { goal, state: goals[goal].start() })
  attempt.complete(edit goals, leads, ranking, edit budget)
}

// Returns what to add to `ranking`, so that every run from each lead meets its goal.
fn Attempt.complete(
  edit self,
  edit goals: [Outlook],
  leads: [Lead],
  ranking: Priorities,
  edit budget: Budget,
) -> List<Priority>? {
  max_depth 4000  // README.md gives this limit.

  budget.spend(ranking.superiors.size)
  var open = List<Lead>()
  for lead in leads {
    edit goal = goals[lead.goal]
    state = advanced(edit goal, lead.state, ranking, edit budget)
    if not goal.may_be_met(state, edit budget) {
      @failures[lead.goal] += 1
      return none
    }

    if goal.may_be_missed(state, edit budget) { open.push(Lead { goal: lead.goal, state }) }
  }

  // Taking the most troublesome first saves trying every way to meet goals that aren't at fault.
  next = open.max_by(lead => @failures[lead.goal]) else return List<Priority>()
  if not @tried.add(situation(edit goals, open, ranking, edit budget)) { return none }

  ready = next.state.ready(ranking)
  for first in ready {
    added = ready.filter(id => id != first).map(second => Priority { first, second })
    if @complete(edit goals, open, joined(copy ranking, added), edit budget) is some(rest) {
      return added + rest
    }
  }

  none
}

// Takes turns until the run ends, or there's a choice that may matter.
fn advanced(
  edit goal: Outlook,
  take state: State,
  ranking: Priorities,
  edit budget: Budget,
) -> State {
  for _ in 0..budget.steps {  // Each time round spends more than a step.
    budget.spend_on(state)
    ready = state.ready(ranking)
    taker = if ready is [only] {
      only
    } else {
      upcoming = upcoming_rules(edit goal, state, edit budget)
      ready.first_where(id => not goal.ties_of(id, edit budget).rivals.has_any(upcoming))
        else return state
    }

    state = goal.after_turn(state, taker)
  }

  fail search.Limit.steps
}

// Returns the rules that may still take turns.
fn upcoming_rules(edit goal: Outlook, state: State, edit budget: Budget) -> BitSet {
  scopes.spread(state.waiting, (id, _) => goal.ties_of(id, edit budget).woken)
}

fn situation(
  edit goals: [Outlook],
  leads: [Lead],
  ranking: Priorities,
  edit budget: Budget,
) -> Situation {
  var upcoming = BitSet()
  for lead in leads {
    upcoming.add_all(upcoming_rules(edit goals[lead.goal], lead.state, edit budget))
  }

  superiors = upcoming.list().map(id => ranking.superiors[id].list().filter(s => upcoming.has(s)))
  budget.spend(Size(superiors.sum(each => each.size)))
  Situation { leads, superiors }
}
