// Judges an example by every firing order that the priorities allow.
import ./priorities { Priorities }
import ./replays { Run }
import ./rules { RuleId }
import ./runs { Shop, State }
import ./scopes { Cast }
import ./search { Budget, Outlook, Search }

pub type Verdict = passes | always_fails(Run) | depends(Run) | may_never_end(Run) | undecided

// What's known already of the example's runs that the priorities allow.
pub type Known = nothing | all_end | all_end_alike

pub fn judge(shop: Shop, priorities: Priorities, known: Known) -> Verdict {
  var budget = Budget()
  match take screen(shop, priorities, known, edit budget) {
    :passes => :passes
    :first_run_fails => first_failure(shop, priorities)
    :comes_back(takers) => :may_never_end(replays.endless(shop, priorities, takers))
    :doubted(doubts) => judge_doubts(shop, priorities, doubts, edit budget) catch _ { :undecided }
    :undecided => :undecided
  }
}

// Whether the example is found to pass. It saves the work of saying how one that doesn't fails.
pub fn passes(shop: Shop, priorities: Priorities, known: Known) -> Bool {
  var budget = Budget()
  screen(shop, priorities, known, edit budget) is :passes
}

// ## Whether it passes

// An example is `doubted` if all of its runs end, and each of these expectations is missed by one.
type Screening =
  | passes
  | first_run_fails
  | comes_back(takers: List<RuleId>)
  | doubted(List<Outlook>)
  | undecided

fn screen(shop: Shop, priorities: Priorities, known: Known, edit budget: Budget) -> Screening {
  from shop, priorities

  if known is :all_end_alike and first_run_passes(shop, priorities) is some(is_passed) {
    return if is_passed { :passes } else { :first_run_fails }
  }

  if known is :nothing {
    endless = first_endless_run(shop, priorities, edit budget) catch _ {
      some(short_endless_run(shop, priorities) else return :undecided)
    }

    if endless is some(takers) { return :comes_back(takers) }
  }

  doubts = search.doubts(shop, priorities, edit budget) catch _ {
    return if passes_unranked(shop) { :passes } else { :undecided }
  }

  if doubts.is_empty() { :passes } else { :doubted(doubts) }
}

// Priorities only rule out runs, but they can tie rules together, which makes the search longer.
fn passes_unranked(shop: Shop) -> Bool {
  var budget = Budget()
  search.doubts(shop, Priorities(shop.rules.size), edit budget).is_empty() catch _ { false }
}

// ## When one run stands for all

// Whether the first run meets every expectation. If all runs end alike, that's whether the example
// passes. Only the rules that bear on an expectation are given turns.
//
// The analysis found that runs end alike for the whole shop, but an example may give some rules as
// disabled. It's still true then: a disabled rule changes nothing, just as if it were left out, and
// leaving out a rule makes no others compete. verdicts.tests checks this, and no proof does.
//
// Returns none if the run is too long to follow. A search may still decide the example, since it
// takes one expectation at a time, and each of those may need fewer rules.
fn first_run_passes(shop: Shop, priorities: Priorities) -> Bool? {
  expected = List.filled_by(shop.example.expectations.size, id => id)
  (_, last) = search.first_run(shop, priorities, Cast(shop).deciding(shop, expected)) catch _ {
    return none
  }

  expected.all(id => shop.meets(last, id))
}

fn first_failure(shop: Shop, priorities: Priorities) -> Verdict {
  (takers, _) = search.first_run(shop, priorities, scopes.whole(shop, [])) catch _ {
    return :undecided
  }

  :always_fails(replays.failing(shop, priorities, takers))
}

// ## Whether the runs end

// Emails are left out, as they don't count in whether a run has come back.
fn whole_order(shop: Shop, priorities: Priorities) -> Search {
  Search(shop, priorities, scopes.whole(shop, []), :all)
}

fn first_endless_run(shop: Shop, priorities: Priorities, edit budget: Budget) -> List<RuleId>? {
  var cycles = Cast(shop).cycles(shop).map(scope => Search(shop, priorities, scope, :enough))
  var everything = whole_order(shop, priorities)
  everything.find(shop.start, edit budget, (state, _, edit left) => {
    for edit cycle in cycles {
      if cycle.may_go_on(state, edit left) { return none }
    }

    false
  })
}

// The lowest comes first, as it leaves the fewest states to search and gives a shorter run to
// read. The others are for a loop that only starts once a counter has gone some way. The numbers
// themselves aren't special: steps of 16 times cover a wide range in just three searches.
const counter_turn_limits = [4, 64, 1024]

// A counter that grows forever can lead the search away from a run that comes back. So this only
// gives so many turns to each rule that adds or subtracts. These are extra searches: if they find
// nothing, the example is left undecided, as the full search left it.
fn short_endless_run(shop: Shop, priorities: Priorities) -> List<RuleId>? {
  for allowed in counter_turn_limits {
    var everything = whole_order(shop, priorities), budget = Budget(search.max_extra_steps)
    run = everything.find(shop.start, edit budget, (_, turns, edit left) => {
      last = try turns.last()
      counts = shop.rules[last].effects.any((_, effect) => effect.operation is :add(_))
      if not counts { return none }
      left.spend(turns.size)
      if turns.count(taker => taker == last) > allowed { false } else { none }
    }) catch _ {
      continue
    }

    if run is not none { return run }
  }

  none
}

// ## How it fails

fn judge_doubts(
  shop: Shop,
  priorities: Priorities,
  take doubts: List<Outlook>,
  edit budget: Budget,
) -> Verdict {
  doubted = doubts.map(doubt => doubt.id)

  var everything = Search(shop, priorities, scopes.whole(shop, doubted), :all)
  failing = everything.find(shop.start, edit budget, (state, _, edit left) => {
    if not may_miss_any(edit doubts, state, edit left) { return false }
    if state.waiting.is_empty() { true } else { none }
  }) else panic("an expectation is missed in its scope, but in no whole run")

  // Each expectation may be met by some run, and yet no run meet them all.
  var jointly = Search(shop, priorities, Cast(shop).deciding(shop, doubted), :enough)
  passing = jointly.find(shop.start, edit budget, (state, _, edit left) => {
    for edit doubt in doubts {
      if not doubt.may_be_met(state, edit left) { return false }
    }

    if may_miss_any(edit doubts, state, edit left) { none } else { true }
  })

  run = replays.failing(shop, priorities, failing)
  if passing is none { :always_fails(run) } else { :depends(run) }
}

fn may_miss_any(edit doubts: List<Outlook>, state: State, edit budget: Budget) -> Bool {
  for edit doubt in doubts {
    if doubt.may_be_missed(state, edit budget) { return true }
  }

  false
}
