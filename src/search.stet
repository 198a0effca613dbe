// Looks through a scope's firing orders for a run that gets somewhere.
import bitset { BitSet }
import ./priorities { Priorities }
import ./rules { RuleId }
import ./runs { ExpectationId, Shop, State }
import ./scopes { Cast, Scope }
import ./ties { Ties }

// README.md gives these limits.
pub const max_turns = 100_000
pub const max_steps = 50_000_000
const steps_per_turn = 20

// For an extra search, which may improve on an answer that's already safe to give. Giving up on one
// loses little, so it shouldn't add much to the seconds that a full search may have just taken.
pub const max_extra_steps = max_steps / 10

pub type Limit = turns | steps

pub type Budget { pub readonly steps: Size }

pub fn Budget.new(steps: Size = max_steps) -> Budget { Budget { steps } }

pub fn Budget.spend(edit self, steps: Size) {
  @steps = Size.of(@steps - steps) else fail Limit.steps
}

// Charging by a state's size limits memory as well as time.
pub fn Budget.spend_on(edit self, state: State) {
  @spend(steps_per_turn + state.values.size + state.waiting.size)
}

// Follows the scope's run in which the ready rule that's earliest in the file always goes next.
// Returns the rules that take turns, and the state that it ends in.
pub fn first_run(shop: Shop, priorities: Priorities, scope: Scope) -> (List<RuleId>, State) {
  var state = scope.part_of(shop.start), takers = List<RuleId>()
  for _ in 0..=max_turns {
    taker = state.ready(priorities).first() else return (takers, state)
    takers.push(taker)
    state = scope.part_of(shop.after_turn(state, taker))
  }

  fail Limit.turns
}

// Trying `enough` firing orders still finds every ending, and a run that never ends if there is
// one. But only trying them `all` is sure to find the first such run.
pub type Coverage = all | enough

// It remembers its answers, so each search is only asked one question.
pub type Search {
  shop: read Shop,
  priorities: read Priorities,
  pub readonly scope: Scope,
  coverage: Coverage,
  ties: Map<RuleId, Ties> = Map(),

  // Whether there's a run from each state. Those of the current run count as having one, so a run
  // that comes back to one of them is found.
  known: Map<State, Bool> = Map(),
}

// A state of the current run, as its position in `known`.
data Fork { position: Int, untried: List<RuleId> }

pub fn Search.new(
  shop: Shop,
  priorities: Priorities,
  take scope: Scope,
  coverage: Coverage,
) -> Search {
  Search { shop, priorities, scope, coverage }
}

// Returns the first run that comes back to a state, or that `judge` accepts. Given a state and the
// turns that led to it, `judge` returns true to accept, false to turn back, or none to go on. If
// the search has been used before, the run may stop short, where it joins one that was found then.
pub fn Search.find(
  edit self,
  start: State,
  edit budget: Budget,
  judge: fn(State, [RuleId], edit Budget) -> Bool? fails Limit,
) -> List<RuleId>? {
  var next = start, forks = List<Fork>(), turns = List<RuleId>()
  for _ in 0..budget.steps {  // Each time round spends more than a step.
    budget.spend_on(next)
    state = @scope.part_of(next)
    match @known.get(state) else judge(state, turns, edit budget) {
      some(true) => return turns
      some(false) => {}
      none => {
        if turns.size >= max_turns { fail Limit.turns }
        untried = @worth_trying(state, edit budget).reversed()
        forks.push(Fork { position: @known.position_or_insert(state, true), untried })
      }
    }

    while forks.last() is some(fork) and fork.untried.is_empty() {
      @known.value_at(fork.position) = false
      _ = forks.pop()
    }

    edit fork = forks.last() else return none
    taker = fork.untried.pop() else panic("a fork with nothing to try was kept")
    next = @shop.after_turn(@known.key_at(fork.position), taker)
    turns.truncate(forks.size - 1)
    turns.push(taker)
  }

  fail Limit.steps
}

// Enough is the first ready rule, its rivals, and whatever has to go before one of those can. Any
// other rule may as well go after whichever of them is first. This is a stubborn set, as in
// Valmari, "Stubborn Sets for Reduced State Space Generation" (1989).
fn Search.worth_trying(edit self, state: State, edit budget: Budget) -> List<RuleId> {
  ready = state.ready(@priorities)
  if @coverage is :all or ready.size < 2 { return ready }

  // One that fails its test of a field that it watches can't act until it's triggered again.
  stalled = ready.first_where(id => {
    rule = @shop.rules[id]
    rule.watches.any(field => rule.conditions.get(field)?.has(state.at(field)) == false)
  })

  if stalled is some(id) { return [id] }

  waiting = state.waiting_set()
  needed = scopes.spread(ready[..1], (id, found) => {
    var blockers = copy @priorities.superiors[id]
    blockers.retain_all(waiting)
    if blockers.has_any(found) { return BitSet() }
    if blockers.first_from(0) is some(blocker) { return BitSet.of([blocker]) }
    tied = @ties_of(id, edit budget)
    if waiting.has(id) { tied.rivals } else { tied.wakers }
  })

  ready.filter(id => needed.has(id))
}

fn Search.ties_of(edit self, id: RuleId, edit budget: Budget) -> Ties {
  budget.spend(1)
  if not @ties.has(id) {
    budget.spend(@scope.rules.count())
    @ties[id] = ties.find(@shop, @priorities, @scope, id)
  }

  @ties[id]
}

// Whether a run of the scope comes back to a state, or is too long to follow.
pub fn Search.may_go_on(edit self, start: State, edit budget: Budget) -> Bool {
  run = @find(start, edit budget, (_, _, _) => none) catch :turns { return true }
  run is not none
}

// How one expectation can turn out, in an example whose runs all end.
pub type Outlook { pub readonly id: ExpectationId, missing: Search, meeting: Search }

pub fn Outlook.new(shop: Shop, priorities: Priorities, cast: Cast, id: ExpectationId) -> Outlook {
  from shop, priorities

  search = Search(shop, priorities, cast.deciding(shop, [id]), :enough)
  Outlook { id, missing: search, meeting: search }
}

pub fn Outlook.start(self) -> State { @meeting.scope.part_of(@meeting.shop.start) }

pub fn Outlook.after_turn(self, state: State, id: RuleId) -> State {
  @meeting.scope.part_of(@meeting.shop.after_turn(state, id))
}

pub fn Outlook.ties_of(edit self, id: RuleId, edit budget: Budget) -> Ties {
  @meeting.ties_of(id, edit budget)
}

pub fn Outlook.may_be_missed(edit self, state: State, edit budget: Budget) -> Bool {
  @missing.may_end(@id, false, state, edit budget)
}

pub fn Outlook.may_be_met(edit self, state: State, edit budget: Budget) -> Bool {
  @meeting.may_end(@id, true, state, edit budget)
}

// Whether an expectation that every run meets under `strict` is always met under `loose` too.
pub fn Outlook.stays_met(self, strict: Priorities, loose: Priorities, edit budget: Budget) -> Bool {
  Search { shop, scope, .. } = @missing
  if scope.rules.iter().all(id => loose.superiors[id].has_all(strict.superiors[id])) { return true }

  var again = Search(shop, loose, scope, :enough)
  not again.may_end(@id, false, shop.start, edit budget)
}

fn Search.may_end(
  edit self,
  id: ExpectationId,
  is_met: Bool,
  start: State,
  edit budget: Budget,
) -> Bool {
  shop = @shop
  run = @find(start, edit budget, (state, _, _) => {
    is_settled = state.waiting.is_empty() or state.emailed.has(id)
    if is_settled { shop.meets(state, id) == is_met } else { none }
  })

  run is not none
}

// Returns the outlook of each expectation that some run misses. The example's runs must all end.
pub fn doubts(shop: Shop, priorities: Priorities, edit budget: Budget) -> List<Outlook> {
  from shop, priorities

  cast = Cast(shop)
  var found = List<Outlook>()
  for id in 0..shop.example.expectations.size {
    var outlook = Outlook(shop, priorities, cast, id)
    if outlook.may_be_missed(shop.start, edit budget) { found.push(outlook) }
  }

  found
}
