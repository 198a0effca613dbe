// Looks through a scope's firing orders for a run that gets somewhere.
import ./priorities { Priorities }
import ./rules { RuleId }
import ./runs { ExpectationId, Shop, State }
import ./scopes { Cast, Scope }

// README.md gives these limits.
pub const max_turns = 100_000
pub const max_steps = 50_000_000
const steps_per_turn = 20

pub type Limit = turns | steps

pub type Budget { pub readonly steps: Size }

pub fn Budget.new(steps: Size = max_steps) -> Budget { Budget { steps } }

pub fn Budget.spend(edit self, steps: Size) {
  @steps = Size.of(@steps - steps) else fail Limit.steps
}

// Charging by a state's size limits memory as well as time.
pub fn Budget.spend_on(edit self, state: State) {
  @spend(steps_per_turn + state.values.size + state.waiting.size)
}

// It remembers its answers, so each search is only asked one question.
pub type Search {
  shop: read Shop,
  priorities: read Priorities,
  pub readonly scope: Scope,

  // Whether there's a run from each state. Those of the current run count as having one, so a run
  // that comes back to one of them is found.
  known: Map<State, Bool> = Map(),
}

// A state of the current run, as its position in `known`.
data Fork { position: Int, untried: List<RuleId> }

pub fn Search.new(shop: Shop, priorities: Priorities, take scope: Scope) -> Search {
  Search { shop, priorities, scope }
}

// Returns the first run that comes back to a state, or that `judge` accepts. Given a state and the
// turns that led to it, `judge` returns true to accept, false to turn back, or none to go on. If
// the search has been used before, the run may stop short, where it joins one that was found then.
pub fn Search.find(
  edit self,
  start: State,
  edit budget: Budget,
  judge: fn(State, [RuleId], edit Budget) -> Bool? fails Limit,
) -> List<RuleId>? {
  var next = start, forks = List<Fork>(), turns = List<RuleId>()
  loop {
    budget.spend_on(next)
    state = @scope.part_of(next)
    match @known.get(state) else judge(state, turns, edit budget) {
      some(true) => return turns
      some(false) => {}
      none => {
        if turns.size >= max_turns { fail Limit.turns }
        untried = state.ready(@priorities).reversed()
        forks.push(Fork { position: @known.position_or_insert(state, true), untried })
      }
    }

    while forks.last() is some(fork) and fork.untried.is_empty() {
      @known.value_at(fork.position) = false
      _ = forks.pop()
    }

    edit fork = forks.last() else return none
    taker = fork.untried.pop() else panic("a fork with nothing to try was kept")
    next = @shop.after_turn(@known.key_at(fork.position), taker)
    turns.truncate(forks.size - 1)
    turns.push(taker)
  }
}

// Whether a run of the scope comes back to a state, or is too long to follow.
pub fn Search.may_go_on(edit self, start: State, edit budget: Budget) -> Bool {
  run = @find(start, edit budget, (_, _, _) => none) catch :turns { return true }
  run is not none
}

// How one expectation can turn out, in an example whose runs all end.
pub type Outlook { pub readonly id: ExpectationId, missing: Search, meeting: Search }

pub fn Outlook.new(shop: Shop, priorities: Priorities, cast: Cast, id: ExpectationId) -> Outlook {
  from shop, priorities

  search = Search(shop, priorities, cast.deciding(shop, [id]))
  Outlook { id, missing: search, meeting: search }
}

pub fn Outlook.may_be_missed(edit self, state: State, edit budget: Budget) -> Bool {
  @missing.may_end(@id, false, state, edit budget)
}

pub fn Outlook.may_be_met(edit self, state: State, edit budget: Budget) -> Bool {
  @meeting.may_end(@id, true, state, edit budget)
}

fn Search.may_end(
  edit self,
  id: ExpectationId,
  is_met: Bool,
  start: State,
  edit budget: Budget,
) -> Bool {
  shop = @shop
  run = @find(start, edit budget, (state, _, _) => {
    is_settled = state.waiting.is_empty() or state.emailed.has(id)
    if is_settled { shop.meets(state, id) == is_met } else { none }
  })

  run is not none
}

// Returns the outlook of each expectation that some run misses. The example's runs must all end.
pub fn doubts(shop: Shop, priorities: Priorities, edit budget: Budget) -> List<Outlook> {
  from shop, priorities

  cast = Cast(shop)
  var found = List<Outlook>()
  for id in 0..shop.example.expectations.size {
    var outlook = Outlook(shop, priorities, cast, id)
    if outlook.may_be_missed(shop.start, edit budget) { found.push(outlook) }
  }

  found
}
