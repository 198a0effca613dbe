// The part of a shop that bears on one question about an example.
//
// No rule outside a scope changes what those inside it watch or test. It can hold one up by its
// priority, but priorities carry through chains, so it can always go first itself. So as long as
// the other rules finish, a scope's own runs are just what the whole shop's runs look like from
// inside.
import bitset { BitSet }
import graph { Graph }
import ./growth
import ./rules { FieldId, RuleId }
import ./runs { ExpectationId, Shop, State }

pub data Scope { rules: BitSet, fields: BitSet, expectations: List<ExpectationId> }

pub fn Scope.part_of(self, take state: State) -> State {
  state.values.retain(entry => @fields.has(entry.0))
  state.waiting.retain(id => @rules.has(id))
  state.emailed.retain(id => @expectations.has(id))
  state
}

pub fn whole(shop: Shop, take expectations: List<ExpectationId>) -> Scope {
  rules = BitSet().complement(shop.rules.size)
  Scope { rules, fields: BitSet().complement(shop.watchers.size), expectations }
}

// Returns the seeds, and all that `next` leads to. It's given a rule, and those found so far.
pub fn spread<E>(seeds: [RuleId], next: fn(RuleId, BitSet) -> BitSet fails E) -> BitSet {
  var found = BitSet(), unexplored = copy seeds
  for id in seeds { found.add(id) }
  while unexplored.pop() is some(rule) {
    decreases (growth.room(found), unexplored.size)

    var fresh = next(rule, found)
    fresh.remove_all(found)
    if fresh.first_from(0) is none { continue }

    spec before = found
    found.add_all(fresh)
    proof growth.room_shrinks(before, found)
    for id in fresh.iter() { unexplored.push(id) }
  }

  found
}

// Returns the rules that are listed under any of these fields.
fn under(by_field: [BitSet], fields: [FieldId]) -> BitSet {
  var found = BitSet()
  for field in fields { found.add_all(by_field[field]) }
  found
}

// The rules that may act in some run of an example, and for each field, those of them that write
// it.
pub type Cast { actors: BitSet, writers: List<BitSet> }

pub fn Cast.new(shop: Shop) -> Cast {
  var writers = List.filled(shop.watchers.size, BitSet()), readers = copy shop.watchers
  for id, rule in shop.rules {
    for field, _ in rule.effects { writers[field].add(id) }
    for field, _ in rule.conditions { readers[field].add(id) }
  }

  first = shop.start.waiting.filter(id => shop.would_act(shop.start, id))
  actors = spread(first, (actor, found) => {
    affected = under(readers, shop.rules[actor].effects.keys()).list()
    BitSet.of(affected.filter(id => not found.has(id) and may_act(shop, writers, found, id)))
  })

  for edit each in writers { each.retain_all(actors) }
  Cast { actors, writers }
}

// Whether the save and these actors may trigger a rule, and let each of its tests pass.
fn may_act(shop: Shop, writers: [BitSet], actors: BitSet, id: RuleId) -> Bool {
  rule = shop.rules[id]
  if shop.example.disabled.has(id) { return false }
  if not (shop.start.waiting.has(id) or under(writers, rule.watches).has_any(actors)) {
    return false
  }

  rule.conditions.all((field, allowed) => {
    allowed.has(shop.start.at(field)) or writers[field].iter().any(writer => {
      if not actors.has(writer) { return false }
      :set(value) = shop.rules[writer].effects[field].operation else return true
      allowed.has(value)
    })
  })
}

// Returns the scope that decides these expectations.
pub fn Cast.deciding(self, shop: Shop, take expectations: List<ExpectationId>) -> Scope {
  var fields = List<FieldId>(), senders = List<RuleId>()
  for id in expectations {
    match shop.example.expectations[id].test {
      :field(field, _) => fields.push(field)
      :email(test) => {
        fields.extend(test.quoted.map(((field, _)) => field))
        for actor in @actors.iter() {
          if shop.rules[actor].emails.any(email => test.fits(email)) { senders.push(actor) }
        }
      }
    }
  }

  Scope { ..@around(shop, senders, fields), expectations }
}

// Returns a scope for each group of rules that may trigger one another round and round. A run can
// only go on forever if it does so in one of these.
pub fn Cast.cycles(self, shop: Shop) -> List<Scope> {
  sources = Graph.filled_by(shop.rules.size, (edges, id) => {
    for source in under(@writers, shop.rules[id].watches).iter() { edges.add(source) }
  })

  components = sources.strongly_connected_components()
  groups = components.to_lists().filter(group => sources.is_on_cycle(components, group[0]))
  groups.map(group => group.sorted()).sorted().map(group => @around(shop, group, []))
}

// Returns the least scope that has these rules and fields.
fn Cast.around(self, shop: Shop, take seeds: List<RuleId>, wanted: [FieldId]) -> Scope {
  for writer in under(@writers, wanted).iter() { seeds.push(writer) }
  rules = spread(seeds, (id, _) => under(@writers, shop.rules[id].inputs()))

  var fields = BitSet()
  for field in wanted + rules.list().flat_map(id => shop.rules[id].inputs()) { fields.add(field) }
  Scope { rules, fields, expectations: [] }
}
