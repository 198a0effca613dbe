// The pairs of rules whose order would matter if there were no priorities.
import ./cascades { Cascade }
import ./priorities { Priorities }
import ./rules { FieldId, Rule, RuleId, RuleSet }
import ./samples
import ./trial { Contrast, Pair }

// `first` is the one that's earlier in the file. If the clash `heals`, the two ways always end
// alike once the rule that went first has had another turn.
pub data Clash { first: RuleId, second: RuleId, heals: Bool, contrast: Contrast }

// Whether the writer writes a field that the other rule tests, writes or quotes.
pub spec fn touches(writer: Rule, other: Rule) -> Bool {
  any field, _ in writer.effects {
    other.conditions.has(field)
      or other.effects.has(field)
      or any email in other.emails { email.quotes.has(field) }
  }
}

pub spec fn Clash.shares_a_field(self, rules: [Rule]) -> Bool {
  0 <= @first < @second < rules.size
    and (touches(rules[@first], rules[@second]) or touches(rules[@second], rules[@first]))
}

spec fn Clash.has_a_cause(self, rules: [Rule], cascade: Cascade) -> Bool {
  @shares_a_field(rules) or cascade.are_linked(@first, @second)
}

pub fn find(set: RuleSet, cascade: Cascade) -> List<Clash> {
  claim every clash in result { clash.has_a_cause(set.rules, cascade) }

  census = Census(set)
  var found = List<Clash>()
  for first, companions in cascade.companions(Priorities(set.rules.size)) {
    invariant every clash in found { clash.has_a_cause(set.rules, cascade) }

    for second in first + 1..set.rules.size {
      a = set.rules[first]
      b = set.rules[second]
      if not companions.has(second) { continue }
      if not (affects(a, b) or affects(b, a) or cascade.are_linked(first, second)) { continue }

      match worst_agreement(set, census.pair(a, b)) {
        :same => {}
        :same_after_rerun(contrast) => found.push(Clash { first, second, heals: true, contrast })
        :differs(contrast) => found.push(Clash { first, second, heals: false, contrast })
      }
    }
  }

  found
}

fn affects(writer: Rule, other: Rule) -> Bool {
  claim result == touches(writer, other)

  other.used_fields().any(field => writer.effects.has(field))
}

fn worst_agreement(set: RuleSet, pair: Pair) -> trial.Agreement {
  var worst = trial.Agreement.same
  for start in samples.orders(set.fields, pair) {
    agreement = pair.agreement_on(start)
    match agreement {
      :same => {}
      :same_after_rerun(_) => if worst is :same { worst = agreement }
      :differs(contrast) if is_plain_to_see(contrast) => return agreement
      :differs(_) => if worst is not :differs(_) { worst = agreement }
    }
  }

  worst
}

// A different value or email is easier to follow than a difference in what happens next.
fn is_plain_to_see(contrast: Contrast) -> Bool {
  contrast.outcomes.any(facts => facts.any(fact => fact is :holds(_, _) | :sent(_, _)))
}

// ## The rest of the shop

// What the rules that can act do with each field: how many watch it, and whether it's a switch that
// none of them turns.
data Census { watcher_counts: List<Int>, is_fixed_switch: List<Bool> }

fn Census.new(set: RuleSet) -> Census {
  var watcher_counts = List.filled(set.fields.size, 0)
  var is_fixed_switch = set.fields.map(field => field.kind is :switch)
  for id in rules.able_to_act(set.rules) {
    for field in set.rules[id].watches { watcher_counts[field] += 1 }
    for field, _ in set.rules[id].effects { is_fixed_switch[field] = false }
  }

  Census { watcher_counts, is_fixed_switch }
}

// Sets up two rules that can act for their trials.
fn Census.pair(self, a: Rule, b: Rule) -> Pair {
  // A rule that starts out disabled, and stays so, can't make the firing order matter.
  always_on = (a.conditions.keys() + b.conditions.keys()).filter(field => @is_fixed_switch[field])
  Pair { rules: [a, b], observed: observed_fields(a, b, @watcher_counts), always_on }
}

// Returns the fields that two rules write and a third watches.
fn observed_fields(a: Rule, b: Rule, watcher_counts: [Int]) -> List<FieldId> {
  written = a.effects.keys() + b.effects.keys()
  watched = a.watches + b.watches
  written.filter(field => watcher_counts[field] > watched.count(each => each == field))
}
