// Everything that the command finds out about a set of rules.
import ./advice { Advice }
import ./cascades { Cascade }
import ./clashes { Clash }
import ./findings { Finding }
import ./links { Link }
import ./loops { Ending }
import ./races
import ./rules { RuleId, RuleSet }
import ./semantics

// A clash that no priority settles. `leaders` is as in races.Race.
pub data Competitors { clash: Clash, leaders: (RuleId, RuleId) }

pub data Analysis {
  links: List<Link>,
  ending: Ending,
  competitors: List<Competitors>,
  advice: Advice,
  findings: List<Finding>,  // for each example
}

pub fn analyze(set: RuleSet) -> Analysis {
  claim if result.ending is :finishes { semantics.always_finish(set.rules) }
  claim if result.ending is :finishes { semantics.have_no_feasible_cycle(set.rules) }
  claim links.misses_nothing(set.rules, result.links)
  claim every link in result.links { link.is_true_of(set.rules) }
  claim every pair in result.competitors {
    pair.clash.shares_a_field(set.rules)
      or links.joins(result.links, pair.clash.first, pair.clash.second)
  }

  claim result.advice.is_consistent_with(set.priorities)
  claim result.advice.leaves_nothing_out(set.priorities)
  claim terminates

  linked = links.find(set.rules)
  cascade = Cascade(set.rules, linked, set.saves)
  clashing = clashes.find(set, cascade)
  unsettled = races.find(cascade, clashing, set.priorities)
  ending = loops.ending(set.rules)

  judged = findings.judge(set, ending, has_competitors: not unsettled.is_empty())
  var advised = advice.settle(cascade, clashing, set.priorities, [])
  if judged.wanted(set.priorities, usual: advised.combined) is some(wanted) {
    advised = advice.settle(cascade, clashing, set.priorities, wanted)
  }

  Analysis {
    links: linked,
    ending,
    competitors: unsettled.map(race => Competitors {
      clash: clashing[race.clash],
      leaders: race.leaders,
    }),
    findings: judged.conclude(advised.combined),
    advice: advised,
  }
}

pub fn Analysis.is_clean(self) -> Bool {
  @ending is :finishes
    and @competitors.is_empty()
    and @findings.all(each => each.verdict is :passes)
}
