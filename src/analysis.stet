// Everything that the command finds out about a set of rules.
import ./advice { Advice }
import ./clashes { Clash }
import ./links { Link }
import ./loops { Ending }
import ./races
import ./rules { RuleId, RuleSet }
import ./running
import ./together { Cascade }

// A clash that no priority settles. `leaders` is as in races.Race.
pub data Competitors { clash: Clash, leaders: (RuleId, RuleId) }

pub data Analysis {
  links: List<Link>,
  ending: Ending,
  competitors: List<Competitors>,
  advice: Advice,
}

pub fn analyze(set: RuleSet) -> Analysis {
  claim if result.ending is :finishes { running.always_finish(set.rules) }
  claim if result.ending is :finishes { running.have_no_feasible_cycle(set.rules) }
  claim links.misses_nothing(set.rules, result.links)
  claim every link in result.links { link.is_true_of(set.rules) }
  claim every pair in result.competitors {
    pair.clash.shares_a_field(set.rules)
      or links.joins(result.links, pair.clash.first, pair.clash.second)
  }

  claim result.advice.is_consistent_with(set.priorities)
  claim result.advice.leaves_nothing_out(set.priorities)
  claim terminates

  linked = links.find(set.rules)
  cascade = Cascade(set.rules, linked, set.saves)
  clashing = clashes.find(set, cascade)
  unsettled = races.find(cascade, clashing, set.priorities)
  Analysis {
    links: linked,
    ending: loops.ending(set.rules),
    competitors: unsettled.map(race => Competitors {
      clash: clashing[race.clash],
      leaders: race.leaders,
    }),
    advice: advice.settle(cascade, clashing, set.priorities),
  }
}

pub fn Analysis.is_clean(self) -> Bool { @ending is :finishes and @competitors.is_empty() }
