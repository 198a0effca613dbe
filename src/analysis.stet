// Everything that the command finds out about a set of rules.
import ./advice { Advice }
import ./clashes { Clash }
import ./links { Link }
import ./loops { Ending }
import ./races
import ./rules { RuleId, RuleSet }
import ./running
import ./runs
import ./together { Cascade }
import ./verdicts { Verdict }

// A clash that no priority settles. `leaders` is as in races.Race.
pub data Competitors { clash: Clash, leaders: (RuleId, RuleId) }

pub data Analysis {
  links: List<Link>,
  ending: Ending,
  competitors: List<Competitors>,
  advice: Advice,
  verdicts: List<Verdict>,  // for each example
}

pub fn analyze(set: RuleSet) -> Analysis {
  claim if result.ending is :finishes { running.always_finish(set.rules) }
  claim if result.ending is :finishes { running.have_no_feasible_cycle(set.rules) }
  claim links.misses_nothing(set.rules, result.links)
  claim every link in result.links { link.is_true_of(set.rules) }
  claim every pair in result.competitors {
    pair.clash.shares_a_field(set.rules)
      or links.joins(result.links, pair.clash.first, pair.clash.second)
  }

  claim result.advice.is_consistent_with(set.priorities)
  claim result.advice.leaves_nothing_out(set.priorities)
  claim terminates

  linked = links.find(set.rules)
  cascade = Cascade(set.rules, linked, set.saves)
  clashing = clashes.find(set, cascade)
  unsettled = races.find(cascade, clashing, set.priorities)
  ending = loops.ending(set.rules)
  judged = set.examples.map(example => {
    verdicts.judge(runs.Shop(set, example), set.priorities, is_certified: ending is :finishes)
  })

  Analysis {
    links: linked,
    ending,
    competitors: unsettled.map(race => Competitors {
      clash: clashing[race.clash],
      leaders: race.leaders,
    }),
    advice: advice.settle(cascade, clashing, set.priorities),
    verdicts: judged,
  }
}

pub fn Analysis.is_clean(self) -> Bool {
  @ending is :finishes and @competitors.is_empty() and @verdicts.all(each => each is :passes)
}
