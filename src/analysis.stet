// Everything that the command finds out about a set of rules.
import ./advice { Advice }
import ./clashes { Clash }
import ./fixes
import ./links { Link }
import ./loops { Ending }
import ./races
import ./rules { RuleId, RuleSet }
import ./semantics
import ./runs
import ./cascades { Cascade }
import ./verdicts { Known, Verdict }

// A clash that no priority settles. `leaders` is as in races.Race.
pub data Competitors { clash: Clash, leaders: (RuleId, RuleId) }

// What's found of an example. It `stays_unsettled` if it depends on the firing order, and the
// suggestions don't make it pass.
pub data Finding { verdict: Verdict, stays_unsettled: Bool }

pub data Analysis {
  links: List<Link>,
  ending: Ending,
  competitors: List<Competitors>,
  advice: Advice,
  findings: List<Finding>,  // for each example
}

pub fn analyze(set: RuleSet) -> Analysis {
  claim if result.ending is :finishes { semantics.always_finish(set.rules) }
  claim if result.ending is :finishes { semantics.have_no_feasible_cycle(set.rules) }
  claim links.misses_nothing(set.rules, result.links)
  claim every link in result.links { link.is_true_of(set.rules) }
  claim every pair in result.competitors {
    pair.clash.shares_a_field(set.rules)
      or links.joins(result.links, pair.clash.first, pair.clash.second)
  }

  claim result.advice.is_consistent_with(set.priorities)
  claim result.advice.leaves_nothing_out(set.priorities)
  claim terminates

  linked = links.find(set.rules)
  cascade = Cascade(set.rules, linked, set.saves)
  clashing = clashes.find(set, cascade)
  unsettled = races.find(cascade, clashing, set.priorities)
  ending = loops.ending(set.rules)

  known = known_of(ending, has_competitors: not unsettled.is_empty())
  var judged = List<Verdict>(), open = List<runs.Shop>()
  for example in set.examples {
    shop = runs.Shop(set, example)
    verdict = verdicts.judge(shop, set.priorities, known)
    if verdict is :depends(_) { open.push(shop) }
    judged.push(verdict)
  }

  once_settled = known_of(ending, has_competitors: false)
  var advised = advice.settle(cascade, clashing, set.priorities, [])
  if fixes.needed(open, set.priorities, advised.combined, once_settled) is some(wanted) {
    advised = advice.settle(cascade, clashing, set.priorities, wanted)
  }

  findings = List.filled_by(judged.size, id => Finding {
    verdict: judged[id],
    stays_unsettled: judged[id] is :depends(_)
      and not verdicts.passes(runs.Shop(set, set.examples[id]), advised.combined, once_settled),
  })

  Analysis {
    links: linked,
    ending,
    competitors: unsettled.map(race => Competitors {
      clash: clashing[race.clash],
      leaders: race.leaders,
    }),
    advice: advised,
    findings,
  }
}

fn known_of(ending: Ending, has_competitors: Bool) -> Known {
  if ending is not :finishes {
    :nothing
  } else if has_competitors {
    :all_end
  } else {
    :all_end_alike
  }
}

pub fn Analysis.is_clean(self) -> Bool {
  @ending is :finishes
    and @competitors.is_empty()
    and @findings.all(each => each.verdict is :passes)
}
