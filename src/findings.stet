// Takes the owner's examples through the analysis: judges each one, says which priorities they
// need, and then finds those that the suggestions don't fix.
import ./fixes
import ./loops { Ending }
import ./priorities { Priorities, Priority }
import ./rules { RuleSet }
import ./runs { Shop }
import ./verdicts { Known, Verdict }

// What's found of an example. It `stays_unsettled` if it depends on the firing order, and the
// suggestions don't make it pass.
pub data Finding { verdict: Verdict, stays_unsettled: Bool = false }

// The examples, as judged under the owner's own priorities. Those that depend on the firing order
// are open, since suggestions may still make them pass.
pub type Judged {
  findings: List<Finding> = [],
  open: List<Shop> = [],
  open_positions: List<Size> = [],  // in `findings`
  once_settled: Known,              // of an open example's runs, once no pair competes
}

pub fn judge(set: RuleSet, ending: Ending, has_competitors: Bool) -> Judged {
  known: Known = match ending {
    :may_loop(_) => :nothing
    :finishes if has_competitors => :all_end
    :finishes => :all_end_alike
  }

  // An example is only open if all of its runs end, even in a shop that isn't certified.
  var judged = Judged { once_settled: if ending is :finishes { :all_end_alike } else { :all_end } }
  for position, example in set.examples {
    shop = Shop(set, example)
    verdict = verdicts.judge(shop, set.priorities, known)
    if verdict is :depends(_) {
      judged.open.push(shop)
      judged.open_positions.push(position)
    }

    judged.findings.push(Finding { verdict })
  }

  judged
}

// Returns the priorities that the open examples need, or none if `usual` serves them already. That
// has the existing priorities, and those that would be suggested if there were no examples.
pub fn Judged.wanted(self, existing: Priorities, usual: Priorities) -> List<Priority>? {
  fixes.needed(@open, existing, usual, @once_settled)
}

// Returns a finding for each example. `settled` has the existing and the suggested priorities.
pub fn Judged.conclude(take self, settled: Priorities) -> List<Finding> {
  for at, shop in @open {
    is_fixed = verdicts.passes(shop, settled, @once_settled)
    @findings[@open_positions[at]].stays_unsettled = not is_fixed
  }

  take @findings
}
