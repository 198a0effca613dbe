// Everything that the command finds out about a set of rules.
import ./links { Link }
import ./loops { Ending }
import ./rules { RuleSet }

pub data Analysis { links: List<Link>, ending: Ending }

pub fn analyze(set: RuleSet) -> Analysis {
  Analysis { links: links.find(set.rules), ending: loops.ending(set.rules) }
}

pub fn Analysis.is_clean(self) -> Bool { @ending is :finishes }
