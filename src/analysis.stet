// Everything that the command finds out about a set of rules.
import ./links { Link }
import ./rules { RuleSet }

pub data Analysis { links: List<Link> }

pub fn analyze(set: RuleSet) -> Analysis { Analysis { links: links.find(set.rules) } }
