# Notes

## Open questions
SPEC.md leaves these open. Each has the answer that's assumed here.

- **Which cycles are "feasible"?** Any where one whole lap can set off another. So
  `if tries < 3 then add 1 to tries` isn't certified if it watches `tries`, although it ends. One that
  runs down before a second lap is certified, although a rule of it may act, and email, twice. The
  alternatives are to certify whatever ends, or to refuse every cycle of kept links.
- **When is a rule's condition tested?** When its turn comes, which may be after other rules have
  run. So a link that a written value contradicts is still kept if a third rule could put the value
  right in between, unseen by the waiting rule. Dropping that link could certify a real loop.
- **Does writing the value that a field already has trigger anything?** No, only a change does. In a
  shop where every write triggers, the certificate doesn't hold.
- **Can one edit from outside change several fields?** No: one field changes, and the rules finish
  before the next edit. This decides which rules are triggered together. Loops don't depend on it.
  If one save can change two tags, then a rule that holds on one and a rule that releases on the
  other compete, and that isn't reported.
- **Is the order in which emails leave part of the result?** No. Which emails are sent, how often,
  and the values that they quote are.
- **Does disabling a rule reach other orders?** Each order is analyzed alone. A rule that anything
  disables or enables may start out either way, but only this order's rules switch it meanwhile.
- **Should input with no rules be refused?** It's certified, with exit code 0. So is an empty pipe
  from a command that failed.
- **Should names allow combining marks?** They're refused, which rules out most Hindi and Thai words,
  and an é that's stored as two characters. So are digits other than 0 to 9.

## Rules that must always hold
1. If I'm told that my rules finish, no order can keep them running forever, and no cycle can keep
   itself going for two laps.
2. A link is only dropped if that rule really can't set off the other.
3. Rules that touch separate fields, and can't trigger each other's inputs, are never called
   competitors.
4. If my rules finish and none compete, an order ends up the same whichever rule goes first.
5. A suggested priority never contradicts mine, even through a chain of others.
6. Once I add the suggested priorities, no competing pair is left.

## Other rules
- A percentage discount rounds the new amount to the nearest cent, and a half goes up. So two
  different percentages compete, since they can end a cent apart. So does a percentage with an
  addition or a subtraction.
- A discount is more than 0, and at most 100%. Nothing stops a number from going below zero.
- A line, and so a comment, ends at LF, CR, CR LF or any other of Unicode's line breaks.
- A number in a rule file has to fit 64 bits, counted in hundredths.
- A rule may write each field only once. Its emails quote the values after all of its writes.
- Two emails are the same if they have the same name and quote the same values of the same fields.
- Existing priorities that contradict each other are refused as bad input.
- A rule whose condition can never hold is pointed out, but doesn't change the exit code.
- A cycle of kept links isn't a loop if it disables or falsifies one of its own rules for good, or
  only rewrites the same values.
- Rules that can all trigger one another are one loop, shown as one cycle and a list of the rest.
- A suggestion favors the rule that's earlier in a chain of triggers, and then the one that's
  earlier in the file. None is given that follows from the others.
