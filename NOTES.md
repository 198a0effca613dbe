# Notes

## Open questions
SPEC.md doesn't say how the shop runs its rules. These are the answers assumed here.

- **When is a rule's condition tested?** When its turn comes, which may be after other rules have
  run. So a link that a written value contradicts is still kept if a third rule could put the value
  right in between, unseen by the waiting rule. Dropping that link could certify a real loop.
- **Does writing the value that a field already has trigger anything?** No, only a change does. In a
  shop where every write triggers, the certificate doesn't hold.
- **Can one edit from outside change several fields?** No: one field changes, and the rules finish
  before the next edit. This decides which rules are triggered together. Loops don't depend on it.
- **Is the order in which emails leave part of the result?** No. Which emails are sent, how often,
  and the values that they quote are.
- **Does disabling a rule reach other orders?** Each order is analyzed alone. A rule that anything
  disables or enables may start out either way, but only this order's rules switch it meanwhile.

## Rules that must always hold
1. If I'm told that my rules finish, no order can keep them running forever.
2. A link is only dropped if that rule really can't set off the other.
3. Rules that touch separate fields, and can't trigger each other's inputs, are never called
   competitors.
4. If my rules finish and none compete, an order ends up the same whichever rule goes first.
5. A suggested priority never contradicts mine, even through a chain of others.
6. Once I add the suggested priorities, no competing pair is left.
