# Notes

## Open questions
None. The owner's answers to the earlier ones come first under "Other rules".

## Rules that must always hold
1. If I'm told that my rules finish, no order can keep them running forever, and no cycle can keep
   itself going for two laps.
2. A link is only dropped if that rule really can't set off the other.
3. Rules that touch separate fields, and can't trigger each other's inputs, are never called
   competitors, even if one save triggers both.
4. If my rules finish and none compete, an order ends up the same whichever rule goes first, after
   any save that my file allows.
5. A suggested priority never contradicts mine, even through a chain of others.
6. Once I add the suggested priorities, no competing pair is left for any such save.

## Other rules
The owner has decided these:
- A cycle is feasible if one whole lap can set off another. So `if tries < 3 then add 1 to tries` is
  a possible loop if it watches `tries`, although it ends. A cycle that runs down before a second lap
  is certified, although a rule of it may act, and email, twice.
- A condition is tested on the rule's turn, which may be after other rules have run. So a link that a
  written value contradicts is still kept if a third rule could put the value right in between,
  unseen by the waiting rule.
- Only a real change triggers. Writing the value that a field already has doesn't.
- One save from outside changes any one field, or some or all of those on one `together` line. The
  rules finish before the next save. Links and loops don't depend on these lines.
- The order in which emails leave doesn't count. Which are sent, how often, and the values that they
  quote do.
- Each order is analyzed alone. A rule that anything disables or enables may start out either way,
  but only this order's rules switch it meanwhile.
- Input with no rules is refused as bad input, even if it has comments or declarations.
- A name may have combining marks anywhere but at its start, and its digits are only 0 to 9. Names
  are compared exactly as typed, so é as one character and as two are different.
- A list of values may have one named `number`, but none named `not`.

These are the program's own:
- A percentage discount rounds the new amount to the nearest cent, and a half goes up. So two
  different percentages compete, since they can end a cent apart. So does a percentage with an
  addition or a subtraction.
- A discount is more than 0, and at most 100%. Nothing stops a number from going below zero.
- A line, and so a comment, ends at LF, CR, CR LF or any other of Unicode's line breaks.
- A number in a rule file has to fit 64 bits, counted in hundredths.
- A rule may write each field only once. Its emails quote the values after all of its writes.
- Two emails are the same if they have the same name and quote the same values of the same fields.
- Existing priorities that contradict each other are refused as bad input.
- A rule whose condition can never hold is pointed out, but doesn't change the exit code.
- A cycle of kept links isn't a loop if it disables or falsifies one of its own rules for good, or
  only rewrites the same values.
- Rules that can all trigger one another are one loop, shown as one cycle and a list of the rest.
- A suggestion favors the rule that's earlier in a chain of triggers, and then the one that's
  earlier in the file. None is given that follows from the others.
