# Notes

## Open questions
None.

## Rules that must always hold
1. If I'm told that my rules finish, no order can keep them running forever, and no cycle can keep
   itself going for two laps.
2. A link is only dropped if that rule really can't set off the other.
3. Rules that touch separate fields, and can't trigger each other's inputs, are never called
   competitors, even if one save triggers both.
4. If my rules finish and none compete, an order ends up the same whichever rule goes first, after
   any save that my file allows.
5. Whatever my examples ask for, the suggested priorities never contradict mine, even through a chain
   of others. Once I add them, no competing pair is left for any such save. Every kept example then
   passes, as does each that passed before, unless they push it past the limits, so that it's undecided.
6. If I'm told that an example passes, every firing order that my priorities allow ends, and meets
   its expectations. Any run that I'm shown can really happen.
7. A field that's `never negative` isn't negative in any starting order, result or email that the
   report works out.

## Other rules
SPEC.md and README.md give the rest.

The owner has decided these:
- Each order is analyzed alone, and its rules finish before its next save. A rule that anything
  disables or enables may start out either way, but only this order's rules switch it meanwhile.
- A link that a written value contradicts is still kept if a third rule could put the value right
  before the waiting rule's turn, unseen by it. That takes an action which can turn a value that the
  field can hold, and that fails the test, into one that passes it.
- The order in which emails leave doesn't count. Which are sent, how often, and the values that they
  quote do.
- A rule whose condition can never hold is pointed out.
- A number written with more than two decimals is bad input, wherever it stands, even if they're zeros.
- `number`, `never` and `negative` can be names. So `number, never` is a list of two values.

These are the program's own:
- A cycle of kept links isn't a loop if it only rewrites the same values, or if it disables or
  falsifies one of its own rules for good, with no rule to put that right as above. Counting toward a
  limit is a possible loop although it ends, unless the condition only leaves room for one step. That
  goes for `if tries < 3 then add 1 to tries`, and for subtracting from a `never negative` field.
- Rules that can all trigger one another are one loop, shown as one cycle and a list of the rest.
- A discount is more than 0, and at most 100%. A percentage rounds the new amount to the nearest cent,
  and a half goes up. So it competes with a different percentage, an addition or a subtraction, since
  they can end a cent apart. Two additions end alike, as do two subtractions, even near 0.
- A rule may write each field only once, and its emails quote the values after all of its writes. Two
  emails are the same if they have the same name and quote the same values of the same fields.
- A rule that's disabled still waits and takes its turn, so it holds up those that it outranks.
- Existing priorities that contradict each other are refused as bad input.
- The suggestions that examples need come first. Any other favors the rule that's earlier in a chain
  of triggers, and then the one that's earlier in the file. None is given that follows from the
  others.
- A number in a rule file has to fit 64 bits, counted in hundredths.
- A line, and so a comment, ends at LF, CR, CR LF or any other of Unicode's line breaks.
- In an example, `X is disabled` is about the field X if that has such a value, and otherwise about the
  rule X. `emailed is …` and `emailed < …` are about the field `emailed`, if there is one.
- `emailed receipt (total is -4)` is a test, so it's allowed of a `never negative` total. No email meets it.
- An unmet expectation is shown as typed, with one space for each gap, line break or comment.
