# Notes

## Open questions
None. The owner's answers to earlier questions come first under "Other rules".

## Rules that must always hold
1. If I'm told that my rules finish, no order can keep them running forever, and no cycle can keep
   itself going for two laps.
2. A link is only dropped if that rule really can't set off the other.
3. Rules that touch separate fields, and can't trigger each other's inputs, are never called
   competitors, even if one save triggers both.
4. If my rules finish and none compete, an order ends up the same whichever rule goes first, after
   any save that my file allows.
5. A suggested priority never contradicts mine, even through a chain of others, whatever my examples
   ask for.
6. Once I add the suggested priorities, no competing pair is left for any such save, whatever my
   examples ask for.
7. If I'm told that an example passes, every firing order that my priorities allow ends, and meets
   its expectations. Any run that I'm shown can really happen.
8. Once I add the suggested priorities, every kept example passes, as does each that passed before,
   unless they push it past the limits, so that it's undecided.
9. A field that's `never negative` isn't negative in any starting order, result or email that the
   report works out.

## Other rules
The owner has decided these:
- A cycle is feasible if one whole lap can set off another. So `if tries < 3 then add 1 to tries` is
  a possible loop if it watches `tries`, although it ends. A cycle that runs down before a second lap
  may be certified, although a rule of it may act, and email, twice. It needn't be.
- A condition is tested on the rule's turn, which may be after other rules have run. So a link that a
  written value contradicts is still kept if a third rule could put the value right in between,
  unseen by the waiting rule. That takes an action which can turn a value that the field can hold, and
  that fails the test, into one that passes it. The same decides whether a cycle falsifies one of its
  rules for good.
- Only a real change triggers. Writing the value that a field already has doesn't.
- One save from outside changes any one field, or some or all of those on one `together` line. The
  rules finish before the next save. Links and loops don't depend on these lines.
- The order in which emails leave doesn't count. Which are sent, how often, and the values that they
  quote do.
- Each order is analyzed alone. A rule that anything disables or enables may start out either way,
  but only this order's rules switch it meanwhile.
- Input with no rules is refused as bad input, even if it has comments or declarations.
- A name may have combining marks anywhere but at its start, and its digits are only 0 to 9. Names
  are compared exactly as typed, so é as one character and as two are different.
- A number written with more than two decimals is bad input, wherever it stands, even if they're zeros.
- A list of values may have one named `number`, but none named `not`.
- If the rules are certified and no pair competes, each example passes or fails, however many firing
  orders there are. Only a single run that's too long to follow may leave it undecided.
- A rule whose condition can never hold is pointed out. It keeps no link between other rules, and
  causes no loop or pair, whatever it watches, writes or disables. Priorities that name it still count.
- Examples change no link, loop, certificate or pair.
- The examples that depend on the firing order are taken in file order. Each is kept if some
  priorities that agree with mine would make it pass along with those already kept. The suggestions
  only differ from those of a file without examples if a kept one needs that.
- If a counter that grows forever is ahead of a loop, no endless run is the first, and a short one is
  shown.
- An example isn't kept if the search for its fix reaches the limit.
- An example stands below the fields and tags that it names.
- An action that would take a `never negative` field below 0 leaves it at 0. The rule's other actions
  happen, and its emails quote the 0. If the field was 0 already, that's no change.
- No order starts with such a field below 0, and no save takes it there. A negative number for it in
  a `set`, a `given` or a `save` is bad input. A test may compare it with any number, and a rule that
  needs it below 0 never acts.
- `never` and `negative` can be names, so `number, never` is a list of two values.

These are the program's own:
- A percentage discount rounds the new amount to the nearest cent, and a half goes up. So two
  different percentages compete, since they can end a cent apart. So does a percentage with an
  addition or a subtraction.
- A discount is more than 0, and at most 100%. Only `never negative` stops a number from going below
  zero.
- On a `never negative` field, an addition competes with a subtraction, since near 0 their order
  matters. Two subtractions end alike, as do two additions.
- A rule that keeps subtracting from such a field, and watches it, is a possible loop, although it
  ends at 0. It isn't if its condition only lets it act when one step gets there.
- `emailed receipt (total is -4)` is a test, so it's allowed of such a field, and no email meets it.
- A line, and so a comment, ends at LF, CR, CR LF or any other of Unicode's line breaks.
- A number in a rule file has to fit 64 bits, counted in hundredths.
- A rule may write each field only once. Its emails quote the values after all of its writes.
- Two emails are the same if they have the same name and quote the same values of the same fields.
- Existing priorities that contradict each other are refused as bad input.
- A cycle of kept links isn't a loop if it disables or falsifies one of its own rules for good, or
  only rewrites the same values.
- Rules that can all trigger one another are one loop, shown as one cycle and a list of the rest.
- The suggestions that examples need come first. Any other favors the rule that's earlier in a chain
  of triggers, and then the one that's earlier in the file. None is given that follows from the
  others.
- A rule that's disabled still waits and takes its turn, so it holds up those that it outranks.
- `X is disabled` is about the field X if that has such a value, and otherwise about the rule X.
- `emailed is …` and `emailed < …` are about the field `emailed`, if there is one.
- An unmet expectation is shown as typed, with one space for each gap, line break or comment.
