# Reviews

## 2027-01-08, of 83d9e8c

Two bugs. Both err on the safe side: I saw no false certificate, missed pair, wrong verdict, negative
value in a `never negative` field, or crash.

### Bugs

**1. An example is undecided although no rules compete, and the report says that the firing order
doesn't matter.**

    echo 'field points: number tags paid, gold'
    for n in $(seq 18); do echo "rule bonus$n when paid changes then add $n to points"; done
    echo 'rule tier when points changes if points >= 100 then tag gold'
    echo 'example e save tagged paid expect tagged gold'

- Right answer: `e passes`, and exit code 0. Every run ends with 171 points and the tag. README.md says
  that "rules whose order can't matter to an expectation add little", and that the limit is reached by
  rules "that all compete over it". None of these 19 competes.
- What it did: printed `Certified to finish`, then `No competing pairs: after any one field changes, the
  firing order doesn't matter.`, then `e is undecided`, with exit code 1, after 3 s. It suggests nothing
  that would clear it. With 17 bonuses the example passes.
- Each such example costs as much again. With 39 more, which add `given points is 1` to `39`, this file
  of 60 lines took 2 minutes, and all 40 were undecided.
- The same happens with `tags paid`, 20 rules `when paid changes if not held then hold`, and
  `example e save tagged paid expect held`. It also happens with 17 rules that each set a tag of their
  own, and one that watches and tests all 17 and sets the expected tag.

**2. A cycle that runs down before its second lap isn't certified.**

    field tries: number, never negative
    field asked: number
    field answered: number
    rule ask when answered changes if tries < 2 then add 1 to tries, add 1 to asked
    rule answer when asked changes then add 1 to tries, add 1 to answered

- Right answer: certified, and exit code 0. `tries` starts at 0 or more, and one lap adds 2, so on no
  order can `ask` begin a second. NOTES.md has it as the owner's decision that "a cycle that runs down
  before a second lap is certified".
- What it did: `Not certified to finish. 1 possible loop: ask -> answer -> ask`, with exit code 1.
- SPEC.md allows a needless warning, and README.md says that a loop "may stop for a reason that it
  doesn't see". So it may be NOTES.md that promises too much.

### For the owner to decide

README.md or NOTES.md names the first three of these gaps.

- **Only declared saves are checked.** Rules that watch different fields and write the same one don't
  compete unless a `together` line has both fields. A forgotten line gives exit code 0, and the only
  hint is the words "after any one field changes".
- **Examples are often undecided in a middling shop.** I generated shops of discounts, points, holds,
  tags and emails, with eight examples each. Some example was undecided in 2 of 40 shops of 30 rules,
  10 of 40 of 45 rules, and 19 of 40 of 60 rules. One still was when cut down to seven rules, with a
  loop between points and a percentage. Once the suggestions were added, all were decided at once, but
  the report doesn't say to try that.
- **A counter that grows forever is only `undecided`.** That's the verdict on an example that triggers
  `rule count when n changes then add 1 to n`, although its only run never ends. The loop is reported.
- **`1.000` is read as 1,** although a number has "up to two decimals". So for someone who writes a
  thousand that way, `if total >= 1.000` holds for a total of 5, with no warning. `1,000` is refused.

### What I tried

- A brute-force model of my own, on 17,500 random shops of 2 to 11 rules, with priorities, `together`
  lines, `disable`, percentages and `never negative`. It agreed with 41,000 verdicts, before and after
  adding the suggestions, and with 3,300 choices of which example to keep. Certified shops ended alike
  with the suggestions, and with as few priorities as left no pair.
- 11,500 more certified shops of up to five rules, from every starting order within a few cents of 0.
- `never negative` at 0, a cent either side, `-0`, negative amounts and the 64-bit limit. Runs of
  99,999 to 100,002 turns, rules on 40 fields, and 30 examples that contradict each other.
- The sample cut short at every character, doubled, read through a link, and with 4,000 random changes
  of words. The report piped back in, a full disk, a folder, CR LF, a byte order mark and escape codes.
