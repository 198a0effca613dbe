# Reviews

## 2027-01-08, of 83d9e8c

Two bugs. Both err on the safe side: I saw no false certificate, missed pair, wrong verdict, negative
value in a `never negative` field, or crash.

### Bugs

**1. An example is undecided although no rules compete, and the report says that the firing order
doesn't matter.**

    echo 'field points: number tags paid, gold'
    for n in $(seq 18); do echo "rule bonus$n when paid changes then add $n to points"; done
    echo 'rule tier when points changes if points >= 100 then tag gold'
    echo 'example e save tagged paid expect tagged gold'

- Right answer: `e passes`, and exit code 0. Every run ends with 171 points and the tag. README.md says
  that "rules whose order can't matter to an expectation add little", and that the limit is reached by
  rules "that all compete over it". None of these 19 competes.
- What it did: printed `Certified to finish`, then `No competing pairs: after any one field changes, the
  firing order doesn't matter.`, then `e is undecided`, with exit code 1, after 3 s. It suggests nothing
  that would clear it. With 17 bonuses the example passes.
- Each such example costs as much again. With 39 more, which add `given points is 1` to `39`, this file
  of 60 lines took 2 minutes, and all 40 were undecided.
- The same happens with `tags paid`, 20 rules `when paid changes if not held then hold`, and
  `example e save tagged paid expect held`. It also happens with 17 rules that each set a tag of their
  own, and one that watches and tests all 17 and sets the expected tag.

**2. A cycle that runs down before its second lap isn't certified.**

    field tries: number, never negative
    field asked: number
    field answered: number
    rule ask when answered changes if tries < 2 then add 1 to tries, add 1 to asked
    rule answer when asked changes then add 1 to tries, add 1 to answered

- Right answer: certified, and exit code 0. `tries` starts at 0 or more, and one lap adds 2, so on no
  order can `ask` begin a second. NOTES.md has it as the owner's decision that "a cycle that runs down
  before a second lap is certified".
- What it did: `Not certified to finish. 1 possible loop: ask -> answer -> ask`, with exit code 1.
- SPEC.md allows a needless warning, and README.md says that a loop "may stop for a reason that it
  doesn't see". So it may be NOTES.md that promises too much.

### For the owner to decide

README.md or NOTES.md names the first three of these gaps.

- **Only declared saves are checked.** Rules that watch different fields and write the same one don't
  compete unless a `together` line has both fields. A forgotten line gives exit code 0, and the only
  hint is the words "after any one field changes".
- **Examples are often undecided in a middling shop.** I generated shops of discounts, points, holds,
  tags and emails, with eight examples each. Some example was undecided in 2 of 40 shops of 30 rules,
  10 of 40 of 45 rules, and 19 of 40 of 60 rules. One still was when cut down to seven rules, with a
  loop between points and a percentage. Once the suggestions were added, all were decided at once, but
  the report doesn't say to try that.
- **A counter that grows forever is only `undecided`.** That's the verdict on an example that triggers
  `rule count when n changes then add 1 to n`, although its only run never ends. The loop is reported.
- **`1.000` is read as 1,** although a number has "up to two decimals". So for someone who writes a
  thousand that way, `if total >= 1.000` holds for a total of 5, with no warning. `1,000` is refused.

### What I tried

- A brute-force model of my own, on 17,500 random shops of 2 to 11 rules, with priorities, `together`
  lines, `disable`, percentages and `never negative`. It agreed with 41,000 verdicts, before and after
  adding the suggestions, and with 3,300 choices of which example to keep. Certified shops ended alike
  with the suggestions, and with as few priorities as left no pair.
- 11,500 more certified shops of up to five rules, from every starting order within a few cents of 0.
- `never negative` at 0, a cent either side, `-0`, negative amounts and the 64-bit limit. Runs of
  99,999 to 100,002 turns, rules on 40 fields, and 30 examples that contradict each other.
- The sample cut short at every character, doubled, read through a link, and with 4,000 random changes
  of words. The report piped back in, a full disk, a folder, CR LF, a byte order mark and escape codes.

## 2027-01-08, of 5e756ce

A second review of the same code, aimed at what the first left out. Three more bugs: two give needless
warnings, and one is slow. I saw no false certificate, wrong verdict or crash.

### Bugs

**1. A link that the written value contradicts is kept if a third rule merely lowers the number.**

    field total: number
    field shipping: number
    tags gift, free, wrapped, vip
    rule comp when gift changes if tagged gift then set total to 0, tag free, tag wrapped
    rule insure when free changes if total >= 500 then set shipping to 20
    rule wrap when wrapped changes then set shipping to 3
    rule vip-discount when vip changes if tagged vip then discount total by 10%

- Right answer: `comp -> insure` is dropped, no pair competes, and the exit code is 0, as it is without
  the last line. SPEC.md drops a link "where the written value contradicts the next rule's condition".
  NOTES.md only keeps it "if a third rule could put the value right", and no discount takes 0 to 500.
- What it did: `--links` shows the link as kept. It reports `insure and wrap` as competing, from
  `total is 1000`, although the two only wait together when the total is 0. The exit code is 1.
  `subtract 10 from total` does the same on a total that's never negative.
- It also costs the certificate. These rules are reported as the loop `comp -> big -> coupon -> comp`,
  although nothing raises the total after `comp`. NOTES.md says that a cycle isn't a loop if it
  "falsifies one of its own rules for good". Without the subtraction, they're certified.

      field total: number, never negative
      field points: number field visits: number field gifts: number
      rule comp when gifts changes then set total to 0, add 1 to points
      rule big when points changes if total >= 500 then add 1 to visits
      rule coupon when visits changes then subtract 5 from total, add 1 to gifts

**2. A rule that never acts can make two others compete.** Replace the last line of bug 1's first file
with:

    field points: number, never negative
    rule dead when vip changes if points < 0 then set total to 600

- Right answer: `dead` is pointed out, and the exit code stays 0. NOTES.md says that "a rule whose
  condition can never hold is pointed out, but doesn't change the exit code".
- What it did: printed `dead never acts`, but kept `comp -> insure`, and reported `insure and wrap`, with
  exit code 1.
- It needn't write anything. These rules give exit code 0 without the last line. With it, they give 1,
  and the pair `a and b`, because "t changes and changes back, triggering its watchers".

      tags t
      rule a when held changes if held then release, untag t
      rule b when t or held changes if held then tag t
      rule dead when t changes if held and not held then email z

**3. Sixteen rules that list ZIP codes take two minutes.** This is a shipping rate and a tax for each of
eight zones, in a file of 1 MB:

    echo "field zip: $(seq -f 'z%g' -s ', ' 40000)"
    echo 'field status: new, paid field shipping: number field tax: number'
    for n in $(seq 0 7); do
      zone=$(seq -f 'z%g' -s ' or ' $((n * 5000 + 1)) $((n * 5000 + 5000)))
      echo "rule ship$n when status changes if zip is $zone then set shipping to $n"
      echo "rule tax$n when status changes if zip is $zone then set tax to $n"
    done

- Right answer: the all-clear, in seconds. There are no links, and the zones don't overlap. A list is
  the only way to name a zone whose codes aren't one range, and README.md gives no limit on its length.
- What it did: gave the all-clear after 114 s. The time grows with the square of the lists: eight
  shipping rules alone took 2.6 s for 8,000 codes, and 60 s for 41,000.

### For the owner to decide

- **A pair can be shown with the same words for both orders,** as `total may round its own way on other
  amounts`. That tells the reader nothing about which to put first. It was 13 of 196,000 random pairs.
  README.md allows needless warnings.
- **An example whose save changes nothing passes without a word.** With `field s: a, b` and
  `rule x when s changes then hold`, `example e save s is a expect not held` passes, since `s` starts
  at `a` and no rule runs. That's as README.md says, but a forgotten `given` then tests nothing.

### What I tried

- What the report shows, against a model of my own, on 52,000 random shops. Each pair's values and
  emails follow from its starting order, each loop is made of kept links, and no suggestion follows from
  the others. 101,000 examples had the right verdict, first run and `Unmet` line, word for word.
- 61,000 shops with their rules shuffled, which changed no link, certificate or pair, and with a rule
  added that never acts, which changed the exit code of 9 (bug 2).
- The ticket's "today's report": 3,000 shops with no `never negative` field, against a build of 9f6a4e8.
- Long lists of values, pairs of rules on 14 numbers tuned to be slow (2 s at worst), up to 10 counters
  ahead of a loop, and 20 to 40 examples on up to 10 discounts, agreeing and conflicting.
- Options and odd paths, closed input and output, UTF-16, and mistyped conditions.
