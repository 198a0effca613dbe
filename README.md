# automations

Checks a shop's when-then order rules. It reports possible endless loops, pairs of rules whose firing
order changes the result, and priorities that would settle those pairs.

    stet build
    tmp/main examples/shop.rules            # or pipe the rules in
    tmp/main examples/shop.rules --links    # also lists what triggers what, and the dropped links

The exit code is 0 if the rules are certified to finish and none compete, 1 if there's something to
look at, 2 if the input can't be used or has no rules, and 3 if the report couldn't be written. This
is part of [the report](examples/shop.report) on [the example](examples/shop.rules):

    Not certified to finish. 1 possible loop:
      hold-for-review -> never-hold-vips -> hold-for-review

    4 competing pairs:
      ...
      vip-discount and redeem-coupon
        Starting from: total is 100, status is new, tagged vip, tagged coupon
          vip-discount first: total is 85
          redeem-coupon first: total is 85.50

It ends with `priority` lines to paste into the rule file. They make the result certain, but only you
know which result you meant, so read them first.

## Writing rules

```
field total: number                  # up to two decimals
field status: new, paid, shipped
tags vip, reviewed
together total, status, vip          # one save can change these at once

rule review
  when total or status changes
  if total >= 500 and status is new or paid and not tagged reviewed
  then hold, tag reviewed, email owner (total), disable thank

rule thank
  when status changes
  then email thanks

priority review before thank
```

Declare fields and tags above their first use. `held` is built in. Line breaks don't matter, and `#`
starts a comment. Names are made of letters, the digits 0 to 9, `-`, `_` and, except at the start,
combining marks. They're compared exactly as typed. A field or a tag can't be named `not` or `tagged`,
and a value can't be named `not`.

**A save that changes several fields is only checked if you declare it.** A `together` line lists two
or more fields, tags or `held`, and says that one save can change any one, some or all of them. You
may have many, and they aren't merged: with `together a, b` and `together b, c`, no save changes both
`a` and `c`. They can add competing pairs, but change no link or loop.

| Part | Forms |
|-|-|
| `when … changes` | fields, tags or `held`, joined by `or` |
| `if` (optional), joined by `and` | `held`, `not held`, `tagged T`, `not tagged T` |
| | for a list of values: `F is A or B`, `F is not A or B` (neither) |
| | for a number: `F is N`, `F is not N`, `F < N`, `F <= N`, `F > N`, `F >= N` |
| `then`, joined by `,` or `and` | `tag T`, `untag T`, `hold`, `release`, `set F to VALUE` |
| | `add N to F`, `subtract N from F`, `discount F by N`, `discount F by N%` |
| | `email NAME`, or `email NAME (F, G)` if it quotes fields |
| | `disable RULE`, `enable RULE` |

## How rules run

The report is about a shop that works like this. NOTES.md has the details.

1. A save from outside changes one field of an order, or several that are on one `together` line. All
   of its values are written before any rule runs.
2. Whenever a field changes, the rules that watch it start waiting, unless they already are.
3. Any waiting rule may go next, unless another waiting rule has priority over it, directly or
   through a chain of priorities.
4. On its turn a rule stops waiting. If it's enabled and its condition holds just then, it does all
   of its actions at once.

## What you can rely on

The analysis errs toward warning. A reported loop may stop for a reason that it doesn't see, and a
pair's example may start from an order that never arises while both rules are waiting. So a suggested
priority may not be needed.

**Proved,** of the rules once they've been read. src/running.stet defines a turn and a run for these
proofs, with no limit on an order's numbers.
- Certified rules finish: on every order, whichever rules are waiting, and whichever goes next.
- Certified rules have no feasible cycle: on no order can the rules of a cycle, each triggering the
  next with no others in between, go round twice. One that can is refused, even if it has a limit.
- A link is only dropped, or left off the list, if the one rule can't set off the other. That is, on
  no order can it be the last to trigger the other before that acts, whatever turns come in between.
  The test that a dropped link names does fail, and the search for competitors is given every link
  that can set a rule off.
- A link is always dropped if it sets a watched field to a value that the watcher's condition refuses.
- Two rules are only called competitors if there's a kept link between them, or one writes a field
  that the other tests, writes or quotes. Whether a rule is enabled counts as a field that it tests.
- No chain of existing and suggested priorities leads from a rule back to itself.
- Priorities are suggested until the search finds no pair that needs one. One is only left off the
  list if it follows from yours and the listed ones. That the search misses no pair is only tested.
- A file with no rules never gets a report.
- The analysis never runs forever. That doesn't limit its time, or rule out a crash.

**Only tested,** against a separate model that tries every firing order, on sampled orders. The random
shops have up to twelve rules, every form of the language, and amounts from a cent to billions. Their
runs start from saves of one field and of several.
- If rules are certified and none compete, every firing order ends alike.
- With the suggested priorities added, no competitors are left, and certified rules end alike. So do
  they if you keep adding a suggestion or its opposite until none are left.
- Rules are only refused the certificate if there's a cycle of kept links to show for it.
- `together` lines change no link or loop, and hide no pair.

Reading the file, which includes turning `disable` into a test, is covered by those shops and by
examples. The report's wording and the exit codes are tested by examples. Indexes and overflow are
checked at run time, and would stop the command.

Measured by hand, 300 tangled rules take under a second and 1,000 take 3 s. 1,000 that nearly all
compete with each other take 15 s and 500 MB. Two chains of triggers whose last rules compete are
slower: 300 rules take a second, and 1,000 take 40 s. 2,000 separate rules that one save triggers take
a second.

## The code

src/analysis.stet ties the parts together.

| Modules | Job |
|-|-|
| tokens, parser; rules, values, effects, priorities | the file, and what it's read into |
| links, loops, endless | what triggers what, and whether that ends |
| together, samples, trial, clashes | which rules meet, and whether their order matters |
| races, advice | what the priorities leave open, and what would settle it |
| report, wording, main | the command |
| running, certificate | for proofs: how a shop runs, and what the table in endless has to say of it |
| forever, soundness; laps; growth | for proofs: why certified rules finish and have no feasible cycle, and why the analysis ends |
