# automations

A shop's automations tag, hold, discount and email an order whenever one of its fields changes. Once
there are a few, they can trigger each other forever, or give different results depending on which goes
first. This command reads the rules from a file and finds those problems. It reports possible loops,
pairs of rules that compete, and priorities that would settle the pairs. It can also check your own
examples of how an order should end. It never touches a real order.

## A first run

The file examples/coupon.rules has two rules that both discount an order when it's paid:

```
field total: number
tags paid

rule vip-discount when paid changes if tagged paid then discount total by 10%
rule coupon when paid changes if tagged paid then discount total by 5
```

Build the command, and give it the file:

```
stet build
tmp/main examples/coupon.rules
```

This is the whole report:

```
2 rules, 0 links kept, 0 dropped.

Certified to finish: no cycle of triggers can keep going.

1 competing pair:

  vip-discount and coupon
    Starting from: total is 100, tagged paid
      vip-discount first: total is 85
      coupon first: total is 85.50

These priorities would settle every pair:
  priority vip-discount before coupon
Check that each gives the result you want. If not, add the opposite one and run again.
```

Neither rule triggers the other, so there are no links between them, and they can't loop. But an order
for 100 ends at 85 or at 85.50, depending on which goes first. Paste the `priority` line into the file,
and the next report has no competing pairs. A priority makes the result certain, but only you know which
result you meant. So read the suggestions first, or say what you meant in an example.

With no file, the command reads standard input. With `--links`, it also lists which rules trigger which,
and the links that it dropped because the second rule's condition couldn't hold. There's also
[a larger shop](examples/shop.rules) to try, whose [report](examples/shop.report) has a loop.

| Exit code | Meaning |
|-|-|
| 0 | The rules are certified to finish, none compete, and every example passes. |
| 1 | The report has something for you to look at. |
| 2 | The input can't be used, or it has no rules. |
| 3 | The report couldn't be written. |

## Writing rules

A file declares an order's fields and tags, and then gives the rules and any priorities.

```
field total: number, never negative  # up to two decimals, and it stops at 0
field margin: number                 # this one can go below 0
field status: new, paid, shipped
tags vip, reviewed
together total, status, vip          # one save can change these at once

rule review
  when total or status changes
  if total >= 500 and status is new or paid and not tagged reviewed
  then hold, tag reviewed, email owner (total), disable thank

rule thank
  when status changes
  then email thanks

priority review before thank
```

Declare fields and tags above their first use. `held` is built in. Line breaks don't matter, and `#`
starts a comment. Names are made of letters, the digits 0 to 9, `-`, `_` and, except at the start,
combining marks. They're compared exactly as typed. A field or a tag can't be named `not` or `tagged`,
and a value can't be named `not`.

**A number that's `never negative` stops at 0.** A coupon for 10 on a total of 6 leaves 0. The rule's
other actions happen as usual, and its emails quote the 0. If the total was 0 already, that's no
change, and triggers nothing. No order starts with such a field below 0, so it's bad input to `set` it
to a negative number, or to give it one in an example's `given` or `save`. A test may compare it with
any number, but a rule that needs it below 0 never acts. Near 0, it matters whether an addition or a
subtraction goes first, so those two compete.

**A save that changes several fields is only checked if you declare it.** A `together` line lists two
or more fields, tags or `held`, and says that one save can change any one, some or all of them. You
may have many, and they aren't merged: with `together a, b` and `together b, c`, no save changes both
`a` and `c`. They can add competing pairs, but change no link or loop.

| Part | Forms |
|-|-|
| `when … changes` | fields, tags or `held`, joined by `or` |
| `if` (optional), joined by `and` | `held`, `not held`, `tagged T`, `not tagged T` |
| | for a list of values: `F is A or B`, `F is not A or B` (neither) |
| | for a number: `F is N`, `F is not N`, `F < N`, `F <= N`, `F > N`, `F >= N` |
| `then`, joined by `,` or `and` | `tag T`, `untag T`, `hold`, `release`, `set F to VALUE` |
| | `add N to F`, `subtract N from F`, `discount F by N`, `discount F by N%` |
| | `email NAME`, or `email NAME (F, G)` if it quotes fields |
| | `disable RULE`, `enable RULE` |

## How rules run

The report is about a shop that works like this. NOTES.md has the details.

1. A save from outside changes one field of an order, or several that are on one `together` line. All
   of its values are written before any rule runs.
2. Whenever a field changes, the rules that watch it start waiting, unless they already are. Writing
   the value that a field already has is no change.
3. Any waiting rule may go next, unless another waiting rule has priority over it, directly or
   through a chain of priorities.
4. On its turn a rule stops waiting. If it's enabled and its condition holds just then, it does all
   of its actions at once.

## Writing examples

An example says how one order should end. It may stand above or below the rules.

```
field total: number
field status: new, paid, packed
field risk: low, high

rule pack when status or held changes if status is paid and not held then set status to packed
rule fraud-hold when risk or status changes if risk is high then hold, email owner (total)

example risky-order
  given risk is high, total is 80
  save status is paid
  expect held and status is paid and emailed owner (total is 80)
```

| Part | Forms |
|-|-|
| `given` (optional), joined by `,` | `F is VALUE`, `held`, `not held`, `tagged T`, `not tagged T`, `RULE is disabled`, `RULE is enabled` |
| `save`, joined by `,` | the same, but no rule. Several fields must share one `together` line |
| `expect`, joined by `and` | any test of an `if`, `emailed NAME`, `not emailed NAME` |
| | `emailed NAME (F is VALUE, tagged T)` only counts an email that quotes at least those values |

Unless they're given, numbers are 0, lists have their first value, tags and `held` are off, and rules
are enabled. Only the save's real changes trigger rules, and expectations are judged once no rule
waits. A test of an email that no rule sends, or none with those fields, is refused. The report ends
with a verdict on each example:

    1 example:
      risky-order depends on the firing order
        pack: status is packed
        fraud-hold: held, email owner (total is 80)
        Unmet: status is paid

| Verdict | Of the runs that your priorities allow | It shows |
|-|-|-|
| `may never end` | one comes back to the same order, with the same rules waiting | the first that does |
| `passes` | all end, and meet every expectation | |
| `fails` | none meets them all | the first |
| `depends on the firing order` | some do, and some don't | the first that doesn't |
| `is undecided` | they're too long or too many to tell | |

**The suggestions serve your examples.** Here the report suggests `priority fraud-hold before pack`,
and without the example it would suggest the opposite. Examples that depend on the firing order are
taken in the file's order, and each is kept if some priorities that agree with yours make it pass
along with those kept before. Any other gets the line `The suggestions don't fix it.`

An example is only undecided if it reaches one of the [limits](#limits-and-speed). Adding the suggested
priorities often decides it.

## What is proved, and what is only tested

The analysis errs toward warning. A reported loop may stop for a reason that it doesn't see, and a
pair may be shown on an order that never arises while both rules are waiting. So a suggested
priority may not be needed.

**These are proved,** of the rules once they've been read. src/semantics.stet defines a turn and a run
for the proofs. An order's numbers have no limit there, except that a `never negative` field is taken to
be 0 or more whenever a rule writes it.
- Certified rules finish: on every order, whichever rules are waiting, and whichever goes next.
- Certified rules have no feasible cycle: on no order can the rules of a cycle, each triggering the
  next with no others in between, go round twice. A cycle that can isn't certified, even if it stops
  later. One that can't may still be reported as a loop.
- A link is only dropped, or left off the list, if the one rule can't set off the other. That is, on
  no order can it be the last to trigger the other before that acts, whatever turns come in between.
  The reason that's given for dropping it is true. The search for competitors starts from every link
  that can set a rule off.
- A link is always dropped if it sets a watched field to a value that the watcher's condition refuses.
- Two rules are only called competitors if there's a kept link between them, or one writes a field
  that the other tests, writes or quotes. Whether a rule is enabled counts as a field that it tests.
- No chain of existing and suggested priorities leads from a rule back to itself, whatever the
  examples ask for.
- Priorities are suggested until the search finds no pair that needs one. A priority is only left off
  the list if it follows from yours and the listed ones. That the search misses no pair is only tested.
- In an example's run, which rules may go next, what a turn writes and which rules then wait are as
  "How rules run" says. Adding priorities never allows a new turn. The order that the run starts
  from, its emails and the example's verdict are only tested.
- An action that would take a `never negative` field below 0 leaves it at 0, and any other gives its
  usual result. A competing pair is never tried on an order that starts below 0 there. It's only tested
  that the declaration reaches every action on the field, that `set`, `given` and `save` refuse a
  negative number, and that the report shows none.
- A file with no rules never gets a report.
- The analysis never runs forever, with or without examples. That doesn't limit its time, or rule out
  a crash.

**These are checked on every call.**
- A run is played again from its start before it's shown. The command stops if a rule goes out of
  turn, or if the run doesn't fail or come back as it's said to.
- An example that depends on the firing order is judged again with the suggestions added, and gets
  `The suggestions don't fix it.` unless it passes.

**These are only tested,** against a separate model that tries every firing order, on sampled orders.
The random shops have up to twelve rules, every form of the language, and amounts from a cent to
billions. Their runs start from saves of one field and of several, with and without fields that are
never negative.
- If rules are certified and none compete, every firing order ends alike.
- With the suggested priorities added, no competitors are left, and certified rules end alike. The same
  holds if you keep adding a suggestion or its opposite until none are left.
- Rules are only refused the certificate if there's a cycle of kept links to show for it.
- `together` lines change no link or loop, and hide no pair.
- A rule that never acts changes no other link, loop or pair, except through priorities that name it.
- A third rule only keeps a contradicted link, or its cycle, if its action can take the field from a
  value that fails the test to one that passes.
- A field that's never negative isn't shown below 0 in any starting order, result or email.
- In shops of up to seven rules, an example's verdict and its run are those that trying every firing
  order gives, also once no pair competes and only the first run is followed. So the verdict
  `passes` is tested, and not proved. In shops of 36 rules that don't compete, it's held against the
  model's first run alone.
- In shops of up to five, the examples that are kept are those that trying every ranking of the rules
  would keep. With the suggestions added they pass, as do those that passed before, and no competitors
  are left. Examples change no link, loop or pair, nor suggestions that already serve them.

Reading the file, which includes turning `disable` into a test, is covered by those shops and by
fixed cases. The report's wording and the exit codes are tested by fixed cases. Indexes and overflow are
checked at run time, and would stop the command.

## Limits and speed

**When an example is undecided.** If the rules are certified and no pair competes, all firing orders
end alike, so only the first is followed. An example then passes or fails however many there are, and
can only be undecided if that one run takes more than 100,000 turns. The suggested priorities leave no
pair, which is why they often help.

While there's a possible loop or a competing pair anywhere in the file, the firing orders are searched.
Each run is followed for 100,000 turns, and the search gets 50 million steps, which take a few seconds.
Trying a turn costs about 20 steps, and one for each waiting rule and each field that isn't 0. Rules that
have no bearing on an expectation add little. But more than 10 to 17 that wait together and do bear on
it can be too many, even if they don't compete, as when they all add to points that another rule tests.
Past a limit, an example is undecided, unless a second search finds a short run that comes back, or finds
that it passes even with no priorities. That run may not be the first. A counter that grows forever never
comes back, so it leaves an example undecided too.

The search for priorities that fix an example gets as many steps again, and 4,000 choices in a row. Past
those, the example isn't kept. Added priorities can lengthen a search or the first run, so in a very
tangled shop an example that passed could become undecided. Its runs would all still pass.

**How long it takes.** These times were measured by hand. 300 tangled rules take under a second, and
1,000 take 3 s. 1,000 that nearly all compete with each other take 15 s and 500 MB. Two chains of
triggers whose last rules compete are slower: 300 rules take a second, and 1,000 take 40 s. 2,000
separate rules that one save triggers take a second. An example whose save triggers 1,000 separate rules
and a competing pair takes a second, and one that reaches a limit takes up to 6 s and 600 MB. 500
examples that each need a priority take 12 s. Sixteen rules that split 40,000 ZIP codes into eight zones
take a tenth of a second, and the time grows about in step with the lists.

## The code

Start with src/analysis.stet, which ties the parts together. `stet prove` proves the claims, and
`stet test --scripts` runs the tests. NOTES.md has the rules that a change must keep.

| Modules | What they do |
|-|-|
| tokens, parser, example_parser | They read the file. |
| rules, examples, values, effects, priorities | They hold what was read. rules explains `never negative`, and rules that never act. |
| links, loops, suspects | They find what triggers what, and whether that ends. |
| cascades, samples, trial, clashes | They find which rules can wait together, and whether their order matters. |
| races, advice | They find what the priorities leave open, and what would settle it. |
| runs, replays, scopes, ties, search | They run an example, in the firing orders that need trying. |
| verdicts, fixes, findings | They judge the examples, and find priorities that would make them pass. |
| report, wording, main | They make up the command. |
| semantics, certificate | For the proofs, they define how a shop runs, and what the table in suspects must say of it. |
| recurrence, soundness, laps, growth | They prove that certified rules finish and have no feasible cycle, and that the analysis ends. |

Each module's tests are beside it. model.tests and example_model.tests are the slow model that the
analysis is held against. sketches.tests and shops.tests draw random rules and shops for it, and
helpers.tests has a small shop for fixed cases.
