#!/bin/sh
# Runs the built program, $PROGRAM, on far more rules than a small shop has.
set -e

# Analyzes the file `rules` into the file `report`, and checks the exit code. 124 is too slow.
expect_exit() {
  code=0
  timeout 60 "$PROGRAM" rules > report || code=$?
  [ "$code" = "$1" ] || { echo "expected exit code $1, but got $code"; exit 1; }
}

expect_line() {
  grep -qxF -- "$1" report || { echo "the report lacks: $1"; exit 1; }
}

# A chain of 2,000 rules finishes, until one more rule closes it.
for n in $(seq 0 2000); do echo "field f$n: number"; done > rules
for n in $(seq 1 2000); do echo "rule r$n when f$n changes then add 1 to f$((n - 1))"; done >> rules
expect_exit 0

echo "rule r0 when f0 changes then add 1 to f2000" >> rules
expect_exit 1
expect_line "Not certified to finish. 1 possible loop:"

# 200 rules all compete, until the suggested priorities are pasted in.
echo "field total: number" > rules
for n in $(seq 1 200); do echo "rule r$n when held changes then set total to $n"; done >> rules
expect_exit 1
expect_line "19,900 competing pairs:"

grep '^  priority ' report >> rules
expect_exit 0

# 300 tangled rules take several rounds to settle, and then only their loops are left.
for n in $(seq 0 100); do echo "field f$n: number"; done > rules
for n in $(seq 1 300); do
  echo "rule r$n when f$((n * 7 % 101)) changes if f$((n * n % 97)) >= $((n % 4))"
  echo "  then set f$((n * n * n % 89)) to $((n % 5))"
done >> rules
expect_exit 1
expect_line "These priorities would settle every pair:"

grep '^  priority ' report >> rules
expect_exit 1
expect_line "No competing pairs were found, but that's only sure once the rules finish."

# A field may have thousands of values, of which the rules only name a few.
echo "field points: number field sku: $(seq -f 's%g' -s ', ' 1 5000)" > rules
for n in $(seq 1 30); do
  echo "rule r$n when sku changes if sku is not s$n and sku is not s$((n * 99)) then add 1 to points"
done >> rules
expect_exit 0

# One save triggers 1,000 rules. They compete in twos, and never with a rule on another field.
for n in $(seq 0 999); do
  echo "tags t$n field f$n: number rule r$n when t$n changes then set f$((n / 2)) to $n"
done > rules
expect_exit 0

echo "together $(seq -f 't%g' -s ', ' 0 999)" >> rules
expect_exit 1
expect_line "500 competing pairs:"

grep '^  priority ' report >> rules
expect_exit 0

# One save triggers 1,000 rules on separate fields, and a pair that an example wants the other way.
for n in $(seq 1 1000); do echo "tags t$n rule r$n when held changes then tag t$n"; done > rules
echo "tags big rule on when held changes then tag big rule off when held changes then untag big" >> rules
echo "example all save held expect $(seq -f 'tagged t%g' -s ' and ' 1 1000) and tagged big" >> rules
expect_exit 1
expect_line "  all depends on the firing order"
expect_line "  priority off before on"

grep '^  priority ' report >> rules
expect_exit 0

# A counter that grows forever, and 40 rules that all compete, each reach a limit.
echo "field laps: number rule count when laps changes then add 1 to laps" >> rules
echo "together held, laps example runaway save held, laps is 1 expect held" >> rules
expect_exit 1
expect_line "  runaway is undecided"

echo "field total: number example tangle save held expect total > 0" > rules
for n in $(seq 1 40); do echo "rule r$n when held changes then set total to $n"; done >> rules
expect_exit 1
expect_line "  tangle is undecided"

grep '^  priority ' report >> rules
expect_exit 0

# An example that passes goes on passing, though priorities tie half of its 100 rules to the others.
echo "field total: number example sum save held expect total is 50" > rules
for n in $(seq 1 50); do
  echo "tags t$n rule a$n when held changes then tag t$n rule b$n when t$n changes then add 1 to total"
done >> rules
expect_exit 0

for n in $(seq 1 25); do echo "priority b$n before b26 priority b26 before a$((n + 25))"; done >> rules
expect_exit 0

# 300 coupons on a total that's never negative don't compete, until a fee joins them.
echo "field total: number, never negative" > rules
echo "example free given total is 500 save held expect total <= 1" >> rules
for n in $(seq 1 300); do echo "rule r$n when held changes then discount total by $n"; done >> rules
expect_exit 0

echo "rule fee when held changes then add 1 to total" >> rules
expect_exit 1
expect_line "300 competing pairs:"

grep '^  priority ' report >> rules
expect_exit 0

# 300 bonuses don't compete with the rule that reads their sum, so 40 examples take one run each.
echo "field points: number tags paid, gold" > rules
for n in $(seq 1 300); do echo "rule bonus$n when paid changes then add $n to points"; done >> rules
echo "rule tier when points changes if points >= 100 then tag gold" >> rules
for n in $(seq 1 40); do
  echo "example e$n given points is $n save tagged paid expect tagged gold"
done >> rules
expect_exit 0

# One run also shows that the usual suggestion serves an example, which then needs no others.
echo "field points: number tags paid, gold example e save tagged paid expect tagged gold" > rules
for n in $(seq 1 18); do echo "rule bonus$n when paid changes then add $n to points"; done >> rules
echo "rule tier when points changes if points >= 100 then tag gold" >> rules
echo "rule strip when paid changes then untag gold" >> rules
expect_exit 1
[ "$(grep -e '^  priority ' -e "don't fix" report)" = "  priority strip before tier" ]
