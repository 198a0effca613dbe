#!/bin/sh
# Runs the built program, $PROGRAM, on rules that list tens of thousands of values.
set -e

# Analyzes the file `rules`, and checks the exit code. 124 is too slow.
expect_exit() {
  code=0
  timeout 20 "$PROGRAM" rules > report || code=$?
  [ "$code" = "$1" ] || { echo "$2: expected exit code $1, but got $code"; exit 1; }
}

declare_codes() {
  echo "field zip: $(seq -f 'z%g' -s ', ' "$1")"
  echo 'field status: new, paid field shipping: number field tax: number'
}

# 40,000 ZIP codes are split into eight zones, each with a shipping rate and a tax.
declare_codes 40000 > rules
for n in $(seq 0 7); do
  zone=$(seq -f 'z%g' -s ' or ' $((n * 5000 + 1)) $((n * 5000 + 5000)))
  echo "rule ship$n when status changes if zip is $zone then set shipping to $n"
  echo "rule tax$n when status changes if zip is $zone then set tax to $n"
done >> rules
expect_exit 0 "eight zones"

# A list may stand in any of these places. There are so many codes that time which grew with their
# square would be far over the limit, and no zone has two neighbors, so no list is a few ranges.
count=300000

# Prints every third number from $1 on, in the format $2, with $3 between them.
every_third() { seq -f "$2" -s "$3" "$1" 3 "$count"; }

# Writes a rule for each of three zones. Its condition is $1, and then the zone's numbers.
zones() {
  declare_codes "$count"
  for n in 1 2 3; do
    echo "rule r$n when status or zip changes if $1 $(every_third "$n" "$2" "$3")"
    echo "  then set shipping to $n"
  done
}

zones 'zip is' 'z%g' ' or ' > rules
expect_exit 0 "is"

zones 'zip is not' 'z%g' ' or ' > rules
expect_exit 1 "is not"

zones '' 'zip is not z%g' ' and ' > rules
expect_exit 1 "a test for each value"

zones '' 'tax is not %g' ' and ' > rules
expect_exit 1 "a test for each number"

zones "zip is not $(every_third 1 'z%g' ' or ') and zip is" 'z%g' ' or ' > rules
expect_exit 0 "two lists in one rule"

# The list isn't watched, so whether a link is kept depends on the rule that writes the code.
declare_codes "$count" > rules
for n in 1 2 3; do
  echo "rule r$n when status changes if zip is $(every_third "$n" 'z%g' ' or ') then set tax to $n"
done >> rules
echo "rule pay when held changes if zip is $(every_third 1 'z%g' ' or ') then set status to paid" >> rules
echo "rule move when shipping changes if zip is $(every_third 1 'z%g' ' or ') then set zip to z2" >> rules
expect_exit 0 "links"

zones 'zip is' 'z%g' ' or ' > rules
echo "example all save zip is z3 expect zip is $(every_third 3 'z%g' ' or ')" >> rules
seq -f 'z%g' 3 30 "$count" | sed 's/.*/example & save zip is & expect shipping is 3/' >> rules
expect_exit 0 "examples"
