#!/bin/sh
# Runs the built program, $PROGRAM, on rules that list tens of thousands of values.
set -e

# Analyzes the file `rules`, and checks the exit code. 124 is too slow.
expect_exit() {
  code=0
  timeout 20 "$PROGRAM" rules > report || code=$?
  [ "$code" = "$1" ] || { echo "$2: expected exit code $1, but got $code"; exit 1; }
}

declare_codes() {
  echo "field zip: $(seq -f 'z%g' -s ', ' "$1")"
  echo 'field status: new, paid field shipping: number field tax: number'
}

# 40,000 ZIP codes are split into eight zones, each with a shipping rate and a tax.
declare_codes 40000 > rules
for n in $(seq 0 7); do
  zone=$(seq -f 'z%g' -s ' or ' $((n * 5000 + 1)) $((n * 5000 + 5000)))
  echo "rule ship$n when status changes if zip is $zone then set shipping to $n"
  echo "rule tax$n when status changes if zip is $zone then set tax to $n"
done >> rules
expect_exit 0 "eight zones"
