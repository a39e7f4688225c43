#!/bin/sh
# Runs the built program, $PROGRAM, with the fewest and the most terms that can be asked for.
set -eu

# The count has to be the usual one, and the report has to go by so many terms.
expect_terms() {
  summed=$1
  n=$2
  shift 2
  "$PROGRAM" "$n" | head -n 1 > expected
  "$PROGRAM" "$n" "$@" > report
  head -n 1 report | cmp -s expected - || { echo "$n $*: the count is wrong"; exit 1; }
  grep -q "^The tail after $summed terms " report || { echo "$n $*: $(tail -n 3 report)"; exit 1; }
}

for n in 2 3 24 200 1000000 1000000000000; do
  expect_terms 1,000,000 "$n" --terms 1000000
done

# The precision can start too low, or so high that every term is a long one.
expect_terms 1,000,000 2 --terms 1000000 --guard-bits 0
expect_terms 1,000,000 2 --terms 1000000 --guard-bits 1600
expect_terms 3,000 2 --terms 3000 --guard-bits 65535

# Too few terms give way to the usual number, whether they're all long or not.
expect_terms 446 1000000 --terms 1
expect_terms 446 1000000 --terms 100
expect_terms 446 1000000 --terms 2 --guard-bits 65535

"$PROGRAM" 1000000000000 --terms 1 --quiet --mod 10000000000 > found
echo 6867626906 | cmp - found

# Each row of a table can have them all.
"$PROGRAM" 0 --to 6 --terms 1000000 --quiet > found
printf '%s\t%s\n' 0 1 1 1 2 2 3 3 4 5 5 7 6 11 | cmp - found
