#!/bin/sh
# Runs the built program, $PROGRAM, on long tables, and on some that have to stop partway.
set -eu
. "$(dirname "$0")/helpers.sh"

# Ramanujan's congruence holds for thousands of numbers.
"$PROGRAM" 4 --to 10000 --step 5 --mod 5 --summary > summary
expect_equal 'p(5k + 4)' "$(head -n 1 summary)" '5 divides 2,000 of 2,000.'

# A table that's too long to finish ends quietly when its reader does.
{ "$PROGRAM" 0 --to 1000000000000 2> errors || echo "$?" > status; } | head -n 4 | cut -f 1 > start
expect_equal 'the first rows' "$(paste -s -d ' ' start)" 'n 0 1 2'
expect_equal 'the exit code after a closed pipe' "$(cat status errors)" 141

# It also stops when its output is lost.
if [ -w /dev/full ]; then
  status=0
  "$PROGRAM" 0 --to 1000000000000 --quiet > /dev/full 2> errors || status=$?
  expect_equal 'a full disk' "$status $(cat errors)" '101 partitions: standard output: the disk is full'
fi

# A row doesn't wait for a later one that takes minutes, and it stands when the command is killed.
: > output
"$PROGRAM" 4 --to 10000000000000000 --step 9000000000000000 --mod 5 > output &
pid=$!
tenths=100
while [ "$(wc -l < output)" -lt 2 ] && [ "$tenths" -gt 0 ]; do
  sleep 0.1
  tenths=$((tenths - 1))
done

kill -KILL "$pid"
wait "$pid" 2> /dev/null || true
printf 'n\tdigits\tbits\tmod 5\tp(n)\n4\t1\t346\t0\t5\n' > expected
cmp expected output
