#!/bin/sh
# Starts the built program, $PROGRAM, on numbers that are too large to finish, and stops it again.
set -eu

# Runs it until it writes to standard error, or for so many tenths of a second. It has to be at work
# still, with nothing printed.
start_and_stop() {
  tenths=$1
  shift
  : > errors
  "$PROGRAM" "$@" > output 2> errors &
  pid=$!
  while [ ! -s errors ] && [ "$tenths" -gt 0 ]; do
    sleep 0.1
    tenths=$((tenths - 1))
  done

  sleep 0.2
  kill "$pid" || true
  status=0
  wait "$pid" 2> /dev/null || status=$?
  [ "$status" = 143 ] && [ ! -s output ] || { echo "$*: it didn't carry on ($status)"; exit 1; }
}

expect_warning() {
  gigabytes=$1
  shift
  start_and_stop 100 "$@"
  echo "partitions: this may take minutes or longer, and about $gigabytes GB of memory" > expected
  cmp -s expected errors || { echo "$*: expected $(cat expected), but got: $(cat errors)"; exit 1; }
}

expect_warning 25 1000000000000000000
expect_warning 3 10000000000000001 --quiet
expect_warning 76 9223372036854775807 --quiet --mod 7

start_and_stop 10 10000000000000000
[ ! -s errors ] || { echo "10^16 got a warning: $(cat errors)"; exit 1; }

# A table gets the warning of the largest number that has a row.
expect_warning 25 20000000000000000 --to 1979999999999999999 --step 980000000000000000 --quiet
expect_warning 76 0 --to 9223372036854775807 --summary

start_and_stop 10 0 --to 10000000000000001 --step 2 --summary
[ ! -s errors ] || { echo "a table that ends at 10^16 got a warning: $(cat errors)"; exit 1; }

# It comes once, before the header.
"$PROGRAM" 0 --to 10000000000000001 2>&1 | head -n 3 | cut -f 1 > output
printf '%s\n' 'partitions: this may take minutes or longer, and about 3 GB of memory' n 0 > expected
cmp expected output
