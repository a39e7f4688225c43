#!/bin/sh
# Starts the built program, $PROGRAM, on numbers that get warnings. Most are too large to finish, so it
# stops them again.
set -eu

# Runs it until it writes to standard error, or for so many tenths of a second. It has to be at work
# still, with nothing printed.
start_and_stop() {
  tenths=$1
  shift
  : > errors
  "$PROGRAM" "$@" > output 2> errors &
  pid=$!
  while [ ! -s errors ] && [ "$tenths" -gt 0 ]; do
    sleep 0.1
    tenths=$((tenths - 1))
  done

  sleep 0.2
  kill "$pid" || true
  status=0
  wait "$pid" 2> /dev/null || status=$?
  [ "$status" = 143 ] && [ ! -s output ] || { echo "$*: it didn't carry on ($status)"; exit 1; }
}

memory_warning() {
  echo "partitions: this may take minutes or longer, and about $1 GB of memory"
}

guard_warning() {
  echo 'partitions: with so many guard bits, this may take minutes or longer, and several times the usual memory'
}

# Standard error has to have just what's in the file "expected".
check_errors() {
  cmp -s expected errors || { echo "$*: expected $(cat expected), but got: $(cat errors)"; exit 1; }
}

expect_warning() {
  memory_warning "$1" > expected
  shift
  start_and_stop 100 "$@"
  check_errors "$@"
}

expect_warning 25 1000000000000000000
expect_warning 3 10000000000000001 --quiet
expect_warning 76 9223372036854775807 --quiet --mod 7

start_and_stop 10 10000000000000000
[ ! -s errors ] || { echo "10^16 got a warning: $(cat errors)"; exit 1; }

# A table gets the warning of the largest number that has a row.
expect_warning 25 20000000000000000 --to 1979999999999999999 --step 980000000000000000 --quiet
expect_warning 76 0 --to 9223372036854775807 --summary

start_and_stop 10 0 --to 10000000000000001 --step 2 --summary
[ ! -s errors ] || { echo "a table that ends at 10^16 got a warning: $(cat errors)"; exit 1; }

# It comes once, before the header.
"$PROGRAM" 0 --to 10000000000000001 2>&1 | head -n 3 | cut -f 1 > output
printf '%s\n' "$(memory_warning 3)" n 0 > expected
cmp expected output

# Over 1,000 guard bits get a warning above 10^13, before the work starts.
guard_warning > expected
start_and_stop 100 100000000000000 --guard-bits 65535
check_errors '10^14 with the most guard bits'

# The work goes on to its answer.
"$PROGRAM" 10000000000359 --guard-bits 1001 --quiet --mod 385 > output 2> errors
check_errors 'one count with 1,001 guard bits'
echo 0 | cmp - output

"$PROGRAM" 4 --to 10000000000359 --step 10000000000355 -g 1001 -q -m 5 > output 2> errors
check_errors 'a table with 1,001 guard bits'
printf '%s\t%s\n' 4 0 10000000000359 0 | cmp - output

# There's none at either limit, even if LAST is past it.
: > expected
"$PROGRAM" 10000000000001 --guard-bits 1000 -q -m 5 > output 2> errors
check_errors '1,000 guard bits'
"$PROGRAM" 0 --to 19999999999999 --step 10000000000000 --guard-bits 1001 --summary > output 2> errors
check_errors 'a table that ends at 10^13'

# Above 10^16 it comes second, and both come before a table's header.
{ memory_warning 3; guard_warning; } > expected
start_and_stop 100 10000000000000001 --guard-bits 1001 --quiet
check_errors 'both warnings'

"$PROGRAM" 0 --to 10000000000000001 --guard-bits 1001 2>&1 | head -n 4 | cut -f 1 > output
printf '%s\n' n 0 >> expected
cmp expected output
