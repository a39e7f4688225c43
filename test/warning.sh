#!/bin/sh
# Starts the built program, $PROGRAM, on numbers that get warnings. Most are too large to finish, so it
# stops them again.
set -eu
. "$(dirname "$0")/helpers.sh"

# The next three functions run the program. Each prints its arguments first, so that a failure shows
# which run it's about.

# Runs it until it writes to standard error, or for so many tenths of a second. It has to be at work
# still, with nothing printed.
start_and_stop() {
  tenths=$1
  shift
  echo "partitions $*"
  : > errors
  "$PROGRAM" "$@" > output 2> errors &
  pid=$!
  while [ ! -s errors ] && [ "$tenths" -gt 0 ]; do
    sleep 0.1
    tenths=$((tenths - 1))
  done

  sleep 0.2
  kill "$pid" || true
  status=0
  wait "$pid" 2> /dev/null || status=$?
  expect_equal 'the exit code once it was stopped' "$status" 143
  expect_lines output
}

run_to_end() {
  echo "partitions $*"
  "$PROGRAM" "$@" > output 2> errors
}

# Keeps the first field of so many lines, from both streams in the order that they were written.
read_start() {
  count=$1
  shift
  echo "partitions $*"
  "$PROGRAM" "$@" 2>&1 | head -n "$count" | cut -f 1 > both_streams
}

memory_warning() {
  echo "partitions: this may take minutes or longer, and about $1 GB of memory"
}

guard_warning='partitions: with so many guard bits, this may take minutes or longer, and several times the usual memory'

# A number above 10^16 gets a warning with a figure, before the work starts.
start_and_stop 100 1000000000000000000
expect_lines errors "$(memory_warning 25)"
start_and_stop 100 10000000000000001 --quiet
expect_lines errors "$(memory_warning 3)"
start_and_stop 100 9223372036854775807 --quiet --mod 7
expect_lines errors "$(memory_warning 76)"
start_and_stop 10 10000000000000000
expect_lines errors

# A table gets the warning of the largest number that has a row.
start_and_stop 100 20000000000000000 --to 1979999999999999999 --step 980000000000000000 --quiet
expect_lines errors "$(memory_warning 25)"
start_and_stop 100 0 --to 9223372036854775807 --summary
expect_lines errors "$(memory_warning 76)"
start_and_stop 10 0 --to 10000000000000001 --step 2 --summary
expect_lines errors

# It comes once, before the header.
read_start 3 0 --to 10000000000000001
expect_lines both_streams "$(memory_warning 3)" n 0

# Over 1,000 guard bits get a warning above 10^13, before the work starts.
start_and_stop 100 100000000000000 --guard-bits 65535
expect_lines errors "$guard_warning"

# The work goes on to its answer.
run_to_end 10000000000359 --guard-bits 1001 --quiet --mod 385
expect_lines errors "$guard_warning"
expect_lines output 0
run_to_end 4 --to 10000000000359 --step 10000000000355 -g 1001 -q -m 5
expect_lines errors "$guard_warning"
expect_lines output "$(printf '4\t0')" "$(printf '10000000000359\t0')"

# There's none at either limit, even if LAST is past it.
run_to_end 10000000000001 --guard-bits 1000 -q -m 5
expect_lines errors
run_to_end 0 --to 19999999999999 --step 10000000000000 --guard-bits 1001 --summary
expect_lines errors

# Above 10^16 it comes second, and both come before a table's header.
start_and_stop 100 10000000000000001 --guard-bits 1001 --quiet
expect_lines errors "$(memory_warning 3)" "$guard_warning"
read_start 4 0 --to 10000000000000001 --guard-bits 1001
expect_lines both_streams "$(memory_warning 3)" "$guard_warning" n 0
