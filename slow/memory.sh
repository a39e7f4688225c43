#!/bin/sh
# Checks that a run takes no more memory than its warning says. It needs GNU time, 5 GB, and about
# five minutes on four cores. Set PROGRAM to the built program's path.
set -eu

# These are the largest numbers that are told 3, 4 and 5 GB, with the most guard bits that the figure
# is for.
for n in 14400000000000000 25600000000000000 40000000000000000; do
  errors=$(env time -f '%M' "$PROGRAM" "$n" --guard-bits 1000 2>&1 > /dev/null)
  gigabytes=$(echo "$errors" | sed -n 's/.* about \([0-9]*\) GB of memory$/\1/p')
  bytes=$(($(echo "$errors" | tail -n 1) * 1024))
  [ "$bytes" -le "${gigabytes}000000000" ] ||
    { echo "$n was told $gigabytes GB, but took $bytes bytes"; exit 1; }
done
