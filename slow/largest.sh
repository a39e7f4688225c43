#!/bin/sh
# Checks p(10^15) against Johansson's paper (see src/tail.stet). It takes about 20 s on four cores.
# Set PROGRAM to the built program's path.
set -eu

found=$("$PROGRAM" --quiet 1000000000000000 |
  awk '{ print length($0), substr($0, 1, 10), substr($0, length($0) - 9) }')
[ "$found" = '35228031 1365537729 3764670692' ] || { echo "p(10^15) is wrong: $found"; exit 1; }
