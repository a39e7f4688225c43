#!/bin/sh
# Runs the built program, $PROGRAM, on inputs that are too large for the other tests.
set -eu
. "$(dirname "$0")/helpers.sh"

# Checks a count's length and its first and last ten digits.
expect_count() {
  "$PROGRAM" --quiet "$1" > count
  expect_equal "p($1)" "$(tr -d '\n' < count | wc -c | tr -d ' ') $(head -c 10 count) $(tail -c 11 count)" "$2"
}

# The first two are from SymPy, and the last is from Johansson's paper (see src/tail.stet).
expect_count 100000000 '11132 1760517045 9836637702'
expect_count 1000000000 '35219 1604535084 3685688339'
expect_count 1000000000000 '1113996 6129000962 6867626906'

expect_equal 'p(10^12) mod 10^10' "$("$PROGRAM" 1000000000000 --quiet --mod 10000000000)" 6867626906
expect_equal 'p(10^13) mod 10^10' "$("$PROGRAM" 10000000000000 --quiet --mod 10000000000)" 4630811575

# These whole reports are the ones that the program printed before it was tuned. It had the big
# library's products, and other methods for the constants, the cosines and the digits.
expect_report() {
  expect_equal "the report for $1" "$("$PROGRAM" "$1" | cksum)" "$2"
}

expect_report 1000000000000 '401860931 1114911'
expect_report 3141592653589 '661242196 1975430'
expect_report 10000000000000 '896254791 3523729'

# If 5^a · 7 · 11^b divides 24n - 1, it divides p(n) too. This is 5^6 · 7 · 11^4.
divisor=1601359375
n=$(((1 + (24 - divisor % 24) * divisor) / 24 + 20 * divisor))
"$PROGRAM" "$n" --mod "$divisor" > report
expect_equal "Ramanujan's congruence" "$(grep ' mod ' report)" "p($n) mod $divisor = 0"

# Neither the number of cores nor raising the precision changes anything.
"$PROGRAM" 10000000019 > all_cores
STET_CORES=1 "$PROGRAM" 10000000019 > one_core
cmp all_cores one_core
"$PROGRAM" 10000000019 --guard-bits 0 > raised
grep -q 'leaves several integers' raised
expect_equal 'the raised count' "$(head -n 1 raised | cksum)" "$(head -n 1 all_cores | cksum)"
