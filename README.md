# partitions

Counts the ways to write a number as a sum of positive integers, by Rademacher's series. It builds
its own long products, exponentials, cosines and roots, and gives each term only the bits that it
needs. Every number carries a bound on its error. A count is printed only when those bounds and the
bound on the series' tail leave one integer. Otherwise the precision is raised.

## Running it
    stet build -o tmp/partitions
    tmp/partitions 200

prints

    p(200) = 3972999029388
    It has 13 digits.
    Direct counting by recurrence agrees.

    p(200) mod 5 = 3
    p(200) mod 7 = 4
    p(200) mod 11 = 4

    terms     evaluated  bits each  bits spent  remainder
    1                 1         62          62  under 2^16
    2 to 10           8   34 to 16         161  under 2^-6
    11 to 28          9         16         144  under 2^-7

    The tail after 28 terms is under 2^-2.
    With 13 guard bits, rounding is under 2^-8, which leaves one integer.
    Precision spent: 367 bits, in 1 attempt.

A term that vanishes isn't evaluated, and spends no bits. A row's remainder is the size of the count
minus all the terms so far. The guard bits are the binary places that each term is rounded to. The
precision spent adds up the bits of every evaluated term, in every attempt.

    tmp/partitions 100000000 --quiet             # only the count, which has 11,132 digits
    tmp/partitions 1000000 --mod 13 --mod 1000   # other remainders
    tmp/partitions 200 --guard-bits 0            # start too low, and watch the precision rise

The number can be from 0 to 2^63 - 1, as far as time and memory allow. A bad command line exits with
2. These times are on four cores with AVX-512. With only AVX2 they're about twice as long.

| Number | Digits | Time | Memory |
|-|-:|-:|-:|
| 10^8 | 11,132 | 0.007 s | 4 MB |
| 10^12 | 1,113,996 | 0.2 s | 26 MB |
| 3,141,592,653,589 | 1,974,516 | 0.36 s | 41 MB |
| 10^13 | 3,522,791 | 0.64 s | 65 MB |
| 10^14 | 11,140,072 | 2.7 s | 210 MB |
| 10^15 | 35,228,031 | 20 s | 620 MB |

## What's proved
- For any number from 2 up, a count is accepted only if it's the one integer within the computed
  sum's rounding bound plus the tail bound for that many terms. That those two bounds are right
  also depends on the parts below that are only tested.
- The `Fixed` numbers' sums, differences, products, quotients by a whole number and roundings never
  lose the true value from their error bounds. Those numbers add up the series' subtotals, and hold
  the tail bound and the short constants. The terms themselves use faster arithmetic, which is only
  tested.
- A later term is never allotted more bits than an earlier one.
- The remainder of a count by a divisor is worked out correctly.

## What's checked on every run
- Up to 1,000, the count equals the one from Euler's recurrence.
- The tail bound is below 1/4, and the bounds leave at least one integer.
- Each step of Newton's method starts close enough for its error bound to apply.

If one of those failed, the command would panic and print no count.

Long products are done in floats. Before each one, the sizes of its factors' digits are put into a
worst-case bound on the rounding. If that doesn't leave the digits exact, the `big` library
multiplies instead.

## What's only tested
- The long products, against the `big` library's. The bound on their rounding follows Percival's
  argument, with this program's constants worked out in a comment.
- That the terms' arithmetic, which is the `Long` numbers and the lanes, keeps the true value in
  bounds. The tests compare each operation with exact `Fixed` numbers, and the terms with a plain
  version that uses only those.
- That pi, the exponentials, the mean, the cosines and the roots allow enough for what their series
  and Newton steps leave out. The comments give the arguments. The tests compare them with mpmath's
  digits, with exact powers, and with each other.
- That the terms are Rademacher's, against his definition by Dedekind sums. His bound on the tail is
  taken from the literature, and is tried on series that stop early.
- That the count is exact: against the recurrence for every number up to 1,500, against SymPy and
  published counts up to 10^12, and by Ramanujan's congruences. Three reports up to 10^13 are
  compared with those of an earlier, plain program. slow/largest.sh checks 10^15.
- That raising the precision ends with an answer, and that the first attempt is normally enough.
- The printed report, including the count's decimal digits and the tally of bits.

## Where things are
| File in src/ | What it has |
|-|-|
| fixed.stet | Fixed-point numbers with proved error bounds |
| roots.stet, pi.stet, exponential.stet, cosine.stet | Functions of those, for short constants and first guesses |
| fourier.stet, product.stet, limbs.stet | Arithmetic on long whole numbers |
| long.stet, bound.stet, newton.stet | Fast long numbers with error bounds, and their quotients and roots |
| growth.stet | The first term's exponential, from an arithmetic-geometric mean. It takes most of the time |
| wave.stet, modular.stet | Each term's oscillating factor, as a product of a few cosines |
| long_terms.stet, chebyshev.stet | The terms of over 1,500 bits, and their cosines |
| short_terms.stet, lanes.stet | The other terms, 32 at a time |
| plan.stet, series.stet, tail.stet | The terms' precision, their sum, and the bound on those left out |
| partitions.stet, recurrence.stet | Accepting a count or trying again, and direct counting |
| decimal.stet, report.stet, main.stet | The output and the command line |
| plain.tests | The plain version of the terms, which the fast ones are tested against |
