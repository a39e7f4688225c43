# partitions

Counts the ways to write a number as a sum of positive integers, by Rademacher's series. It builds
its own fixed-point exponentials, cosines, square roots and pi on top of whole numbers, and gives
each term only the bits that it needs. Every number carries a bound on its error. A count is printed
only when those bounds and the bound on the series' tail leave one integer. Otherwise the precision
is raised.

## Running it
    stet build -o tmp/partitions
    tmp/partitions 200

prints

    p(200) = 3972999029388
    It has 13 digits.
    Direct counting by recurrence agrees.

    p(200) mod 5 = 3
    p(200) mod 7 = 4
    p(200) mod 11 = 4

    terms     evaluated  bits each  bits spent  remainder
    1                 1         62          62  under 2^16
    2 to 10           8   34 to 16         161  under 2^-6
    11 to 28          9         16         144  under 2^-7

    The tail after 28 terms is under 2^-2.
    With 13 guard bits, rounding is under 2^-8, which leaves one integer.
    Precision spent: 367 bits, in 1 attempt.

A term that vanishes isn't evaluated, and spends no bits. A row's remainder is the size of the count
minus all the terms so far. The guard bits are the binary places that each term is rounded to. The
precision spent adds up the bits of every evaluated term, in every attempt.

    tmp/partitions 100000000 --quiet             # only the count, which has 11,132 digits
    tmp/partitions 1000000 --mod 13 --mod 1000   # other remainders
    tmp/partitions 200 --guard-bits 0            # start too low, and watch the precision rise

The number can be from 0 to 2^63 - 1, as far as time and memory allow. A bad command line exits with
2. These times are on four cores:

| Number | Digits | Time | Memory |
|-|-:|-:|-:|
| 10^8 | 11,132 | 0.015 s | |
| 10^12 | 1,113,996 | 1.7 s | |
| 10^14 | 11,140,072 | 23 s | 330 MB |
| 10^15 | 35,228,031 | 90 s | 860 MB |

## What's proved
- Adding, subtracting, multiplying, dividing by a whole number and rounding never lose the true
  value from a number's error bounds.
- For any number from 2 up, a count is accepted only if it's the one integer within the computed
  sum's rounding bound plus the tail bound for that many terms. That those two bounds are right
  also depends on the parts below that are only tested.
- A later term is never allotted more bits than an earlier one.
- The remainder of a count by a divisor is worked out correctly.

## What's checked on every run
- Up to 1,000, the count equals the one from Euler's recurrence.
- The tail bound is below 1/4, and the bounds leave at least one integer.
- Each step of Newton's method starts close enough for its error bound to apply.

If one of those failed, the command would panic and print no count.

## What's only tested
- That pi, the exponential, the cosine and the roots allow enough for what their series and Newton
  steps leave out. The comments give the arguments. The tests compare them with mpmath's digits,
  with exact powers, and with each other.
- That the terms are Rademacher's, against his definition by Dedekind sums. His bound on the tail is
  taken from the literature, and is tried on series that stop early.
- That the count is exact: against the recurrence for every number up to 1,500, against SymPy and
  published counts up to 10^12, and by Ramanujan's congruences. slow/largest.sh checks 10^15.
- That raising the precision ends with an answer, and that the first attempt is normally enough.
- The printed report, including the tally of bits.

## Where things are
| File in src/ | What it has |
|-|-|
| fixed.stet, complex.stet | Fixed-point numbers with error bounds |
| roots.stet, pi.stet, exponential.stet, cosine.stet | The long functions |
| wave.stet, modular.stet | Each term's oscillating factor, as a product of a few cosines |
| series.stet, tail.stet | The terms and their precision, and the bound on those left out |
| partitions.stet, recurrence.stet | Accepting a count or trying again, and direct counting |
| report.stet, main.stet | The output and the command line |
