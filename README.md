# partitions

Counts the ways to write a number as a sum of positive integers, by Rademacher's series. It builds
its own long products, exponentials, cosines and roots, and works out later terms to fewer
bits. Every number carries a bound on its error. A count is printed only when those bounds and the
bound on the series' tail leave one integer. Otherwise the precision is raised.

## Running it
    stet build -o tmp/partitions
    tmp/partitions 200

prints

    p(200) = 3972999029388
    It has 13 digits.
    Direct counting by recurrence agrees.

    p(200) mod 5 = 3
    p(200) mod 7 = 4
    p(200) mod 11 = 4

    terms     evaluated  bits each  bits spent  remainder
    1                 1         62          62  under 2^16
    2 to 10           8   34 to 16         161  under 2^-6
    11 to 28          9         16         144  under 2^-7

    The tail after 28 terms is under 2^-2.
    With 13 guard bits, rounding is under 2^-8, which leaves one integer.
    Precision spent: 367 bits, in 1 attempt.

A term that vanishes isn't evaluated, and spends no bits. A row's remainder is the size of the count
minus all the terms so far. The guard bits are the binary places that each term is rounded to. The
precision spent adds up the bits that every evaluated term is allotted, in every attempt. The work
has some to spare, and terms of up to 1,500 bits are worked on in bands of neighbors, with the bits
of the band's first. But no term is worked out to more than twice its allotted bits plus 200. A
constant, root or cosine that several terms share has what the most precise of them needs.

    tmp/partitions 100000000 --quiet             # only the count, which has 11,132 digits
    tmp/partitions 1000000 --mod 13 --mod 1000   # other remainders
    tmp/partitions 200 --quiet --mod 7           # only the remainder, 4
    tmp/partitions 200 --guard-bits 0            # start too low, and watch the precision rise

With `--quiet` and at least one `--mod`, it prints only the remainders: one bare number on each line,
for each `--mod` in the order given, repeats included. A divisor can have up to 5,000 digits, and
`--guard-bits` can be from 0 to 65,535. 0 and 1 each have one partition. The tail bound doesn't apply
to them, so they skip the series, and the report says that no precision was spent.

The number can be from 0 to 2^63 - 1, as far as time and memory allow. A bad command line exits with
2, and a refused request for memory with 102. The time and memory grow about as fast as the count's
length. For a number N above 10^16, it warns on standard error before it starts, and carries on:

    partitions: this may take minutes or longer, and about 25 GB of memory

The figure is 2.5 √(N / 10^16), rounded up, which is 76 for the largest number. It's for up to 1,000
guard bits. If `--guard-bits` is above 1,000 and N is above 10^13, there's this warning:

    partitions: with so many guard bits, this may take minutes or longer, and several times the usual memory

Above 10^16 both are given, and this one comes second. Each comes once, even with `--quiet`, and
never for a command line that's refused. With 65,535 guard bits, 10^14 takes a minute or two, and
about 870 MB.

These times are for the usual guard bits, on four cores with AVX-512. With only AVX2 they're about
twice as long.

| Number | Digits | Time | Memory |
|-|-:|-:|-:|
| 10^8 | 11,132 | 0.007 s | 4 MB |
| 10^12 | 1,113,996 | 0.2 s | 26 MB |
| 3,141,592,653,589 | 1,974,516 | 0.36 s | 41 MB |
| 10^13 | 3,522,791 | 0.64 s | 65 MB |
| 10^14 | 11,140,072 | 2.7 s | 210 MB |
| 10^15 | 35,228,031 | 20 s | 620 MB |

## Choosing the number of terms
The command takes the fewest terms that bring its bound on the tail below 1/4: 28 for 200, and 446 for
a million. That bound is Rademacher's, rounded up, so the command may take slightly more terms than
his exact formula gives. For 445,997,218 it takes 7,128, where the formula gives 7,127.

`--terms K` asks for the first K instead, from 1 to 1,000,000. A term that vanishes counts among them.

    tmp/partitions 200 --terms 10    # the tail is under 2^0, and 218 bits are spent
    tmp/partitions 200 --terms 100   # the tail is under 2^-2, and 923 bits are spent

The report's rows, tail and precision go by the terms that were summed. Unless `--guard-bits` is
given, the first attempt's guard bits follow from their number, so `200 --terms 28` gives the report
above. It works with the other options, and applies to every row of a table. 0 and 1 still skip the
series.

If K terms leave a tail that's too wide to settle the count, no precision can help. The command tries
them, and then goes on with its own number of terms, so you still get the exact count. The report
says so. Its rows are those of the attempt that was accepted, and the precision spent covers all the
attempts. `200 --terms 5` ends with

    With only 5 terms, as you asked, the tail is under 2^3.
    With 11 guard bits, rounding is under 2^-7, which leaves several integers.
    That tail is too wide to settle the count, so more terms were summed.

    The tail after 28 terms is under 2^-2.
    With 13 guard bits, rounding is under 2^-8, which leaves one integer.
    Precision spent: 516 bits, in 2 attempts.

A table says so in a closing line. With `--quiet`, there's no message. Such a run takes up to about
twice the usual time, or longer if the tail is just below 1, where the precision is raised first. A
million terms take about 0.1 s for a small number, or a minute and 270 MB with 65,535 guard bits.

## Tables
`N --to LAST` makes a table of N, N + 1 and so on up to LAST. With `--step S`, it has N, N + S,
N + 2S and so on, for as long as those are at most LAST. LAST can be from N to 2^63 - 1, and S from 1
to 2^63 - 1.

    tmp/partitions 4 --to 15 --step 5 --mod 5 --mod 3

prints this, with one tab between fields:

    n   digits  bits  mod 5  mod 3  p(n)
    4   1       346   0      2      5
    9   2       349   0      0      30
    14  3       363   0      0      135

    5 divides 3 of 3.
    3 divides 2 of 3, and first fails at p(4).
    Precision spent: 1,058 bits.

Each divisor has a column and a closing line, in the order given. They're 5, 7 and 11 unless `--mod`
selects others. "bits" is the precision spent by a run on that number alone, over all its attempts,
and the last line has the total. `--guard-bits` sets every row's first attempt.

With `--terms`, there's also a column "terms", which has the number of terms in the sum that was
accepted, or 0 for 0 and 1. If the terms were too few for any row, one more closing line says for how
many of all the rows, even with `--summary`. `--quiet` has neither. `201 --to 203 --terms 8 --mod 5`
prints

    n    digits  terms  bits  mod 5  p(n)
    201  13      8      185   2      4328363658647
    202  13      28     2361  3      4714566886083
    203  13      8      202   3      5134205287973

    5 divides 0 of 3, and first fails at p(201).
    8 terms were too few for 1 of 3, first for p(202).
    Precision spent: 2,748 bits.

A table can also be shorter:

    tmp/partitions 0 --to 100 --quiet                        # only rows: the number and its count
    tmp/partitions 0 --to 100 --quiet --mod 5 --mod 7        # the number and its remainders
    tmp/partitions 4 --to 10000 --step 5 --mod 5 --summary   # only the closing lines

`--step` and `--summary` need `--to`, and `--summary` can't be used with `--quiet`. A table gets the
warnings of the largest number that has a row, once, before it starts.

Rows come out as the work goes on, and memory doesn't keep growing with their number. A table of huge
numbers needs up to about 50 MB more than its largest number needs alone. Numbers up to 10^6 are
shared among the cores in batches of 32, so 0 to 10,000 takes about a second. Larger ones are worked
on one at a time, and so are all of them if `--terms` is above 10,000.

A congruence that fails is an answer, and exits with 0. If the command has to stop partway, the rows
so far stand, and there are no closing lines. It exits with 141 if its reader has gone, as after
`| head`, and with 101 if its output can't be written.

## What's proved
**That the count is exact isn't proved.** The proofs cover the basic arithmetic, the rule for
accepting a count, and what's printed from it. It's only tested that the formulas built from that
arithmetic are Rademacher's terms, and that his bound on the tail is worked out rightly. Above 1,000,
no second method checks the count as it runs, so a mistake in a term could give a wrong count with no
warning.

Four more gaps are shared by the rules below. These are only tested:
- That the command finishes with an answer. A proof says nothing of a run that panics or never ends.
- Reading and refusing the options, passing on the divisors and guard bits, and the exit codes.
- That a sum which is asked for K terms has each of the first K just once, and that their bits are
  added up rightly.
- All that the report says after the count's remainders: its rows of terms, the tail, the rounding
  and the precision spent.

**Accepting a count**
- From 2 up, a count is accepted only if it's the one integer within the sum's rounding bound plus
  its tail bound.
- With a tail of at most 1/4, rounding of at most 1/8 never leaves several integers, once the sum has
  6 binary places.
- The sum is asked for the K terms of `--terms`, or without that for the command's own number.
- The command gives up K for its own number only after K terms have failed to single out an integer.
  Their tail bound must also be 1 or more, or else 1/4 or more with at least 96 guard bits.
- As many attempts are recorded as were made, and each has the sum and the tail bound for its own
  terms and guard bits. How the guard bits are chosen is only tested.

**What's printed**
- The digits in a report, in a table or from `--quiet` have passed the check against the accepted
  count that the next section describes.
- A report's remainders are exactly those of the accepted count, and of its printed digits.
- `--quiet` with `--mod` prints exactly the accepted count's remainder by each divisor, in order.
- Work starts only after each warning that's due has been given once, with the words, the figure and
  the order above. Neither is given unless it's due. A table goes by its largest number. That the
  figure is enough memory is only tested, on three numbers, by slow/memory.sh.

**Tables**
- A table has the range and the form that were asked for. Unless it's a summary, it has one row for
  each number in the range, in order, and no others.
- If it stops early, it has written only the start of that table. It writes nothing after a write
  that failed, though that write may leave a row cut short.
- A row has the count, the remainders and the bits that its number gets alone, with the same guard
  bits and `--terms`. With `--terms`, a full row also has the number of terms that the accepted sum
  was asked for.
- The closing lines come after the last row, and are the same with `--summary` as without. They say
  truly how many of the range's counts each divisor divides, where it first fails, and what the rows'
  bits add up to. They say that the terms were too few just if some row gave them up, and then for how
  many rows and for which first.

That a single report's words on its terms agree with the table is only tested, and so is how soon a
row comes out. Time and memory were measured by hand.

**Error bounds.** Each operation below keeps the true answer inside its error bound, if its inputs
were inside theirs. How narrow the bounds are is only tested. A *long* term is one that's allotted
over 1,500 bits, and the rest are *short*.
- For subtotals and short constants: sums, differences, products, roundings and division by a whole
  number.
- For short terms: constants, sums, products, squares, ratios and adding to a total. A power series'
  bound also covers the terms that are left out, if it's given a true bound on their coefficients.
- For long terms: conversions, sums, differences, roundings, bounds on sizes, multiplying by a power
  of two, and multiplying or dividing by a small whole number.
- For long terms too: products, quotients and square roots, **but only if the Fourier transforms,
  which multiply in floats, gave the right digits.** That's only tested, as is reusing a transform
  for the right number. `product.were_right` states what's assumed.

That last rule has two more limits. A product that skips leading digits which are already known has
to be told them rightly. And quotients and square roots are proved only for true answers that are
fractions, so the proof says nothing of a root such as √2.

**Precision**
- A later term is never allotted more bits than an earlier one.
- Each term that's evaluated is charged just the bits that it's allotted.
- A short term is worked out to at least its allotted bits, and at most twice those plus 200.
- Short terms are worked on in groups of neighbors. Their values have at most 112 more bits than the
  group's first term is allotted. In a group that starts at term 768 or later, the first is allotted
  at most an eighth more than any other, plus 17.
- A long term asks for its allotted bits, and at most 19 more for a product or its factor k/C, or 27
  more for a root. It asks at most 23 more for its e^-x, if its e^x is at least 1.
- A long cosine is asked for the allotted bits of a term that uses it, and at most 19 more.

That long terms and cosines are then worked out to about the bits that were asked for is only tested.
No proof covers the bits of the constants that the terms share.

## What's checked on every run
- Up to 1,000, the count equals the one from Euler's recurrence.
- The tail bound for the command's own number of terms is below 1/4, the bounds leave at least one
  integer, and the count is positive.
- With a tail bound below 1/4, an attempt with 96 or more guard bits leaves one integer. There are at
  most six attempts, or twelve if the terms that were asked for are given up.
- The count's digits are read back before they're printed. They have no leading 0, and have the count's
  remainder by a 64-bit prime and by each divisor. That check is proved to mean what it says. Wrong
  digits could only pass if they were off by a multiple of all of those.
- Each step of Newton's method starts close enough for its error bound to apply. For a long term, the
  first guess gets its error from how far it misses.
- In the short terms, the numbers, factors and divisors are within their limits, each quotient's
  digit leaves a small remainder, and each series' argument is at most 1/2.

If one of those failed, the command would panic and print no count. A table would stop before that
number's batch.

Long products are done in floats. Before each one, the sizes of its factors' digits are put into a
worst-case bound on the rounding. If that doesn't leave the digits exact, the `big` library
multiplies instead. Both functions that multiply in floats are proved to make that check first. Adding
up the digits' sizes is only tested, and so is that ordinary numbers pass.

## What's only tested
- The transforms' products, against the `big` library's and against `product.were_right`. The bound
  on their rounding follows Percival's argument, with this program's constants worked out in a
  comment.
- That pi, ln 2, the exponentials, the mean, the cosines, the `Fixed` roots and the other `Long` roots
  allow enough for what their series and Newton steps leave out. The comments give the arguments. The
  tests compare them with mpmath's digits, with exact powers, and with each other. Each series is
  also stopped early, so that rounding can't hide a missing allowance.
- That the terms are put together rightly from the proved operations, and allow for an e^-x that's
  left out, against a plain version that uses only `Fixed` numbers.
- That the terms are Rademacher's, against his definition by Dedekind sums. His bound on the tail is
  taken from the literature, and is tried on series that stop early.
- That the count is exact: against the recurrence for every number up to 1,500, against SymPy and
  published counts up to 10^12, and by Ramanujan's congruences. Three reports up to 10^13 are
  compared with those of an earlier, plain program. slow/largest.sh checks 10^15. With `--terms`,
  it's compared with the recurrence or the usual count, from 1 term up to 1,000,000.
- That the checks above pass, so that there's an answer. The rounding is a few units for each term at
  any precision, and the first attempt is normally enough.
- The conversion to decimal, and the report's table and totals of bits.

## Where things are
| File in src/ | What it has |
|-|-|
| ball.stet, grain.stet, proofs/ | The words that the claims use for bounds, and the lemmas. None of it is built |
| fixed.stet | Fixed-point numbers with proved error bounds |
| roots.stet, pi.stet, exponential.stet, cosine.stet | Functions of those, for short constants and first guesses |
| fourier.stet, product.stet, limbs.stet | Arithmetic on long whole numbers |
| long.stet and its parts, bound.stet, newton.stet | Fast long numbers with error bounds, and their quotients and roots |
| growth.stet | The first term's exponential, from an arithmetic-geometric mean. It takes most of the time |
| wave.stet, modular.stet | Each term's oscillating factor, as a product of a few cosines |
| long_terms.stet, chebyshev.stet | The terms of over 1,500 bits, and their cosines |
| short_terms.stet, lanes.stet and its parts | The other terms, 32 at a time |
| plan.stet, series.stet, tail.stet | The terms' precision, their sum, and the bound on those left out |
| partitions.stet, recurrence.stet | Accepting a count or trying again, and direct counting |
| decimal.stet, numeral.stet | Finding the digits, and reading them back |
| range.stet, tabulation.stet, summary.stet | A table's numbers, its rows and its closing lines |
| report.stet, main.stet | A single count's output, and the command line |
| plain.tests | The plain version of the terms, which the fast ones are tested against |
