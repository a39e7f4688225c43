# partitions

This command counts the ways to write a number as a sum of positive integers, ignoring their order.
There are five for 4, namely 4, 3 + 1, 2 + 2, 2 + 1 + 1 and 1 + 1 + 1 + 1, so p(4) = 5. It's for
students who want that count for a large number, and want to see how much precision it took.

It adds up Rademacher's series, whose terms shrink quickly, and gives later terms fewer bits. It
keeps a bound on its rounding, and another on the *tail*, which is the terms that it leaves out. It
prints a count only when those bounds leave one possible integer. Otherwise it raises the precision.

**That the count is exact isn't proved.** Most of the basic arithmetic is proved, and so are the rule
for accepting a count and the count's remainders. It's only tested that the terms are Rademacher's,
and that the tail's bound is right. Up to 1,000, every run also checks the count by direct counting.
Above that, a mistake in a term could give a wrong count with no warning.
[The details are below.](#whats-proved-and-whats-only-tested)

## Counting one number
    stet build -o tmp/partitions
    tmp/partitions 200

The second command prints this:

    p(200) = 3972999029388
    It has 13 digits.
    Direct counting by recurrence agrees.

    p(200) mod 5 = 3
    p(200) mod 7 = 4
    p(200) mod 11 = 4

    terms     evaluated  bits each  bits spent  remainder
    1                 1         62          62  under 2^16
    2 to 10           8   34 to 16         161  under 2^-6
    11 to 28          9         16         144  under 2^-7

    The tail after 28 terms is under 2^-2.
    With 13 guard bits, rounding is under 2^-8, which leaves one integer.
    Precision spent: 367 bits, in 1 attempt.

A term that vanishes isn't evaluated. A row's remainder is the size of the count minus all the terms
so far. The *guard bits* are the binary places that each term is rounded to. The *precision spent*
adds up the bits that the evaluated terms were allotted, in every attempt, and leaves out the spare
bits that the arithmetic carries. 0 and 1 each have one partition, and skip the series.

| Option | What it does |
|-|-|
| `--mod M` | It prints the remainder by M, in place of those by 5, 7 and 11. It can be repeated. |
| `--quiet` | It prints only the count, or with `--mod` only the remainders, one on each line, in the order given. |
| `--guard-bits BITS` | It sets the first attempt's guard bits. Try 0, and watch the precision rise. |
| `--terms K` | It sums the first K terms, counting those that vanish. |

Without `--terms`, the command takes the fewest terms that bring its bound on the tail below 1/4.
That bound is Rademacher's, rounded up, so it may take slightly more than his exact formula gives.
For 445,997,218 it takes 7,128, where the formula gives 7,127.

If K terms are too few to settle the count, the command goes on with its own number, so you still get
the count. The report says so, as for `200 --terms 5`, but `--quiet` doesn't.

## Making a table
`N --to LAST` makes a table from N up to LAST, and `--step S` takes every S-th number.

    tmp/partitions 4 --to 15 --step 5 --mod 5 --mod 3

That prints the following, with one tab between fields:

    n   digits  bits  mod 5  mod 3  p(n)
    4   1       346   0      2      5
    9   2       349   0      0      30
    14  3       363   0      0      135

    5 divides 3 of 3.
    3 divides 2 of 3, and first fails at p(4).
    Precision spent: 1,058 bits.

The options above apply to every row, and "bits" is that number's precision spent. Each divisor has a
column and a closing line, in the order given. With `--terms`, one more column has the number of
terms in the accepted sum, or 0 for 0 and 1. If K were too few for any rows, a closing line says for
how many, and for which first.

`--summary` prints only the closing lines. `--quiet` prints only rows, each with the number and its
count, or with `--mod` its remainders. Rows come out as the work goes on. If the command has to stop,
the rows so far stand, and there are no closing lines. A failed write may cut the last row short.

## Limits
- N can be from 0 to 2^63 - 1, as far as time and memory allow. LAST can be from N to 2^63 - 1, and
  S from 1 to 2^63 - 1.
- M is 1 or more, with up to 5,000 digits. BITS can be from 0 to 65,535, and K from 1 to 1,000,000.
- `--step` and `--summary` need `--to`, and `--summary` can't be used with `--quiet`.

The command exits with 0 for any answer, even a congruence that fails. It exits with 2 for a bad
command line, 101 if it panics or can't write its output, 102 if it's refused memory, and 141 if its
reader has gone, as after `| head`.

### Time and memory
Both grow about as fast as the count's length. These were measured by hand, with the usual guard
bits, on four cores with AVX-512. With only AVX2, the times are about twice as long.

| Number | Digits | Time | Memory |
|-|-:|-:|-:|
| 10^8 | 11,132 | 0.007 s | 4 MB |
| 10^12 | 1,113,996 | 0.2 s | 26 MB |
| 3,141,592,653,589 | 1,974,516 | 0.36 s | 41 MB |
| 10^13 | 3,522,791 | 0.64 s | 65 MB |
| 10^14 | 11,140,072 | 2.7 s | 210 MB |
| 10^15 | 35,228,031 | 20 s | 620 MB |

With 65,535 guard bits, 10^14 takes a minute or two, and about 870 MB. A million terms take about
0.1 s for a small number, or a minute and 270 MB with 65,535 guard bits. Too few terms can about
double a run's time, or do worse if their tail is just below 1.

A table of 0 to 10,000 takes about a second. A table's memory doesn't keep growing with its length.
One of huge numbers needs up to about 50 MB more than its largest number needs alone, but that was
only measured up to 10^14.

### Warnings
For N above 10^16, the command warns on standard error, and carries on. This is for 10^18:

    partitions: this may take minutes or longer, and about 25 GB of memory

The figure is 2.5 √(N / 10^16), rounded up, which is 76 for the largest number. It's for up to 1,000
guard bits, and was only measured up to about 10^17. With more guard bits than that, N above 10^13
gets this warning, which comes second if both are due:

    partitions: with so many guard bits, this may take minutes or longer, and several times the usual memory

Each comes once, before any work, even with `--quiet`. A table gets those of the largest number that
has a row. A command line that's refused gets neither.

## What's proved, and what's only tested
### Proved for every input
`stet prove` checks these, and `stet prove --list-claims` gives their exact words. They say nothing
of a run that panics or never ends.

- **Accepting a count.** From 2 up, a count is accepted only if it's the one integer within the
  rounding and tail bounds of the sum. The sum is asked for the K terms of `--terms`. Those are only
  given up after they've failed to single out an integer, with a tail bound of at least 1/4.
- **Remainders.** Each remainder by a divisor is exactly that of the accepted count, and the count's
  digits are only printed after the check that's described below.
- **Tables.** A table has the rows that were asked for, in order, and no others. Each has what its
  number gets alone. The closing lines are true of the whole range, with or without `--summary`. A
  table that stops early has printed only its start.
- **Warnings.** Each is given just when it's due, once, before any work, and in the words above.
- **Error bounds.** Sums, differences, products, roundings and divisions by a whole number keep the
  true answer inside their error bounds, if their inputs were inside theirs. So do the quotients and
  square roots of long numbers, but only where the true answer is a fraction, which leaves out a root
  such as √2. The proofs for long products, quotients and roots assume that the Fourier transforms,
  which multiply in floats, gave the right digits. Two shortcuts also have to be told the truth: a
  product that skips leading digits about those digits, and a power series about its later terms.
- **Precision.** A later term is never allotted more bits than an earlier one, and each evaluated
  term is charged just what it's allotted. A term of up to 1,500 bits is worked out to at least its
  allotted bits, and at most twice those plus 200. A longer one asks for its allotted bits, and at
  most 27 more, for its products, its root and its cosines.

### Checked on every run
If one of these checks failed, the command would panic, and wouldn't print that count.

- Up to 1,000, the count equals the one from Euler's recurrence.
- The count is positive, and the bounds leave at least one integer.
- The command's own number of terms has a tail bound below 1/4, and with such a tail, 96 or more
  guard bits settle the count. So there are at most six attempts, or twelve if `--terms` is given up.
- The digits are read back before they're printed. They have no leading 0, and have the count's
  remainder by a 64-bit prime, and by each divisor that's shown. Wrong digits could only pass if they
  were off by a multiple of all of those.
- Each step of Newton's method starts close enough for its error bound to apply, and the numbers in
  the terms of up to 1,500 bits stay within the limits that their arithmetic needs.

Each long product also checks that its floats can't round to the wrong digits, and is otherwise done
with whole numbers.

### Only tested
`stet test --thorough --scripts` runs the tests, except for the two long scripts in slow/.

- **The count is exact.** It's compared with the recurrence up to 1,500, with SymPy and published
  counts up to 10^12 and at 10^15, and with Ramanujan's congruences. It's also tried with from 1 to
  1,000,000 terms.
- **The terms are Rademacher's,** and a sum has each of them once. They're compared with his
  definition, and with a plain, slow version. His bound on the tail comes from the literature, and is
  tried on sums that stop early.
- **The bounds on π, ln 2, exponentials, cosines, and the other roots and reciprocals hold.** They're
  compared with mpmath's digits, with exact powers and with each other.
- **The Fourier transforms give the right digits,** even when one is reused, and the check on their
  rounding is right.
- **The command finishes with an answer.** That needs the checks above to pass, the digits to be
  found rightly, and the error bounds to be narrow enough.
- **The report's account of its work is true.** That's all that follows the remainders: the rows of
  terms, the tail, the rounding and the total of bits. So is its agreement with a table on the terms.
- **Long terms and cosines get about the bits that they ask for.** No proof covers the bits of the
  constants that the terms share, either.
- **The options are read and passed on rightly,** and the exit codes, the choice of guard bits and
  how soon a row comes out are as described.
- **The warning's figure is enough memory.** slow/memory.sh tries three numbers.

## Where things are
NOTES.md has the rules that must always hold. A file's tests are beside it, in a .tests file, and
the scripts in test/ run the built program.

| File in src/ | What it has |
|-|-|
| main.stet, warnings.stet, form.stet | The command line, its warnings and the forms of output |
| report.stet | A single count's output |
| range.stet, tabulation.stet, summary.stet | A table's numbers, its rows and its closing lines |
| partitions.stet, recurrence.stet | Accepting a count or trying again, and direct counting |
| decimal.stet, numeral.stet | Finding the digits, and reading them back |
| plan.stet, series.stet, tail.stet | The terms' precision, their sum, and the tail's bound |
| wave.stet, modular.stet | Each term's oscillating factor |
| growth.stet | The first term's exponential, which takes most of the time |
| long_terms.stet, chebyshev.stet | The terms of over 1,500 bits, and their cosines |
| short_terms.stet, lanes.stet and its parts | The other terms, 32 at a time |
| long.stet and its parts, bound.stet, newton.stet | Fast long numbers with error bounds |
| fourier.stet, product.stet, limbs.stet | Arithmetic on long whole numbers |
| fixed.stet | Simple fixed-point numbers with error bounds |
| roots.stet, pi.stet, ln_two.stet, exponential.stet, cosine.stet | Functions and constants of those |
| ball.stet, grain.stet, proofs/ | Definitions and lemmas for the proofs |
| plain.tests, table_model.tests | The plain models that the terms and the tables are tested against |
