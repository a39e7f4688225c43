# Reviews

## 2027-01-09, at a397e63
**No bug found.** I read the code from the command line down to the terms, and tried these on the
built program:
- Every number up to 300,000, and 121,454 random runs up to 5,000,000, against a separate recurrence
  modulo 2^61 - 1. The random runs mixed `--terms` from 1 to 1,000,000 with `--guard-bits` from 0 to
  65,535, most of all where terms change from short to long. None was wrong, and none panicked.
- 5,171 numbers from 5,000,000 to 10^13, each with and without random options. The two counts always
  agreed, and Ramanujan's congruences held for the numbers that were built to have them. 25 numbers
  from 10^7 to 10^10 matched SymPy in every digit.
- 1,086 reports, against terms summed in mpmath by Selberg's formula. The terms evaluated, each row's
  remainder and the tail were true, and the table's row had the report's count and bits.
- 10^14 to 10^17, which all finished. 10^17 took 97 s and 6.4 GiB, and its warning said about 6 GB. I
  didn't try anything larger.
- Malformed, repeated and out-of-range options, 20,000 divisors, 200 divisors of nearly 5,000 digits,
  `STET_CORES` from 1 to 64, and output that's closed, full or cut short.

### For the owner to decide
None of these breaks a stated rule, but each could mislead or hurt a user.
1. **A table or `--quiet` doesn't say when it gave up on `--terms`.** `200 --to 200 --terms 5` has 516
   bits, and `--terms 10` has 218. Nothing shows that the first is 5 terms that failed, and then 28.
   `195 --to 210 --terms 8` mixes rows of about 190 bits with rows of over 2,000 in the same way. A
   student who compares textbooks' lengths could conclude that 5 terms settle p(200). Should there be
   a mark or a message? This goes with the open question in NOTES.md.
2. **Above 1,000, nothing checks the count as it runs,** and that it's exact isn't proved. A mistake in
   a term could give a wrong count with no warning. I found none.
3. **The warning and its figure ignore `--guard-bits`.** 10^14 takes 2 s and 200 MB, but 73 s and 840 MB
   with `--guard-bits 65535`. So a run at or below 10^16 can be slow with no warning, and one above it
   can be expected to need more memory than the warning says.
4. **A failed write can leave part of a row that looks whole.** With a limit on the file's size,
   `0 --to 2000` ended with a row for 353 whose count was `34012`, the first 5 of its 18 digits. The
   command did report the error and exit with 101, and the row has no line break.

## 2027-01-09, at 5a9bb76
**No bug found.** This review went where the one above didn't. I read the long arithmetic, the
transforms and the conversion to decimal as well, and tried these on the built program:
- 319,288 table rows from 3,000,000 to 2^27, against the inverse of Euler's series modulo 3 · 2^30 + 1.
- 408 numbers from 10^11 to 1.2 · 10^15, each built so that Ramanujan's congruences give its count a
  large divisor. All had it, in one attempt, and none was much slower than its neighbors.
- 596,517,084,618,733,724, whose count was a multiple of 5^10 · 7 · 11^8, as it should be. It took
  330 s. I stopped 10^18 after 366 s, when the machine's memory was nearly gone.
- 2^63 - 1, which is too large to run. In a scratch copy, four runs of 401 of its short terms matched
  mpmath to within their bounds. They included the terms 3^18 and 2^29, and the last.
- 2,000 runs from 10^6 to 10^12, with `--terms` just where the tail bound passes 1 or 1/4. They took
  up to ten attempts. Each gave the usual count, and its tails were true. Also `--terms` from 1 to
  1,000,000 for 10^12 and 10^14.
- A reader that waits for 400 s, a pipe that doesn't block, a terminal, stopping and resuming, and
  Ctrl-C and other signals. No output was lost, and an interrupted table ended with a whole row.
- Refused memory, which exits with 102, a small stack, 9,592 divisors for 10^13, and odd ways to write
  a number. Six commands gave the same output without AVX-512, under valgrind.
- Tables' memory over two minutes. Rows near 10^13 leveled off at 111 MB, where one alone takes 66 MB.
  Near 10^14 they took a fifth more than one alone, and near 10^15 a twentieth more.

### For the owner to decide
The four points above still stand. Neither of these breaks a stated rule.
1. **The warning's figure is on the low side for the largest numbers.** The run near 6 · 10^17 was
   told "about 15 GB", and took 16.7 GB. 10^18 was told "about 20 GB", and had reached 21.8 GB when I
   stopped it, six minutes in. Someone who picks a machine by the figure could lose a long run. Should
   it leave a margin?
2. **"The fewest terms" goes by the command's own tail bound, whose constants are rounded up.** A
   student who works out Rademacher's formula exactly will sometimes get fewer: 7,127 for 445,997,218,
   where the report has 7,128, and 58 fewer for 10^17. They differed for 19 of 500 numbers from 10^6 to
   10^12. The count and the reported tail are still true.
