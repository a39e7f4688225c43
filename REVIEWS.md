# Reviews

## 2027-01-09, at a397e63
**No bug found.** I read the code from the command line down to the terms, and tried these on the
built program:
- Every number up to 300,000, and 121,454 random runs up to 5,000,000, against a separate recurrence
  modulo 2^61 - 1. The random runs mixed `--terms` from 1 to 1,000,000 with `--guard-bits` from 0 to
  65,535, most of all where terms change from short to long. None was wrong, and none panicked.
- 5,171 numbers from 5,000,000 to 10^13, each with and without random options. The two counts always
  agreed, and Ramanujan's congruences held for the numbers that were built to have them. 25 numbers
  from 10^7 to 10^10 matched SymPy in every digit.
- 1,086 reports, against terms summed in mpmath by Selberg's formula. The terms evaluated, each row's
  remainder and the tail were true, and the table's row had the report's count and bits.
- 10^14 to 10^17, which all finished. 10^17 took 97 s and 6.4 GiB, and its warning said about 6 GB. I
  didn't try anything larger.
- Malformed, repeated and out-of-range options, 20,000 divisors, 200 divisors of nearly 5,000 digits,
  `STET_CORES` from 1 to 64, and output that's closed, full or cut short.

### For the owner to decide
None of these breaks a stated rule, but each could mislead or hurt a user.
1. **A table or `--quiet` doesn't say when it gave up on `--terms`.** `200 --to 200 --terms 5` has 516
   bits, and `--terms 10` has 218. Nothing shows that the first is 5 terms that failed, and then 28.
   `195 --to 210 --terms 8` mixes rows of about 190 bits with rows of over 2,000 in the same way. A
   student who compares textbooks' lengths could conclude that 5 terms settle p(200). Should there be
   a mark or a message? This goes with the open question in NOTES.md.
2. **Above 1,000, nothing checks the count as it runs,** and that it's exact isn't proved. A mistake in
   a term could give a wrong count with no warning. I found none.
3. **The warning and its figure ignore `--guard-bits`.** 10^14 takes 2 s and 200 MB, but 73 s and 840 MB
   with `--guard-bits 65535`. So a run at or below 10^16 can be slow with no warning, and one above it
   can be expected to need more memory than the warning says.
4. **A failed write can leave part of a row that looks whole.** With a limit on the file's size,
   `0 --to 2000` ended with a row for 353 whose count was `34012`, the first 5 of its 18 digits. The
   command did report the error and exit with 101, and the row has no line break.
