# Notes

## Rules that must always hold
1. The count that I'm shown is the exact number of partitions.
2. I'm shown a count only when the rounding and tail bounds together leave one possible integer.
   Otherwise the precision is raised, and I still get my answer.
3. An error bound never understates: the true value is always inside it.
4. For a small number, which is one up to 1,000, the count is the one that the recurrence gives.
5. Later terms are computed with fewer bits. No term is worked out to fewer bits than it's allotted,
   or to more than twice those plus 200, for any number and guard bits. A constant, root or cosine
   that several terms share may have what the most precise of them needs.
6. The remainders are those of the count that I'm shown. One that's printed with `--quiet` is that
   of the exact count, and is the one that the full report gives.
7. A table has one row for each number in its range, in order, and no others.
8. Each row gives just what a run on that number alone gives, and that includes its terms.
9. The closing lines are true of the whole range, and are the same with `--summary` as without. The
   one on too few terms counts just the rows whose own reports say that the terms were too few.
10. What the report says of the terms, the tail and the bits is true of the work that was done.
11. Each warning comes exactly when its rule in README.md says, once, before any work or output.

## Other rules
- The "selected remainders" are of two kinds, and the report has both: the count's remainders by
  some divisors, and what remains of the series after some of its terms. The divisors are
  Ramanujan's 5, 7 and 11, unless the user selects others. The terms are the 1st, the 10th, the
  100th and so on, and the last.
- Numbers up to 1,000 are recounted by recurrence on every run. No second method is wanted above that.
- The "precision spent" is the bits that the terms are allotted, and not those that the arithmetic
  carried.
- 0 and 1 each have one partition. The tail bound doesn't apply to them, so they skip the series,
  and the report says that no precision was spent.
- The series takes the fewest terms that bring the command's tail bound below 1/4, unless `--terms`
  gives their number. That bound is rounded up, so it may take slightly more terms than Rademacher's
  exact formula gives.
- Unless `--guard-bits` is given, the first attempt has 8 more guard bits than the number of terms has
  binary digits.
- After an attempt with g guard bits leaves several integers, the next has 2g + 4. If g was 96 or
  more and the tail bound is below 1/4, only a bug could have caused that, so the command panics
  rather than going on forever.
- The terms that were asked for are too few if their tail bound is 1 or more, or if it's 1/4 or more
  and 96 or more guard bits still leave several integers. The command then starts again as it would
  without `--terms`. The precision spent includes the attempts that were given up.
- `--guard-bits` can be from 0 to 65,535. A divisor can have up to 5,000 digits.
- The work goes on even if a warning can't be written. A table gets the warnings of the largest number
  that has a row, which needn't be LAST.
- A table's rows come out as the work goes on, and its memory doesn't keep growing with their number.
  A table of huge numbers needs up to about 50 MB more than its largest needs alone.
- A table is no slower than its numbers run one by one, and 0 to 10,000 is several times as fast.
- No term that's evaluated gets fewer than 16 bits.
- A row's "bits each" are those allotted to its first and last terms, even if those vanish.
- If the digits don't read back with the count's remainders, the command panics and prints nothing
  more.
- The output is the same on any number of cores.
