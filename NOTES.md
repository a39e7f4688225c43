# Notes

## Rules that must always hold
1. The count that I'm shown is the exact number of partitions. Up to 1,000, every run checks it
   against the recurrence. No second method is wanted above that.
2. I'm shown a count only when the rounding and tail bounds together leave one possible integer.
   Otherwise the precision is raised, and I still get my answer.
3. An error bound never understates: the true value is always inside it.
4. Later terms are computed with fewer bits. No term is worked out to fewer bits than it's allotted,
   or to more than twice those plus 200, for any number and guard bits. A constant, root or cosine
   that several terms share may have what the most precise of them needs.
5. Every remainder is that of the exact count, with `--quiet` or without.
6. What the report says of the terms, the tail and the bits is true of the work that was done.
7. A table has one row for each number in its range, in order, and no others. Each row gives just
   what a run on that number alone gives, and that includes its terms.
8. The closing lines are true of the whole range, and are the same with `--summary` as without. The
   one on too few terms counts just the rows whose own reports say that the terms were too few.
9. Each warning comes exactly when its rule in README.md says, once, before any work or output.

## Other rules
- The report's rows end at the 1st term, the 10th, the 100th and so on, and at the last. A row's
  "bits each" are those allotted to its first and last terms, even if those vanish.
- For 0 and 1, the report says that no precision was spent, even with `--terms`.
- No term that's evaluated gets fewer than 16 bits.
- Unless `--guard-bits` is given, the first attempt has 8 more guard bits than the number of terms has
  binary digits. After an attempt with g guard bits leaves several integers, the next has 2g + 4.
- The terms that were asked for are too few if their tail bound is 1 or more, or if it's 1/4 or more
  and 96 or more guard bits still leave several integers. The command then starts again as it would
  without `--terms`, and the report's rows are those of the attempt that was accepted.
- The work goes on even if a warning can't be written.
- A table is no slower than its numbers run one by one, and 0 to 10,000 is several times as fast.
- A table's numbers up to 10^6 are worked on in batches of 32, so a panic stops it before that batch.
  Larger ones go one at a time, and so do all of them if `--terms` is above 10,000.
- The output is the same on any number of cores.
