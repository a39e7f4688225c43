# partitions

Counts the ways to write a number as a sum of positive integers, by Rademacher's series.
