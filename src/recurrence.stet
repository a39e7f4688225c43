// Direct counting, which shares nothing with the series, and so can check it.
import big { Integer }

// Returns p(0) to p(n), by Euler's pentagonal recurrence:
// p(m) = p(m - 1) + p(m - 2) - p(m - 5) - p(m - 7) + p(m - 12) + ...
pub fn counts_up_to(n: Size) -> List<Integer> {
  claim result.size == n + 1

  var counts: List<Integer> = [Integer.from_int(1)]
  while counts.size <= n { counts.push(next_count(counts)) }
  counts
}

fn next_count(counts: [Integer]) -> Integer {
  var total = Integer.from_int(0), j = 1
  while pentagonal(j) <= counts.size {
    for step in [pentagonal(j), pentagonal(-j)] {
      earlier = counts.get(counts.size - step) else continue
      total = if j % 2 == 1 { total.add(earlier) } else { total.sub(earlier) }
    }

    j += 1
  }

  total
}

fn pentagonal(j: Int) -> Int { j * (3 * j - 1) / 2 }
