// Pi, by the Chudnovskys' series:
// 426880 √10005 / π = Σ (-1)^j (6j)! (13591409 + 545140134 j) / ((3j)! (j!)³ 640320^(3j))
import big { Integer }
import parallel
import ./fixed { Fixed }
import ./roots

// (6j)! / ((3j)! (j!)³) is at most 1728^j, and 640320³ / 1728 is above 2^47.
const bits_per_term = 47

// A run of terms that's shorter than this isn't worth another core.
const min_parallel_terms = 200

// A run of terms, in whole numbers. It adds up to sum / denominator, and it scales all later terms
// by numerator / denominator.
type Run { numerator: Integer, denominator: Integer, sum: Integer }

// Returns pi to at least `bits` bits.
pub fn compute(bits: Size) -> Fixed {
  working = bits + 8
  from_terms(working / bits_per_term + 2, working)
}

fn from_terms(terms: Int, working: Size) -> Fixed {
  run = sum_terms(0, terms)

  // The terms alternate and shrink, so the rest of them add up to less than the first of those.
  rest = Fixed.of(linear_factor(terms)).scaled(-bits_per_term * terms)
  denominator = Fixed.exact(run.denominator).shortened(working)
  sum = Fixed.exact(run.sum).shortened(working).widened(rest.mul(denominator))

  (root, inverse_sum) = parallel.both_complete(
    () => roots.square_root(Fixed.of(10_005 * 426_880 * 426_880), working),
    () => roots.reciprocal(sum, working),
  )

  root.mul(denominator).shortened(working).mul(inverse_sum).shortened(working)
}

fn linear_factor(j: Int) -> Int { 13_591_409 + 545_140_134 * j }

// Splitting in halves keeps the factors of each product about the same length.
fn sum_terms(from: Int, to: Int) -> Run {
  if to - from == 1 { return term(from) }

  middle = (from + to) / 2
  (left, right) = if to - from < min_parallel_terms {
    (sum_terms(from, middle), sum_terms(middle, to))
  } else {
    parallel.both_complete(() => sum_terms(from, middle), () => sum_terms(middle, to))
  }

  Run {
    numerator: left.numerator.mul(right.numerator),
    denominator: left.denominator.mul(right.denominator),
    sum: left.sum.mul(right.denominator).add(left.numerator.mul(right.sum)),
  }
}

fn term(j: Int) -> Run {
  (numerator, denominator) = if j == 0 {
    (Integer.from_int(1), Integer.from_int(1))
  } else {
    (
      Integer.from_int(5 - 6 * j).mul_int(2 * j - 1).mul_int(6 * j - 1),
      Integer.from_int(640_320 * 640_320 * 640_320 / 24).mul_int(j * j).mul_int(j),
    )
  }

  sum = numerator.mul_int(linear_factor(j))
  Run { numerator, denominator, sum }
}
