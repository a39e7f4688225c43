// The natural logarithm of 2, by the series
// ln 2 = 2 (1/3 + 1/(3 · 3³) + 1/(5 · 3⁵) + ...)
import big { Integer }
import ./fixed { Fixed }

// Returns ln 2 with this many places.
pub fn compute(places: Size) -> Fixed { from_terms(places / 3 + 1, places) }

// Each term is under an eighth of the one before.
fn from_terms(terms: Int, places: Size) -> Fixed {
  (sum, denominator) = sum_terms(0, terms)
  Fixed.exact(sum.mul_int(6), 0)
    .at(places)
    .div(denominator.mul(Integer.from_int(9).pow(terms)))
    .widened(Fixed.power_of_two(-3 * terms))
}

// Returns Σ 9^(to - 1 - j) / (2j + 1), as a fraction.
fn sum_terms(from: Int, to: Int) -> (Integer, Integer) {
  if to - from == 1 { return (Integer.from_int(1), Integer.from_int(2 * from + 1)) }

  middle = (from + to) / 2
  (left, left_denominator) = sum_terms(from, middle)
  (right, right_denominator) = sum_terms(middle, to)
  scaled = left.mul(Integer.from_int(9).pow(to - middle))
  (
    scaled.mul(right_denominator).add(right.mul(left_denominator)),
    left_denominator.mul(right_denominator),
  )
}
