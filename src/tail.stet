// How much the terms that are left out can add up to. Rademacher showed that after N terms, the
// rest of the series for p(n) is smaller than
//
//   44π² / (225 √3) / √N  +  π √2 / 75 · √(N / (n - 1)) · sinh(π √(2n/3) / N)
//
// This is (1.8) in Johansson's "Efficient implementation of the Hardy-Ramanujan-Rademacher
// formula" (2012).
import ./exponential
import ./fixed { Fixed }
import ./roots

const bits = 32

// The formula's three constants, in millionths and rounded up.
const flat_factor = 1_114_319
const sinh_factor = 59_239
const sinh_rate = 2_565_100

// Returns a number whose true value is at least the size of the tail.
pub fn bound(n: Int, terms: Int) -> Fixed {
  require n >= 2, terms >= 1

  x = millionths(sinh_rate).mul(square_root(n)).div_int(terms)
  growing = exponential.exp(x, bits)
  sinh = growing.sub(roots.aligned_reciprocal(growing)).scaled(-1)

  flat = millionths(flat_factor).mul(inverse_square_root(terms))
  steep = millionths(sinh_factor).mul(square_root(terms)).mul(inverse_square_root(n - 1)).mul(sinh)
  flat.add(steep).shortened(bits)
}

// Returns how many terms bring the tail below 1/4, which leaves another 1/4 for rounding.
pub fn terms_needed(n: Int) -> Int {
  require n >= 2
  claim bound(n, result).magnitude() <= -2

  terms = 1 + (n.isqrt() + 64).partition_point(before => bound(n, before + 1).magnitude() > -2)
  if bound(n, terms).magnitude() > -2 { panic("√n + 64 terms weren't enough") }
  terms
}

fn millionths(count: Int) -> Fixed { Fixed.of(count).at(bits + 8).div_int(1_000_000) }
fn square_root(n: Int) -> Fixed { roots.square_root(Fixed.of(n), bits) }
fn inverse_square_root(n: Int) -> Fixed { roots.inverse_root(Fixed.of(n), 2, bits) }
