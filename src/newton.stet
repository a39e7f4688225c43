// Quotients and roots of long numbers, by Newton's method. Each step works out exactly how far its
// guess misses, so a poor guess makes the bounds wider, but never wrong.
import ./bound { Bound }
import ./long { Long, Multiplier }

// How many bits of a guess that's made with floats can be relied on.
const float_bits = 48

// Each step asks this many bits more than half of its own from the step before.
const spare_bits = 5

// A guess has to have a few more correct bits than the degree has bits, so floats set this limit.
// No series needs 2^32 terms.
pub type Degree = Int where 1 <= it < 1 << 32

// Returns a / x to about `bits` bits. x has to be positive, and known to within an eighth.
pub fn quotient(a: Long, x: Long, bits: Int) -> Long {
  half = bits / 2 + spare_bits
  divide(a, x, Multiplier.of(reciprocal(x, half), half, 2 * half), bits)
}

// Divides in two halves, so `inverse` only has to hold 1/x to half of the bits. For any q,
// a / x = q + (a - q x) / x.
fn divide(a: Long, x: Long, inverse: Multiplier, bits: Int) -> Long {
  half = bits / 2 + 2
  rough = inverse.mul(a, half)
  rest = a.less_product(rough, x, slack(a, rough, x), bits + 2)
  inverse.mul(rest, half).add_midpoint(rough)
}

// If the true values have a = b c, this bounds how far the midpoints are from that.
fn slack(a: Long, b: Long, c: Long) -> Bound {
  a.error.add(b.error.mul(c.size())).add(c.error.mul(b.mid_size()))
}

fn reciprocal(x: Long, bits: Int) -> Long {
  if bits <= float_bits { return float_inverse_root(x, 1) }

  half = bits / 2 + spare_bits
  improved_reciprocal(Multiplier.of(reciprocal(x, half), half, 2 * half), x, bits)
}

// For any r, 1/x = r + (1 - r x) / x.
fn improved_reciprocal(rough: Multiplier, x: Long, bits: Int) -> Long {
  one = Long.of(1)
  rest = one.less_multiple(rough, x, slack(one, rough.value, x), bits + 2)
  rough.mul(rest, bits / 2 + 2).add_midpoint(rough.value)
}

// Returns √x to about `bits` bits. x has to be positive, and known to within an eighth.
pub fn square_root(x: Long, bits: Int) -> Long { Roots.of(x, rough_bits(bits)).finish(x, bits) }

// √x and 1/√x.
pub data Roots { direct: Long, inverse: Long }

// How many bits `Roots.finish` has to start from, which is about a quarter.
pub fn rough_bits(bits: Int) -> Int { (bits / 2 + spare_bits) / 2 + spare_bits }

pub fn Roots.of(x: Long, bits: Int) -> Roots {
  if bits <= float_bits {
    inverse = float_inverse_root(x, 2)
    return Roots { direct: x.mul(inverse, bits + 2), inverse }
  }

  half = bits / 2 + spare_bits
  Roots { direct, inverse } = Roots.of(x, half)
  multiplier = Multiplier.of(inverse, half, 2 * half)
  root = improved_root(x, direct, bits, gap => multiplier.mul(gap, half))
  Roots { inverse: improved_reciprocal(multiplier, root, bits), direct: root }
}

// Returns √x. The last two steps share one inverse root, which isn't improved any further.
pub fn Roots.finish(self, x: Long, bits: Int) -> Long {
  (half, quarter) = (bits / 2 + spare_bits, rough_bits(bits))
  multiplier = Multiplier.of(@inverse.shortened(quarter), quarter, 2 * quarter)
  root = improved_root(x, @direct.shortened(quarter), half, gap => multiplier.mul(gap, quarter))
  improved_root(x, root, bits, gap => divide(gap, root, multiplier, half))
}

// For any s = √x (1 + ε), √x = s + (x - s²) / (2√x) / (1 + ε/2). That last factor is within ε of 1.
fn improved_root(x: Long, rough: Long, bits: Int, over_root: fn(Long) -> Long) -> Long {
  step = over_root(x.less_square(rough, slack(x, rough, rough), bits + 2)).scaled(-1)
  leftover = step.size().mul(rough.relative_error())
  step.widened(leftover).add_midpoint(rough)
}

// Returns x^(1/degree) to about `bits` bits. x has to be positive, and known to within an eighth.
pub fn root(x: Long, degree: Degree, bits: Int) -> Long {
  if degree == 1 { return x.shortened(bits) }
  if degree == 2 { return square_root(x, bits) }

  (_, rough, gap) = try_guess(x, degree, bits)
  corrected(rough, gap, degree - 1, degree, bits)
}

// Returns x^(-1/degree), in the same way.
pub fn inverse_root(x: Long, degree: Degree, bits: Int) -> Long {
  if bits <= float_bits { return float_inverse_root(x, degree) }
  if degree == 1 { return reciprocal(x, bits) }

  (guess, _, gap) = try_guess(x, degree, bits)
  corrected(guess, gap, 1, degree, bits)
}

// Guesses y, the inverse root, to a quarter of the bits. Returns y, t = x y^(degree - 1) and
// d = 1 - t y. The root is t (1 - d)^(1/degree - 1), and the inverse root y (1 - d)^(-1/degree).
fn try_guess(x: Long, degree: Degree, bits: Int) -> (Long, Long, Long) {
  require degree >= 2

  working = bits + degree.bit_width() + 6
  inverse = inverse_root(x, degree, bits / 4 + degree.bit_width() + 3)
  guess = inverse.midpoint()
  rough = x.mul(power(guess, degree - 1, working), working)

  // For small ε, (1 + ε)^degree is within 2 · degree · ε of 1.
  drift = inverse.relative_error().mul_int(2 * degree)
  if drift.exponent > 0 { panic("Newton's method began too far from the root") }

  rounding = rough.error.mul(guess.mid_size())
  gap = Long.of(1).less_product(guess, rough, drift.add(rounding), working)
  (guess, rough, gap)
}

fn power(base: Long, exponent: Degree, bits: Int) -> Long {
  if exponent == 1 { return copy base }

  square = power(base, exponent / 2, bits).squared(bits)
  if exponent % 2 == 0 { square } else { square.mul(base, bits) }
}

// Returns x (1 - d)^(-a/b), for a <= b. No coefficient of that binomial series is above a/b after
// the first, so if |d| <= 1/2, the terms from d⁴ on add up to at most 2 d⁴ a/b.
fn corrected(x: Long, d: Long, a: Int, b: Int, bits: Int) -> Long {
  if d.size().is_zero() { return x }

  zeros = -d.size().exponent
  if zeros < 1 { panic("Newton's method began too far from the root") }

  working = bits + 6
  square = d.squared(working - 2 * zeros)
  cubic = square.mul(d, working - 3 * zeros).mul_int(a + 2 * b).div_int(3 * b, working - 3 * zeros)
  quadratic = square.add(cubic).mul_int(a + b).div_int(2 * b, working - 2 * zeros)
  linear = quadratic.add(d)
    .widened(bound.power_of_two(1 - 4 * zeros))
    .mul_int(a)
    .div_int(b, working - zeros)
  x.mul(linear, working - zeros).add(x)
}

// Returns x^(-1/degree) to `float_bits` bits. A reciprocal or an inverse square root takes only
// operations that IEEE rounds correctly. Other degrees are only used as guesses.
fn float_inverse_root(x: Long, degree: Degree) -> Long {
  require x.is_positive()

  // x is fraction · 2^exponent. The exponent may be huge, so it's divided as a whole number.
  (leading, scale) = x.leading()
  (fraction, shift) = F64(leading).frexp()
  exponent = -scale - shift
  rest = exponent.floor_mod(degree)
  value = match degree {
    1 => 1.0 / fraction
    2 => (F64(1 + rest) / fraction).sqrt()
    else => ((F64(rest) - fraction.log2()) / F64(degree)).exp2()
  }

  units = value.ldexp(60).to_int() else panic("the root is between 1 and 4")
  found = Long.of(units).scaled(exponent.floor_div(degree) - 60)
  relative = x.relative_error().scaled(1).div_int(degree).add(bound.power_of_two(-float_bits - 2))
  error = found.mid_size().mul(relative)
  found.widened(error)
}
