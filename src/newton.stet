// Quotients and roots of long numbers, by Newton's method. Each step works out exactly how far its
// guess misses, so a poor guess makes the bounds wider, but never wrong.
part proofs/newton

import ./ball { Ball, Fraction, abs }
import ./bound { Bound }
import ./grain { one, two_to }
import ./long { Long, Multiplier }
import ./product

// How many bits of a guess that's made with floats can be relied on.
const float_bits = 48

// Each step asks this many bits more than half of its own from the step before.
const spare_bits = 5

// Here a guess needs a quarter of its step's bits, plus the degree's bits and 3 more. That only
// gets down to `float_bits` if the degree has at most 33. No series needs 2^32 terms, so 32 are
// enough.
pub type Degree = Int where 1 <= it < 1 << 32

// Returns a / x to about `bits` bits. x has to be positive, and known to within an eighth.
pub fn quotient(a: Long, x: Long, bits: Int) -> Long {
  claim if product.were_right() {
    every n: Fraction {
      every t: Fraction {
        if a.ball().has(n) and t.is_positive() and x.ball().has(t) {
          result.ball().has(n.times(t.inverse()))
        }
      }
    }
  }

  half = bits / 2 + spare_bits
  divide(a, x, Multiplier.of(reciprocal(x, half), half, 2 * half), bits)
}

// Divides in two halves, so `inverse` only has to hold 1/x to half of the bits. For any q,
// a / x = q + (a - q x) / x.
fn divide(a: Long, x: Long, inverse: Multiplier, bits: Int) -> Long {
  claim if product.were_right() {
    divides(result.ball(), a.ball(), x.ball(), inverse.value.ball())
  }

  half = bits / 2 + 2
  rough = inverse.mul(a, half)
  within = slack(a, rough, x)
  rest = a.less_product(rough, x, within, bits + 2)
  step = inverse.mul(rest, half)
  spec correction = step.ball()
  found = step.add_midpoint(rough)
  proof division_is_held(
    found.ball(),
    correction,
    rest,
    rough.ball(),
    within,
    a.ball(),
    x.ball(),
    inverse.value.ball(),
  )
  found
}

// If the true values have a = b c, this bounds how far the midpoints are from that.
fn slack(a: Long, b: Long, c: Long) -> Bound {
  claim result.value() * one() >= b.error.value() * c.ball().reach()

  (b_size, c_size) = (b.mid_size(), c.mid_size())
  carried = bound.product_error(b_size, b.error, c_size, c.error)
  total = a.error.add(carried)

  total
}

fn reciprocal(x: Long, bits: Int) -> Long {
  claim if product.were_right() { inverts(result.ball(), x.ball()) }

  if bits <= float_bits { return short_inverse_root(x, 1) }

  half = bits / 2 + spare_bits
  improved_reciprocal(Multiplier.of(reciprocal(x, half), half, 2 * half), x, bits)
}

// For any r, 1/x = r + (1 - r x) / x.
fn improved_reciprocal(rough: Multiplier, x: Long, bits: Int) -> Long {
  claim if product.were_right() {
    every t: Fraction {
      if t.is_positive() and x.ball().has(t) and rough.value.ball().has(t.inverse()) {
        result.ball().has(t.inverse())
      }
    }
  }

  unity = Long.of(1)
  within = slack(unity, rough.value, x)
  rest = unity.less_multiple(rough, x, within, bits + 2)
  step = rough.mul(rest, bits / 2 + 2)
  spec correction = step.ball()
  found = step.add_midpoint(rough.value)
  proof division_is_held(
    found.ball(),
    correction,
    rest,
    rough.value.ball(),
    within,
    unity.ball(),
    x.ball(),
    rough.value.ball(),
  )
  prove every t: Fraction {
    whole(1).times(t.inverse()) == t.inverse() and unity.ball().has(whole(1))
  }

  found
}

// Returns √x to about `bits` bits. x has to be positive, and known to within an eighth.
pub fn square_root(x: Long, bits: Int) -> Long {
  claim if product.were_right() {
    every y: Fraction {
      if is_root(y, x.ball()) { result.ball().has(y) }
    }
  }

  Roots.of(x, rough_bits(bits)).finish(x, bits)
}

pub spec fn is_root(y: Fraction, x: Ball) -> Bool { y.is_positive() and x.has(y.times(y)) }

// √x and 1/√x.
pub data Roots { direct: Long, inverse: Long }

pub spec fn Roots.has(self, y: Fraction) -> Bool {
  @direct.ball().has(y) and @inverse.ball().has(y.inverse())
}

// How many bits `Roots.finish` has to start from, which is about a quarter.
pub fn rough_bits(bits: Int) -> Int { (bits / 2 + spare_bits) / 2 + spare_bits }

pub fn Roots.of(x: Long, bits: Int) -> Roots {
  claim if product.were_right() {
    every y: Fraction {
      if is_root(y, x.ball()) { result.has(y) }
    }
  }

  if bits <= float_bits {
    inverse = short_inverse_root(x, 2)
    direct = x.mul(inverse, bits + 2)
    proof root_is_held(direct.ball(), x.ball(), inverse.ball())
    return Roots { direct, inverse }
  }

  half = bits / 2 + spare_bits
  Roots { direct, inverse } = Roots.of(x, half)
  multiplier = Multiplier.of(inverse, half, 2 * half)
  root = improved_root(direct, multiplier, x, bits, half)
  Roots { inverse: improved_reciprocal(multiplier, root, bits), direct: root }
}

// Returns √x. The last two steps share one inverse root, which isn't improved any further.
pub fn Roots.finish(self, x: Long, bits: Int) -> Long {
  claim if product.were_right() {
    every y: Fraction {
      if is_root(y, x.ball()) and @has(y) { result.ball().has(y) }
    }
  }

  (half, quarter) = (bits / 2 + spare_bits, rough_bits(bits))
  multiplier = Multiplier.of(@inverse.shortened(quarter), quarter, 2 * quarter)
  rough = @direct.shortened(quarter)
  proof has_all_it_encloses(multiplier.value.ball(), @inverse.ball())
  proof has_all_it_encloses(rough.ball(), @direct.ball())
  root = improved_root(rough, multiplier, x, half, quarter)

  gap = square_gap(x, root, bits)
  stepped(root, divide(gap, root, multiplier, half))
}

fn improved_root(rough: Long, inverse: Multiplier, x: Long, bits: Int, inverse_bits: Int) -> Long {
  claim if product.were_right() {
    every y: Fraction {
      if is_root(y, x.ball()) and rough.ball().has(y) and inverse.value.ball().has(y.inverse()) {
        result.ball().has(y)
      }
    }
  }

  gap = square_gap(x, rough, bits)
  over_root = inverse.mul(gap, inverse_bits)
  proof has_all_products(over_root.ball(), gap.ball(), inverse.value.ball())
  stepped(rough, over_root)
}

// Returns x - s², where s is the midpoint of a rough root.
fn square_gap(x: Long, rough: Long, bits: Int) -> Long {
  claim if product.were_right() {
    every y: Fraction {
      if is_root(y, x.ball()) and rough.ball().has(y) { result.ball().has(gap_of(y, rough.ball())) }
    }
  }

  within =
    bound.product_error(rough.mid_size(), rough.error, rough.mid_size(), rough.error).add(x.error)
  gap = x.less_square(rough, within, bits + 2)
  proof gap_is_held(gap, x.ball(), rough.ball(), within)
  gap
}

// For any s = √x (1 + ε), √x = s + (x - s²) / (2√x) / (1 + ε/2). That last factor is within ε of 1.
// `over_root` is (x - s²) / √x.
fn stepped(rough: Long, take over_root: Long) -> Long {
  claim every y: Fraction {
    if y.is_positive()
        and rough.ball().has(y)
        and (old over_root).ball().has(gap_of(y, rough.ball()).times(y.inverse())) {
      result.ball().has(y)
    }
  }

  step = over_root.scaled(-1)
  (size, relative) = (step.size(), rough.relative_error())
  leftover = size.mul(relative)
  spec halved = step.ball()
  found = step.widened(leftover).add_midpoint(rough)
  prove every y: Fraction {
    if y.is_positive()
        and rough.ball().has(y)
        and (old over_root).ball().has(gap_of(y, rough.ball()).times(y.inverse())) {
      found.ball().has(y)
    }
  } by {
    step_is_held(
      found.ball(),
      halved,
      (old over_root).ball(),
      rough.ball(),
      size.value(),
      relative.value(),
      leftover.value(),
      y,
    )
  }

  found
}

// Returns x^(1/degree) to about `bits` bits. x has to be positive, and known to within an eighth.
pub fn root(x: Long, degree: Degree, bits: Int) -> Long {
  if degree == 1 { return x.shortened(bits) }
  if degree == 2 { return square_root(x, bits) }

  (_, rough, gap) = try_guess(x, degree, bits)
  corrected(rough, gap, degree - 1, degree, bits)
}

// Returns x^(-1/degree), in the same way.
pub fn inverse_root(x: Long, degree: Degree, bits: Int) -> Long {
  if bits <= float_bits { return short_inverse_root(x, degree) }
  if degree == 1 { return reciprocal(x, bits) }

  (guess, _, gap) = try_guess(x, degree, bits)
  corrected(guess, gap, 1, degree, bits)
}

// Guesses y, the inverse root, to a quarter of the bits. Returns y, t = x y^(degree - 1) and
// d = 1 - t y. The root is t (1 - d)^(1/degree - 1), and the inverse root y (1 - d)^(-1/degree).
fn try_guess(x: Long, degree: Degree, bits: Int) -> (Long, Long, Long) {
  require degree >= 2

  working = bits + degree.bit_width() + 6
  inverse = inverse_root(x, degree, bits / 4 + degree.bit_width() + 3)
  guess = inverse.midpoint()
  rough = x.mul(power(guess, degree - 1, working), working)

  // For small ε, (1 + ε)^degree is within 2 · degree · ε of 1.
  drift = inverse.relative_error().mul_int(2 * degree)
  if drift.exponent > 0 { panic("Newton's method began too far from the root") }

  rounding = rough.error.mul(guess.mid_size())
  gap = Long.of(1).less_product(guess, rough, drift.add(rounding), working)
  (guess, rough, gap)
}

fn power(base: Long, exponent: Degree, bits: Int) -> Long {
  claim if exponent == 1 { result == base }
  claim if exponent == 2 and product.were_right() {
    result.holds_product(base.ball().times(base.ball()))
  }

  if exponent == 1 { return copy base }

  square = power(base, exponent / 2, bits).squared(bits)
  if exponent % 2 == 0 { square } else { square.mul(base, bits) }
}

// Returns x (1 - d)^(-a/b), for a <= b. No coefficient of that binomial series is above a/b after
// the first, so if |d| <= 1/2, the terms from d⁴ on add up to at most 2 d⁴ a/b.
fn corrected(x: Long, d: Long, a: Int, b: Int, bits: Int) -> Long {
  if d.size().is_zero() { return x }

  zeros = -d.size().exponent
  if zeros < 1 { panic("Newton's method began too far from the root") }

  working = bits + 6
  square = d.squared(working - 2 * zeros)
  cubic = square.mul(d, working - 3 * zeros).mul_int(a + 2 * b).div_int(3 * b, working - 3 * zeros)
  quadratic = square.add(cubic).mul_int(a + b).div_int(2 * b, working - 2 * zeros)
  linear = quadratic.add(d)
    .widened(bound.power_of_two(1 - 4 * zeros))
    .mul_int(a)
    .div_int(b, working - zeros)
  x.mul(linear, working - zeros).add(x)
}

// Returns x^(-1/degree) to about `float_bits` bits. If a guess y has |1 - x y^degree| = d <= 1/2,
// then the root is within 2 d y / degree of it.
fn short_inverse_root(x: Long, degree: Degree) -> Long {
  claim if product.were_right() and degree == 1 { inverts(result.ball(), x.ball()) }
  claim if product.were_right() and degree == 2 {
    every y: Fraction {
      if is_root(y, x.ball()) { result.ball().has(y.inverse()) }
    }
  }

  guess = float_guess(x, degree).midpoint()
  raised = power(guess, degree, 64)
  back = x.mul(raised, 64)
  miss = Long.of(1).sub(back)
  most = miss.size()
  if most.exponent > -1 or not guess.is_positive() {
    panic("Newton's method began too far from the root")
  }

  size = guess.mid_size()
  scaled = size.mul(most)
  error = scaled.mul_int(2).div_int(degree)
  spec exact = guess.ball()
  found = guess.widened(error)
  proof {
    grain.ordered(most.exponent, -1)
    mul_monotonic(exact.mid, size.value(), most.value())
    if degree == 1 {
      mul_monotonic(2 * scaled.value(), found.error.value(), one())
      guess_is_near_reciprocal(
        found.ball(),
        exact,
        raised.ball(),
        back.ball(),
        miss.ball(),
        x.ball(),
        most.value(),
      )
    } else if degree == 2 {
      mul_monotonic(scaled.value(), found.error.value(), one())
      guess_is_near_root(
        found.ball(),
        exact,
        raised.ball(),
        back.ball(),
        miss.ball(),
        x.ball(),
        most.value(),
      )
    }
  }

  found
}

fn float_guess(x: Long, degree: Degree) -> Long {
  require x.is_positive()

  // x is fraction · 2^exponent. The exponent may be huge, so it's divided as a whole number.
  (leading, scale) = x.leading()
  (fraction, shift) = F64(leading).frexp()
  exponent = -scale - shift
  rest = exponent.floor_mod(degree)
  value = match degree {
    1 => 1.0 / fraction
    2 => (F64(1 + rest) / fraction).sqrt()
    else => ((F64(rest) - fraction.log2()) / F64(degree)).exp2()
  }

  units = value.ldexp(60).to_int() else panic("the root is between 1 and 4")
  Long.of(units).scaled(exponent.floor_div(degree) - 60)
}
