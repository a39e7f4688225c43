// Upper bounds on the sizes of numbers, which may be far outside a float's range.
import big { Nat }
import ./grain { one, two_to }

pub const unit_bits = 31

// The number units · 2^(exponent - unit_bits). Unless it's 0, that's from half of 2^exponent up to
// all of it. Every operation rounds its result up.
pub type Bound { pub readonly units: Units, pub readonly exponent: Int }

type Units = Int where 0 <= it <= 1 << unit_bits

// In grains.
pub spec fn Bound.value(self) -> Int {
  claim 0 <= result <= two_to(@exponent) by {
    grain.shifted(@exponent - unit_bits, unit_bits)
    mul_monotonic(@units, 1 << unit_bits, two_to(@exponent - unit_bits))
  }

  @units * two_to(@exponent - unit_bits)
}

// The exponent of 0, which is below that of any number that fits in memory.
const no_exponent = -(1 << 60)

pub const zero = Bound { units: 0, exponent: no_exponent }

pub fn power_of_two(exponent: Int) -> Bound {
  claim result.value() == two_to(exponent)

  Bound { units: 1 << (unit_bits - 1), exponent: exponent + 1 }
}

// Bounds count · 2^exponent.
pub fn Bound.of(count: Int, exponent: Int = 0) -> Bound {
  require count >= 0
  claim result.value() >= count * two_to(exponent)
  claim result.is_zero() == (count == 0)

  if count == 0 { return zero }

  width = count.bit_width()
  if width <= unit_bits {
    proof grain.shifted(exponent + width - unit_bits, unit_bits - width)
    return Bound { units: count << (unit_bits - width), exponent: exponent + width }
  }

  units = halved(count, width - unit_bits)
  proof grain.shifted(exponent, width - unit_bits)
  Bound { units, exponent: exponent + width }
}

pub fn Bound.of_nat(count: Nat, exponent: Int = 0) -> Bound {
  claim result.value() >= count.value() * two_to(exponent)

  dropped = max(count.bit_length() - 60, 0)
  top = count.shr(dropped).to_u64() else panic("60 bits fit in a word")
  above = Int(top) + Int(dropped > 0)
  proof grain.raised(exponent, dropped)
  Bound.of(above, exponent + dropped)
}

// Divides by 2^times, rounding up.
inline fn halved(count: Int, times: Int) -> Int {
  require count >= 0, 0 <= times < 63
  claim result >= 0 and result * (1 << times) >= count

  ((count - 1) >> times) + 1
}

pub fn Bound.is_zero(self) -> Bool { @units == 0 }

pub fn Bound.add(self, other: Bound) -> Bound {
  claim result.value() >= @value() + other.value()

  (large, small) = if @exponent >= other.exponent { (self, other) } else { (other, self) }

  // Treating a tiny one as larger only raises the bound.
  gap = min(large.exponent - small.exponent, 60)
  added = halved(small.units, gap)
  proof {
    grain.shifted(small.exponent - unit_bits, gap)
    grain.ordered(small.exponent - unit_bits + gap, large.exponent - unit_bits)
  }

  Bound.of(large.units + added, large.exponent - unit_bits)
}

pub fn Bound.mul(self, other: Bound) -> Bound {
  claim result.value() * one() >= @value() * other.value()

  exponent = @exponent + other.exponent - 2 * unit_bits
  product = Bound.of(@units * other.units, exponent)
  proof grain.multiplied(@exponent - unit_bits, other.exponent - unit_bits)
  proof mul_monotonic(@units * other.units * two_to(exponent), product.value(), one())
  product
}

// Multiplies by the size of n.
pub fn Bound.mul_int(self, n: Int) -> Bound {
  claim result.value() >= @value() * n.abs()

  factor = if n == Int.min_value() { power_of_two(63) } else { Bound.of(n.abs()) }
  product = @mul(factor)
  proof grain.shifted(0, 63)
  proof mul_monotonic(n.abs() * one(), factor.value(), @value())
  product
}

pub fn Bound.div_int(self, n: Int) -> Bound {
  require n > 0
  claim result.value() * n >= @value()

  // Dropping the divisor's low bits only raises the bound.
  dropped = max(n.bit_width() - unit_bits, 0)
  count = (@units << unit_bits).ceil_div(n >> dropped)
  exponent = @exponent - 2 * unit_bits - dropped
  quotient = Bound.of(count, exponent)
  proof {
    grain.shifted(exponent, dropped)
    grain.shifted(exponent + dropped, unit_bits)
    mul_monotonic(@units << unit_bits, count * (n >> dropped), two_to(exponent + dropped))
  }

  quotient
}

// Multiplies by 2^exponent.
pub fn Bound.scaled(self, exponent: Int) -> Bound {
  claim result.value() * one() == @value() * two_to(exponent)

  proof grain.multiplied(@exponent - unit_bits, exponent)
  if @is_zero() { zero } else { Bound { units: @units, exponent: @exponent + exponent } }
}

// Bounds a product's error, from the sizes of its factors' midpoints and errors.
pub fn product_error(a_size: Bound, a_error: Bound, b_size: Bound, b_error: Bound) -> Bound {
  claim result.value() * one()
    >= a_error.value() * (b_size.value() + b_error.value()) + b_error.value() * a_size.value()

  b_reach = b_size.add(b_error)
  (first, second) = (a_error.mul(b_reach), b_error.mul(a_size))
  total = first.add(second)
  total
}
