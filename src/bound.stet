// Upper bounds on the sizes of numbers, which may be far outside a float's range.

// The number fraction · 2^exponent. The fraction is from 1/2 up to 1, or 0. Every operation rounds
// its result up.
pub type Bound { fraction: F64, pub readonly exponent: Int }

// The exponent of 0, which is below that of any number that fits in memory.
const no_exponent = -(1 << 60)

pub const zero = Bound { fraction: 0.0, exponent: no_exponent }

pub fn power_of_two(exponent: Int) -> Bound { Bound { fraction: 0.5, exponent: exponent + 1 } }

// Bounds a number that's within a few roundings of value · 2^exponent.
pub fn Bound.of(value: F64, exponent: Int = 0) -> Bound {
  if value == 0.0 { return zero }

  bits = (value * (1.0 + 4.0 * F64.epsilon())).bits()
  Bound {
    fraction: F64.from_bits((bits & ((1 << 52) - 1)) | (1022 << 52)),
    exponent: exponent + Int(bits >> 52) - 1022,
  }
}

pub fn Bound.is_zero(self) -> Bool { @fraction == 0.0 }

pub fn Bound.add(self, other: Bound) -> Bound {
  (large, small) = if @exponent >= other.exponent { (self, other) } else { (other, self) }

  // Treating a tiny one as larger only raises the bound.
  scale = F64.from_bits(u64(1023 - min(large.exponent - small.exponent, 100)) << 52)
  Bound.of(large.fraction + small.fraction * scale, large.exponent)
}

pub fn Bound.mul(self, other: Bound) -> Bound {
  Bound.of(@fraction * other.fraction, @exponent + other.exponent)
}

// Multiplies by a float that isn't negative, and may have been rounded.
pub fn Bound.times(self, factor: F64) -> Bound { Bound.of(@fraction * factor, @exponent) }

pub fn Bound.scaled(self, exponent: Int) -> Bound {
  if @is_zero() {
    zero
  } else {
    Bound { fraction: @fraction, exponent: @exponent + exponent }
  }
}

// The bound, in units of 2^(exponent - 53).
pub fn Bound.units(self) -> Int {
  @fraction.ldexp(53).to_int() else panic("53 bits fit in an Int")
}
