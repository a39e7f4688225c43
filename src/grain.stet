// Claims only have whole numbers, so they count in grains. A grain is a power of two that's so
// small that any number with an Int for its exponent, or a product of a few, is a whole number of
// them. None of this is built.
import big { power }

pub const finest = -(i128(1) << 80)

// 2^exponent, in grains.
pub spec fn two_to(exponent: Int) -> Int {
  opaque

  claim result > 0

  power(2, exponent - finest)
}

// A product of two numbers of grains has this as an extra factor.
pub spec fn one() -> Int { two_to(0) }

pub proof fn raised(exponent: Int, by_bits: Int) {
  require exponent >= finest, by_bits >= 0
  claim two_to(exponent + by_bits) == two_to(exponent) * power(2, by_bits)
}

pub proof fn shifted(exponent: Int, by_bits: Int) {
  require exponent >= finest, 0 <= by_bits <= 64
  claim two_to(exponent + by_bits) == two_to(exponent) * (1 << by_bits)

  raised(exponent, by_bits)
  big.power_of_two_is_shift(by_bits)
}

pub proof fn ordered(low: Int, high: Int) {
  require finest <= low <= high
  claim two_to(low) <= two_to(high)

  raised(low, high - low)
}

pub proof fn multiplied(a: Int, b: Int) {
  require a >= finest, b >= finest, a + b >= finest
  claim two_to(a) * two_to(b) == two_to(a + b) * one()

  if b >= 0 {
    raised(a, b)
    raised(0, b)
  } else {
    raised(a + b, -b)
    raised(b, -b)
  }
}
