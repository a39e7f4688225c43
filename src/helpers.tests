// Exact comparisons of fixed-point numbers, for the tests of every module.
import big { Integer, Nat }
import random
import ./fixed { Fixed }

// The two ends of a number's bounds, each with no error.
pub fn ends(x: Fixed) -> (Fixed, Fixed) {
  error = x.error.to_integer()
  (Fixed.exact(x.mid.sub(error), x.places), Fixed.exact(x.mid.add(error), x.places))
}

// Raises the midpoint to a power, with no rounding.
pub fn exact_power(base: Fixed, exponent: Size) -> Fixed {
  Fixed.exact(base.mid.pow(exponent), base.places * exponent)
}

// Compares midpoints.
pub fn is_at_most(a: Fixed, b: Fixed) -> Bool { a.sub(b).mid.sign() <= 0 }

// Whether all of `inner`'s bounds are inside `outer`'s.
pub fn encloses(outer: Fixed, inner: Fixed) -> Bool {
  (outer_low, outer_high) = ends(outer)
  (inner_low, inner_high) = ends(inner)
  is_at_most(outer_low, inner_low) and is_at_most(inner_high, outer_high)
}

// Whether two numbers could be equal.
pub fn overlap(a: Fixed, b: Fixed) -> Bool { encloses(a.sub(b), Fixed.of(0)) }

// How many of a number's leading bits are sure.
pub fn sure_bits(x: Fixed) -> Int { x.mid.magnitude.bit_length() - x.error.bit_length() }

// How many of a number's binary places are sure.
pub fn sure_places(x: Fixed) -> Int { x.places - x.error.bit_length() }

// Whether x holds a number that's given as its first decimals, rounded toward zero.
pub fn holds_decimal(x: Fixed, decimal: Str) -> Bool {
  (whole, some(fraction)) = decimal.cut('.') else panic("there's no decimal point")
  digits = Integer.parse_decimal("{whole}{fraction}") else panic("not a number")
  scale = Fixed.exact(Integer.from_int(10).pow(fraction.size))
  encloses(x.mul(scale), Fixed { mid: digits, error: Nat.from_u64(1), places: 0 })
}

pub fn to_float(x: Fixed) -> F64 {
  short = x.shortened(60)
  F64(short.mid.to_int() else panic("60 bits fit in an Int")).ldexp(-short.places)
}

// Random limbs, or a pattern that makes long carries or large digits.
pub fn sample_limbs(size: Size, kind: Int, seed: Int) -> List<u64> {
  var rng = random.new(seed)
  List.filled_by(size, i => match kind {
    0 => u64.max_value()
    1 => if i == size - 1 { 1 } else { 0 }
    2 => 0x5555_5555_5555_5555
    3 => if rng.below(4) == 0 { u64.max_value() } else { 0 }
    else => u64(rng.below(1 << 32)) << 32 | u64(rng.below(1 << 32))
  })
}
