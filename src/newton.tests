import big { Integer, Nat }
import sim
import ./fixed { Fixed }
import ./helpers { encloses, ends, exact_power, is_at_most, sample_limbs, sure_bits }

type Bits = Int where 0 <= it <= 700
type SmallDegree = Int where 1 <= it <= 40

fn any_positive(limbs: Size) -> Fixed {
  mid = Nat.from_limbs(sample_limbs(limbs, Sim.below(8), Sim.below(1000))).shr(Sim.below(64))
  Fixed.exact(mid.to_integer().add_int(1), Sim.below(2000) - 1000)
}

// Checks with whole numbers that each result holds the true one, for all that x holds, and returns
// the fewest bits that any of them is sure of.
fn check_all(x: Fixed, degree: Degree, bits: Int) -> Int {
  long = Long.from_fixed(x)
  (x_low, x_high) = ends(x)

  direct = root(long, degree, bits).to_fixed()
  (low, high) = ends(direct)
  expect is_at_most(exact_power(low, degree), x_low)
    and is_at_most(x_high, exact_power(high, degree))

  inverse = inverse_root(long, degree, bits).to_fixed()
  (least, most) = ends(inverse)
  expect is_at_most(exact_power(least, degree).mul(x_high), Fixed.of(1))
  expect is_at_most(Fixed.of(1), exact_power(most, degree).mul(x_low))

  dividend = x_low.add(Fixed.of(3)).neg()
  ratio = quotient(Long.from_fixed(dividend), long, bits).to_fixed()
  expect encloses(ratio.mul(x_low), dividend) and encloses(ratio.mul(x_high), dividend)

  [direct, inverse, ratio]
      .map(found => if found.error.is_zero() { bits } else { sure_bits(found) })
      .min()
    else 0
}

test "roots and quotients hold the true ones, to the bits that were asked for" (
  degree: SmallDegree,
  bits: Bits,
) {
  expect check_all(any_positive(Sim.below(16)), degree, bits) >= bits - 4
}

test "so do those that are long enough for transforms" (bits: u16) {
  expect check_all(any_positive(Sim.below(1100)), 1 + Sim.below(3), bits) >= Int(bits) - 4
}

test "they allow for their argument's error" {
  x = Fixed { mid: Integer.from_int(8000), error: Nat.from_u64(each(1, 30, 500)), places: 7 }
  _ = check_all(x, each(1, 2, 3, 31), each(0, 20, 300, 9000))
}

test "a root of a huge degree, of a number with a huge exponent" {
  degree = each(1_000_003, (1 << 32) - 1)
  bits = each(0, 60, 500)
  found = root(Long.of(1).scaled(5 * degree), degree, bits).to_fixed()
  expect encloses(found, Fixed.of(32)) and (found.error.is_zero() or sure_bits(found) >= bits - 4)
}
