import big { Nat }
import ./helpers { encloses, ends, exact_power, is_at_most, sure_bits }

type Bits = Int where 0 <= it <= 700
type SmallDegree = Int where 1 <= it <= 40
type Positive = Int where it > 0

// Checks with whole numbers that `root` holds the inverse root of everything that x holds.
fn holds_inverse_root(root: Fixed, x: Fixed, degree: Size) -> Bool {
  (root_low, root_high) = ends(root)
  (x_low, x_high) = ends(x)
  is_at_most(exact_power(root_low, degree).mul(x_high), Fixed.of(1))
    and is_at_most(Fixed.of(1), exact_power(root_high, degree).mul(x_low))
}

test "an inverse root holds the true one, to the bits that were asked for" (
  mid: Positive,
  places: i16,
  degree: SmallDegree,
  bits: Bits,
) {
  x = Fixed.exact(Integer.from_int(mid), places)
  root = inverse_root(x, degree, bits)
  expect holds_inverse_root(root, x, degree)
  expect sure_bits(root) >= bits
}

test "an inverse root allows for its argument's error" {
  x = Fixed { mid: Integer.from_int(8000), error: Nat.from_u64(each(1, 30, 1000)), places: 7 }
  degree = each(1, 2, 3, 31)
  expect holds_inverse_root(inverse_root(x, degree, each(0, 20, 300)), x, degree)
}

test "a root of a huge degree, of a number with a huge exponent" {
  degree = each(1_000_003, (1 << 40) - 1)
  bits = each(0, 60, 500)
  root = inverse_root(Fixed.power_of_two(-5 * degree), degree, bits)
  expect encloses(root, Fixed.of(32)) and sure_bits(root) >= bits
}

test "a square root holds the true one" (n: Positive, bits: Bits) {
  root = square_root(Fixed.of(n), bits)
  (low, high) = ends(root)
  expect is_at_most(low.mul(low), Fixed.of(n)) and is_at_most(Fixed.of(n), high.mul(high))
  expect sure_bits(root) >= bits
}

test "an aligned reciprocal holds the true one, even if it's too small to show" {
  x = Fixed.of(3).scaled(each(0, 20, 500)).shortened(100).at(each(0, 100))
  inverse = aligned_reciprocal(x)
  expect inverse.places == x.places and inverse.error.bit_length() <= 2
  expect encloses(inverse.mul(x), Fixed.of(1))
}
