import random
import sim
import ./helpers { encloses }

type SmallSize = Int where 1 <= it <= 30

fn Lanes.value(self, k: Int) -> Fixed {
  var mid = Integer.from_int(0)
  for digits in @digits { mid = mid.shl(digit_bits).add_int(digits[k]) }
  Fixed.exact(mid, digit_bits * (@digits.size - 1))
}

// Whether the lane's own bound holds `exact` over `divisor`, and the midpoint is also within this
// many roundings of it, which is what the methods are planned by.
fn Lanes.is_near(self, k: Int, exact: Fixed, roundings: Int = 1, divisor: Int = 1) -> Bool {
  error = Fixed.of(@error.units).scaled(@error.exponent - bound.unit_bits)
  bounded = @value(k).at(max(error.places, @value(k).places)).widened(error)
  planned = Fixed { ..@value(k), error: Nat.from_u64(u64(roundings * (@digits.size + 4))) }
  [bounded, planned].all(found => encloses(found.mul(Fixed.of(divisor)), exact))
}

// The first lanes have the largest digits that there can be.
fn any_lanes(size: Digits, seed: Int) -> Lanes {
  var rng = random.new(seed)
  digits = List.filled_by(size, i => row(k => {
    if i == 0 {
      rng.below(7) - 3
    } else if k < 2 {
      (2 * k - 1) * half
    } else {
      rng.below(base) - half
    }
  }))

  Lanes { size: size_of(digits), digits, error: bound.zero }
}

fn check_products(size: Digits, kept: Digits, seed: Int) {
  (a, b) = (any_lanes(size, seed), any_lanes(size, seed + 1))
  plus = Constant.of(b.value(5), size)
  (product, doubled, sum) = (a.mul_add(b, plus, kept), a.square(is_cosine: true), a.add(b))
  for k in 0..count {
    (x, y) = (a.value(k), b.value(k))
    expect product.is_near(k, x.mul(y).add(b.value(5)))
    expect doubled.is_near(k, x.mul(x).scaled(1).sub(Fixed.of(1)))
    expect sum.value(k) == x.add(y) and sum.error.is_zero()
  }
}

test "products are within their rounding" (size: SmallSize, kept: SmallSize, seed: u32) {
  check_products(size, kept, seed)
}

test "so are the longest" { check_products(max_size, max_size, 1) }

test "a ratio or a multiple is within its rounding" (size: SmallSize, seed: u32) {
  x = any_lanes(size, seed)
  (a, b) = (x.value(Sim.below(4)), x.value(Sim.below(4)))
  divisors = row(k => ((1 << 32) - 1) >> k)
  factors = row(k => min(sim.one_of([divisors[k] - 1, divisors[k] / 3]), factor_limit - 1))
  found = ratio(factors, Constant.of(a, size), Constant.of(b, size), divisors)

  signed = row(k => min(divisors[k], factor_limit - 1) * sim.one_of([1, -1]))
  tiny = a.scaled(-digit_bits)
  scaled = multiple(signed, Constant.of(tiny, size + 2), Constant.of(b, size), size)
  for k in 0..count {
    expect found.is_near(k, a.mul(Fixed.of(factors[k])).add(b), divisor: divisors[k])
    expect scaled.is_near(k, tiny.mul(Fixed.of(signed[k])).add(b))
  }
}

test "a polynomial has one rounding for each coefficient" (
  size: SmallSize,
  terms: SmallSize,
  seed: u32,
) {
  sources = any_lanes(size, seed)
  x = Lanes { ..sources.mul(powers_of_half([11; count], size)), error: bound.zero }
  found = x.series(List.filled_by(terms, j => Constant.of(sources.value(j), size)), bound.zero, 9)
  for k in 0..4 {
    var exact = Fixed.of(0)
    for j in reverse 0..terms { exact = exact.mul(x.value(k)).add(sources.value(j)) }
    expect found.is_near(k, exact, roundings: terms)
  }
}

test "a total adds up numbers that are each rounded down" (size: SmallSize, seed: u32, shift: i8) {
  x = any_lanes(size, seed)
  var total = Total(), expected = Integer.from_int(0)
  for k in 0..count {
    total.add(x, k, k % 3 == 0, shift + 5 * k)
    expected = expected.add(
      (if k % 3 == 0 { x.value(k).neg() } else { x.value(k) }).scaled(shift + 5 * k).at(0).mid
    )
  }

  expect total.value() == Fixed { mid: expected, error: Nat.from_u64(2 * count), places: 0 }
}
