import big { Nat }
import random
import sim
import ./helpers { encloses }

type SmallSize = Int where 1 <= it <= 30

fn value(x: [Row], lane: Int) -> Fixed {
  var mid = Integer.from_int(0)
  for digits in x {
    mid = mid.shl(digit_bits)
      .add_int(digits[lane].to_int(-(1 << 22), 1 << 22) else panic("it's too large"))
  }

  Fixed.exact(mid, digit_bits * (x.size - 1))
}

// The number, with the error that an operation is allowed.
fn rounded(x: [Row], lane: Int) -> Fixed {
  Fixed { ..value(x, lane), error: Nat.from_u64(u64(rounding(x.size))) }
}

// The first lanes have the largest digits that there can be.
fn any_lanes(size: Size, seed: Int) -> Lanes {
  var rng = random.new(seed)
  List.filled_by(
    size,
    i => row(
      k => F64(
        if i == 0 {
          rng.below(7) - 3
        } else if k < 2 {
          (2 * k - 1) << 22
        } else {
          rng.below(1 << 23) - (1 << 22)
        }
      )
    ),
  )
}

fn check_products(size: Size, kept: Size, seed: Int) {
  (a, b) = (any_lanes(size, seed), any_lanes(size, seed + 1))
  plus = constant(value(b, 5), size)
  (product, doubled, sum) = (mul_add(a, b, plus, kept), square(a, 2.0, -1.0), add(a, b))
  for k in 0..count {
    (x, y) = (value(a, k), value(b, k))
    expect encloses(rounded(product, k), x.mul(y).add(value(b, 5)))
    expect encloses(rounded(doubled, k), x.mul(x).scaled(1).sub(Fixed.of(1)))
    expect value(sum, k) == x.add(y)
  }
}

test "products are within their rounding" (size: SmallSize, kept: SmallSize, seed: u32) {
  check_products(size, kept, seed)
}

test "so are the longest" { check_products(max_size, max_size, 1) }

test "a ratio is within its rounding" (size: SmallSize, seed: u32) {
  x = any_lanes(size, seed)
  (a, b) = (value(x, Sim.below(4)), value(x, Sim.below(4)))
  divisors = List.filled_by(count, k => ((1 << 32) - 1) >> k)
  factors = divisors.map(
    divisor => min(sim.one_of([divisor, divisor / 3, 1000 * divisor]), 7 << 28)
      * sim.one_of([1, -1])
  )
  found = ratio(
    row(k => F64(factors[k])),
    constant(a, size),
    constant(b, size),
    row(k => F64(divisors[k])),
  )
  for k in 0..count {
    expect encloses(
      rounded(found, k).mul(Fixed.of(divisors[k])),
      a.mul(Fixed.of(factors[k])).add(b),
    )
  }
}

test "a polynomial has one rounding for each coefficient" (
  size: SmallSize,
  terms: SmallSize,
  seed: u32,
) {
  sources = any_lanes(size, seed)
  x = mul(sources, powers_of_half(size, _ => 11))
  found = polynomial(List.filled_by(terms, j => constant(value(sources, j), size)), x, 9)
  for k in 0..4 {
    var exact = Fixed.of(0)
    for j in reverse 0..terms { exact = exact.mul(value(x, k)).add(value(sources, j)) }
    expect encloses(
      Fixed { ..value(found, k), error: Nat.from_u64(u64(terms * rounding(size))) },
      exact,
    )
  }
}

test "a total adds up numbers that are each rounded down" (size: SmallSize, seed: u32, shift: i8) {
  x = any_lanes(size, seed)
  var total = Total(), expected = Integer.from_int(0)
  for k in 0..count {
    total.add(x, k, k % 3 == 0, shift + 5 * k)
    expected = expected.add(
      (if k % 3 == 0 { value(x, k).neg() } else { value(x, k) }).scaled(shift + 5 * k).at(0).mid
    )
  }

  expect total.value() == expected
}
