import ./helpers { encloses, overlap, sure_bits }
import ./plain { radicand_of }

type Number = Int where it >= 1
type Bits = Int where 100 <= it <= 6000

fn check_against_direct(found: Growth, radicand: Integer, bits: Size) {
  direct = directly(radicand, bits + 50)
  for (value, expected) in [
    (found.exp_half_c, direct.exp_half_c),
    (found.inverse_c, direct.inverse_c),
  ] {
    expect overlap(value.to_fixed(), expected.to_fixed()) and sure_bits(value.to_fixed()) >= bits
  }
}

test "the mean gives the constants that π and the exponential do" (n: Number, bits: Bits) {
  radicand = radicand_of(n)
  check_against_direct(compute(radicand, direct_bits + bits), radicand, direct_bits + bits)
}

test "so does a mean whose guess came from another" {
  radicand = radicand_of(each(1, 1_000_000_000, Int.max_value()))
  check_against_direct(compute(radicand, 70_000), radicand, 70_000)
}

test "a guess that's too short leaves bounds that are wide, but right" {
  radicand = radicand_of(each(2, 10_000_000))
  found = improved(directly(radicand, 70), radicand, 9000).exp_half_c.to_fixed()
  expect overlap(found, directly(radicand, 9000).exp_half_c.to_fixed()) and sure_bits(found) < 3000
}

// Just below a power of two, which leaves the allowances the least room.
fn q_with(zeros: Int) -> Long { Long.of((1 << 20) - 1).scaled(-20 - zeros) }

// Rounding would hide a wrong allowance for the later steps, unless they're much larger than it.
test "a mean that stops early allows for the later steps" {
  q = q_with(each(3, 10, 40))
  whole = Mean.of(q, 6000)
  for zeros in [20, 100, 400, 1000] {
    early = Mean.of(q, 6000, bound.power_of_two(-zeros))
    expect encloses(early.limit_squared.to_fixed(), whole.limit_squared.to_fixed())
    expect encloses(early.legendre_sum.to_fixed(), whole.legendre_sum.to_fixed())
  }
}

test "the θs allow for their later terms, when the first of those is as large as it can be" {
  (zeros, next) = (each(1, 3, 20), each(2..8))
  (early, whole) = (Thetas.of(q_with(zeros), next * next * zeros), Thetas.of(q_with(zeros), 3000))
  expect encloses(early.third.to_fixed(), whole.third.to_fixed())
  expect encloses(early.fourth.to_fixed(), whole.fourth.to_fixed())
  expect encloses(early.curvature.to_fixed(), whole.curvature.to_fixed())
}

test "a tiny exponential allows for its later terms" {
  x = q_with(each(1, 5, 30)).mul_int(each(-1, 1))
  exact = exponential.exp(x.to_fixed(), 1500).mul(Fixed.of(last_factorial))
  expect encloses(scaled_exp(x, 1000).to_fixed(), exact)
}
