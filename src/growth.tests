import ./helpers { overlap, sure_bits }

type Number = Int where it >= 1
type Bits = Int where 100 <= it <= 6000

fn check_against_direct(found: Growth, divisor: Integer, bits: Size) {
  direct = directly(divisor, bits + 50)
  for (value, expected) in [
    (found.exp_half_c, direct.exp_half_c),
    (found.inverse_c, direct.inverse_c),
  ] {
    expect overlap(value.to_fixed(), expected.to_fixed()) and sure_bits(value.to_fixed()) >= bits
  }
}

fn divisor_of(n: Int) -> Integer { Integer.from_int(n).mul_int(24).sub_int(1) }

test "the mean gives the constants that π and the exponential do" (n: Number, bits: Bits) {
  divisor = divisor_of(n)
  check_against_direct(compute(divisor, direct_bits + bits), divisor, direct_bits + bits)
}

test "so does a mean whose guess came from another" {
  divisor = divisor_of(each(1, 1_000_000_000, Int.max_value()))
  check_against_direct(compute(divisor, 70_000), divisor, 70_000)
}

test "a guess that's too short leaves bounds that are wide, but right" {
  divisor = divisor_of(each(2, 10_000_000))
  found = improved(directly(divisor, 70), divisor, 9000).exp_half_c.to_fixed()
  expect overlap(found, directly(divisor, 9000).exp_half_c.to_fixed()) and sure_bits(found) < 3000
}
