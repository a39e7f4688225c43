part of long

// Any exponent that a Long or a product of two can have.
spec fn is_in_range(exponent: Int) -> Bool { exponent >= -(i128(1) << 70) }

proof fn limbs_up(exponent: Int, count: Int) {
  require is_in_range(exponent), count >= 0
  claim two_to(64 * (exponent + count)) == two_to(64 * exponent) * place(count)

  grain.raised(64 * exponent, 64 * count)
  big.limb_place_value(count)
}

proof fn zeros_below(zeros: [u64], digits: [u64], exponent: Int) {
  require is_in_range(exponent), every zero in zeros { zero == 0 }
  claim limbs_value(zeros + digits) * two_to(64 * exponent)
    == limbs_value(digits) * two_to(64 * (exponent + zeros.size))

  big.value_of_zeros(zeros)
  big.value_of_concat(zeros, digits)
  limbs_up(exponent, zeros.size)
}

proof fn zero_below(digits: [u64], bit: Int) {
  require bit - 64 >= grain.finest
  claim limbs_value([u64(0)] + digits) * two_to(bit - 64) == limbs_value(digits) * two_to(bit)

  big.value_of_concat([u64(0)], digits)
  limbs.next_place(0)
  grain.shifted(bit - 64, 64)
}

proof fn zeros_above(digits: [u64], longer: [u64]) {
  require digits.size <= longer.size, longer[..digits.size] == digits
  require every i in digits.size..longer.size { longer[i] == 0 }
  claim limbs_value(longer) == limbs_value(digits)

  limbs.value_splits(longer, digits.size)
  big.value_of_zeros(longer[digits.size..])
}

proof fn limbs_left_out(digits: [u64], exponent: Int, higher: Int) {
  require is_in_range(exponent), exponent <= higher

  spec count = min(higher - exponent, digits.size)
  spec lost = limbs_value(digits[..count]) * two_to(64 * exponent)
  spec kept = limbs_value(digits[count..]) * two_to(64 * higher)
  claim limbs_value(digits) * two_to(64 * exponent) == kept + lost
  claim 0 <= lost <= two_to(64 * higher) and kept >= 0

  limbs.value_splits(digits, count)
  limbs_up(exponent, count)
  mul_monotonic(limbs_value(digits[..count]), place(count), two_to(64 * exponent))
  grain.ordered(64 * (exponent + count), 64 * higher)
}

proof fn error_in_units(error: Bound, unit_exponent: Int, count: Int) {
  require grain.finest + bound.unit_bits <= unit_exponent <= error.exponent

  spec scaled = error.units * power(2, error.exponent - unit_exponent)

  require count == scaled / power(2, bound.unit_bits) + 1

  claim count * two_to(unit_exponent) >= error.value()

  lowest = unit_exponent - bound.unit_bits
  big.power_of_two_is_shift(bound.unit_bits)
  grain.raised(lowest, error.exponent - unit_exponent)
  grain.shifted(lowest, bound.unit_bits)
  mul_monotonic(scaled, count * (1 << bound.unit_bits), two_to(lowest))
}

proof fn two_leading_limbs(digits: [u64], exponent: Int) {
  require exponent >= Int.min_value(), digits.size > 0

  spec count = digits[digits.size - 1] * limbs.base + (digits.get(digits.size - 2) else 0)
  spec unit = two_to(64 * (exponent + digits.size - 2))
  claim count * unit <= limbs_value(digits) * two_to(64 * exponent) <= (count + 1) * unit

  if digits.size == 1 {
    grain.shifted(64 * (exponent - 1), 64)
    prove limbs_value(digits) == digits[0]
  } else {
    limbs_left_out(digits, exponent, exponent + digits.size - 2)
    big.value_split_at_limb(digits, digits.size - 2)
    big.value_split_at_limb(digits, digits.size - 1)
    prove limbs_value(digits[digits.size - 2..]) == count
  }
}

proof fn top_limb_counts(digits: [u64], exponent: Int) {
  require is_trimmed(digits)
  claim if digits.size > 0 {
    limbs_value(digits) >= place(digits.size - 1)
      and limbs_value(digits) * two_to(64 * exponent) > 0
  }

  if digits.size > 0 {
    big.prefix_value_step(digits, digits.size - 1)
    mul_monotonic(1, digits[digits.size - 1], place(digits.size - 1))
    mul_monotonic(1, limbs_value(digits), two_to(64 * exponent))
  }
}

spec fn ball_of_scaled(x: Long, exponent: Int) -> Ball {
  claim if exponent >= Int.min_value() { result.by(one()) == x.ball().by(two_to(exponent)) } by {
    grain.multiplied(64 * x.exponent, exponent)
    grain.multiplied(x.error.exponent - bound.unit_bits, exponent)
  }

  Ball {
    mid: signed(x.negative, limbs_value(x.limbs) * two_to(64 * x.exponent + exponent)),
    radius: x.error.units * two_to(x.error.exponent - bound.unit_bits + exponent),
  }
}

proof fn bits_shifted_out(before: Int, after: Int, lost: Int, shift: Int, bit: Int) {
  require 0 <= shift < 64, bit - shift >= grain.finest
  require 0 <= lost < 1 << shift, after * (1 << shift) + lost == before

  spec gap = before * two_to(bit - shift) - after * two_to(bit)
  claim 0 <= gap <= two_to(bit) and (lost > 0 or gap == 0)

  grain.shifted(bit - shift, shift)
  product_grows(lost, two_to(bit - shift), 1 << shift, two_to(bit - shift))
}

proof fn longer_is_larger(digits: [u64], other: [u64], start: Int) {
  require is_trimmed(digits), is_trimmed(other), other.size > 0, start >= 0
  claim if digits.size < start + other.size {
    limbs_value(digits) < limbs_value(other) * place(start)
  }

  claim if digits.size > start + other.size {
    limbs_value(digits) > limbs_value(other) * place(start)
  }

  top_limb_counts(digits, 0)
  top_limb_counts(other, 0)
  big.value_upper_bound(digits)
  big.value_upper_bound(other)
  if digits.size < start + other.size {
    limbs.places_add(other.size - 1, start)
    limbs.places_grow(digits.size, start + other.size - 1)
    mul_monotonic(place(other.size - 1), limbs_value(other), place(start))
  } else if digits.size > start + other.size {
    limbs.places_add(other.size, start)
    limbs.places_grow(start + other.size, digits.size - 1)
    scaling_keeps_order(limbs_value(other), place(other.size), place(start))
  }
}

proof fn only_top_limbs_count(digits: [u64], other: [u64], start: Int) {
  require 0 <= start <= digits.size
  claim (limbs_value(digits) < limbs_value(other) * place(start))
    == (limbs_value(digits[start..]) < limbs_value(other))

  limbs.value_splits(digits, start)
  scaling_keeps_order(limbs_value(digits[start..]), limbs_value(other), place(start))
}

proof fn upper_limbs_changed(before: [u64], after: [u64], start: Int, added: Int, carry: Int) {
  require 0 <= start <= before.size, after.size == before.size, after[..start] == before[..start]
  require limbs_value(after[start..]) + carry * place(after.size - start)
    == limbs_value(before[start..]) + added
  claim limbs_value(after) + carry * place(after.size) == limbs_value(before) + added * place(start)

  limbs.value_splits(before, start)
  limbs.value_splits(after, start)
  multiply_both_sides(
    limbs_value(after[start..]) + carry * place(after.size - start),
    limbs_value(before[start..]) + added,
    place(start),
  )
}
