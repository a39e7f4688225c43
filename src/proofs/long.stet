part of long

// Any exponent that a Long or a product of two can have.
spec fn is_in_range(exponent: Int) -> Bool { exponent >= -(i128(1) << 70) }

proof fn limbs_up(exponent: Int, count: Int) {
  require is_in_range(exponent), count >= 0
  claim two_to(64 * (exponent + count)) == two_to(64 * exponent) * place(count)

  grain.raised(64 * exponent, 64 * count)
  big.limb_place_value(count)
}

proof fn zeros_below(zeros: [u64], digits: [u64], exponent: Int) {
  require is_in_range(exponent), every zero in zeros { zero == 0 }
  claim limbs_value(zeros + digits) * two_to(64 * exponent)
    == limbs_value(digits) * two_to(64 * (exponent + zeros.size))

  big.value_of_zeros(zeros)
  big.value_of_concat(zeros, digits)
  limbs_up(exponent, zeros.size)
}

proof fn zero_below(digits: [u64], bit: Int) {
  require bit - 64 >= grain.finest
  claim limbs_value([u64(0)] + digits) * two_to(bit - 64) == limbs_value(digits) * two_to(bit)

  grain.shifted(bit - 64, 64)
}

proof fn zeros_above(digits: [u64], longer: [u64]) {
  require digits.size <= longer.size, longer[..digits.size] == digits
  require every i in digits.size..longer.size { longer[i] == 0 }
  claim limbs_value(longer) == limbs_value(digits)
}

proof fn limbs_left_out(digits: [u64], exponent: Int, higher: Int) {
  require is_in_range(exponent), exponent <= higher

  spec count = min(higher - exponent, digits.size)
  spec lost = limbs_value(digits[..count]) * two_to(64 * exponent)
  spec kept = limbs_value(digits[count..]) * two_to(64 * higher)
  claim limbs_value(digits) * two_to(64 * exponent) == kept + lost
  claim 0 <= lost <= two_to(64 * higher) and kept >= 0

  limbs.value_splits(digits, count)
  limbs_up(exponent, count)
  grain.ordered(64 * (exponent + count), 64 * higher)
}

proof fn error_in_units(error: Bound, unit_exponent: Int, count: Int) {
  require grain.finest + bound.unit_bits <= unit_exponent <= error.exponent

  spec scaled = error.units * power(2, error.exponent - unit_exponent)

  require count == scaled / power(2, bound.unit_bits) + 1

  claim count * two_to(unit_exponent) >= error.value()

  lowest = unit_exponent - bound.unit_bits
  grain.raised(lowest, error.exponent - unit_exponent)
  grain.shifted(lowest, bound.unit_bits)
}

proof fn two_leading_limbs(digits: [u64], exponent: Int) {
  require exponent >= Int.min_value(), digits.size > 0

  spec count = digits[digits.size - 1] * limbs.base + (digits.get(digits.size - 2) else 0)
  spec unit = two_to(64 * (exponent + digits.size - 2))
  claim count * unit <= limbs_value(digits) * two_to(64 * exponent) <= (count + 1) * unit

  if digits.size == 1 {
    grain.shifted(64 * (exponent - 1), 64)
  } else {
    limbs_left_out(digits, exponent, exponent + digits.size - 2)
    prove limbs_value(digits[digits.size - 2..]) == count
  }
}

proof fn top_limb_counts(digits: [u64], exponent: Int) {
  require is_trimmed(digits)
  claim if digits.size > 0 {
    limbs_value(digits) >= place(digits.size - 1)
      and limbs_value(digits) * two_to(64 * exponent) > 0
  }
}

spec fn ball_of_scaled(x: Long, exponent: Int) -> Ball {
  claim if exponent >= Int.min_value() { result.by(one()) == x.ball().by(two_to(exponent)) } by {
    grain.multiplied(64 * x.exponent, exponent)
    grain.multiplied(x.error.exponent - bound.unit_bits, exponent)
  }

  Ball {
    mid: signed(x.negative, limbs_value(x.limbs) * two_to(64 * x.exponent + exponent)),
    radius: x.error.units * two_to(x.error.exponent - bound.unit_bits + exponent),
  }
}

proof fn bits_shifted_out(before: Int, after: Int, lost: Int, shift: Int, bit: Int) {
  require 0 <= shift < 64, bit - shift >= grain.finest
  require 0 <= lost < 1 << shift, after * (1 << shift) + lost == before

  spec gap = before * two_to(bit - shift) - after * two_to(bit)
  claim 0 <= gap <= two_to(bit) and (lost > 0 or gap == 0)

  grain.shifted(bit - shift, shift)
}

proof fn longer_is_larger(digits: [u64], other: [u64], start: Int) {
  require is_trimmed(digits), is_trimmed(other), other.size > 0, start >= 0
  claim if digits.size < start + other.size {
    limbs_value(digits) < limbs_value(other) * place(start)
  }

  claim if digits.size > start + other.size {
    limbs_value(digits) > limbs_value(other) * place(start)
  }

  top_limb_counts(digits, 0)
  big.value_upper_bound(digits)
  if digits.size < start + other.size {
    limbs.places_grow(digits.size, start + other.size - 1)
  } else if digits.size > start + other.size {
    limbs.places_add(other.size, start)
  }
}

proof fn only_top_limbs_count(digits: [u64], other: [u64], start: Int) {
  require 0 <= start <= digits.size
  claim (limbs_value(digits) < limbs_value(other) * place(start))
    == (limbs_value(digits[start..]) < limbs_value(other))
}

proof fn upper_limbs_changed(before: [u64], after: [u64], start: Int, added: Int, carry: Int) {
  require 0 <= start <= before.size, after.size == before.size, after[..start] == before[..start]
  require limbs_value(after[start..]) + carry * place(after.size - start)
    == limbs_value(before[start..]) + added
  claim limbs_value(after) + carry * place(after.size) == limbs_value(before) + added * place(start)

  limbs.value_splits(before, start)
  limbs.value_splits(after, start)
}

spec fn is_near_product(count: Int, a: [u64], b: [u64], from: Int) -> Bool {
  abs(limbs_value(a) * limbs_value(b) - count * place(from))
    <= if from == 0 { 0 } else { 2 * place(from) }
}

// The product of two views' midpoints is that of their limbs.
proof fn product_of_midpoints(a: View, b: View) {
  spec count = limbs_value(a.limbs) * limbs_value(b.limbs)
  claim a.ball().mid * b.ball().mid
    == signed(a.negative != b.negative, count * two_to(64 * (a.exponent + b.exponent))) * one()

  grain.multiplied(64 * a.exponent, 64 * b.exponent)
}

proof fn product_is_held(a: View, b: View, count: Int, from: Int, carried: Int, error: Bound) {
  spec exponent = a.exponent + b.exponent

  require from >= 0, carried * one() >= a.ball().times(b.ball()).radius
  require error.value() >= carried + if from == 0 { 0 } else { two_to(64 * (exponent + from) + 1) }

  claim if is_near_product(count, a.limbs, b.limbs, from) {
    ball_of(a.negative != b.negative, count, exponent + from, error)
      .by(one())
      .encloses(a.ball().times(b.ball()))
  }

  if is_near_product(count, a.limbs, b.limbs, from) {
    unit = two_to(64 * exponent)
    lost = limbs_value(a.limbs) * limbs_value(b.limbs) - count * place(from)
    product_of_midpoints(a, b)
    limbs_up(exponent, from)
    grain.shifted(64 * (exponent + from), 1)
    ball.product_is_within(lost, unit, if from == 0 { 0 } else { 2 * place(from) }, unit)
    ball.product_is_within(lost * unit, one(), error.value() - carried, one())
  }
}

proof fn two_spare_limbs(digits: [u64], a: [u64], b: [u64], from: Int) {
  spec skipped = max(from - 2, 0)
  spec shortfall = limbs_value(a) * limbs_value(b) - limbs_value(digits) * place(skipped)

  require 0 <= from <= skipped + digits.size, a.size < limbs.base
  require 0 <= shortfall <= min(a.size, skipped) * place(skipped + 1)

  claim is_near_product(limbs_value(digits[from - skipped..]), a, b, from)

  limbs.value_splits(digits, from - skipped)
  limbs.places_add(from - skipped, skipped)
  product_grows(
    limbs_value(digits[..from - skipped]),
    place(skipped),
    place(from - skipped),
    place(skipped),
  )
  if skipped > 0 {
    limbs.next_place(skipped + 1)
    mul_monotonic(min(a.size, skipped), limbs.base, place(skipped + 1))
  }
}

proof fn extra_limb_shows_wrap(found: Window, a: [u64], b: [u64], size: Int, from: Int) {
  require 0 <= from < a.size + b.size < size
  claim if found.is_right(a, b, size, from, a.size + b.size + 1) {
    is_near_product(
      if found.limbs.last() == limbs.all_bits { 0 } else { limbs_value(found.limbs) },
      a,
      b,
      from,
    )
  }

  if found.is_right(a, b, size, from, a.size + b.size + 1) {
    (whole, top) = (limbs_value(a) * limbs_value(b), a.size + b.size - from)
    count = found.unwrapped(whole, from)
    big.value_upper_bound(a)
    big.value_upper_bound(b)
    product_grows(limbs_value(a), limbs_value(b), place(a.size), place(b.size))
    limbs.places_add(a.size, b.size)
    limbs.places_add(top, from)
    scaling_keeps_order(count, -2, place(from))
    prove -2 <= count <= place(top) + 2

    limbs.next_place(0)
    big.prefix_value_step(found.limbs, top)
    scaling_keeps_order(found.limbs[top], limbs.all_bits, place(top))
    scaling_keeps_order(found.higher_limbs(whole, from), 0, place(top + 1))
  }
}

proof fn views_are_enough(
  found: Long,
  short_x: Ball,
  x: Ball,
  a: Ball,
  short_b: Ball,
  b: Ball,
  within: Bound,
) {
  require short_x.encloses(x), short_b.encloses(b)
  claim if found.holds_difference(short_x, a, short_b, within) {
    found.holds_difference(x, a, b, within)
  }

  ball.encloses_at_any_scale(short_x, x, one())
  ball.encloses_at_any_scale(short_b, b, a.mid)
}

proof fn difference_is_held(found: Ball, x: Ball, whole: Ball, exact: Ball) {
  require found.encloses(x.minus(whole)), whole.by(one()).encloses(exact)
  claim found.by(one()).encloses(x.by(one()).minus(exact))

  ball.encloses_at_any_scale(found, x.minus(whole), one())
}

proof fn difference_is_small(x: Ball, target: Ball, whole: Ball, exact: Ball, within: Int) {
  require target.encloses(x), whole.by(one()).encloses(exact)
  require abs(x.mid * one() - exact.mid) <= (within + x.radius) * one() + exact.radius
  claim abs(target.mid - whole.mid) <= within + target.radius + whole.radius
}

proof fn count_is_small(count: Int, reach: Bound, exponent: Int, kept: Int) {
  require is_in_range(exponent), kept >= 0, reach.exponent <= 64 * (exponent + kept)
  require abs(count * two_to(64 * exponent)) <= reach.value()
  claim abs(count) <= place(kept)

  grain.ordered(reach.exponent, 64 * (exponent + kept))
  limbs_up(exponent, kept)
}

proof fn differs_by_multiple(a: Int, b: Int, size: Int, wraps: Int) {
  require a == b + wraps * (place(size) + 1)
  claim is_congruent(a, b, size)
}

proof fn only_small_residue(a: Int, b: Int, size: Int, first: Int, second: Int) {
  require size >= 1, abs(a) <= place(size - 1), abs(b) <= place(size - 1)
  require is_congruent(first, a, size),
    is_congruent(second, first, size),
    is_congruent(b, second, size)
  claim a == b

  modulus = place(size) + 1
  wraps = (first - a).floor_div(modulus)
    + (second - first).floor_div(modulus)
    + (b - second).floor_div(modulus)
  scaling_keeps_order(wraps, 0, modulus)
}

spec fn wraps_of_place(at: Int, size: Int) -> Int {
  decreases at

  if size <= 0 or at < size { 0 } else { place(at - size) - wraps_of_place(at - size, size) }
}

proof fn place_wraps(at: Int, size: Int) {
  require at >= 0, size > 0
  decreases at
  claim place(at)
    == signed(at / size % 2 == 1, place(at % size)) + wraps_of_place(at, size) * (place(size) + 1)

  if at < size {} else {
    place_wraps(at - size, size)
    limbs.places_add(at - size, size)
  }
}

proof fn high_limb_decides(digits: [u64]) {
  require digits.size >= 2
  claim (digits[digits.size - 1] >= 1 << 63) == (2 * limbs_value(digits) >= place(digits.size))
  claim limbs_value(digits) < place(digits.size) and place(digits.size) >= 4 * limbs.base
}

spec fn joined_value(digits: [u64], leading: [u64]) -> Int {
  require digits.size > 0, leading.size > 0

  carry = (Int(leading[0]) - digits[digits.size - 1] + (1 << 63)) >> 64
  limbs_value(digits) + (limbs_value(leading[1..]) + carry) * place(digits.size)
}

proof fn carry_is_found(digits: [u64], leading: [u64], higher: Int) {
  spec whole = limbs_value(digits) + higher * place(digits.size)

  require digits.size > 0, leading.size > 0
  require abs(whole - limbs_value(leading) * place(digits.size - 1)) <= 4 * place(digits.size - 1)

  claim joined_value(digits, leading) == whole

  top = digits.size - 1
  big.prefix_value_step(digits, top)
  big.value_upper_bound(digits[..top])
  off = digits[top] + higher * limbs.base - limbs_value(leading)
  scaling_keeps_order(off, 5, place(top))
  scaling_keeps_order(off, -6, place(top))
  prove higher == limbs_value(leading[1..]) + ((Int(leading[0]) - digits[top] + (1 << 63)) >> 64)
}

proof fn squares_agree(a: View, rough: Long, error: Bound, gap: Bound, end: Int) {
  spec exponent = 2 * a.exponent
  spec square = a.ball().times(a.ball())

  require end >= 2,
    rough.ball().mid > 0,
    0 <= exponent + end - 1 - rough.exponent <= rough.limbs.size
  require rough.ball().by(one()).overlaps(square), error.value() * one() >= square.radius
  require gap.value() >= error.value() + rough.error.value(),
    gap.exponent <= 64 * (exponent + end - 1)

  claim abs(
    limbs_value(a.limbs) * limbs_value(a.limbs)
      - limbs_value(rough.limbs[exponent + end - 1 - rough.exponent..]) * place(end - 1)
  ) <= 2 * place(end - 1)

  (whole, unit) = (limbs_value(a.limbs) * limbs_value(a.limbs), two_to(64 * exponent))
  off = whole - limbs_value(rough.limbs[exponent + end - 1 - rough.exponent..]) * place(end - 1)
  product_of_midpoints(a, a)
  ball.scale_cancels(
    rough.ball().widened(error.value()),
    Ball { mid: whole * unit, radius: 0 },
    one(),
  )
  grain.ordered(gap.exponent, 64 * (exponent + end - 1))
  limbs_left_out(rough.limbs, rough.exponent, exponent + end - 1)
  limbs_up(exponent, end - 1)
  prove abs(off * unit) <= 2 * place(end - 1) * unit
}

proof fn leading_limbs_agree(a: [u64], count: Int, leading: Int, from: Int, end: Int) {
  spec whole = limbs_value(a) * limbs_value(a)

  require is_trimmed(a), 0 < from < end <= 2 * a.size - 3, is_near_product(count, a, a, from)
  require abs(whole - leading * place(end - 1)) <= 2 * place(end - 1)

  claim count >= 0 and abs(count - leading * place(end - from - 1)) <= 4 * place(end - from - 1)

  limbs.places_add(end - from - 1, from)

  top_limb_counts(a, 0)
  product_grows(place(a.size - 1), place(a.size - 1), limbs_value(a), limbs_value(a))
  limbs.places_add(a.size - 1, a.size - 1)
  limbs.places_grow(from + 1, 2 * a.size - 2)
}
