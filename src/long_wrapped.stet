// Products whose leading limbs are already known, so that they can wrap around.
part of long

// Squares this number, given a rough square that also holds the true one. That has the leading
// limbs, so the product's own can wrap around onto the lowest ones, which aren't kept.
pub fn Long.squared_near(self, rough: Long, bits: Int) -> Long {
  spec exact = @ball().times(@ball())
  claim if product.were_right() and rough.ball().by(one()).overlaps(exact) {
    result.holds_product(exact)
  }

  a = @view(bits)
  (size, exponent) = (2 * a.limbs.size, 2 * a.exponent)
  from = (2 * bit_length(a.limbs) - max(bits, 0) - 6) >> 6
  error = bound.product_error(@mid_size(), a.error, @mid_size(), a.error)
  if from < 2 or is_short(a.limbs.size, a.limbs.size, from) or not rough.is_positive() {
    return @squared(bits)
  }

  // The two squares differ by less than a unit of the limb that's two below this one.
  gap = error.add(rough.error)
  agreed = max(gap.exponent.ceil_div(64), rough.exponent) - exponent + 2
  least = max(max(agreed, size - from + 1), max(a.limbs.size, from + 2) + 1)
  shape = Shape.fitting(least, a.limbs.size, a.limbs.size)
  end = shape.limbs()
  if end > size - 3 { return @squared(bits) }

  lower = window(a.limbs, :same_as_other, a.limbs, shape, from, end)
  leading = rough.limbs[exponent + end - 1 - rough.exponent..]
  spec before = lower
  spec whole = limbs_value(a.limbs) * limbs_value(a.limbs)
  digits = joined(take lower.limbs, leading)
  spec count = limbs_value(digits)
  rounded = error.add(bound.power_of_two(64 * (exponent + from) + 1))
  found = Long.trimmed(false, digits, exponent + from, rounded)
  proof {
    ball.encloses_products(a.ball(), a.ball(), @ball(), @ball())
    ball.radius_grows(a.ball(), a.ball(), @mid_size().value(), @mid_size().value())
    if before.is_right(a.limbs, a.limbs, end, from, end)
        and rough.ball().by(one()).overlaps(exact) {
      squares_agree(a, rough, error, gap, end)
      leading_limbs_agree(a.limbs, before.unwrapped(whole, from), limbs_value(leading), from, end)
      carry_is_found(before.limbs, leading, before.higher_limbs(whole, from))
    }

    product_is_held(a, a, count, from, error.value(), rounded)
  }

  found
}

// Puts `leading` on top of `digits`. Its first limb lines up with their last, and is about the
// same, though one number may have carried out of that limb where the other hasn't.
fn joined(take digits: List<u64>, leading: [u64]) -> List<u64> {
  require digits.size > 0, leading.size > 0
  spec whole = joined_value(old digits, leading)
  claim if whole >= 0 { limbs_value(result) == whole }

  end = digits.size
  carry = Int((i128(leading[0]) - digits[end - 1] + (1 << 63)) >> 64)
  proof big.value_of_concat(digits, leading[1..])
  digits.reserve_exact(leading.size)
  digits.extend(leading[1..])
  spec uncarried = digits
  out = limbs.add_word(edit digits[end..], carry)
  proof upper_limbs_changed(uncarried, digits, end, carry, out)
  push_carry(edit digits, out)
  digits
}

// Returns this number minus a's midpoint times b, using about `bits` bits of this number and of b.
// For some values in their bounds, that has to be at most `within`. The leading limbs cancel, so a
// product that wraps around is enough, at about half the cost.
pub fn Long.less_product(self, a: Long, b: Long, within: Bound, bits: Int) -> Long {
  claim if product.were_right() { result.holds_difference(@ball(), a.ball(), b.ball(), within) }

  (x, short_b) = (@view(bits), b.view(bits))
  found = less(x, a, :untransformed, short_b, within)
  proof views_are_enough(found, x.ball(), @ball(), a.ball(), short_b.ball(), b.ball(), within)
  found
}

// The same, for the square of a's midpoint.
pub fn Long.less_square(self, a: Long, within: Bound, bits: Int) -> Long {
  claim if product.were_right() {
    result.holds_difference(@ball(), a.ball(), a.ball().midpoint(), within)
  }

  (x, b) = (@view(bits), a.whole_midpoint())
  found = less(x, a, :same_as_other, b, within)
  proof views_are_enough(found, x.ball(), @ball(), a.ball(), b.ball(), b.ball(), within)
  found
}

// The same, for a factor that's been transformed.
pub fn Long.less_multiple(self, a: Multiplier, b: Long, within: Bound, bits: Int) -> Long {
  claim if product.were_right() {
    result.holds_difference(@ball(), a.value.ball(), b.ball(), within)
  }

  (x, short_b) = (@view(bits), b.view(bits))
  found = less(x, a.value, a.shortcut(), short_b, within)
  proof views_are_enough(found, x.ball(), @ball(), a.value.ball(), short_b.ball(), b.ball(), within)
  found
}

// Whether the bounds hold x - a b, with a's midpoint, if that can be as small as `within`.
pub spec fn Long.holds_difference(self, x: Ball, a: Ball, b: Ball, within: Bound) -> Bool {
  exact = x.by(one()).minus(b.by(a.mid))
  if abs(exact.mid) <= within.value() * one() + exact.radius { @holds_product(exact) }
}

fn less(x: View, a: Long, shortcut: Shortcut, b: View, within: Bound) -> Long {
  proved require shortcut.suits(a.limbs, b.limbs)
  claim if product.were_right() {
    result.holds_difference(x.ball(), a.ball(), b.ball(), within)
  }

  exponent = a.exponent + b.exponent
  is_negative = a.negative != b.negative
  error = a.mid_size().mul(b.error)
  spec whole = ball_of(is_negative, limbs_value(a.limbs) * limbs_value(b.limbs), exponent, error)
  proof product_of_midpoints(a.whole(), b)
  proof mul_monotonic(abs(a.ball().mid), a.mid_size().value(), b.error.value())
  if is_short(a.limbs.size, b.limbs.size, 0) {
    found =
      Long.trimmed(not is_negative, limbs.mul_from(a.limbs, b.limbs, 0), exponent, error).plus(x)
    proof difference_is_held(found.ball(), x.ball(), whole, b.ball().by(a.ball().mid))
    return found
  }

  // The difference fits in `kept` limbs, and a limb above those holds its sign.
  target = x.from(exponent)
  reach = within.add(target.error).add(error)
  kept = max(reach.exponent.ceil_div(64) - exponent, 1)
  least = max(kept, max(a.limbs.size, b.limbs.size)) + 1
  shape = shortcut.shape(least, a.limbs.size, b.limbs.size)
  wrapped = window(a.limbs, shortcut, b.limbs, shape, 0, shape.limbs())

  start = target.exponent - exponent
  spec more = signed(x.negative == is_negative, limbs_value(target.limbs) * place(start))
  spec count = limbs_value(a.limbs) * limbs_value(b.limbs) + more
  spec before = wrapped
  total = plus_wrapped(wrapped, target.limbs, start, x.negative == is_negative)
  spec summed = residue(total)
  (is_below, digits) = least_residue(total)
  spec least_count = signed(is_below, limbs_value(digits))
  difference = Long.trimmed(is_negative == is_below, digits, exponent, error)
  spec gap = difference.ball()

  // The target only goes on below the product if the factors are short and exact.
  lowest = x.limbs[..x.limbs.size - target.limbs.size]
  found = difference.add(Long.trimmed(x.negative, lowest.list(), x.exponent, x.error))
  proof {
    exact = x.ball().by(one()).minus(b.ball().by(a.ball().mid))
    limbs_left_out(x.limbs, x.exponent, target.exponent)
    limbs_up(exponent, start)
    prove target.ball().mid - whole.mid == signed(not is_negative, count * two_to(64 * exponent))
    if before.is_right(a.limbs, b.limbs, shape.limbs(), 0, shape.limbs())
        and abs(exact.mid) <= within.value() * one() + exact.radius {
      difference_is_small(x.ball(), target.ball(), whole, b.ball().by(a.ball().mid), within.value())
      count_is_small(count, reach, exponent, shape.limbs() - 1)
      only_small_residue(count, least_count, shape.limbs(), residue(before) + more, summed)
      prove gap.mid == target.ball().mid - whole.mid
      difference_is_held(found.ball(), x.ball(), whole, b.ball().by(a.ball().mid))
    }
  }

  found
}

// A whole window stands for this number, modulo B + 1.
spec fn residue(wrapped: Window) -> Int { limbs_value(wrapped.limbs) - wrapped.carry }

spec fn is_congruent(a: Int, b: Int, size: Int) -> Bool { (a - b).floor_mod(place(size) + 1) == 0 }

// Adds `other` from limb `start` up, or subtracts it. Modulo B + 1, each run of its limbs counts
// with the opposite sign to the one below.
fn plus_wrapped(take wrapped: Window, other: [u64], start: Size, is_opposite: Bool) -> Window {
  spec size = (old wrapped).limbs.size
  claim result.limbs.size == size
  claim is_congruent(
    residue(result),
    residue(old wrapped) + signed(is_opposite, limbs_value(other) * place(start)),
    size,
  )

  var Window { limbs: digits, carry } = take wrapped
  var at = start, rest = other
  spec var wraps = carry
  spec total = residue(old wrapped) + signed(is_opposite, limbs_value(other) * place(start))
  while not rest.is_empty() {
    invariant limbs_value(digits)
        + carry * place(size)
        + signed(is_opposite, limbs_value(rest) * place(at))
      == total + wraps * (place(size) + 1)

    offset = at % digits.size
    run = rest.first_items(digits.size - offset)
    is_subtracted = (at / digits.size % 2 == 0) == is_opposite
    spec before = digits
    out = if is_subtracted {
      limbs.sub(edit digits[offset..], run)
    } else {
      limbs.add(edit digits[offset..], run)
    }

    proof {
      upper_limbs_changed(before, digits, offset, signed(is_subtracted, limbs_value(run)), out)
      limbs.value_splits(rest, run.size)
      limbs.places_add(at, run.size)
      place_wraps(at, size)
    }

    spec wraps -= signed(is_opposite, wraps_of_place(at, size)) * limbs_value(run)
    (carry, at, rest) = (carry + out, at + run.size, rest[run.size..])
  }

  proof differs_by_multiple(limbs_value(digits) - carry, total, size, wraps - carry)
  Window { limbs: digits, carry }
}

// Returns the sign and limbs of a residue that's known to be near 0.
fn least_residue(take wrapped: Window) -> (Bool, List<u64>) {
  require wrapped.limbs.size >= 2
  spec size = (old wrapped).limbs.size
  claim is_congruent(signed(result.0, limbs_value(result.1)), residue(old wrapped), size)
  claim limbs_value(result.1) < place(size - 1)

  // If the digits are just below B, they stand for digits - B - 1.
  var Window { limbs: digits, carry } = take wrapped
  is_high = digits[digits.size - 1] >= 1 << 63
  proof high_limb_decides(digits)
  wraps = limbs.add_word(edit digits, -carry - Int(is_high)) - Int(is_high)
  proof {
    big.value_upper_bound(digits)
    scaling_keeps_order(wraps, -1, place(size))
    scaling_keeps_order(wraps, 0, place(size))
  }

  if wraps < 0 { _ = limbs.negate(edit digits) }
  if digits.last() != 0 { panic("a difference was larger than its bound") }

  proof big.prefix_value_step(digits, size - 1)
  (wraps < 0, digits)
}
