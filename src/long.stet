// Long numbers with an error bound, laid out for speed. Unlike a Fixed, a Long rounds as it goes,
// only ever by whole limbs, and keeps its error short.
part proofs/long

import big { Integer, Nat, limbs_value, power }
import ./ball { Ball, abs }
import ./bound { Bound }
import ./fixed { Fixed }
import ./grain { one, two_to }
import ./limbs { place }
import ./product { Factor, Shape, Window }

// Stands for a real number that's within `error` of ±limbs · 2^(64 · exponent). Every operation's
// result holds the true answer, wherever in their bounds the operands' true values are.
pub type Long { negative: Bool, limbs: List<u64>, exponent: Int, pub readonly error: Bound }
  claim is_trimmed(@limbs)

spec fn is_trimmed(digits: [u64]) -> Bool { digits.size == 0 or digits[digits.size - 1] != 0 }

// The numbers that it may stand for, in grains.
pub spec fn Long.ball(self) -> Ball { ball_of(@negative, limbs_value(@limbs), @exponent, @error) }

spec fn ball_of(negative: Bool, count: Int, exponent: Int, error: Bound) -> Ball {
  Ball { mid: signed(negative, count * two_to(64 * exponent)), radius: error.value() }
}

spec fn signed(negative: Bool, size: Int) -> Int {
  if negative { -size } else { size }
}

fn Long.trimmed(negative: Bool, take digits: List<u64>, exponent: Int, error: Bound) -> Long {
  claim result.ball() == ball_of(negative, limbs_value(old digits), exponent, error)

  while digits.last() == 0 {
    invariant limbs_value(digits) == limbs_value(old digits)

    proof big.prefix_value_step(digits, digits.size - 1)
    digits.pop()
  }

  Long { negative, limbs: digits, exponent, error }
}

pub fn Long.of(n: Int) -> Long {
  claim result.ball() == Ball { mid: n * one(), radius: 0 }

  Long.trimmed(n < 0, [u64(i128(n).abs())], 0, bound.zero)
}

pub fn Long.from_fixed(x: Fixed) -> Long {
  claim result.ball().encloses(x.ball())

  units = Long.trimmed(x.mid.negative, copy x.mid.magnitude.limbs, 0, Bound.of_nat(x.error))
  proof ball.encloses_at_any_scale(units.ball(), x.in_units().by(one()), two_to(-x.places))
  found = units.scaled(-x.places)
  proof ball.scale_cancels(found.ball(), x.ball(), one())
  found
}

pub fn Long.to_fixed(take self) -> Fixed {
  claim result.ball().encloses((old self).ball())

  var error = Nat.zero()
  if not @error.is_zero() {
    @pad_to(floor_for(@error))
    error = Nat.from_u64(u64(@error.units))
      .shl(@error.exponent - 64 * @exponent)
      .shr(bound.unit_bits)
      .add(Nat.from_u64(1))
    proof error_in_units(@error, 64 * @exponent, error.value())
  }

  mid = Integer.from_sign_and_magnitude(@negative, Nat { limbs: take @limbs })
  Fixed { mid, error, places: -64 * @exponent }
}

// Adds zero limbs at the low end, if the exponent is above this one.
fn Long.pad_to(edit self, exponent: Int) {
  claim @ball() == (old self).ball() and @exponent == min(exponent, old @exponent)
  claim @error == old @error and @negative == old @negative

  if exponent >= @exponent { return }
  if not @limbs.is_empty() {
    zeros = List<u64>.filled(@exponent - exponent, 0)
    proof zeros_below(zeros, @limbs, exponent)
    @limbs.replace_range(0, 0, zeros)
  }

  @exponent = exponent
}

// Leaves out the limbs below 2^(64 · exponent).
fn Long.cut_to(edit self, exponent: Int) {
  require exponent >= @exponent
  claim @ball().encloses((old self).ball())

  proof limbs_left_out(@limbs, @exponent, exponent)
  @limbs.remove_range(0, min(exponent - @exponent, @limbs.size))
  (@exponent, @error) = (exponent, @error.add(unit(exponent)))
}

// The midpoint's size is about the first result, which is its 62 leading bits, times 2 to the
// second.
pub fn Long.leading(self) -> (Int, Int) {
  claim result.0 >= 0
  claim result.0 * two_to(result.1) <= abs(@ball().mid) <= (result.0 + 1) * two_to(result.1)

  top = @limbs.last() else return (0, 0)
  next = @limbs.get(@limbs.size - 2) else 0
  width = 64 - top.leading_zeros()
  count = Int((i128(top) * (1 << 62) + (next >> 2)) >> width)
  exponent = 64 * (@exponent + @limbs.size - 2)
  proof {
    unit = two_to(exponent)
    two_leading_limbs(@limbs, @exponent)
    grain.shifted(exponent, 2)
    grain.shifted(exponent + 2, width)
    prove count * (1 << width) <= top * (1 << 62) + (next >> 2) < (count + 1) * (1 << width)
    mul_monotonic(4 * count * (1 << width), top * limbs.base + next, unit)
    mul_monotonic(top * limbs.base + next + 1, 4 * (count + 1) * (1 << width), unit)
  }

  (count, exponent + 2 + width)
}

// A bound on the midpoint's size.
pub fn Long.mid_size(self) -> Bound {
  claim result.value() >= abs(@ball().mid)

  if @limbs.is_empty() { return bound.zero }

  (count, exponent) = @leading()
  Bound.of(count + 1, exponent)
}

// A bound on the true value's size.
pub fn Long.size(self) -> Bound {
  claim result.value() >= @ball().reach()

  @mid_size().add(@error)
}

// A bound on the size of the true value's reciprocal. The number has to be known to within a third.
pub fn Long.inverse_size(self) -> Bound {
  claim result.value() * (abs(@ball().mid) - @error.value()) >= one() * one()

  (count, exponent) = @leading()
  three_halves = Bound.of(3, -1 - exponent)
  inverse = three_halves.div_int(max(count, 1))
  drift = @error.mul(inverse)
  if count == 0 or drift.exponent > -1 { panic("a divisor may be 0") }

  proof {
    grain.multiplied(-1 - exponent, exponent)
    grain.shifted(-1, 1)
    grain.ordered(drift.exponent, -1)
    mul_monotonic(drift.value(), two_to(-1), one())
    mul_monotonic(3 * two_to(-1 - exponent), inverse.value() * count, two_to(exponent))
    mul_monotonic(count * two_to(exponent), abs(@ball().mid), inverse.value())
    multiply_both_sides(one(), 2 * two_to(-1), one())
  }

  inverse
}

// A bound on the error, as a fraction of the true value.
pub fn Long.relative_error(self) -> Bound {
  spec least = abs(@ball().mid) - @error.value()
  claim least > 0 and result.value() * least >= @error.value() * one()

  inverse = @inverse_size()
  relative = @error.mul(inverse)
  proof {
    scaling_keeps_order(0, one(), one())
    scaling_keeps_order(least, 0, inverse.value())
    mul_monotonic(one() * one(), inverse.value() * least, @error.value())
    mul_monotonic(@error.value() * inverse.value(), relative.value() * one(), least)
    scaling_keeps_order(relative.value() * least, @error.value() * one(), one())
  }

  relative
}

// About how many leading bits are above the error.
pub fn Long.sure_bits(self) -> Int { @size().exponent - @error.exponent }

pub fn Long.is_positive(self) -> Bool {
  claim result == (@ball().mid > 0)

  proof top_limb_counts(@limbs, @exponent)
  not @negative and not @limbs.is_empty()
}

// Forgets the error, as for a guess that will be checked.
pub fn Long.midpoint(take self) -> Long {
  claim result.ball() == (old self).ball().midpoint()

  Long { ..self, error: bound.zero }
}

pub fn Long.widened(take self, extra: Bound) -> Long {
  claim result.ball().mid == (old self).ball().mid
  claim result.ball().encloses((old self).ball().widened(extra.value()))

  @error = @error.add(extra)
  self
}

pub fn Long.neg(take self) -> Long {
  claim result.ball() == (old self).ball().neg()

  @negative = not @negative
  self
}

// Multiplies by 2^exponent.
pub fn Long.scaled(take self, exponent: Int) -> Long {
  claim result.ball().by(one()).encloses((old self).ball().by(two_to(exponent)))

  spec exact = ball_of_scaled(self, exponent)
  var digits = take @limbs, lowest = @exponent + exponent.ceil_div(64)
  var error = @error.scaled(exponent)
  shift = (-exponent).floor_mod(64)
  proof grain.shifted(64 * lowest - shift, shift)
  prove 64 * lowest - shift == 64 * old @exponent + exponent
  if shift > 0 and not digits.is_empty() {
    // The bits that are shifted out need a new limb, unless they're far below the error.
    if lowest > floor_for(error) {
      proof zero_below(digits, 64 * lowest - shift)
      digits.insert(0, 0)
      lowest -= 1
    } else {
      error = error.add(unit(lowest))
    }

    spec unshifted = digits
    limbs.shift_down(edit digits, shift)
    proof bits_shifted_out(
      limbs_value(unshifted),
      limbs_value(digits),
      unshifted[0] % (1 << shift),
      shift,
      64 * lowest,
    )
  }

  found = Long.trimmed(@negative, digits, lowest, error)
  proof ball.encloses_at_any_scale(found.ball(), exact, one())
  found
}

// Bits that are this far below a number's error aren't worth keeping.
const slack_bits = 8

fn unit(exponent: Int) -> Bound { bound.power_of_two(64 * exponent) }

// Some limbs of a Long, borrowed.
type View { negative: Bool, limbs: [u64], exponent: Int, error: Bound }
  claim is_trimmed(@limbs)

spec fn View.ball(self) -> Ball { ball_of(@negative, limbs_value(@limbs), @exponent, @error) }

spec fn View.leads(self, whole: Long) -> Bool {
  @ball().encloses(whole.ball()) and abs(@ball().mid) <= abs(whole.ball().mid)
}

fn Long.whole(self) -> View {
  View { negative: @negative, limbs: @limbs, exponent: @exponent, error: @error }
}

fn Long.whole_midpoint(self) -> View { View { ..@whole(), error: bound.zero } }

// Leaves out the limbs below 2^(64 · exponent).
fn View.from(self, exponent: Int) -> View {
  claim result.ball().encloses(@ball()) and abs(result.ball().mid) <= abs(@ball().mid)
  claim result.negative == @negative and result.exponent == max(exponent, @exponent)
  claim result.limbs == @limbs[min(result.exponent - @exponent, @limbs.size)..]

  if exponent <= @exponent { return self }

  proof limbs_left_out(@limbs, @exponent, exponent)
  View {
    negative: @negative,
    limbs: @limbs[min(exponent - @exponent, @limbs.size)..],
    exponent,
    error: @error.add(unit(exponent)),
  }
}

// Keeps at least this many leading bits.
fn Long.view(self, bits: Int) -> View {
  claim result.leads(self)
  claim min(bit_length(@limbs), bits) <= bit_length(result.limbs) <= max(bits, 0) + 66

  @whole().from(@exponent + ((bit_length(@limbs) - max(bits, 0) - 3) >> 6))
}

fn bit_length(digits: [u64]) -> Int {
  64 * digits.size - (digits.last() else return 0).leading_zeros()
}

pub fn Long.shortened(self, bits: Int) -> Long {
  claim result.ball().encloses(@ball())

  view = @view(bits)
  Long {
    negative: view.negative,
    limbs: view.limbs.list(),
    exponent: view.exponent,
    error: view.error,
  }
}

// The lowest limb that a sum with this error needs.
fn floor_for(error: Bound) -> Int { (error.exponent - slack_bits) >> 6 }

// A sum is exact, apart from limbs that are far below its error.
pub fn Long.add(take self, other: Long) -> Long {
  claim result.ball().encloses((old self).ball().plus(other.ball()))

  @plus(other.whole())
}

pub fn Long.sub(take self, other: Long) -> Long {
  claim result.ball().encloses((old self).ball().minus(other.ball()))

  @plus(View { ..other.whole(), negative: not other.negative })
}

// Adds the other's midpoint, as to a correction that was worked out for it.
pub fn Long.add_midpoint(take self, other: Long) -> Long {
  claim result.ball().encloses((old self).ball().plus(other.ball().midpoint()))

  @plus(other.whole_midpoint())
}

fn Long.plus(take self, other: View) -> Long {
  claim result.ball().encloses((old self).ball().plus(other.ball()))

  floor = floor_for(@error.add(other.error))
  added = other.from(floor)
  if added.limbs.is_empty() { return @widened(added.error) }

  // The sum is made in this number's own list. One spare limb isn't worth moving the others for.
  if @exponent < floor - 1 { @cut_to(floor) }
  @pad_to(added.exponent)
  @aligned_plus(added)
}

fn Long.aligned_plus(take self, added: View) -> Long {
  proved require added.exponent >= @exponent, added.limbs.size > 0
  claim result.ball().encloses((old self).ball().plus(added.ball()))

  start = added.exponent - @exponent
  is_opposite = @negative != added.negative
  is_smaller = is_below(@limbs, added.limbs, start)
  spec (own, more) = (limbs_value(@limbs), limbs_value(added.limbs) * place(start))
  var digits = take @limbs
  digits.reserve_exact(start + added.limbs.size + 1 - digits.size)
  if is_smaller {
    add_to_smaller(edit digits, added.limbs, start, is_opposite)
  } else {
    add_to_larger(edit digits, added.limbs, start, is_opposite)
  }

  is_negative = if is_smaller { added.negative } else { @negative }
  proof {
    limbs_up(old @exponent, start)
    multiply_both_sides(
      signed(is_negative, limbs_value(digits)),
      signed(old @negative, own) + signed(added.negative, more),
      two_to(64 * old @exponent),
    )
  }

  Long.trimmed(is_negative, digits, @exponent, @error.add(added.error))
}

// Whether `digits` is below `other`, once that's moved up by `start` limbs.
fn is_below(digits: [u64], other: [u64], start: Size) -> Bool {
  proved require is_trimmed(digits), is_trimmed(other), other.size > 0
  claim result == (limbs_value(digits) < limbs_value(other) * place(start))
  claim if result { digits.size <= start + other.size } else { digits.size >= start + other.size }

  if digits.size != start + other.size {
    proof longer_is_larger(digits, other, start)
    return digits.size < start + other.size
  }

  proof only_top_limbs_count(digits, other, start)
  for i, limb in reverse other {
    invariant limbs_value(digits[start..][i..]) == limbs_value(other[i..])

    proof big.value_split_at_limb(digits[start..], i)
    proof big.value_split_at_limb(other, i)
    if digits[start + i] != limb {
      proof scaling_keeps_order(
        limbs_value(digits[start..][i..]),
        limbs_value(other[i..]),
        place(i),
      )
      return digits[start + i] < limb
    }
  }

  false
}

// Adds `other` from limb `start` up, or subtracts it.
fn add_to_larger(edit digits: List<u64>, other: [u64], start: Size, is_opposite: Bool) {
  spec more = limbs_value(other) * place(start)
  proved require digits.size >= start + other.size, limbs_value(digits) >= more
  claim limbs_value(digits) == limbs_value(old digits) + signed(is_opposite, more)

  carry = if is_opposite {
    limbs.sub(edit digits[start..], other)
  } else {
    limbs.add(edit digits[start..], other)
  }

  proof upper_limbs_changed(
    old digits,
    digits,
    start,
    signed(is_opposite, limbs_value(other)),
    carry,
  )
  push_carry(edit digits, carry)
}

// The same, but it subtracts from `other`.
fn add_to_smaller(edit digits: List<u64>, other: [u64], start: Size, is_opposite: Bool) {
  spec more = limbs_value(other) * place(start)
  proved require digits.size <= start + other.size, limbs_value(digits) < more
  claim limbs_value(digits) == more + signed(is_opposite, limbs_value(old digits))

  digits.grow_to(start, 0)
  proof zeros_above(old digits, digits)

  // The limbs above this number's are copied, and then take the carry.
  (shared, end) = (other[..digits.size - start], digits.size)
  var carry = add_overlap(edit digits, shared, start, is_opposite)
  proof big.value_of_concat(digits, other[shared.size..])
  digits.extend(other[shared.size..])
  spec (uncarried, carried) = (digits, carry)
  carry = limbs.add_word(edit digits[end..], carry)
  proof {
    upper_limbs_changed(uncarried, digits, end, carried, carry)
    limbs.value_splits(other, shared.size)
    limbs.places_add(start, shared.size)
  }

  push_carry(edit digits, carry)
}

// Adds `digits` to `shared`, which lines up with their highest limbs, or subtracts them from it.
inline fn add_overlap(edit digits: [u64], shared: [u64], start: Size, is_opposite: Bool) -> Int {
  proved require digits.size == start + shared.size
  claim limbs_value(digits) + result * place(digits.size)
    == limbs_value(shared) * place(start) + signed(is_opposite, limbs_value(old digits))
  claim result <= 1

  proof limbs.value_splits(digits, start)
  carry = if is_opposite {
    borrow = limbs.negate(edit digits[..start])
    limbs.add_flipped(edit digits[start..], limbs.all_bits, shared, 0, 1 + borrow) - 1
  } else {
    limbs.add(edit digits[start..], shared)
  }

  proof limbs.value_splits(digits, start)
  carry
}

inline fn push_carry(edit digits: List<u64>, carry: Int) {
  proved require carry <= 1
  spec total = limbs_value(old digits) + carry * place((old digits).size)
  claim if total >= 0 { limbs_value(digits) == total }

  proof {
    big.value_upper_bound(digits)
    big.value_after_push(digits, 1)
    scaling_keeps_order(carry, 0, place(digits.size))
  }

  if carry > 0 { digits.push(1) }
}

// This is exact.
pub fn Long.mul_int(take self, n: Int) -> Long {
  claim result.ball().encloses((old self).ball().by(n))

  word = u64(i128(n).abs())
  var digits = take @limbs
  carry = limbs.mul_word(edit digits, word)
  proof big.value_after_push(digits, carry)
  if carry > 0 { digits.push(carry) }
  proof multiply_both_sides(
    limbs_value(digits),
    limbs_value(old @limbs) * abs(n),
    two_to(64 * old @exponent),
  )
  Long.trimmed(@negative != (n < 0), digits, @exponent, @error.mul_int(n))
}

// Divides by a positive number. The result keeps all the bits that the error allows, or at least
// `bits` of them if there's no error.
pub fn Long.div_int(take self, n: Int, bits: Int = 0) -> Long {
  require n > 0
  claim result.ball().by(n).encloses((old self).ball())

  error = @error.div_int(n)
  if @limbs.is_empty() { return Long { ..self, error } }

  wanted = @exponent + ((bit_length(@limbs) - n.bit_width() - bits - 3) >> 6)
  @pad_to(if error.is_zero() { wanted } else { floor_for(error) })
  spec (dividend, last_place) = (limbs_value(@limbs), two_to(64 * @exponent))
  var digits = take @limbs
  limbs.div_word(edit digits, u64(n))
  rounded = error.add(unit(@exponent))
  proof {
    product_grows(dividend - limbs_value(digits) * n, last_place, n, last_place)
    mul_monotonic(error.value() + last_place, rounded.value(), n)
  }

  Long.trimmed(@negative, digits, @exponent, rounded)
}

// Whether the bounds hold a product of two numbers of grains.
pub spec fn Long.holds_product(self, product: Ball) -> Bool { @ball().by(one()).encloses(product) }

// Returns the product to at least `bits` bits, or as many as the factors' own errors allow.
pub fn Long.mul(self, other: Long, bits: Int) -> Long {
  claim if product.were_right() { result.holds_product(@ball().times(other.ball())) }

  @times(@view(bits), :untransformed, other, other.view(bits), bits)
}

pub fn Long.squared(self, bits: Int) -> Long {
  claim if product.were_right() { result.holds_product(@ball().times(@ball())) }

  a = @view(bits)
  @times(a, :same_as_other, self, a, bits)
}

// The same, given a rough square that also holds the true one. That has the leading limbs, so the
// product's own can wrap around onto the lowest ones, which aren't kept.
pub fn Long.squared_near(self, rough: Long, bits: Int) -> Long {
  spec exact = @ball().times(@ball())
  claim if product.were_right() and rough.ball().by(one()).overlaps(exact) {
    result.holds_product(exact)
  }

  a = @view(bits)
  (size, exponent) = (2 * a.limbs.size, 2 * a.exponent)
  from = (2 * bit_length(a.limbs) - max(bits, 0) - 6) >> 6
  error = bound.product_error(@mid_size(), a.error, @mid_size(), a.error)
  if from < 2 or is_short(a.limbs.size, a.limbs.size, from) or not rough.is_positive() {
    return @squared(bits)
  }

  // The two squares differ by less than a unit of the limb that's two below this one.
  gap = error.add(rough.error)
  agreed = max(gap.exponent.ceil_div(64), rough.exponent) - exponent + 2
  least = max(max(agreed, size - from + 1), max(a.limbs.size, from + 2) + 1)
  shape = Shape.fitting(least, a.limbs.size, a.limbs.size)
  end = shape.limbs()
  if end > size - 3 { return @squared(bits) }

  lower = window(a.limbs, :same_as_other, a.limbs, shape, from, end)
  leading = rough.limbs[exponent + end - 1 - rough.exponent..]
  spec before = lower
  spec whole = limbs_value(a.limbs) * limbs_value(a.limbs)
  digits = joined(take lower.limbs, leading)
  spec count = limbs_value(digits)
  rounded = error.add(bound.power_of_two(64 * (exponent + from) + 1))
  found = Long.trimmed(false, digits, exponent + from, rounded)
  proof {
    ball.encloses_products(a.ball(), a.ball(), @ball(), @ball())
    ball.radius_grows(a.ball(), a.ball(), @mid_size().value(), @mid_size().value())
    if before.is_right(a.limbs, a.limbs, end, from, end)
        and rough.ball().by(one()).overlaps(exact) {
      squares_agree(a, rough, error, gap, end)
      leading_limbs_agree(a.limbs, before.unwrapped(whole, from), limbs_value(leading), from, end)
      carry_is_found(before.limbs, leading, before.higher_limbs(whole, from))
      prove count == before.unwrapped(whole, from)
    }

    product_is_held(a, a, count, from, error.value(), rounded)
    ball.encloses_in_turn(found.ball().by(one()), a.ball().times(a.ball()), exact)
  }

  found
}

// Puts `leading` on top of `digits`. Its first limb lines up with their last, and is about the
// same, though one number may have carried out of that limb where the other hasn't.
fn joined(take digits: List<u64>, leading: [u64]) -> List<u64> {
  require digits.size > 0, leading.size > 0
  spec whole = joined_value(old digits, leading)
  claim if whole >= 0 { limbs_value(result) == whole }

  end = digits.size
  carry = Int((i128(leading[0]) - digits[end - 1] + (1 << 63)) >> 64)
  proof big.value_of_concat(digits, leading[1..])
  digits.reserve_exact(leading.size)
  digits.extend(leading[1..])
  spec uncarried = digits
  out = limbs.add_word(edit digits[end..], carry)
  proof upper_limbs_changed(uncarried, digits, end, carry, out)
  push_carry(edit digits, out)
  digits
}

// What's known about a product's first factor that saves a transform.
type Shortcut = untransformed | same_as_other | transformed(read Factor)

// Multiplies by way of `a` and `b`, which are the leading limbs of the two factors.
fn Long.times(self, a: View, shortcut: Shortcut, other: Long, b: View, bits: Int) -> Long {
  proved require a.leads(self), b.leads(other), shortcut.suits(a.limbs, b.limbs)
  claim if product.were_right() { result.holds_product(@ball().times(other.ball())) }

  var error = bound.product_error(@mid_size(), a.error, other.mid_size(), b.error)
  proof ball.encloses_products(a.ball(), b.ball(), @ball(), other.ball())
  proof ball.radius_grows(a.ball(), b.ball(), @mid_size().value(), other.mid_size().value())
  if a.limbs.is_empty() or b.limbs.is_empty() {
    proof product_of_midpoints(a, b)
    return Long.trimmed(false, [], 0, error)
  }

  from = max((bit_length(a.limbs) + bit_length(b.limbs) - max(bits, 0) - 5) >> 6, 0)
  exponent = a.exponent + b.exponent
  spec carried = error.value()
  if from > 0 {
    error = error.add(bound.power_of_two(64 * (exponent + from) + 1))
  }

  digits = leading_product(a.limbs, shortcut, b.limbs, from)
  proof product_is_held(a, b, limbs_value(digits), from, carried, error)
  found = Long.trimmed(a.negative != b.negative, digits, exponent + from, error)
  proof ball.encloses_in_turn(
    found.ball().by(one()),
    a.ball().times(b.ball()),
    @ball().times(other.ball()),
  )
  found
}

// Returns the product's limbs from `from` up, to within 2.
fn leading_product(a: [u64], shortcut: Shortcut, b: [u64], from: Size) -> List<u64> {
  proved require from < a.size + b.size, shortcut.suits(a, b)
  claim if product.were_right() { is_near_product(limbs_value(result), a, b, from) }

  if is_short(a.size, b.size, from) {
    // Starting two limbs lower loses less than a unit.
    skipped = max(from - 2, 0)
    var digits = limbs.mul_from(a, b, skipped)
    proof two_spare_limbs(digits, a, b, from)
    digits.remove_range(0, from - skipped)
    return digits
  }

  // The extra limb shows whether a product of nearly 0 has wrapped around.
  end = a.size + b.size + 1
  shape = shortcut.shape(end, a.size, b.size)
  found = window(a, shortcut, b, shape, from, end)
  proof extra_limb_shows_wrap(found, a, b, shape.limbs(), from)
  if found.limbs.last() == limbs.all_bits { [] } else { take found.limbs }
}

// Whether long multiplication is quicker than transforms.
fn is_short(a: Size, b: Size, from: Size) -> Bool {
  min(a, b) <= 12 or (a < 100 and b < 100 and a * b - from * from / 2 < 1200)
}

spec fn Shortcut.suits(self, a: [u64], b: [u64]) -> Bool { self is not :same_as_other or a == b }

// Returns a shape of at least `size` limbs.
fn Shortcut.shape(self, size: Size, a_size: Size, b_size: Size) -> Shape {
  claim result.limbs() >= size

  if self is :transformed(factor) and factor.shape.limbs() >= size { return factor.shape }
  Shape.fitting(size, a_size, b_size)
}

fn window(a: [u64], shortcut: Shortcut, b: [u64], shape: Shape, from: Size, to: Size) -> Window {
  proved require shortcut.suits(a, b)
  claim if product.were_right() { result.is_right(a, b, shape.limbs(), from, to) }

  match shortcut {
    :transformed(factor) if factor.shape == shape => factor.times(a, b, from, to)
    :same_as_other => product.square(a, shape, from, to)
    else => Factor.of(a, shape).times(a, b, from, to)
  }
}

// Returns this number minus a's midpoint times b, using about `bits` bits of this number and of b.
// For some values in their bounds, that has to be at most `within`. The leading limbs cancel, so a
// product that wraps around is enough, at about half the cost.
pub fn Long.less_product(self, a: Long, b: Long, within: Bound, bits: Int) -> Long {
  claim if product.were_right() { result.holds_difference(@ball(), a.ball(), b.ball(), within) }

  (x, short_b) = (@view(bits), b.view(bits))
  found = less(x, a, :untransformed, short_b, within)
  proof views_are_enough(found, x.ball(), @ball(), a.ball(), short_b.ball(), b.ball(), within)
  found
}

// The same, for the square of a's midpoint.
pub fn Long.less_square(self, a: Long, within: Bound, bits: Int) -> Long {
  claim if product.were_right() {
    result.holds_difference(@ball(), a.ball(), a.ball().midpoint(), within)
  }

  (x, b) = (@view(bits), a.whole_midpoint())
  found = less(x, a, :same_as_other, b, within)
  proof views_are_enough(found, x.ball(), @ball(), a.ball(), b.ball(), b.ball(), within)
  found
}

// Whether the bounds hold x - a b, with a's midpoint, if that can be as small as `within`.
pub spec fn Long.holds_difference(self, x: Ball, a: Ball, b: Ball, within: Bound) -> Bool {
  exact = x.by(one()).minus(b.by(a.mid))
  if abs(exact.mid) <= within.value() * one() + exact.radius { @holds_product(exact) }
}

fn less(x: View, a: Long, shortcut: Shortcut, b: View, within: Bound) -> Long {
  proved require shortcut.suits(a.limbs, b.limbs)
  claim if product.were_right() {
    result.holds_difference(x.ball(), a.ball(), b.ball(), within)
  }

  exponent = a.exponent + b.exponent
  is_negative = a.negative != b.negative
  error = a.mid_size().mul(b.error)
  spec whole = ball_of(is_negative, limbs_value(a.limbs) * limbs_value(b.limbs), exponent, error)
  proof product_of_midpoints(a.whole(), b)
  proof mul_monotonic(abs(a.ball().mid), a.mid_size().value(), b.error.value())
  prove whole.by(one()).encloses(b.ball().by(a.ball().mid))
  if is_short(a.limbs.size, b.limbs.size, 0) {
    found =
      Long.trimmed(not is_negative, limbs.mul_from(a.limbs, b.limbs, 0), exponent, error).plus(x)
    proof difference_is_held(found.ball(), x.ball(), whole, b.ball().by(a.ball().mid))
    return found
  }

  // The difference fits in `kept` limbs, and a limb above those holds its sign.
  target = x.from(exponent)
  reach = within.add(target.error).add(error)
  kept = max(reach.exponent.ceil_div(64) - exponent, 1)
  least = max(kept, max(a.limbs.size, b.limbs.size)) + 1
  shape = shortcut.shape(least, a.limbs.size, b.limbs.size)
  wrapped = window(a.limbs, shortcut, b.limbs, shape, 0, shape.limbs())

  start = target.exponent - exponent
  spec more = signed(x.negative == is_negative, limbs_value(target.limbs) * place(start))
  spec count = limbs_value(a.limbs) * limbs_value(b.limbs) + more
  spec before = wrapped
  total = plus_wrapped(wrapped, target.limbs, start, x.negative == is_negative)
  spec summed = residue(total)
  (is_below, digits) = least_residue(total)
  spec least_count = signed(is_below, limbs_value(digits))
  difference = Long.trimmed(is_negative == is_below, digits, exponent, error)
  spec gap = difference.ball()

  // The target only goes on below the product if the factors are short and exact.
  lowest = x.limbs[..x.limbs.size - target.limbs.size]
  found = difference.add(Long.trimmed(x.negative, lowest.list(), x.exponent, x.error))
  proof {
    exact = x.ball().by(one()).minus(b.ball().by(a.ball().mid))
    limbs_left_out(x.limbs, x.exponent, target.exponent)
    limbs_up(exponent, start)
    prove target.ball().mid - whole.mid == signed(not is_negative, count * two_to(64 * exponent))
    if before.is_right(a.limbs, b.limbs, shape.limbs(), 0, shape.limbs())
        and abs(exact.mid) <= within.value() * one() + exact.radius {
      difference_is_small(x.ball(), target.ball(), whole, b.ball().by(a.ball().mid), within.value())
      count_is_small(count, reach, exponent, shape.limbs() - 1)
      only_small_residue(count, least_count, shape.limbs(), residue(before) + more, summed)
      prove gap.mid == target.ball().mid - whole.mid
      difference_is_held(found.ball(), x.ball(), whole, b.ball().by(a.ball().mid))
    }
  }

  found
}

// A whole window stands for this number, modulo B + 1.
spec fn residue(wrapped: Window) -> Int { limbs_value(wrapped.limbs) - wrapped.carry }

spec fn is_congruent(a: Int, b: Int, size: Int) -> Bool { (a - b).floor_mod(place(size) + 1) == 0 }

// Adds `other` from limb `start` up, or subtracts it. Modulo B + 1, each run of its limbs counts
// with the opposite sign to the one below.
fn plus_wrapped(take wrapped: Window, other: [u64], start: Size, is_opposite: Bool) -> Window {
  spec size = (old wrapped).limbs.size
  claim result.limbs.size == size
  claim is_congruent(
    residue(result),
    residue(old wrapped) + signed(is_opposite, limbs_value(other) * place(start)),
    size,
  )

  var Window { limbs: digits, carry } = take wrapped
  var at = start, rest = other
  spec var wraps = carry
  spec total = residue(old wrapped) + signed(is_opposite, limbs_value(other) * place(start))
  while not rest.is_empty() {
    invariant digits.size == size
    invariant limbs_value(digits)
        + carry * place(size)
        + signed(is_opposite, limbs_value(rest) * place(at))
      == total + wraps * (place(size) + 1)

    offset = at % digits.size
    run = rest.first_items(digits.size - offset)
    is_subtracted = (at / digits.size % 2 == 0) == is_opposite
    spec before = digits
    out = if is_subtracted {
      limbs.sub(edit digits[offset..], run)
    } else {
      limbs.add(edit digits[offset..], run)
    }

    proof {
      upper_limbs_changed(before, digits, offset, signed(is_subtracted, limbs_value(run)), out)
      limbs.value_splits(rest, run.size)
      limbs.places_add(at, run.size)
      place_wraps(at, size)
      multiply_both_sides(
        signed(is_opposite, place(at)),
        signed(is_subtracted, place(offset))
          + signed(is_opposite, wraps_of_place(at, size)) * (place(size) + 1),
        limbs_value(run),
      )
    }

    spec wraps -= signed(is_opposite, wraps_of_place(at, size)) * limbs_value(run)
    (carry, at, rest) = (carry + out, at + run.size, rest[run.size..])
  }

  proof differs_by_multiple(limbs_value(digits) - carry, total, size, wraps - carry)
  Window { limbs: digits, carry }
}

// Returns the sign and limbs of a residue that's known to be near 0.
fn least_residue(take wrapped: Window) -> (Bool, List<u64>) {
  require wrapped.limbs.size >= 2
  spec size = (old wrapped).limbs.size
  claim is_congruent(signed(result.0, limbs_value(result.1)), residue(old wrapped), size)
  claim limbs_value(result.1) < place(size - 1)

  // If the digits are just below B, they stand for digits - B - 1.
  var Window { limbs: digits, carry } = take wrapped
  is_high = digits[digits.size - 1] >= 1 << 63
  proof high_limb_decides(digits)
  wraps = limbs.add_word(edit digits, -carry - Int(is_high)) - Int(is_high)
  spec count = limbs_value(digits) + wraps * place(size)
  proof {
    big.value_upper_bound(digits)
    prove count == residue(old wrapped) - Int(is_high) * (place(size) + 1)
    prove abs(count) < place(size)
    scaling_keeps_order(wraps, -1, place(size))
    scaling_keeps_order(wraps, 0, place(size))
    prove -1 <= wraps <= 0
    differs_by_multiple(count, residue(old wrapped), size, -Int(is_high))
  }

  if wraps < 0 { _ = limbs.negate(edit digits) }
  if digits.last() != 0 { panic("a difference was larger than its bound") }

  proof big.value_upper_bound(digits)
  prove signed(wraps < 0, limbs_value(digits)) == count
  proof big.prefix_value_step(digits, size - 1)
  proof big.value_upper_bound(digits[..size - 1])
  (wraps < 0, digits)
}

// A number that's a factor of several products, and so is transformed only once.
pub type Multiplier { pub readonly value: Long, factor: Factor? }

// Prepares for factors of about `other_bits` bits, in products or differences of `result_bits` bits
// before they're rounded. Larger ones are still right, but take longer.
pub fn Multiplier.of(take value: Long, other_bits: Int, result_bits: Int) -> Multiplier {
  claim result.value == old value

  (own, other) = (value.limbs.size, other_bits / 64 + 3)
  if is_short(own, other, min(own, other)) { return Multiplier { value, factor: none } }

  shape = Shape.fitting(max(result_bits / 64 + 7, own + 1), own, other)
  factor = Factor.of(value.limbs, shape)
  Multiplier { value, factor }
}

fn Multiplier.shortcut(self) -> Shortcut {
  if @factor is some(factor) { :transformed(factor) } else { :untransformed }
}

pub fn Multiplier.mul(self, other: Long, bits: Int) -> Long {
  claim if product.were_right() { result.holds_product(@value.ball().times(other.ball())) }

  @value.times(@value.whole(), @shortcut(), other, other.view(bits), bits)
}

pub fn Long.less_multiple(self, a: Multiplier, b: Long, within: Bound, bits: Int) -> Long {
  claim if product.were_right() {
    result.holds_difference(@ball(), a.value.ball(), b.ball(), within)
  }

  (x, short_b) = (@view(bits), b.view(bits))
  found = less(x, a.value, a.shortcut(), short_b, within)
  proof views_are_enough(found, x.ball(), @ball(), a.value.ball(), short_b.ball(), b.ball(), within)
  found
}
