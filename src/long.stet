// Long numbers with an error bound, laid out for speed. Unlike a Fixed, a Long rounds as it goes,
// only ever by whole limbs, and keeps its error short.
part long_sums, long_products, long_wrapped, proofs/long

import big { Integer, Nat, limbs_value, power }
import ./ball { Ball, abs }
import ./bound { Bound }
import ./fixed { Fixed }
import ./grain { one, two_to }
import ./limbs { place }
import ./product { Factor, Shape, Window }

// Stands for a real number that's within `error` of ±limbs · 2^(64 · exponent). Every operation's
// result holds the true answer, wherever in their bounds the operands' true values are.
pub type Long { negative: Bool, limbs: List<u64>, exponent: Int, pub readonly error: Bound }
  claim is_trimmed(@limbs)

spec fn is_trimmed(digits: [u64]) -> Bool { digits.size == 0 or digits[digits.size - 1] != 0 }

// The numbers that it may stand for, in grains.
pub spec fn Long.ball(self) -> Ball { ball_of(@negative, limbs_value(@limbs), @exponent, @error) }

spec fn ball_of(negative: Bool, count: Int, exponent: Int, error: Bound) -> Ball {
  Ball { mid: signed(negative, count * two_to(64 * exponent)), radius: error.value() }
}

spec fn signed(negative: Bool, size: Int) -> Int {
  if negative { -size } else { size }
}

fn Long.trimmed(negative: Bool, take digits: List<u64>, exponent: Int, error: Bound) -> Long {
  claim result.ball() == ball_of(negative, limbs_value(old digits), exponent, error)

  while digits.last() == 0 {
    proof big.prefix_value_step(digits, digits.size - 1)
    digits.pop()
  }

  Long { negative, limbs: digits, exponent, error }
}

pub fn Long.of(n: Int) -> Long {
  claim result.ball() == Ball { mid: n * one(), radius: 0 }

  Long.trimmed(n < 0, [u64(i128(n).abs())], 0, bound.zero)
}

pub fn Long.from_fixed(x: Fixed) -> Long {
  claim result.ball().encloses(x.ball())

  units = Long.trimmed(x.mid.negative, copy x.mid.magnitude.limbs, 0, Bound.of_nat(x.error))
  proof ball.encloses_at_any_scale(units.ball(), x.in_units().by(one()), two_to(-x.places))
  found = units.scaled(-x.places)
  proof ball.scale_cancels(found.ball(), x.ball(), one())
  found
}

pub fn Long.to_fixed(take self) -> Fixed {
  claim result.ball().encloses((old self).ball())

  var error = Nat.zero()
  if not @error.is_zero() {
    @pad_to(floor_for(@error))
    error = Nat.from_u64(u64(@error.units))
      .shl(@error.exponent - 64 * @exponent)
      .shr(bound.unit_bits)
      .add(Nat.from_u64(1))
    proof error_in_units(@error, 64 * @exponent, error.value())
  }

  mid = Integer.from_sign_and_magnitude(@negative, Nat { limbs: take @limbs })
  Fixed { mid, error, places: -64 * @exponent }
}

// Adds zero limbs at the low end, if the exponent is above this one.
fn Long.pad_to(edit self, exponent: Int) {
  claim @ball() == (old self).ball() and @exponent == min(exponent, old @exponent)
  claim @error == old @error and @negative == old @negative

  if exponent >= @exponent { return }
  if not @limbs.is_empty() {
    zeros = List<u64>.filled(@exponent - exponent, 0)
    proof zeros_below(zeros, @limbs, exponent)
    @limbs.replace_range(0, 0, zeros)
  }

  @exponent = exponent
}

// Leaves out the limbs below 2^(64 · exponent).
fn Long.cut_to(edit self, exponent: Int) {
  require exponent >= @exponent
  claim @ball().encloses((old self).ball())

  proof limbs_left_out(@limbs, @exponent, exponent)
  @limbs.remove_range(0, min(exponent - @exponent, @limbs.size))
  (@exponent, @error) = (exponent, @error.add(unit(exponent)))
}

// The midpoint's size is about the first result, which is its 62 leading bits, times 2 to the
// second.
pub fn Long.leading(self) -> (Int, Int) {
  claim result.0 >= 0
  claim result.0 * two_to(result.1) <= abs(@ball().mid) <= (result.0 + 1) * two_to(result.1)

  top = @limbs.last() else return (0, 0)
  next = @limbs.get(@limbs.size - 2) else 0
  width = 64 - top.leading_zeros()
  count = Int((i128(top) * (1 << 62) + (next >> 2)) >> width)
  exponent = 64 * (@exponent + @limbs.size - 2)
  proof {
    unit = two_to(exponent)
    two_leading_limbs(@limbs, @exponent)
    grain.shifted(exponent, 2)
    grain.shifted(exponent + 2, width)
    mul_monotonic(4 * count * (1 << width), top * limbs.base + next, unit)
    mul_monotonic(top * limbs.base + next + 1, 4 * (count + 1) * (1 << width), unit)
  }

  (count, exponent + 2 + width)
}

// A bound on the midpoint's size.
pub fn Long.mid_size(self) -> Bound {
  claim result.value() >= abs(@ball().mid)

  if @limbs.is_empty() { return bound.zero }

  (count, exponent) = @leading()
  Bound.of(count + 1, exponent)
}

// A bound on the true value's size.
pub fn Long.size(self) -> Bound {
  claim result.value() >= @ball().reach()

  @mid_size().add(@error)
}

// A bound on the size of the true value's reciprocal. The number has to be known to within a third.
pub fn Long.inverse_size(self) -> Bound {
  claim result.value() * (abs(@ball().mid) - @error.value()) >= one() * one()

  (count, exponent) = @leading()
  three_halves = Bound.of(3, -1 - exponent)
  inverse = three_halves.div_int(max(count, 1))
  drift = @error.mul(inverse)
  if count == 0 or drift.exponent > -1 { panic("a divisor may be 0") }

  proof {
    grain.multiplied(-1 - exponent, exponent)
    grain.shifted(-1, 1)
    grain.ordered(drift.exponent, -1)
    mul_monotonic(3 * two_to(-1 - exponent), inverse.value() * count, two_to(exponent))
  }

  inverse
}

// A bound on the error, as a fraction of the true value.
pub fn Long.relative_error(self) -> Bound {
  spec least = abs(@ball().mid) - @error.value()
  claim least > 0 and result.value() * least >= @error.value() * one()

  inverse = @inverse_size()
  relative = @error.mul(inverse)
  proof {
    mul_monotonic(one() * one(), inverse.value() * least, @error.value())
  }

  relative
}

// About how many leading bits are above the error.
pub fn Long.sure_bits(self) -> Int { @size().exponent - @error.exponent }

pub fn Long.is_positive(self) -> Bool {
  claim result == (@ball().mid > 0)

  proof top_limb_counts(@limbs, @exponent)
  not @negative and not @limbs.is_empty()
}

// Forgets the error, as for a guess that will be checked.
pub fn Long.midpoint(take self) -> Long {
  claim result.ball() == (old self).ball().midpoint()

  Long { ..self, error: bound.zero }
}

pub fn Long.widened(take self, extra: Bound) -> Long {
  claim result.ball().mid == (old self).ball().mid
  claim result.ball().encloses((old self).ball().widened(extra.value()))

  @error = @error.add(extra)
  self
}

pub fn Long.neg(take self) -> Long {
  claim result.ball() == (old self).ball().neg()

  @negative = not @negative
  self
}

// Multiplies by 2^exponent.
pub fn Long.scaled(take self, exponent: Int) -> Long {
  claim result.ball().by(one()).encloses((old self).ball().by(two_to(exponent)))

  spec exact = ball_of_scaled(self, exponent)
  var digits = take @limbs, lowest = @exponent + exponent.ceil_div(64)
  var error = @error.scaled(exponent)
  shift = (-exponent).floor_mod(64)
  if shift > 0 and not digits.is_empty() {
    // The bits that are shifted out need a new limb, unless they're far below the error.
    if lowest > floor_for(error) {
      proof zero_below(digits, 64 * lowest - shift)
      digits.insert(0, 0)
      lowest -= 1
    } else {
      error = error.add(unit(lowest))
    }

    spec unshifted = digits
    limbs.shift_down(edit digits, shift)
    proof bits_shifted_out(
      limbs_value(unshifted),
      limbs_value(digits),
      unshifted[0] % (1 << shift),
      shift,
      64 * lowest,
    )
  }

  found = Long.trimmed(@negative, digits, lowest, error)
  proof ball.encloses_at_any_scale(found.ball(), exact, one())
  found
}

// Bits that are this far below a number's error aren't worth keeping.
const slack_bits = 8

fn unit(exponent: Int) -> Bound { bound.power_of_two(64 * exponent) }

// Some limbs of a Long, borrowed.
type View { negative: Bool, limbs: [u64], exponent: Int, error: Bound }
  claim is_trimmed(@limbs)

spec fn View.ball(self) -> Ball { ball_of(@negative, limbs_value(@limbs), @exponent, @error) }

spec fn View.leads(self, whole: Long) -> Bool {
  @ball().encloses(whole.ball()) and abs(@ball().mid) <= abs(whole.ball().mid)
}

fn Long.whole(self) -> View {
  View { negative: @negative, limbs: @limbs, exponent: @exponent, error: @error }
}

fn Long.whole_midpoint(self) -> View { View { ..@whole(), error: bound.zero } }

// Leaves out the limbs below 2^(64 · exponent).
fn View.from(self, exponent: Int) -> View {
  claim result.ball().encloses(@ball()) and abs(result.ball().mid) <= abs(@ball().mid)
  claim result.negative == @negative and result.exponent == max(exponent, @exponent)
  claim result.limbs == @limbs[min(result.exponent - @exponent, @limbs.size)..]

  if exponent <= @exponent { return self }

  proof limbs_left_out(@limbs, @exponent, exponent)
  View {
    negative: @negative,
    limbs: @limbs[min(exponent - @exponent, @limbs.size)..],
    exponent,
    error: @error.add(unit(exponent)),
  }
}

// Keeps at least this many leading bits.
fn Long.view(self, bits: Int) -> View {
  claim result.leads(self)
  claim min(bit_length(@limbs), bits) <= bit_length(result.limbs) <= max(bits, 0) + 66

  @whole().from(@exponent + ((bit_length(@limbs) - max(bits, 0) - 3) >> 6))
}

fn bit_length(digits: [u64]) -> Int {
  64 * digits.size - (digits.last() else return 0).leading_zeros()
}

pub fn Long.shortened(self, bits: Int) -> Long {
  claim result.ball().encloses(@ball())

  view = @view(bits)
  Long {
    negative: view.negative,
    limbs: view.limbs.list(),
    exponent: view.exponent,
    error: view.error,
  }
}

// The lowest limb that a sum with this error needs.
fn floor_for(error: Bound) -> Int { (error.exponent - slack_bits) >> 6 }

// This is exact.
pub fn Long.mul_int(take self, n: Int) -> Long {
  claim result.ball().encloses((old self).ball().by(n))

  word = u64(i128(n).abs())
  var digits = take @limbs
  carry = limbs.mul_word(edit digits, word)
  proof big.value_after_push(digits, carry)
  if carry > 0 { digits.push(carry) }
  proof multiply_both_sides(
    limbs_value(digits),
    limbs_value(old @limbs) * abs(n),
    two_to(64 * old @exponent),
  )
  Long.trimmed(@negative != (n < 0), digits, @exponent, @error.mul_int(n))
}

// Divides by a positive number. The result keeps all the bits that the error allows, or at least
// `bits` of them if there's no error.
pub fn Long.div_int(take self, n: Int, bits: Int = 0) -> Long {
  require n > 0
  claim result.ball().by(n).encloses((old self).ball())

  error = @error.div_int(n)
  if @limbs.is_empty() { return Long { ..self, error } }

  wanted = @exponent + ((bit_length(@limbs) - n.bit_width() - bits - 3) >> 6)
  @pad_to(if error.is_zero() { wanted } else { floor_for(error) })
  spec (dividend, last_place) = (limbs_value(@limbs), two_to(64 * @exponent))
  var digits = take @limbs
  limbs.div_word(edit digits, u64(n))
  rounded = error.add(unit(@exponent))
  proof {
    product_grows(dividend - limbs_value(digits) * n, last_place, n, last_place)
    mul_monotonic(error.value() + last_place, rounded.value(), n)
  }

  Long.trimmed(@negative, digits, @exponent, rounded)
}
