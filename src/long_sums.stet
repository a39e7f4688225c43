// Sums and differences of long numbers.
part of long

// A sum is exact, apart from limbs that are far below its error.
pub fn Long.add(take self, other: Long) -> Long {
  claim result.ball().encloses((old self).ball().plus(other.ball()))

  @plus(other.whole())
}

pub fn Long.sub(take self, other: Long) -> Long {
  claim result.ball().encloses((old self).ball().minus(other.ball()))

  @plus(View { ..other.whole(), negative: not other.negative })
}

// Adds the other's midpoint, as to a correction that was worked out for it.
pub fn Long.add_midpoint(take self, other: Long) -> Long {
  claim result.ball().encloses((old self).ball().plus(other.ball().midpoint()))

  @plus(other.whole_midpoint())
}

fn Long.plus(take self, other: View) -> Long {
  claim result.ball().encloses((old self).ball().plus(other.ball()))

  floor = floor_for(@error.add(other.error))
  added = other.from(floor)
  if added.limbs.is_empty() { return @widened(added.error) }

  // The sum is made in this number's own list. One spare limb isn't worth moving the others for.
  if @exponent < floor - 1 { @cut_to(floor) }
  @pad_to(added.exponent)
  @aligned_plus(added)
}

fn Long.aligned_plus(take self, added: View) -> Long {
  proved require added.exponent >= @exponent, added.limbs.size > 0
  claim result.ball().encloses((old self).ball().plus(added.ball()))

  start = added.exponent - @exponent
  is_opposite = @negative != added.negative
  is_smaller = is_below(@limbs, added.limbs, start)
  var digits = take @limbs
  digits.reserve_exact(start + added.limbs.size + 1 - digits.size)
  if is_smaller {
    add_to_smaller(edit digits, added.limbs, start, is_opposite)
  } else {
    add_to_larger(edit digits, added.limbs, start, is_opposite)
  }

  is_negative = if is_smaller { added.negative } else { @negative }
  proof { limbs_up(old @exponent, start) }

  Long.trimmed(is_negative, digits, @exponent, @error.add(added.error))
}

// Whether `digits` is below `other`, once that's moved up by `start` limbs.
fn is_below(digits: [u64], other: [u64], start: Size) -> Bool {
  proved require is_trimmed(digits), is_trimmed(other), other.size > 0
  claim result == (limbs_value(digits) < limbs_value(other) * place(start))
  claim if result { digits.size <= start + other.size } else { digits.size >= start + other.size }

  if digits.size != start + other.size {
    proof longer_is_larger(digits, other, start)
    return digits.size < start + other.size
  }

  proof only_top_limbs_count(digits, other, start)
  for i, limb in reverse other {
    invariant limbs_value(digits[start..][i..]) == limbs_value(other[i..])

    proof big.value_split_at_limb(digits[start..], i)
    proof big.value_split_at_limb(other, i)
    if digits[start + i] != limb {
      proof scaling_keeps_order(
        limbs_value(digits[start..][i..]),
        limbs_value(other[i..]),
        place(i),
      )
      return digits[start + i] < limb
    }
  }

  false
}

// Adds `other` from limb `start` up, or subtracts it.
fn add_to_larger(edit digits: List<u64>, other: [u64], start: Size, is_opposite: Bool) {
  spec more = limbs_value(other) * place(start)
  proved require digits.size >= start + other.size, limbs_value(digits) >= more
  claim limbs_value(digits) == limbs_value(old digits) + signed(is_opposite, more)

  carry = if is_opposite {
    limbs.sub(edit digits[start..], other)
  } else {
    limbs.add(edit digits[start..], other)
  }

  proof upper_limbs_changed(
    old digits,
    digits,
    start,
    signed(is_opposite, limbs_value(other)),
    carry,
  )
  push_carry(edit digits, carry)
}

// The same, but it subtracts from `other`.
fn add_to_smaller(edit digits: List<u64>, other: [u64], start: Size, is_opposite: Bool) {
  spec more = limbs_value(other) * place(start)
  proved require digits.size <= start + other.size, limbs_value(digits) < more
  claim limbs_value(digits) == more + signed(is_opposite, limbs_value(old digits))

  digits.grow_to(start, 0)
  proof zeros_above(old digits, digits)

  // The limbs above this number's are copied, and then take the carry.
  (shared, end) = (other[..digits.size - start], digits.size)
  var carry = add_overlap(edit digits, shared, start, is_opposite)
  proof big.value_of_concat(digits, other[shared.size..])
  digits.extend(other[shared.size..])
  spec (uncarried, carried) = (digits, carry)
  carry = limbs.add_word(edit digits[end..], carry)
  proof {
    upper_limbs_changed(uncarried, digits, end, carried, carry)
    limbs.value_splits(other, shared.size)
    limbs.places_add(start, shared.size)
  }

  push_carry(edit digits, carry)
}

// Adds `digits` to `shared`, which lines up with their highest limbs, or subtracts them from it.
inline fn add_overlap(edit digits: [u64], shared: [u64], start: Size, is_opposite: Bool) -> Int {
  proved require digits.size == start + shared.size
  claim limbs_value(digits) + result * place(digits.size)
    == limbs_value(shared) * place(start) + signed(is_opposite, limbs_value(old digits))
  claim result <= 1

  proof limbs.value_splits(digits, start)
  carry = if is_opposite {
    borrow = limbs.negate(edit digits[..start])
    limbs.add_flipped(edit digits[start..], limbs.all_bits, shared, 0, 1 + borrow) - 1
  } else {
    limbs.add(edit digits[start..], shared)
  }

  proof limbs.value_splits(digits, start)
  carry
}

inline fn push_carry(edit digits: List<u64>, carry: Int) {
  proved require carry <= 1
  spec total = limbs_value(old digits) + carry * place((old digits).size)
  claim if total >= 0 { limbs_value(digits) == total }

  proof {
    big.value_upper_bound(digits)
    big.value_after_push(digits, 1)
  }

  if carry > 0 { digits.push(1) }
}
