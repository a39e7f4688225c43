// Adds up the lanes' numbers, each with its own sign and power of two.
part of lanes

// A sum of whole numbers, as digits that haven't been carried yet, with the lowest first.
pub type Total { digits: List<i128>, error: Size }

pub spec fn Total.ball(self) -> Ball { Ball { mid: whole(@digits), radius: @error }.by(one()) }

spec fn whole(digits: [i128]) -> Int {
  if digits.size == 0 { 0 } else { digits[0] + base * whole(digits[1..]) }
}

pub fn Total.new() -> Total {
  claim result.ball() == Ball { mid: 0, radius: 0 }

  Total { digits: [], error: 0 }
}

// Adds lane k's number times ±2^exponent, rounded down. That's off by a unit, and by the lane's own
// error, which is rounded up.
pub fn Total.add(edit self, x: Lanes, k: Int, is_negative: Bool, exponent: Int) {
  require 0 <= k < count
  spec added = x.ball(k).by(if is_negative { -two_to(exponent) } else { two_to(exponent) })
  claim @ball().by(one()).encloses((old self).ball().by(one()).plus(added))

  first = exponent.floor_div(digit_bits)
  shift = exponent.floor_mod(digit_bits)
  scale = if is_negative { -(1 << shift) } else { 1 << shift }
  @digits.grow_to(max(first + 1, 1), 0)
  proof zeros_above(old @digits, @digits)

  spec digits = lane(x.digits, k)
  spec start = whole(@digits)
  var fraction = 0
  for i in reverse min(first + 1, 0)..x.digits.size {
    invariant is_added_from(i, digits, scale, first, (whole(@digits) - start) * one(), fraction)

    digit = if i < 0 { 0 } else { x.digits[i][k] * scale }
    proof adds_one_more(i, digits, scale, first, (whole(@digits) - start) * one(), fraction)
    if i > first {
      fraction = (fraction + digit) >> digit_bits
    } else {
      add_at(edit @digits, first - i, digit)
    }
  }

  add_at(edit @digits, 0, fraction)
  rounded_up = max(x.error.exponent + exponent, 0)
  @error += 1 + (1 << rounded_up)
  proof {
    grain.shifted(digit_bits * first, shift)
    multiply_both_sides(two_to(exponent), weight(-first) * (1 << shift), value(digits))
    prove abs(added.mid - (whole(@digits) - start) * one() * one()) <= one() * one()
    scaled_error(x.error, exponent, rounded_up)
    prove added.radius == x.error.value() * two_to(exponent)
    prove @ball().by(one()).radius
      >= (old self).ball().by(one()).radius + one() * one() + added.radius
  }
}

inline fn add_at(edit digits: [i128], at: Int, more: Int) {
  claim whole(digits) * one() == whole(old digits) * one() + more * weight(-at)

  sum = digits[at] + more
  proof whole_after_store(digits, at, sum)
  digits[at] = sum
}

pub fn Total.value(self) -> Fixed {
  claim result.places == 0 and result.ball() == @ball()

  var mid = Integer.from_int(0)
  for digit in reverse @digits { mid = mid.shl(digit_bits).add(Integer.from_i128(digit)) }

  Fixed { mid, error: Nat.from_u64(u64(@error)), places: 0 }
}
