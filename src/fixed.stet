// Long fixed-point numbers that carry a bound on their own error.
import big { Integer, Nat, power }
import ./ball { Ball, Fraction }
import ./grain { two_to }

// Stands for a real number that's within `error` units of `mid`. A unit is 2^-places, so a huge
// number can be held roughly by making `places` negative.
//
// Sums and products are exact, and only `at` and `div` round. Every operation's result holds the
// true answer, wherever in their bounds the operands' true values are.
pub data Fixed { mid: Integer, error: Nat, places: Int }

pub spec fn Fixed.low(self) -> Int { @mid.value() - @error.value() }
pub spec fn Fixed.high(self) -> Int { @mid.value() + @error.value() }
pub spec fn Fixed.in_units(self) -> Ball { Ball { mid: @mid.value(), radius: @error.value() } }
pub spec fn Fixed.ball(self) -> Ball { @in_units().by(two_to(-@places)) }

// Whether units / 2^places is inside the bounds. A negative exponent makes `power` 1, so only the
// coarser side is scaled.
pub spec fn Fixed.holds(self, units: Int, places: Int) -> Bool {
  @low() * power(2, places - @places) <= units * power(2, @places - places)
    and units * power(2, @places - places) <= @high() * power(2, places - @places)
}

pub fn Fixed.exact(take mid: Integer, places: Int = 0) -> Fixed {
  Fixed { mid, error: Nat.zero(), places }
}

pub fn Fixed.of(n: Int) -> Fixed { Fixed.exact(Integer.from_int(n)) }

pub fn Fixed.power_of_two(exponent: Int) -> Fixed { Fixed.exact(Integer.from_int(1), -exponent) }

// Forgets the error, as for a guess that will be checked.
pub fn Fixed.midpoint(take self) -> Fixed { Fixed.exact(take @mid, @places) }

// The error, as a number of its own.
pub fn Fixed.error_bound(self) -> Fixed { Fixed.exact(@error.to_integer(), @places) }

// The largest absolute value that's inside the bounds, in units.
fn Fixed.reach(self) -> Nat {
  claim -result.value() <= @low() and @high() <= result.value()
  claim result.value() == @in_units().reach()

  @mid.magnitude.add(@error)
}

// Returns an exponent such that the number's absolute value is below 2^exponent.
pub fn Fixed.magnitude(self) -> Int {
  claim -power(2, result + @places) < @low() and @high() < power(2, result + @places)

  // No smaller exponent would do, unless the number is exactly 0.
  claim @in_units().reach() == 0 or 2 * @in_units().reach() >= power(2, result + @places)

  @reach().bit_length() - @places
}

// Returns the number with this many binary places.
pub fn Fixed.at(self, places: Int) -> Fixed {
  claim result.places == places
  claim result.holds(@low(), @places) and result.holds(@high(), @places)
  claim result.ball().encloses(@ball()) by { encloses_in_grains(result, self) }
  claim (result.in_units().reach() - 3) * power(2, @places - places)
    <= @in_units().reach() * power(2, places - @places)
  claim if places >= @places {
    result.low() == @low() * power(2, places - @places)
      and result.high() == @high() * power(2, places - @places)
  }

  if places >= @places {
    added = places - @places
    return Fixed { mid: @mid.shl(added), error: @error.shl(added), places }
  }

  // Rounding down loses less than a unit of the midpoint, and less than a unit of the error.
  dropped = @places - places
  Fixed { mid: @mid.shr(dropped), error: @error.shr(dropped).add(Nat.from_u64(2)), places }
}

proof fn encloses_in_grains(outer: Fixed, inner: Fixed) {
  require outer.holds(inner.low(), inner.places), outer.holds(inner.high(), inner.places)
  claim outer.ball().encloses(inner.ball())

  finer = max(outer.places, inner.places)
  (outer_scale, inner_scale) =
    (power(2, inner.places - outer.places), power(2, outer.places - inner.places))
  grain.raised(-finer, finer - outer.places)
  grain.raised(-finer, finer - inner.places)
  mul_monotonic(outer.low() * outer_scale, inner.low() * inner_scale, two_to(-finer))
  mul_monotonic(inner.high() * inner_scale, outer.high() * outer_scale, two_to(-finer))
}

// Keeps at most this many leading bits.
pub fn Fixed.shortened(self, bits: Int) -> Fixed {
  claim result.holds(@low(), @places) and result.holds(@high(), @places)

  @at(@places - max(@mid.magnitude.bit_length() - bits, 0))
}

// Multiplies by 2^exponent.
pub fn Fixed.scaled(take self, exponent: Int) -> Fixed {
  claim result.low() == (old self).low() and result.high() == (old self).high()
  claim result.places == (old self).places - exponent

  Fixed { mid: take @mid, error: take @error, places: @places - exponent }
}

pub fn Fixed.neg(self) -> Fixed {
  claim result.places == @places and result.low() == -@high() and result.high() == -@low()

  Fixed { mid: @mid.neg(), error: copy @error, places: @places }
}

pub fn Fixed.add(self, other: Fixed) -> Fixed {
  spec own_scale = power(2, other.places - @places)
  spec other_scale = power(2, @places - other.places)
  claim result.places == max(@places, other.places)
  claim result.low() == @low() * own_scale + other.low() * other_scale
  claim result.high() == @high() * own_scale + other.high() * other_scale

  if @places < other.places { return aligned_sum(@at(other.places), other) }
  if @places > other.places { return aligned_sum(self, other.at(@places)) }
  aligned_sum(self, other)
}

fn aligned_sum(a: Fixed, b: Fixed) -> Fixed {
  Fixed { mid: a.mid.add(b.mid), error: a.error.add(b.error), places: a.places }
}

pub fn Fixed.sub(self, other: Fixed) -> Fixed {
  spec own_scale = power(2, other.places - @places)
  spec other_scale = power(2, @places - other.places)
  claim result.places == max(@places, other.places)
  claim result.low() == @low() * own_scale - other.high() * other_scale
  claim result.high() == @high() * own_scale - other.low() * other_scale

  @add(other.neg())
}

pub fn Fixed.mul(self, other: Fixed) -> Fixed {
  claim result.places == @places + other.places
  claim result.low() <= @low() * other.low() <= result.high()
  claim result.low() <= @low() * other.high() <= result.high()
  claim result.low() <= @high() * other.low() <= result.high()
  claim result.low() <= @high() * other.high() <= result.high()

  // It holds the products of all the values between those corners too.
  claim every x: Fraction {
    every y: Fraction {
      if @in_units().holds(x) and other.in_units().holds(y) { result.in_units().holds(x.times(y)) }
    }
  } by {
    ball.holds_product(result.in_units(), @in_units(), other.in_units(), x, y)
  }

  Fixed {
    mid: @mid.mul(other.mid),
    error: @reach().mul(other.error).add(other.mid.magnitude.mul(@error)),
    places: @places + other.places,
  }
}

// Divides by a positive whole number, and keeps the same places.
pub fn Fixed.div(self, divisor: Integer) -> Fixed {
  require divisor.sign() > 0
  claim result.places == @places
  claim result.low() * divisor.value() <= @low() and @high() <= result.high() * divisor.value()

  mid = @mid.div_rem_floor(divisor) else panic("the divisor is positive")
  error = @error.div_rem(divisor.magnitude) else panic("the divisor is positive")
  Fixed { mid: take mid.quotient, error: error.quotient.add(Nat.from_u64(2)), places: @places }
}

pub fn Fixed.div_int(self, divisor: Int) -> Fixed {
  require divisor > 0
  claim result.places == @places
  claim result.low() * divisor <= @low() and @high() <= result.high() * divisor

  @div(Integer.from_int(divisor))
}

// Allows for a further error of either sign, whose size is at most that of `extra`.
pub fn Fixed.widened(take self, extra: Fixed) -> Fixed {
  claim result.places == (old self).places and result.mid == (old self).mid
  spec growth =
    (result.error.value() - (old self).error.value()) * power(2, extra.places - result.places)
  claim -growth <= extra.low() * power(2, result.places - extra.places)
  claim extra.high() * power(2, result.places - extra.places) <= growth

  // It's not much wider than it has to be.
  claim growth - 3 * power(2, extra.places - result.places)
    <= extra.in_units().reach() * power(2, result.places - extra.places)

  error = @error.add(extra.at(@places).reach())
  Fixed { mid: take @mid, error, places: @places }
}

// Which integers a number could be.
pub type Candidates = no_integer | only(Integer) | several

pub spec fn Fixed.holds_only(self, n: Integer) -> Bool {
  @holds(n.value(), 0) and every other: Integer {
    if @holds(other.value(), 0) { other.value() == n.value() }
  }
}

pub fn Fixed.candidates(self) -> Candidates {
  require @places >= 0
  claim if result is :only(n) { @holds_only(n) }
  claim if result is :no_integer {
    every n: Integer { not @holds(n.value(), 0) }
  }

  claim if result is :several {
    every n: Integer { not @holds_only(n) }
  }

  claim if 2 * @error.value() < power(2, @places) { result is not :several }

  error = @error.to_integer()
  least = error.sub(@mid).shr(@places).neg()  // The low end, rounded up.
  greatest = error.add(@mid).shr(@places)
  match least.compare(greatest) {
    0 => :only(least)
    1 => :no_integer
    else => :several
  }
}
