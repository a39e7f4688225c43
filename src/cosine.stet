// Short cosines of rational multiples of pi, by Taylor's series.
import big { Integer, Nat }
import ./fixed { Fixed }

// The angle π · numerator / denominator.
pub data Angle { numerator: Int, denominator: Int } where denominator > 0

// Returns the cosine to within 2^-places, if `pi` has `working_places(places)` places.
pub fn cos(angle: Angle, pi: Fixed, places: Size) -> Fixed {
  (acute, is_negated) = fold(angle)
  value = match (acute.numerator, acute.denominator) {
    (0, 1) => Fixed.of(1)
    (1, 2) => Fixed.of(0)
    else => taylor_cos(acute, pi, places)
  }

  if is_negated { value.neg() } else { value }
}

// Returns an angle from 0 to π/2, in lowest terms, that has the same cosine up to its sign, and
// whether the sign differs.
pub fn fold(angle: Angle) -> (Angle, Bool) {
  in_turn = angle.numerator.floor_mod(2 * angle.denominator)
  (acute, is_negated) = reflect(Angle { ..angle, numerator: in_turn })
  common = acute.numerator.gcd(acute.denominator)
  (
    Angle { numerator: acute.numerator / common, denominator: acute.denominator / common },
    is_negated,
  )
}

// The same for an angle of less than a turn either way, but it keeps the denominator.
pub inline fn reflect(angle: Angle) -> (Angle, Bool) {
  require angle.numerator.abs() < 2 * angle.denominator

  (in_turn, half_turn) = (angle.numerator.abs(), angle.denominator)
  upper = min(in_turn, 2 * half_turn - in_turn)
  acute = min(upper, half_turn - upper)
  (Angle { numerator: acute, denominator: half_turn }, acute != upper)
}

// Halving the angle saves terms, but each halving is undone by a squaring, which costs two bits.
fn halvings(places: Size) -> Int { places.isqrt() / 3 + 1 }
pub fn working_places(places: Size) -> Int { places + 2 * halvings(places) + 8 }

fn taylor_cos(acute: Angle, pi: Fixed, places: Size) -> Fixed {
  working = working_places(places)
  x = pi.at(working)
    .mul(Fixed.of(acute.numerator))
    .div_int(acute.denominator)
    .scaled(-halvings(places))
  var value = taylor_sum(x.mul(x).at(working), working, working)
  for _ in 0..halvings(places) {
    value = value.mul(value).scaled(1).at(working).sub(Fixed.of(1))
  }

  value
}

// Works out 1 - x²/(1·2) · (1 - x²/(3·4) · (1 - ...)) from the inside. The terms that it leaves out
// are below 2^-bits.
fn taylor_sum(square: Fixed, bits: Int, places: Int) -> Fixed {
  // Each level multiplies all that's inside it by a small factor, so the inner ones can be short.
  square_zero_bits = max(-square.magnitude(), 0)
  var levels = 0, level_places = places
  while level_places > places - bits {
    levels += 1
    level_places -= square_zero_bits + divisor(levels).bit_width() - 1
  }

  // As x² < 2, the part that's left out is between 0 and 1.
  var inner = Fixed { mid: Integer.from_int(1), error: Nat.from_u64(1), places: 1 }
  for level in reverse 1..levels + 1 {
    level_places += square_zero_bits + divisor(level).bit_width() - 1
    product = square.at(level_places).mul(inner).at(level_places)
    inner = Fixed.of(1).sub(product.div_int(divisor(level)))
  }

  inner
}

fn divisor(level: Int) -> Int { (2 * level - 1) * 2 * level }
