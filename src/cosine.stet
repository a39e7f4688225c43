// Cosines of rational multiples of pi. A short one comes from Taylor's series. A long one is the
// real part of a root of unity, whose places Newton's method doubles in a few products.
import big { Integer, Nat }
import ./complex { Complex }
import ./fixed { Fixed }
import ./roots

// Newton's method starts from a point with at most this many places.
const seed_places = 300

// The angle π · numerator / denominator.
pub data Angle { numerator: Int, denominator: Int } where denominator > 0

// Returns π/2 minus the angle, whose cosine is this angle's sine.
pub fn Angle.complement(self) -> Angle {
  Angle { numerator: @denominator - 2 * @numerator, denominator: 2 * @denominator }
}

// Returns the cosine to within 2^-places, if `pi` has `places_of_pi(places)` places.
pub fn cos(angle: Angle, pi: Fixed, places: Size) -> Fixed {
  (acute, is_negated) = fold(angle)
  value = match (acute.numerator, acute.denominator) {
    (0, 1) => Fixed.of(1)
    (1, 2) => Fixed.of(0)
    (1, 4) => roots.square_root(Fixed.of(2), places).scaled(-1)
    (1, 6) => roots.square_root(Fixed.of(3), places).scaled(-1)
    _ if is_long(acute, places) => point_on_circle(acute, pi, places).real
    else => taylor_cos(acute, pi, places)
  }

  if is_negated { value.neg() } else { value }
}

pub fn places_of_pi(places: Size) -> Int { working_places(places) }

// Newton's method takes a few products for each bit of the denominator, and Taylor's series takes
// about √places of them. The factor was found by timing.
fn is_long(acute: Angle, places: Size) -> Bool {
  places > seed_places + 30 * acute.denominator.bit_width().pow(2)
}

// Returns an angle from 0 to π/2, in lowest terms, that has the same cosine up to its sign, and
// whether the sign differs.
pub fn fold(angle: Angle) -> (Angle, Bool) {
  (acute, is_negated) = reflect(angle)
  common = acute.numerator.gcd(acute.denominator)
  (
    Angle { numerator: acute.numerator / common, denominator: acute.denominator / common },
    is_negated,
  )
}

// The same, but it keeps the denominator.
pub inline fn reflect(angle: Angle) -> (Angle, Bool) {
  half_turn = angle.denominator
  in_turn = angle.numerator.abs() % (2 * half_turn)
  upper = min(in_turn, 2 * half_turn - in_turn)
  acute = min(upper, half_turn - upper)
  (Angle { numerator: acute, denominator: half_turn }, acute != upper)
}

// Halving the angle saves terms, but each halving is undone by a squaring, which costs two bits.
fn halvings(places: Size) -> Int { places.isqrt() / 3 + 1 }
fn working_places(places: Size) -> Int { places + 2 * halvings(places) + 8 }

// Works out 1 - x²/(1·2) · (1 - x²/(3·4) · (1 - ...)) from the inside.
fn taylor_cos(acute: Angle, pi: Fixed, places: Size) -> Fixed {
  working = working_places(places)
  x = pi.at(working)
    .mul(Fixed.of(acute.numerator))
    .div_int(acute.denominator)
    .scaled(-halvings(places))
  square = x.mul(x).at(working)

  // Each level multiplies all that's inside it by a small factor, so the inner ones can be short.
  square_zero_bits = max(-square.magnitude(), 0)
  var levels = 0, level_places = working
  while level_places > 0 {
    levels += 1
    level_places -= square_zero_bits + divisor(levels).bit_width() - 1
  }

  // As x² < 2, the part that's left out is between 0 and 1.
  var inner = Fixed { mid: Integer.from_int(1), error: Nat.from_u64(1), places: 1 }
  for level in reverse 1..levels + 1 {
    level_places += square_zero_bits + divisor(level).bit_width() - 1
    product = square.at(level_places).mul(inner).at(level_places)
    inner = Fixed.of(1).sub(product.div_int(divisor(level)))
  }

  for _ in 0..halvings(places) {
    inner = inner.mul(inner).scaled(1).at(working).sub(Fixed.of(1))
  }

  inner
}

fn divisor(level: Int) -> Int { (2 * level - 1) * 2 * level }

// Returns ζ = e^(i · angle), whose b-th power is ±1 if b is the angle's denominator.
//
// Let a guess be z = ζ (1 + η), with |η| <= ε <= 1/b. Then ±z^b - 1 is bη + r, with |r| <= (bε)².
// So Newton's z - z (±z^b - 1) / b misses ζ by |η² + (1 + η) r / b|, which is at most 3bε².
fn point_on_circle(acute: Angle, pi: Fixed, places: Size) -> Complex {
  if places <= seed_places {
    return Complex {
      real: taylor_cos(acute, pi, places),
      imaginary: taylor_cos(acute.complement(), pi, places),
    }
  }

  order_bits = acute.denominator.bit_width()
  guess_places = (places + order_bits) / 2 + 8
  rough = point_on_circle(acute, pi, guess_places).map(part => part.at(guess_places))
  distance = rough.real.error_bound().add(rough.imaginary.error_bound()).magnitude()
  if distance + order_bits > 0 { panic("Newton's method began too far from the root") }

  working = places + 2 * order_bits + 8
  guess = rough.map(part => part.midpoint())
  power = guess.pow(acute.denominator, working)
  near_one = if acute.numerator % 2 == 0 { power } else { power.map(part => part.neg()) }
  miss = Complex { real: near_one.real.sub(Fixed.of(1)), imaginary: near_one.imaginary }
  step = guess.mul(miss).map(part => part.at(working).div_int(acute.denominator))

  leftover = Fixed.power_of_two(2 * distance + order_bits + 2)
  guess.sub(step).map(part => part.widened(leftover))
}
