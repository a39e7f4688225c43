// Reciprocals, square roots and k-th roots, by Newton's method.
import big { Integer }
import ./fixed { Fixed }

// How many bits of a guess that's made with floats can be relied on.
const float_bits = 48

// Asking for ever rougher guesses only gets down to 8 more bits than the degree has. The roughest
// has `float_bits`, which leaves 40.
pub type Degree = Int where 1 <= it < 1 << 40

// Returns x^(-1/degree) to about `bits` bits, or as many as x's own error allows. x has to be
// positive, and known to within an eighth.
//
// For any guess y, let d = 1 - x y^degree. The root is y (1 - d)^(-1/degree), and no coefficient of
// that binomial series is above 1/degree after the first. So if |d| <= 1/2, the root is
// y + y (d ± 2 d²) / degree. A poor guess makes the bounds wider, but never wrong.
pub fn inverse_root(x: Fixed, degree: Degree, bits: Int) -> Fixed {
  require x.mid.sign() > 0

  degree_bits = degree.bit_width()
  wanted = max(bits, degree_bits)
  working = wanted + 8
  short_x = x.shortened(working)

  guess_bits = (wanted + degree_bits) / 2 + 4
  guess = if guess_bits <= float_bits {
    float_guess(short_x, degree)
  } else {
    inverse_root(short_x.midpoint(), degree, guess_bits).midpoint()
  }

  miss = Fixed.of(1).sub(power(guess, degree, working).mul(short_x).at(working))
  miss_size = miss.magnitude()
  if miss_size > -1 { panic("Newton's method began too far from the root") }

  step = miss.widened(Fixed.power_of_two(2 * miss_size + 1)).div_int(degree)
  guess.add(guess.mul(step)).shortened(working)
}

fn float_guess(x: Fixed, degree: Degree) -> Fixed {
  // x is fraction * 2^exponent. The exponent may be huge, so it's divided as a whole number.
  exponent = x.mid.magnitude.bit_length() - x.places
  top = x.at(53 - exponent).mid.to_int() else panic("53 bits fit in an Int")
  fraction = F64(top).ldexp(-53)

  root = ((F64((-exponent).floor_mod(degree)) - fraction.log2()) / F64(degree)).exp2()
  units = root.ldexp(52).to_int() else panic("the root is between 1 and 4")
  Fixed.exact(Integer.from_int(units), 52).scaled((-exponent).floor_div(degree))
}

fn power(base: Fixed, exponent: Degree, bits: Int) -> Fixed {
  var total = base
  for bit in reverse 0..exponent.bit_width() - 1 {
    total = total.mul(total).shortened(bits)
    if (exponent >> bit) & 1 == 1 { total = total.mul(base).shortened(bits) }
  }

  total
}

pub fn reciprocal(x: Fixed, bits: Int) -> Fixed { inverse_root(x, 1, bits) }

// Returns 1/x with the same places as x, which takes few bits if x is large.
pub fn aligned_reciprocal(x: Fixed) -> Fixed {
  reciprocal(x, x.places - x.magnitude() + 1).at(x.places)
}

pub fn square_root(x: Fixed, bits: Int) -> Fixed {
  x.mul(inverse_root(x, 2, bits)).shortened(bits + 8)
}
