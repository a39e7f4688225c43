// The exponential, by the bit-burst method.
//
// The argument is halved until it's small, and then cut into pieces: its next 16 bits, the 32 after
// those, the 64 after those, and so on. Each piece is either short or tiny, so its Taylor series is
// cheap to add up exactly. The pieces' exponentials are multiplied, and the halving is undone by
// squaring.
import big { Integer }
import parallel
import ./fixed { Fixed }

// The halved argument is below 2^-small_bits.
const small_bits = 16

// Returns e^x to at least `bits` bits, or as many as x's own error allows.
pub fn exp(x: Fixed, bits: Size) -> Fixed {
  halvings = max(x.magnitude() + small_bits, 0)
  places = bits + halvings + 16  // Each squaring costs a bit.
  small = x.scaled(-halvings).at(places)

  var total = Fixed.of(1)
  for factor in parallel.map(pieces(small), piece => taylor_sum(piece, places, places)) {
    total = total.mul(factor).at(places)
  }

  // Near 0, the exponential's slope is below 2.
  total = total.at(places).widened(small.error_bound().scaled(1))
  for _ in 0..halvings { total = total.mul(total).shortened(places) }
  total
}

// Cuts x's midpoint into exact numbers that add up to it, each with twice the places of the last.
fn pieces(x: Fixed) -> List<Fixed> {
  var found = List<Fixed>(), rest = x.mid.magnitude, places = small_bits
  while not rest.is_zero() {
    places = min(2 * places, x.places)
    top = rest.shr(x.places - places)
    rest = rest.low_bits(x.places - places)
    if not top.is_zero() {
      found.push(Fixed.exact(Integer.from_sign_and_magnitude(x.mid.negative, top), places))
    }
  }

  found
}

// Returns e^x for an exact x below 1/2. The terms that it leaves out are below 2^-bits.
fn taylor_sum(x: Fixed, bits: Int, places: Int) -> Fixed {
  zero_bits = -x.magnitude()
  if zero_bits < 1 { panic("the argument wasn't halved enough") }

  // The first term that's left out is below 2^-skipped_bits, and the rest don't double it.
  var terms = 1, skipped_bits = 2 * zero_bits + 1
  while skipped_bits <= bits {
    terms += 1
    skipped_bits += zero_bits + (terms + 1).bit_width() - 1
  }

  var squares: List<Fixed> = [x]
  while 1 << squares.size < terms {
    last = squares[squares.size - 1]
    squares.push(last.mul(last))
  }

  run = sum_terms(squares, 0, terms)
  sum = run.sum.at(places).div(run.denominator).add(Fixed.of(1))
  sum.widened(Fixed.power_of_two(1 - skipped_bits))
}

// The exact number sum / denominator.
type Run { sum: Fixed, denominator: Integer }

// Adds up x / (done + 1) + x² / ((done + 1) (done + 2)) + ..., for `count` terms. `squares` has
// x, x², x⁴ and so on, so the left part of each split has a power of two of the terms.
fn sum_terms(squares: [Fixed], done: Int, count: Int) -> Run {
  if count == 1 {
    return Run { sum: squares[0], denominator: Integer.from_int(done + 1) }
  }

  level = (count - 1).bit_width() - 1
  left = sum_terms(squares, done, 1 << level)
  right = sum_terms(squares, done + (1 << level), count - (1 << level))
  Run {
    sum: left.sum.mul(Fixed.exact(right.denominator)).add(squares[level].mul(right.sum)),
    denominator: left.denominator.mul(right.denominator),
  }
}
