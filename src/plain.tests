// The series' terms, one at a time and by exact operations on Fixed numbers. The fast code is
// compared with this.
import big { Integer }
import ./cosine
import ./exponential
import ./fixed { Fixed }
import ./pi
import ./plan { Plan, Subtotal }
import ./roots
import ./wave { Wave, Waves }

pub fn radicand_of(n: Int) -> Integer { Integer.from_int(n).mul_int(24).sub_int(1) }

// Adds up the terms from `first` to `last`, each with 40 more places than the plan has.
pub fn sum(n: Int, first: Int, last: Int, plan: Plan) -> Subtotal {
  working = plan.term_bits(first) + 128
  long_pi = pi.compute(cosine.working_places(working))
  c = long_pi.mul(roots.square_root(Fixed.exact(radicand_of(n)), working))
    .shortened(working)
    .div_int(6)
  (exp_minus_c, inverse_c) = (exponential.exp(c.neg(), working), roots.reciprocal(c, working))

  waves = Waves.up_to(n, last)
  var total = plan.nothing()
  for k in first..=last {
    wave = waves.get(k) else continue
    bits = plan.term_bits(k) + 50
    growing = roots.inverse_root(exp_minus_c, k, bits)
    shrinking = roots.aligned_reciprocal(growing)
    inverse_x = inverse_c.shortened(bits + 8).mul(Fixed.of(k))
    size = growing.add(shrinking).sub(growing.sub(shrinking).mul(inverse_x).at(growing.places))
    term = size.mul(wave_value(wave, long_pi, bits)).at(plan.places + 40)
    total.add(Subtotal { sum: term, evaluated: 1, bits_spent: plan.term_bits(k) })
  }

  total
}

// Returns the value to within 2^-places.
pub fn wave_value(wave: Wave, pi: Fixed, places: Size) -> Fixed {
  working = places + wave.weight.abs().bit_width() + (4 * wave.angles.size).bit_width()
  var product = Fixed.of(1)
  for angle in wave.angles {
    product = product.mul(cosine.cos(angle, pi, working)).at(working)
  }

  product.mul(Fixed.of(wave.weight))
}

// Checks a fast sum, whose terms should each be rounded down from within a quarter of a unit.
pub fn check_sum(found: Subtotal, n: Int, first: Int, last: Int, plan: Plan) {
  expected = sum(n, first, last, plan)
  expect (found.evaluated, found.bits_spent) == (expected.evaluated, expected.bits_spent)
  expect found.sum.places == plan.places and found.sum.error.to_u64() == u64(2 * found.evaluated)

  lost = expected.sum.midpoint().sub(found.sum.midpoint()).at(plan.places + 8).mid.to_int()
    else panic("it's far off")
  expect -64 * found.evaluated <= lost <= 320 * found.evaluated
}
