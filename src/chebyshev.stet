// Long cosines of rational multiples of pi. If c = cos φ, then cos jφ is Chebyshev's polynomial
// T_j(c), which takes a couple of products for each bit of j.
import ./cosine { Angle }
import ./long { Long }
import ./modular
import ./newton
import ./pi

// Enough for the longest guess that comes from Taylor's series.
const short_pi = pi.compute(cosine.working_places(400))

// An angle between 0 and π/2 in lowest terms, and how many places of its cosine are needed.
pub data Need { angle: Angle, places: Size }

// Returns the cosines of angles that have one denominator. Only the longest is worked out afresh,
// and the others are multiples of it.
pub fn cosines(unsorted: [Need]) -> Map<Angle, Long> {
  needs = unsorted.sorted_by(need => -need.places)
  first = needs.first() else return Map()
  (base, order) = (first.angle.numerator, first.angle.denominator)

  // Each doubling of an angle may cost two bits.
  spare = 2 * order.bit_width() + 4
  var multiples = Map<Int, Long>(), wanted = Map<Angle, Int>()
  multiples[1] = cos(first.angle, first.places + spare)
  inverse = modular.inverse(base, order)
  for need in needs {
    if wanted.has(need.angle) { continue }
    factor = modular.mul(need.angle.numerator, inverse, order)
    wanted[need.angle] = min(factor, order - factor)
    add_multiple(edit multiples, min(factor, order - factor), need.places + spare)
  }

  var found = Map<Angle, Long>()
  for angle, factor in wanted {
    value = multiples.swap_remove(factor) else panic("each angle has its own multiple")
    (_, is_negated) =
      cosine.fold(Angle { numerator: modular.mul(factor, base, 2 * order), denominator: order })
    found[angle] = if is_negated { value.neg() } else { value }
  }

  found
}

fn add_multiple(edit multiples: Map<Int, Long>, j: Int, places: Int) {
  if multiples.has(j) { return }

  add_multiple(edit multiples, j / 2, places)
  add_multiple(edit multiples, j - j / 2, places)
  low = multiples.get(j / 2) else panic("it was just added")
  high = multiples.get(j - j / 2) else panic("it was just added")
  first = multiples.get(1) else panic("it's added first")
  value = if j % 2 == 0 { doubled(low, places) } else { between(low, high, first, places) }
  multiples[j] = value
}

// Returns T_2j from T_j.
fn doubled(x: Long, places: Int) -> Long { x.squared(places).mul_int(2).sub(Long.of(1)) }

// Returns T_(2j + 1) from T_j, T_(j + 1) and T_1.
fn between(low: Long, high: Long, first: Long, places: Int) -> Long {
  low.mul(high, places).mul_int(2).sub(first)
}

// Returns the cosine of an angle from 0 to π/2 in lowest terms, to within 2^-places.
fn cos(angle: Angle, places: Size) -> Long {
  order_bits = angle.denominator.bit_width()
  if angle.denominator == 3 { return Long.of(1).scaled(-1) }
  if angle.denominator <= 2 or places <= 4 * order_bits + 128 {
    return Long.from_fixed(cosine.cos(angle, short_pi, places))
  }

  if angle.denominator % 2 == 1 {
    return improved(cos(angle, places / 4 + 2 * order_bits + 4), angle, places)
  }

  (twice, is_negated) = cosine.fold(Angle { ..angle, denominator: angle.denominator / 2 })
  inner = cos(twice, places + order_bits + 2)
  sum = Long.of(1).add(if is_negated { inner.neg() } else { inner })
  newton.square_root(sum.scaled(-1), places + 4)
}

// Takes a step of the fourth order toward cos θ, where θ = πu/v and v = 2m + 1.
//
// Let the guess be c = cos φ, with φ = θ + η. Then w = (-1)^u (T_m(c)² - T_(m+1)(c)²) is
// sin vη · sin φ, and y = w² / (1 - c²) is sin² vη. If |vη| <= 1/2, then η = arcsin(±√y) / v, and
//
//   cos θ = c cos η + sin φ sin η = c + w/v + y (w (v - 1/v) - 3c) / 6v² ± y²
fn improved(rough: Long, angle: Angle, places: Size) -> Long {
  v = angle.denominator

  // As sin θ >= 2/v, this keeps the guess inside the circle, and |η| below v times its error.
  if rough.error.mul_int(v).mul_int(v).exponent > -2 {
    panic("Newton's method began too far from the root")
  }

  c = rough.midpoint()
  working = places + 2 * v.bit_width() + 8
  (low, high) = neighbors(c, v / 2, working)
  (gap, sum) = (low.sub(high), low.add(high))
  w = gap.mul(sum, min(gap.sure_bits(), min(sum.sure_bits(), working)))
    .mul_int(1 - angle.numerator % 2 * 2)

  bits = working + 2 * max(w.size().exponent + v.bit_width(), -working)
  y = newton.quotient(w.squared(bits), Long.of(1).sub(c.squared(working)), bits)
  step = w.div_int(v, working)
  slope = w.shortened(bits).mul_int(v).sub(step).sub(c.mul_int(3))
  bend = y.mul(slope, bits).div_int(6 * v, bits).div_int(v, bits)
  step.add(bend).add(c).widened(y.size().mul(y.size()))
}

// Returns T_j(c) and T_(j + 1)(c).
fn neighbors(c: Long, j: Int, places: Int) -> (Long, Long) {
  if j == 1 { return (copy c, doubled(c, places)) }

  (low, high) = neighbors(c, j / 2, places)
  middle = between(low, high, c, places)
  if j % 2 == 0 { (doubled(low, places), middle) } else { (middle, doubled(high, places)) }
}
