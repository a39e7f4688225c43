// The series' two long constants, e^(C/2) and 1/C, where C = π √(24n - 1) / 6.
//
// One arithmetic-geometric mean gives both, with no need for π itself. Let q = e^(-πτ), and let the
// θs be Jacobi's series in q. Start from a = θ₃², b = θ₂² and c = θ₄², for which a² = b² + c², and
// replace them over and over by (a + b) / 2, √(ab) and (a - b) / 2. Then
//
//   a and b tend to 1/τ                                           (Gauss)
//   2 / (πτ) = a₀² - θ₄''/θ₄ - c₀²/2 - c₁² - 2 c₂² - 4 c₃² - ...  (Legendre)
//
// The τ that's wanted is √(24n - 1) / 6, over a power of two. So a short guess at its q shows
// exactly how far off it is, and a few terms of Taylor's series make up the difference.
import big { Integer }
import parallel
import ./bound { Bound }
import ./exponential
import ./fixed { Fixed }
import ./long { Long }
import ./newton { Roots }
import ./pi
import ./roots

// Up to this many bits, π and the exponential are quicker to compute directly.
const direct_bits = 3000

// Taylor's series takes this many terms, in blocks of 4, so a guess needs that fraction of the
// bits.
const taylor_terms = 16

// The mean loses as many bits as q has zeros, and a few at each step, which these allow for.
const spare_places = 256

pub data Growth { exp_half_c: Long, inverse_c: Long }

// Returns both to at least `bits` bits. The radicand is 24n - 1.
pub fn compute(radicand: Integer, bits: Size) -> Growth {
  if bits <= direct_bits { return directly(radicand, bits) }
  improved(compute(radicand, guess_bits(bits)), radicand, bits)
}

pub fn guess_bits(bits: Size) -> Size { bits / taylor_terms + 64 }

// Returns C to about `bits` bits, from a π that has as many.
pub fn compute_c(radicand: Integer, long_pi: Fixed, bits: Size) -> Fixed {
  long_pi.mul(roots.square_root(Fixed.exact(radicand), bits)).shortened(bits).div_int(6)
}

fn directly(radicand: Integer, bits: Size) -> Growth {
  // C has up to 33 bits before the point, which don't count toward the precision of e^(C/2).
  working = bits + 64
  c = compute_c(radicand, pi.compute(working), working)
  Growth {
    exp_half_c: Long.from_fixed(exponential.exp(c.scaled(-1), bits + 8)),
    inverse_c: Long.from_fixed(roots.reciprocal(c, bits + 8)),
  }
}

// Returns both to at least `bits` bits, from a guess that has `guess_bits` of them.
pub fn improved(rough: Growth, radicand: Integer, bits: Size) -> Growth {
  // A smaller q takes more steps of the mean, and a larger one more terms of the θs.
  halvings = (rough.exp_half_c.size().exponent / (bits / 48)).bit_width()
  q = newton.inverse_root(rough.exp_half_c, 1 << halvings, guess_bits(bits))
    .shortened(guess_bits(bits))
    .midpoint()

  working = bits + 64
  (inverse_c, gap) =
    Mean.of(q, working - q.size().exponent + spare_places).compared(radicand, halvings, working)

  // The guess's power is e^(d - C/2), where its exponent's error d is gap · C/2.
  correction = scaled_exp(exponent_error(gap, inverse_c), working)
  var power = q
  for _ in 0..halvings { power = power.squared(working) }
  power = power.mul_int(last_factorial)
  Growth { exp_half_c: newton.quotient(correction, power, working), inverse_c }
}

fn exponent_error(take gap: Long, inverse_c: Long) -> Long {
  newton.quotient(gap, inverse_c, gap.sure_bits()).scaled(-1)
}

// 1/τ² and 2 / (πτ).
type Mean { limit_squared: Long, legendre_sum: Long }

// Returns 1/C, and the fraction by which the guess's τ is short of √radicand / 6 / 2^(halvings +
// 1).
fn Mean.compared(take self, radicand: Integer, halvings: Int, bits: Int) -> (Long, Long) {
  var ratio = take @limit_squared
  ratio =
    ratio.mul(Long.from_fixed(Fixed.exact(radicand)), bits).div_int(9).scaled(-4 - 2 * halvings)
  ratio = newton.inverse_root(ratio, 2, bits)
  inverse_c = @legendre_sum.mul(ratio, bits).scaled(-2 - halvings)
  (inverse_c, ratio.neg().add(Long.of(1)))
}

// The lowest steps of each square root are too short to share among cores. So a scout, which has a
// quarter of the places, takes each step of the mean just before the full chain does.
// It stops once later steps would change less than the rounding has, or than `enough`.
fn Mean.of(q: Long, places: Int, enough: Bound = bound.zero) -> Mean {
  var chain = Chain.start(q, places)
  zeros = -q.size().exponent
  var scout = chain.shortened(newton.rough_bits(places - zeros) + zeros + spare_places)
  var hint = scout.lead(), rest = bound.zero, steps = 0
  loop {
    (rest, hint) = parallel.both_complete(() => chain.follow(hint), () => scout.lead())
    steps += 1
    if rest.exponent < max(chain.b_squared.error.exponent, enough.exponent) { break }
  }

  chain.sums.catch_up(chain.b_squared)
  Mean {
    limit_squared: chain.sums.average.widened(rest),
    legendre_sum: chain.sums.legendre.widened(rest).scaled(steps),
  }
}

// As Schönhage noticed, keeping the average of a² and b² means that each step of the mean takes
// only a square root and a square.
type Chain { b_squared: Long, sums: Sums }

// The rest of the mean's state, which the next square root doesn't wait for. Legendre's sum is kept
// over 2^steps. `pending` has the last step's b - a and 2c², until they've been added in.
type Sums { a: Long, average: Long, legendre: Long, pending: (Long, Long)? = none }

fn Sums.catch_up(edit self, b_squared: Long) {
  (gap, twice_c_squared) = take @pending.take() else return
  half_c_squared = twice_c_squared.scaled(-2)
  @a = @a.add(gap.scaled(-1))
  @legendre = @legendre.scaled(-1).sub(half_c_squared)
  @average = half_c_squared.add(b_squared)
}

fn Chain.start(q: Long, places: Int) -> Chain {
  var Thetas { third: a, fourth: c, curvature } = Thetas.of(q, places)
  curvature = newton.quotient(curvature, c, curvature.sure_bits())
  a = a.squared(places)
  for _ in 0..2 { c = c.squared(places) }

  half_c_squared = c.scaled(-1)
  average = a.squared(places).sub(half_c_squared)
  Chain {
    b_squared: half_c_squared.neg().add(average),
    sums: Sums { a, legendre: curvature.neg().add(average), average },
  }
}

// A scout has no use for Legendre's sum, so it keeps only a limb of that.
fn Chain.shortened(self, bits: Int) -> Chain {
  Chain {
    b_squared: @b_squared.shortened(bits),
    sums: Sums {
      a: @sums.a.shortened(bits),
      average: @sums.average.shortened(bits),
      legendre: @sums.legendre.shortened(0),
    },
  }
}

// What the scout found at a step: the roots of b², and the square of b - a.
type Hint { roots: Roots, gap_squared: Long }

fn Chain.lead(edit self) -> Hint {
  @sums.catch_up(@b_squared)
  roots = Roots.of(@b_squared, @b_squared.sure_bits())
  gap = (copy roots.direct).sub(@sums.a)
  gap_squared = gap.squared(gap.sure_bits())
  @end_step(gap, copy gap_squared)
  Hint { roots, gap_squared }
}

// Returns a bound on what later steps could change. The next c² is under c⁴ / 16b². The average is
// within twice that of the limit's square, and each later c² is under a quarter of the one before.
fn Chain.follow(edit self, hint: Hint) -> Bound {
  var (b, _) = parallel.both_complete(
    () => hint.roots.finish(@b_squared, @b_squared.sure_bits()),
    () => @sums.catch_up(@b_squared),
  )

  gap = b.sub(@sums.a)
  gap_squared = gap.squared_near(hint.gap_squared, gap.sure_bits())
  size = gap_squared.size()
  @end_step(gap, gap_squared)
  size.mul(size).mul(@b_squared.inverse_size())
}

fn Chain.end_step(edit self, take gap: Long, take gap_squared: Long) {
  twice_c_squared = gap_squared.scaled(-1)
  @b_squared = replace(edit @sums.average, Long.of(0)).sub(twice_c_squared)
  @sums.pending = (gap, twice_c_squared)
}

// θ₃ = 1 + 2q + 2q⁴ + 2q⁹ + ..., θ₄ is the same in -q, and θ₄'' = 8 (q - 4q⁴ + 9q⁹ - ...).
type Thetas { third: Long, fourth: Long, curvature: Long }

fn Thetas.of(q: Long, places: Int) -> Thetas {
  zeros = -q.size().exponent
  if zeros < 1 { panic("q has to be below 1/2") }

  q_squared = q.squared(places)
  var even = Long.of(0), odd = q, curvature = q, term = q, ratio = q, j = 2
  while j * j * zeros < places {
    bits = places - j * j * zeros + 8
    ratio = ratio.mul(q_squared, bits)
    term = term.mul(ratio, bits)
    if j % 2 == 0 { even = even.add(term) } else { odd = odd.add(term) }
    curvature = curvature.add((copy term).mul_int(if j % 2 == 0 { -j * j } else { j * j }))
    j += 1
  }

  // Each term that's left out is under half of the one before, even with its factor of j².
  rest = bound.power_of_two(2 - places)
  even = even.scaled(1).widened(rest).add(Long.of(1))
  odd = odd.scaled(1)
  Thetas {
    third: even.add(odd),
    fourth: even.sub(odd),
    curvature: curvature.widened(rest.mul_int(j * j)).scaled(3),
  }
}

const last_factorial = 1_307_674_368_000  // 15!

// Returns 15! e^x for a tiny x. With x⁴ as their variable, the terms take few long products.
fn scaled_exp(take x: Long, places: Int) -> Long {
  zeros = min(-x.size().exponent, places)
  if zeros < 1 { panic("the guess at q was too far off") }

  square = x.squared(places - 2 * zeros)
  cube = square.mul(x, places - 3 * zeros)
  fourth = square.squared(places - 4 * zeros)
  powers = [Long.of(1), x, square, cube]

  // The terms that are left out add up to less than x^16 / 15!.
  var total = Long.of(0).widened(bound.power_of_two(0)), coefficient = 1
  for j in reverse 0..taylor_terms {
    if j % 4 == 3 { total = total.mul(fourth, places - (j + 1) * zeros) }
    total = powers[j % 4].shortened(places - j * zeros).mul_int(coefficient).add(total)
    coefficient *= max(j, 1)
  }

  total
}
