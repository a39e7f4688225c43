// The series' two long constants, e^(C/2) and 1/C, where C = π √(24n - 1) / 6.
//
// One arithmetic-geometric mean gives both, with no need for π itself. Let q = e^(-πτ), and let the
// θs be Jacobi's series in q. Start from a = θ₃², b = θ₂² and c = θ₄², for which a² = b² + c², and
// replace them over and over by (a + b) / 2, √(ab) and (a - b) / 2. Then
//
//   a and b tend to 1/τ                                           (Gauss)
//   2 / (πτ) = a₀² - θ₄''/θ₄ - c₀²/2 - c₁² - 2 c₂² - 4 c₃² - ...  (Legendre)
//
// The τ that's wanted is √(24n - 1) / 6, over a power of two. So a short guess at its q shows
// exactly how far off it is, and a few terms of Taylor's series make up the difference.
import big { Integer }
import parallel
import ./bound { Bound }
import ./exponential
import ./fixed { Fixed }
import ./long { Long }
import ./newton { Roots }
import ./pi
import ./roots

// Up to this many bits, π and the exponential are quicker to compute directly.
const direct_bits = 3000

// Taylor's series takes this many terms, in blocks of 4, so a guess needs that fraction of the
// bits.
const taylor_terms = 16

// The mean loses as many bits as q has zeros, and a few at each step, which these allow for.
const spare_places = 256

pub data Growth { exp_half_c: Long, inverse_c: Long }

// Returns both to at least `bits` bits. The divisor is 24n - 1.
pub fn compute(divisor: Integer, bits: Size) -> Growth {
  if bits <= direct_bits { return directly(divisor, bits) }
  improved(compute(divisor, guess_bits(bits)), divisor, bits)
}

pub fn guess_bits(bits: Size) -> Size { bits / taylor_terms + 64 }

fn directly(divisor: Integer, bits: Size) -> Growth {
  // C has up to 33 bits before the point, which don't count toward the precision of e^(C/2).
  working = bits + 64
  c = pi.compute(working)
    .mul(roots.square_root(Fixed.exact(divisor), working))
    .shortened(working)
    .div_int(6)
  Growth {
    exp_half_c: Long.from_fixed(exponential.exp(c.scaled(-1), bits + 8)),
    inverse_c: Long.from_fixed(roots.reciprocal(c, bits + 8)),
  }
}

// Returns both to at least `bits` bits, from a guess that has `guess_bits` of them.
pub fn improved(rough: Growth, divisor: Integer, bits: Size) -> Growth {
  // A smaller q takes more steps of the mean, and a larger one more terms of the θs.
  halvings = (rough.exp_half_c.size().exponent / (bits / 48)).bit_width()
  q = newton.inverse_root(rough.exp_half_c, 1 << halvings, guess_bits(bits))
    .shortened(guess_bits(bits))
    .midpoint()

  working = bits + 64
  mean = Mean.of(q, working - q.size().exponent + spare_places)

  // This is the guess's τ over the one that's wanted.
  excess_square = mean.limit_squared.mul(Long.from_fixed(Fixed.exact(divisor)), working)
    .div_int(9)
    .scaled(-4 - 2 * halvings)
  ratio = newton.inverse_root(excess_square, 2, working)
  inverse_c = mean.legendre_sum.mul(ratio, working).scaled(-2 - halvings)

  // The guess's power is e^(shortfall - C/2).
  gap = Long.of(1).sub(ratio)
  shortfall = newton.quotient(gap, inverse_c, gap.sure_bits()).scaled(-1)
  correction = scaled_exp(shortfall, working)
  var power = q
  for _ in 0..halvings { power = power.squared(working) }
  power = power.mul_int(last_factorial)
  Growth { exp_half_c: newton.quotient(correction, power, working), inverse_c }
}

// 1/τ² and 2 / (πτ).
type Mean { limit_squared: Long, legendre_sum: Long }

// The lowest steps of each square root are too short to share among cores. So a scout, which has a
// quarter of the places, works them out one step ahead.
fn Mean.of(q: Long, places: Int) -> Mean {
  var (chain, sum) = Chain.start(q, places)
  var scout = chain.shortened(
    newton.rough_bits(places + q.size().exponent) - q.size().exponent + spare_places
  )
  var roots = scout.advance(), step = 0
  var b = roots.finish(chain.b_squared, chain.b_squared.sure_bits())
  roots = scout.advance()
  loop {
    step += 1
    var is_last = false, rest = bound.zero
    (_, roots) = parallel.both_complete(
      () => {
        var gap = replace(edit b, Long.of(0)).sub(chain.a)
        var twice_c_squared = gap.squared(gap.sure_bits()).scaled(-1)
        b_squared = replace(edit chain.average, Long.of(0)).sub(twice_c_squared)

        // The next c² is under c⁴ / 16b². The average is within twice that of the limit's square,
        // and each later c² is under a quarter of the one before.
        rest = twice_c_squared.size().mul(twice_c_squared.size()).mul(b_squared.inverse_size())
        is_last = rest.exponent < b_squared.error.exponent

        // Only the root is needed at once, so another core does the sums. Their total is kept over
        // 2^step, which saves a copy.
        (b, chain.average) = parallel.both_complete(
          () => if is_last { Long.of(0) } else { roots.finish(b_squared, b_squared.sure_bits()) },
          () => {
            chain.a = chain.a.add(replace(edit gap, Long.of(0)).scaled(-1))
            half = replace(edit twice_c_squared, Long.of(0)).scaled(-2)
            sum = sum.scaled(-1).sub(half)
            half.add(b_squared)
          },
        )
      },
      () => scout.advance(),
    )

    if is_last {
      return Mean {
        limit_squared: chain.average.widened(rest),
        legendre_sum: sum.widened(rest).scaled(step),
      }
    }
  }
}

// As Schönhage noticed, keeping the average of a² and b² means that each step of the mean takes
// only a square and a root.
type Chain { a: Long, average: Long, b_squared: Long }

// Also returns Legendre's sum, as far as c₀².
fn Chain.start(q: Long, places: Int) -> (Chain, Long) {
  thetas = Thetas.of(q, places)
  a = thetas.third.squared(places)
  half_c_squared = thetas.fourth.squared(places).squared(places).scaled(-1)
  average = a.squared(places).sub(half_c_squared)
  sum = newton.quotient(thetas.curvature, thetas.fourth, thetas.curvature.sure_bits())
    .neg()
    .add(average)
  (Chain { a, b_squared: half_c_squared.neg().add(average), average }, sum)
}

fn Chain.shortened(self, bits: Int) -> Chain {
  Chain {
    a: @a.shortened(bits),
    average: @average.shortened(bits),
    b_squared: @b_squared.shortened(bits),
  }
}

// Takes a step, and returns the roots that it took.
fn Chain.advance(edit self) -> Roots {
  roots = Roots.of(@b_squared, @b_squared.sure_bits())
  gap = (copy roots.direct).sub(@a)
  twice_c_squared = gap.squared(gap.sure_bits()).scaled(-1)
  @a = @a.add(gap.scaled(-1))
  @b_squared = @average.sub(twice_c_squared)
  @average = twice_c_squared.scaled(-2).add(@b_squared)
  roots
}

// θ₃ = 1 + 2q + 2q⁴ + 2q⁹ + ..., θ₄ is the same in -q, and θ₄'' = 8 (q - 4q⁴ + 9q⁹ - ...).
type Thetas { third: Long, fourth: Long, curvature: Long }

fn Thetas.of(q: Long, places: Int) -> Thetas {
  zeros = -q.size().exponent
  if zeros < 1 { panic("q has to be below 1/2") }

  q_squared = q.squared(places)
  var even = Long.of(0), odd = q, curvature = q, term = q, ratio = q, j = 2
  while j * j * zeros < places {
    bits = places - j * j * zeros + 8
    ratio = ratio.mul(q_squared, bits)
    term = term.mul(ratio, bits)
    if j % 2 == 0 { even = even.add(term) } else { odd = odd.add(term) }
    curvature = curvature.add((copy term).mul_int(if j % 2 == 0 { -j * j } else { j * j }))
    j += 1
  }

  // Each term that's left out is under half of the one before, even with its factor of j².
  rest = bound.power_of_two(2 - places)
  even = even.scaled(1).widened(rest).add(Long.of(1))
  odd = odd.scaled(1)
  Thetas {
    third: even.add(odd),
    fourth: even.sub(odd),
    curvature: curvature.widened(rest.times(F64(j * j))).scaled(3),
  }
}

const last_factorial = 1_307_674_368_000  // 15!

// Returns 15! e^x for a tiny x. With x⁴ as their variable, the terms take few long products.
fn scaled_exp(x: Long, places: Int) -> Long {
  zeros = min(-x.size().exponent, places)
  if zeros < 1 { panic("the guess at q was too far off") }

  square = x.squared(places - 2 * zeros)
  powers = [Long.of(1), x, square, square.mul(x, places - 3 * zeros)]
  fourth = square.squared(places - 4 * zeros)

  // The terms that are left out add up to less than x^16 / 15!.
  var total = Long.of(0).widened(bound.power_of_two(0)), coefficient = 1
  for j in reverse 0..taylor_terms {
    if j % 4 == 3 { total = total.mul(fourth, places - (j + 1) * zeros) }
    total = total.add(powers[j % 4].shortened(places - j * zeros).mul_int(coefficient))
    coefficient *= max(j, 1)
  }

  total
}
