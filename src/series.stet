// Rademacher's series, with each term computed to only the bits that it needs:
//
//   p(n) = 4 / (24n - 1) · Σ wave(n, k) · (cosh x - sinh x / x),  x = C / k,  C = π √(24n - 1) / 6
//
// Only e^-C is computed as an exponential. Each term shortens it, and takes a root to get e^x.
import big { Integer }
import parallel
import ./cosine
import ./exponential
import ./fixed { Fixed }
import ./pi
import ./plan { Plan, Subtotal, split }
import ./roots
import ./short_terms
import ./wave { Wave, Waves }

// The terms from `first` to `last`, whose precision falls from `first_bits` to `last_bits`.
pub data Stretch { first: Int, last: Int, first_bits: Int, last_bits: Int, subtotal: Subtotal }

// What all terms share, to the first term's precision.
type Constants { pi: Fixed, inverse_c: Fixed, exp_minus_c: Fixed }

// Adds up term 1, terms 2 to 10, terms 11 to 100 and so on. Each term is rounded to about
// `guard_bits` places.
pub fn sum_stretches(n: Int, terms: Int, guard_bits: Size) -> List<Stretch> {
  require n >= 1, terms >= 1

  divisor = Integer.from_int(n).mul_int(24).sub_int(1)
  plan = Plan.new(n, divisor, guard_bits)
  waves = Waves.up_to(n, terms)
  long_terms = terms.partition_point(before => plan.term_bits(before + 1) > short_terms.max_bits)

  constants = Constants.new(divisor, plan.term_bits(1))
  short_constants = short_terms.Constants.new(divisor, min(plan.term_bits(1), short_terms.max_bits))
  parallel.map(split(1, terms, first => max(10 * (first - 1), 1)), ((first, last)) => {
    var raw = sum_terms(waves, first, min(last, long_terms), plan, constants)
    raw.add(short_terms.sum(max(first, long_terms + 1), last, waves, plan, short_constants))
    Stretch {
      first,
      last,
      first_bits: plan.term_bits(first),
      last_bits: plan.term_bits(last),
      subtotal: Subtotal { ..raw, sum: raw.sum.scaled(1).at(guard_bits + 2).div(divisor) },
    }
  })
}

fn Constants.new(divisor: Integer, bits: Size) -> Constants {
  // C has up to 33 bits before the point, which don't count toward the precision of e^-C.
  working = bits + 64
  (long_pi, root) = parallel.both_complete(
    () => pi.compute(cosine.places_of_pi(working)),
    () => roots.square_root(Fixed.exact(divisor), working),
  )

  c = long_pi.mul(root).shortened(working).div_int(6)
  (exp_minus_c, inverse_c) = parallel.both_complete(
    () => exponential.exp(c.neg(), bits + 8),
    () => roots.reciprocal(c, bits),
  )

  Constants { pi: long_pi, inverse_c, exp_minus_c }
}

// Later terms are cheaper, so their batches are longer.
fn sum_terms(waves: Waves, first: Int, last: Int, plan: Plan, constants: Constants) -> Subtotal {
  batches = parallel.map(split(first, last, start => start + start / 32), ((start, end)) => {
    var batch = Subtotal { sum: Fixed.of(0) }
    for k in start..=end {
      wave = waves.get(k) else continue
      bits = plan.term_bits(k)
      batch.add(Subtotal {
        sum: constants.term(wave, k, bits).at(plan.places),
        evaluated: 1,
        bits_spent: bits,
      })
    }

    batch
  })

  var total = Subtotal { sum: Fixed.of(0) }
  for batch in reverse batches { total.add(batch) }
  total
}

// Returns wave · (2 cosh x - 2 sinh x / x).
fn Constants.term(self, wave: Wave, k: Int, bits: Size) -> Fixed {
  growing = roots.inverse_root(@exp_minus_c, k, bits)
  shrinking = roots.aligned_reciprocal(growing)
  inverse_x = @inverse_c.shortened(bits + 8).mul(Fixed.of(k))
  size = growing.add(shrinking).sub(growing.sub(shrinking).mul(inverse_x).at(growing.places))
  size.mul(wave.value(@pi, bits))
}
