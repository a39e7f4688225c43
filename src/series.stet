// Rademacher's series, with each term computed to only the bits that it needs:
//
//   p(n) = 4 / (24n - 1) · Σ wave(n, k) · (cosh x - sinh x / x),  x = C / k,  C = π √(24n - 1) / 6
//
// Only e^-C is computed as an exponential. Each term shortens it, and takes a root to get e^x.
import big { Integer }
import parallel
import ./cosine
import ./exponential
import ./fixed { Fixed }
import ./pi
import ./roots
import ./wave { Wave, Waves }

// Fewer bits than this would be no faster.
const min_term_bits = 16

// What some terms add up to, and the precision that they took. A term that vanishes takes none.
pub data Subtotal { sum: Fixed, evaluated: Int = 0, bits_spent: Int = 0 }

// The terms from `first` to `last`, whose precision falls from `first_bits` to `last_bits`.
pub data Stretch { first: Int, last: Int, first_bits: Int, last_bits: Int, subtotal: Subtotal }

// How precise the terms have to be. They're added up before the factor 2 / (24n - 1) is applied,
// with `places` places. e^C has at most `growth_bits` bits before the point.
type Plan { growth_bits: Size, places: Int } where -128 <= places <= 1 << 57

// What all terms share, to the first term's precision.
type Constants { pi: Fixed, inverse_c: Fixed, exp_minus_c: Fixed }

// Adds up term 1, terms 2 to 10, terms 11 to 100 and so on. Each term is rounded to about
// `guard_bits` places.
pub fn sum_stretches(n: Int, terms: Int, guard_bits: Size) -> List<Stretch> {
  require n >= 1, terms >= 1

  divisor = Integer.from_int(n).mul_int(24).sub_int(1)
  plan = Plan {
    growth_bits: ((n.isqrt() + 1) * 3_700_657).ceil_div(1_000_000),  // π √(2/3) / ln 2, rounded up
    places: guard_bits + 2 - divisor.magnitude.bit_length(),
  }

  waves = Waves.up_to(n, terms)
  constants = Constants.new(divisor, plan.term_bits(1))
  parallel.map(split(1, terms, first => max(10 * (first - 1), 1)), ((first, last)) => {
    raw = sum_terms(waves, first, last, plan, constants)
    Stretch {
      first,
      last,
      first_bits: plan.term_bits(first),
      last_bits: plan.term_bits(last),
      subtotal: Subtotal { ..raw, sum: raw.sum.scaled(1).at(guard_bits + 2).div(divisor) },
    }
  })
}

// Cuts a range of terms into pieces. `last_of` says where a piece that starts at some term ends.
fn split(first: Int, last: Int, last_of: fn(Int) -> Int) -> List<(Int, Int)> {
  var pieces = List<(Int, Int)>(), start = first
  while start <= last {
    end = min(last_of(start), last)
    pieces.push((start, end))
    start = end + 1
  }

  pieces
}

// The k-th term is about the k-th root of the first, so it has a k-th of the bits before the point.
fn Plan.term_bits(self, k: Int) -> Int {
  require k >= 1

  max(@growth_bits.ceil_div(k) + @places + 4, min_term_bits)
}

// A later term never takes more bits than an earlier one.
pub proof fn precision_falls(plan: Plan, earlier: Int, later: Int) {
  require 1 <= earlier <= later <= Int.max_value()
  claim plan.term_bits(later) <= plan.term_bits(earlier)
}

fn Constants.new(divisor: Integer, bits: Size) -> Constants {
  // C has up to 33 bits before the point, which don't count toward the precision of e^-C.
  working = bits + 64
  (long_pi, root) = parallel.both_complete(
    () => pi.compute(cosine.places_of_pi(working)),
    () => roots.square_root(Fixed.exact(divisor), working),
  )

  c = long_pi.mul(root).shortened(working).div_int(6)
  (exp_minus_c, inverse_c) = parallel.both_complete(
    () => exponential.exp(c.neg(), bits + 8),
    () => roots.reciprocal(c, bits),
  )

  Constants { pi: long_pi, inverse_c, exp_minus_c }
}

// Later terms are cheaper, so their batches are longer.
fn sum_terms(waves: Waves, first: Int, last: Int, plan: Plan, constants: Constants) -> Subtotal {
  batches = parallel.map(split(first, last, start => start + start / 32), ((start, end)) => {
    var batch = Subtotal { sum: Fixed.of(0) }
    for k in start..=end {
      wave = waves.get(k) else continue
      bits = plan.term_bits(k)
      batch.add(Subtotal {
        sum: constants.term(wave, k, bits).at(plan.places),
        evaluated: 1,
        bits_spent: bits,
      })
    }

    batch
  })

  var total = Subtotal { sum: Fixed.of(0) }
  for batch in reverse batches { total.add(batch) }
  total
}

fn Subtotal.add(edit self, other: Subtotal) {
  @sum = @sum.add(other.sum)
  @evaluated += other.evaluated
  @bits_spent += other.bits_spent
}

// Returns wave · (2 cosh x - 2 sinh x / x).
fn Constants.term(self, wave: Wave, k: Int, bits: Size) -> Fixed {
  growing = roots.inverse_root(@exp_minus_c, k, bits)
  shrinking = roots.aligned_reciprocal(growing)
  inverse_x = @inverse_c.shortened(bits + 8).mul(Fixed.of(k))
  size = growing.add(shrinking).sub(growing.sub(shrinking).mul(inverse_x).at(growing.places))
  size.mul(wave.value(@pi, bits))
}
