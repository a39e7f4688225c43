// Rademacher's series, with each term computed to only the bits that it needs:
//
//   p(n) = 4 / (24n - 1) · Σ wave(n, k) · (cosh x - sinh x / x),  x = C / k,  C = π √(24n - 1) / 6
//
// The code calls 24n - 1 the radicand.
import big { Integer }
import parallel
import ./growth
import ./long_terms
import ./plan { Plan, Subtotal, stretches }
import ./short_terms
import ./wave { Waves }

// The terms from `first` to `last`, whose precision falls from `first_bits` to `last_bits`.
pub data Stretch { first: Int, last: Int, first_bits: Int, last_bits: Int, subtotal: Subtotal }

// Adds up term 1, terms 2 to 10, terms 11 to 100 and so on. Each term is rounded to about
// `guard_bits` places.
pub fn sum_stretches(n: Int, terms: Int, guard_bits: Size) -> List<Stretch> {
  require n >= 1, terms >= 1

  radicand = Integer.from_int(n).mul_int(24).sub_int(1)
  plan = Plan.new(n, radicand, guard_bits)
  parts = sum_parts(n, terms, radicand, plan)
  ranges = stretches(terms)
  List.filled_by(ranges.size, index => {
    var raw = plan.nothing()
    for part in parts { raw.add(part.get(index) else continue) }
    (first, last) = ranges[index]
    Stretch {
      first,
      last,
      first_bits: plan.term_bits(first),
      last_bits: plan.term_bits(last),
      subtotal: Subtotal { ..raw, sum: raw.sum.scaled(1).at(guard_bits + 2).div(radicand) },
    }
  })
}

// Returns what each of several parts of the series adds to each stretch.
fn sum_parts(n: Int, terms: Int, radicand: Integer, plan: Plan) -> List<List<Subtotal>> {
  last_long = terms.partition_point(before => plan.term_bits(before + 1) > short_terms.max_bits)
  if last_long == 0 { return [sum_short(n, 1, terms, radicand, plan)] }

  families = long_terms.families(last_long, Waves.up_to(n, last_long), plan)
  bits = families[0].bits()

  // The constants take one long chain of steps, so the other cores have all that can be done
  // without.
  (guess, short) = parallel.both_complete(
    () => growth.compute(radicand, growth.guess_bits(bits)),
    () => sum_short(n, last_long + 1, terms, radicand, plan),
  )

  heavy = 1 + families[1..].partition_point(family => family.bits() > growth.guess_bits(bits))
  (constants, (cosines, light)) = parallel.both_complete(
    () => growth.improved(guess, radicand, bits),
    () => {
      cosines = long_terms.shared_cosines(families)
      light = long_terms.sum(families[heavy..], guess, cosines, plan)
      (cosines, light)
    },
  )

  // The first term's products take the most memory, and keep all the cores busy by themselves.
  first = long_terms.sum(families[..1], constants, cosines, plan)
  [short, light, long_terms.sum(families[1..heavy], constants, cosines, plan), first]
}

fn sum_short(n: Int, first: Int, last: Int, radicand: Integer, plan: Plan) -> List<Subtotal> {
  if first > last { return [] }

  waves = Waves.up_to(n, last)
  constants = short_terms.Constants.new(radicand, plan.term_bits(first))
  stretches(last)
    .map(((start, end)) => short_terms.sum(max(start, first), end, waves, plan, constants))
}
