import ./helpers { encloses }
import ./plan { stretches }
import ./plain { check_sum, divisor_of }

type Last = Int where 1 <= it <= 130

fn check_terms(n: Int, last: Int, guard_bits: Size) {
  plan = Plan.new(n, divisor_of(n), guard_bits)
  all = families(last, Waves.up_to(n, last), plan)
  found = sum(all, growth.compute(divisor_of(n), all[0].bits()), shared_cosines(all), plan)
  for stretch, (first, end) in stretches(last) {
    check_sum(found.get(stretch) else plan.nothing(), n, first, end, plan)
  }
}

test "each stretch is the plain terms' sum, rounded down" (
  small: u16,
  scale: u8,
  last: Last,
  guard_bits: u8,
) {
  check_terms(1 + (Int(small) << (scale % 6)), last, guard_bits)
}

test "so are those of terms that are long enough for transforms" {
  check_terms(each(30_000_000, 30_000_004, 30_000_024), 30, 20)
  check_terms(each(1, 24), 12, 6000)
}

// The numbers are short and exact, so no rounding hides the part that's left out.
test "a term allows for e^-x, when that's too small to work out" {
  term = Term { k: each(1, 5, 40), parent: 1, wave: Wave { weight: 1, angles: [] }, bits: 200 }
  (growing, inverse_c) = (Long.of(3).scaled(each(110, 300)), Long.of(1).scaled(-4))
  precise = Term { ..term, bits: 2000 }.size(growing, inverse_c)
  expect encloses(term.size(growing, inverse_c).to_fixed(), precise.to_fixed())
}
