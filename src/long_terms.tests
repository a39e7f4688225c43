import ./helpers { encloses }
import ./limbs
import ./plan { stretches }
import ./plain { check_sum, radicand_of }

type Last = Int where 1 <= it <= 130

fn check_terms(n: Int, last: Int, guard_bits: Size) {
  plan = Plan.new(n, radicand_of(n), guard_bits)
  all = families(last, Waves.up_to(n, last), plan)
  found = sum(all, growth.compute(radicand_of(n), all[0].bits()), shared_cosines(all), plan)
  for stretch, (first, end) in stretches(last) {
    check_sum(found.get(stretch) else plan.nothing(), n, first, end, plan)
  }
}

test "each stretch is the plain terms' sum, rounded down" (
  small: u16,
  scale: u8,
  last: Last,
  guard_bits: u8,
) {
  check_terms(1 + (Int(small) << (scale % 6)), last, guard_bits)
}

test "so are those of terms that are long enough for transforms" {
  check_terms(each(30_000_000, 30_000_004, 30_000_024), 30, 20)
  check_terms(each(1, 24), 12, 6000)
}

// The numbers are short and exact, so no rounding hides the part that's left out.
test "a term allows for e^-x, when that's too small to work out" {
  term = Term { k: each(1, 5, 40), parent: 1, wave: Wave { weight: 1, angles: [] }, bits: 200 }
  (growing, inverse_c) = (Long.of(3).scaled(each(110, 300)), Long.of(1).scaled(-4))
  precise = Term { ..term, bits: 2000 }.size(growing, inverse_c)
  expect encloses(term.size(growing, inverse_c).to_fixed(), precise.to_fixed())
}

type Number = Int where 1 <= it <= 20_000_000
type LongGuardBits = Int where 1550 <= it <= 2500

// The constants and cosines are far longer than the term needs, as an earlier term's would be. Its
// own work starts once they're ready.
fn lone_term(n: Number, k: Last, guard_bits: LongGuardBits) -> Subtotal {
  spec most_bits = 2 * Plan.new(n, radicand_of(n), guard_bits).term_bits(k) + 200
  tested claim before limbs.mul_from(a, b, _) {
    if shared_cosines returned _ { 64 * max(a.size, b.size) <= most_bits }
  }

  tested claim before long.window(a, _, b, _, _, _) {
    if shared_cosines returned _ { 64 * max(a.size, b.size) <= most_bits }
  }

  plan = Plan.new(n, radicand_of(n), guard_bits)
  wave = Waves.up_to(n, k).get(k) else return plan.nothing()
  term = Term { k, parent: 1, wave, bits: plan.term_bits(k) }
  ample = Term { ..term, bits: 3 * term.bits }
  constants = growth.compute(radicand_of(n), ample.bits)
  exp_c = constants.exp_half_c.squared(ample.bits)
  cosines = shared_cosines([Family { prime: 1, terms: [ample], has_own_cosines: false }])
  term.subtotal(term.root_of(exp_c), constants.inverse_c, Cosines(), cosines, plan)
}

test "no factor in a term's own work has more than twice its bits plus 200" {
  expect lone_term(each(2, 20_000_000), each(1, 2, 3, 12, 128), each(1550, 2500)).evaluated == 1
}

// Each step of a square root rounds up to whole limbs, which adds up to five at any length.
test "a shared cosine has the places of the first term with its denominator, and a few limbs" (
  n: Number,
  last: Last,
  guard_bits: LongGuardBits,
) {
  (plan, waves) = (Plan.new(n, radicand_of(n), guard_bits), Waves.up_to(n, last))
  var most_bits = Map<Int, Int>()
  for k in reverse 1..last + 1 {
    wave = waves.get(k) else continue
    for angle in wave.angles { most_bits[angle.denominator] = plan.term_bits(k) }
  }

  for angle, value in shared_cosines(families(last, waves, plan)) {
    expect most_bits.get(angle.denominator) is some(bits) and value.to_fixed().places <= bits + 384
  }
}
