import math
import sim
import ./cosine { Angle }
import ./helpers { encloses }
import ./plain { check_sum, radicand_of }
import ./series
import ./tail

fn check_terms(n: Int, first: Int, last: Int, guard_bits: Size) {
  plan = Plan.new(n, radicand_of(n), guard_bits)
  constants = Constants.new(radicand_of(n), plan.term_bits(first))
  check_sum(sum(first, last, Waves.up_to(n, last), plan, constants), n, first, last, plan)
}

test "each term is the plain one, rounded down" (small: u16, scale: u8, guard_bits: u8) {
  n = 1 + (Int(small) << (scale % 16))
  k = 1 + n.isqrt() / 320 + Sim.below(1 + n.isqrt() / sim.one_of([1, 8, 100]))
  check_terms(n, k, k, guard_bits)
}

test "so are the terms of several batches and bands" {
  check_terms(each(1, 200, 100_000), 1, 400, each(0, 30))
  check_terms(10_000_000_000, 9000, 10_500, 25)
}

test "and the longest, and those of a huge number" {
  check_terms(3, 1, 12, max_bits - 10)
  check_terms(10_000_000_000, 251, 270, 25)
  check_terms(1_000_000_000_000_000, 600_000, 600_050, 30)
}

// Here k/C is at its largest, and a term's two parts nearly cancel. The guard bits run through
// a whole digit, so that some of them leave the method little to spare.
test "and those near the millionth term of a tiny number" {
  set_time_limit(120s)
  for guard_bits in 20..20 + digit_bits { check_terms(2, 999_950, 1_000_000, guard_bits) }
  for n in [2, 3, 37] {
    for guard_bits in [0, max_bits - 10] { check_terms(n, 999_950, 1_000_000, guard_bits) }
  }
}

// The sum's error mustn't rest on the method being good enough.
test "a method that's too rough leaves bounds that are wide, but right" (small: u16, skip: u8) {
  n = 1 + Int(small)
  plan = Plan.new(n, radicand_of(n), 120)
  constants = Constants.new(radicand_of(n), plan.term_bits(1))
  k = 1 + Int(skip)
  wave = Waves.up_to(n, k).get(k) else return
  planned = Band.new(constants, Method.new(100, 8), false)
  (exp_terms, cos_terms) = (1 + Sim.below(planned.exp_terms), 1 + Sim.below(planned.cos_terms))
  rough = match Sim.below(4) {
    0 => Band.new(constants, Method { ..planned.method, size: 2 + Sim.below(3) }, false)
    1 => Band { ..planned, only_grows: true }
    2 => Band { ..planned, exp_terms, exp_later: inverse_factorial(exp_terms) }
    else => Band { ..planned, cos_terms, cos_later: inverse_factorial(2 * cos_terms) }
  }

  // This makes a unit small enough that the lanes' error is most of the total's.
  values = rough.values([Term.new(k, wave)])
  exponent = 40 - values.error.exponent
  var total = Total()
  total.add(values, 0, wave.weight < 0, exponent)
  found = total.value().scaled(constants.doublings / k + wave.weight.trailing_zeros() - exponent)
  expect encloses(found, plain.sum(n, k, k, Plan.new(n, radicand_of(n), 200)).sum)
}

// Sieving that far would take too long, so the wave is made up, with the largest angle that fits.
test "the last term of the largest number keeps its precision" {
  n = Int.max_value()
  expect tail.terms_needed(n) <= max_term

  angle = Angle { numerator: 3 * max_term - 1000, denominator: 6 * max_term - 1 }
  constants = Constants.new(radicand_of(n), 60)
  band = Band.new(constants, Method.new(60, 1), false)
  var total = Total()
  total.add(band.values([Term.new(max_term, Wave { weight: 1, angles: [angle] })]), 0, false, 60)

  x = math.pi * (24.0 * F64(n)).sqrt() / 6.0 / F64(max_term)
  cosine = (math.pi * 999.5 / F64(angle.denominator)).sin()
  expected = (2.0 * (x.cosh() - x.sinh() / x) * cosine).ldexp(60 - constants.doublings / max_term)
  expect ((total.value().mid.to_float() else 0.0) / expected).is_near(1.0, 1e-10)
}

// 1 + k/C is the longest part of a term's work, and shows which term each lane has.
fn terms_11_to_100_of_a_million() -> Subtotal {
  spec plan = Plan.new(1_000_000, radicand_of(1_000_000), 17)
  tested claim before lanes.multiple(ks, inverse_c, _, _) {
    every k in ks { inverse_c.places() <= 2 * plan.term_bits(k.abs()) + 200 }
  }

  series.sum_stretches(1_000_000, 100, 17)[2].subtotal
}

test "terms 11 to 100 of p(1,000,000) are worked out to about the bits that they're allotted" {
  expect terms_11_to_100_of_a_million().bits_spent == 4596
}
