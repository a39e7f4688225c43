import sim
import ./helpers { holds_decimal, sure_places }
import ./plain { check_sum, divisor_of }

fn check_terms(n: Int, first: Int, last: Int, guard_bits: Size) {
  plan = Plan.new(n, divisor_of(n), guard_bits)
  constants = Constants.new(divisor_of(n), plan.term_bits(first))
  check_sum(sum(first, last, Waves.up_to(n, last), plan, constants), n, first, last, plan)
}

test "ln 2 holds the published digits" {
  places = each(0..200)
  expect holds_decimal(
    ln_two(places),
    "0.693147180559945309417232121458176568075500134360255254120680009493393621969",
  )
  expect sure_places(ln_two(places)) >= places - 3
}

test "each term is the plain one, rounded down" (small: u16, scale: u8, guard_bits: u8) {
  n = 1 + (Int(small) << (scale % 16))
  k = 1 + n.isqrt() / 320 + Sim.below(1 + n.isqrt() / sim.one_of([1, 8, 100]))
  check_terms(n, k, k, guard_bits)
}

test "so are the terms of several batches and windows" {
  check_terms(each(1, 200, 100_000), 1, 400, each(0, 30))
  check_terms(10_000_000_000, 9000, 10_500, 25)
}

test "and the longest, and those of a huge number" {
  check_terms(3, 1, 12, max_bits - 10)
  check_terms(10_000_000_000, 251, 270, 25)
  check_terms(1_000_000_000_000_000, 600_000, 600_050, 30)
}
