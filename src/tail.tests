import math { pi }
import ./helpers { to_float }

type Number = Int where it >= 2

fn formula(n: Int, terms: Int) -> F64 {
  count = F64(terms)
  flat = 44.0 * pi * pi / (225.0 * F64(3).sqrt()) / count.sqrt()
  sinh = (pi / count * (2.0 * F64(n) / 3.0).sqrt()).sinh()
  flat + pi * F64(2).sqrt() / 75.0 * (count / F64(n - 1)).sqrt() * sinh
}

test "the bound is Rademacher's, rounded up a little" (n: Number, extra_terms: u16) {
  terms = n.isqrt() / 30 + 1 + extra_terms
  expect 1.0 <= to_float(bound(n, terms)) / formula(n, terms) <= 1.0001
}

test "so it is for the fewest and the most terms that can be asked for" {
  (n, terms) = (each(2, 200, 10_000), each(1, 2, 1_000_000))
  expect 1.0 <= to_float(bound(n, terms)) / formula(n, terms) <= 1.001
}

test "no more terms are taken than bring the tail below a quarter" (n: Number) {
  terms = terms_needed(n)
  expect formula(n, terms) < 0.25 and formula(n, terms - 1) > 0.2499
}

test "rounding the bound up can cost a term" {
  expect terms_needed(445_997_218) == 7128 and formula(445_997_218, 7127) < 0.25
}

test "there are enough terms at both ends of the range" {
  n = each(2, 3, 4, 100, Int.max_value())
  expect formula(n, terms_needed(n)) < 0.25
}
