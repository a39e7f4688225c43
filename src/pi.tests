import ./helpers { encloses, holds_decimal, sure_bits }

const published =
  "3.1415926535897932384626433832795028841971693993751058209749445923078164062862089986280348"

test "pi holds the published digits, at each precision" {
  bits = each(0..250)
  expect holds_decimal(compute(bits), published)
  expect sure_bits(compute(bits)) >= bits
}

test "a long pi is inside a shorter one" {
  bits = each(1000, 12_345)
  expect encloses(compute(bits), compute(2 * bits))
  expect sure_bits(compute(bits)) >= bits
}

// Rounding would hide a wrong allowance for the later terms, unless they're much larger than it.
test "a series that stops early allows for the rest" {
  terms = each(1..=12)
  found = from_terms(terms, 900)
  expect encloses(found, compute(1200))

  // The sum is a whole number, so with fewer terms its own rounding is the larger part.
  if terms >= 4 { expect sure_bits(found) >= bits_per_term * terms - 12 }
}
