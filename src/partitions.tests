import codec
import sha256
import ./helpers { encloses }

type Medium = Int where 2 <= it <= 3000
type FewBits = FirstGuardBits where it <= 12
type Multiple = Int where 0 <= it <= 5000

const direct_counts = recurrence.counts_up_to(3000)

test "the series gives the recurrence's count, at the first attempt" {
  set_time_limit(120s)
  for n in 2..=1500 {
    found = evaluate(n, none, none)
    expect found.value == direct_counts[n] and found.attempt_count() == 1
  }
}

test "0 and 1 have one partition each" {
  expect count(each(0, 1)) == Count { value: Integer.from_int(1), trials: [], is_recounted: true }
}

test "the precision spent covers every attempt, and is 0 without the series" {
  expect count(200).bits_spent() == 367
  expect count(200, 0).bits_spent() == 1022
  expect count(each(0, 1)).bits_spent() == 0
}

test "too few bits are raised until one integer is left" (n: Medium, guard_bits: FewBits) {
  found = evaluate(n, guard_bits, none)
  expect found.value == direct_counts[n] and found.trials.size == 1

  Trial { tail_bound, attempts, .. } = found.trials[0]
  if guard_bits <= 2 { expect attempts.size > 1 }

  expect attempts[0].guard_bits == guard_bits
  for index, tried in attempts {
    bounds = tried.sum.widened(tail_bound)
    expect encloses(bounds, Fixed.exact(found.value))
    expect (bounds.candidates() is :several) == (index < attempts.size - 1)
    if index > 0 { expect tried.guard_bits > attempts[index - 1].guard_bits }
  }
}

// So the precision never has to be raised anywhere near `ample_guard_bits`.
test "rounding is a few units for each term, at any precision" (small: u16, scale: u8) {
  n = 2 + (Int(small) << (scale % 10))
  terms = tail.terms_needed(n)
  for guard_bits in [0, 13, ample_guard_bits, 1400 + Int(scale)] {
    rounding = attempt(n, terms, guard_bits).sum.error_bound()
    expect rounding.magnitude() <= terms.bit_width() + 2 - guard_bits
  }
}

test "however early the series stops, the true count is within the tail bound" (n: Medium) {
  for terms in [1, 2, 3, 5, 10, 25] {
    bounds = attempt(n, terms, 30).sum.widened(tail.bound(n, terms))
    expect encloses(bounds, Fixed.exact(direct_counts[n]))
  }
}

type FewTerms = Terms where it <= 60

test "the terms that are asked for are used just when they can settle the count" (
  n: Medium,
  terms: FewTerms,
  guard_bits: u8?,
) {
  first_guard_bits = guard_bits.map(bits => u16(bits))
  found = evaluate(n, first_guard_bits, terms)
  expect found.value == direct_counts[n] and found.trials[0].terms == terms

  if attempt(n, terms, 300).sum.widened(tail.bound(n, terms)).candidates() is :only(_) {
    expect found.trials is [asked] and asked.is_settled
  } else {
    expect not found.trials[0].is_settled
    expect found.trials[1..] == evaluate(n, first_guard_bits, none).trials
  }
}

fn guard_bits_given_up(n: Int, terms: Terms, first_guard_bits: FirstGuardBits?) -> List<Int> {
  [given_up, _] = evaluate(n, first_guard_bits, terms).trials else return []
  given_up.attempts.map(tried => Int(tried.guard_bits))
}

// The tail bounds after 5, 8 and 10 terms of p(200) are about 7, 0.94 and 0.6. After 8 terms of
// p(205) it's just below 1, but the sum is too far from the count.
test "the precision is only raised while it might make up for the tail" {
  expect guard_bits_given_up(200, 5, none) == [11] and guard_bits_given_up(200, 5, 0) == [0]
  expect guard_bits_given_up(200, each(8, 10), each(none, some(0))) == []
  expect guard_bits_given_up(205, 8, none) == [12, 28, 60, 124]
  expect guard_bits_given_up(205, 8, 0) == [0, 4, 12, 28, 60, 124]
  expect guard_bits_given_up(205, 8, 96) == [96]
}

test "any number of terms gives a tiny number's count" {
  set_time_limit(120s)
  for n in 2..=40 {
    for terms in 1..=24 { expect evaluate(n, none, terms).value == direct_counts[n] }
  }
}

test "asking for the usual number of terms changes nothing" (n: Medium, guard_bits: FewBits?) {
  expect count(n, guard_bits, tail.terms_needed(n)) == count(n, guard_bits)
}

test "Ramanujan's congruences hold" (multiple: Multiple) {
  // 24n - 1 is a multiple of 5 · 7 · 11, and so is p(n).
  value = count(385 * multiple + 369).value
  expect value.div_rem_floor(Integer.from_int(385)) is some(division)
    and division.remainder.is_zero()
}

fn digest_of_count(n: Int) -> Text { codec.hex(sha256.sha256(count(n).value.decimal())) }

// These are from SymPy.
test digest_of_count {
  10_000      => "dd36734ae35486361c5cf72cfb3eb560458caee569166d08aad063efb7d4974c"
  1_000_000   => "0221606b29163a15371e08e5df2ded103e5fad0379234ef8394b7ca8dcd7bc83"
  100_000_000 => "e146316bc91c3ed5737d8dee10d7b5d887ff4cafca5e79c15d41ef3df23798b1"
}
