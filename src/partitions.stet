// Decides when the series has settled on a count, and raises the precision until it has.
import big { Integer, power }
import ./fixed { Candidates, Fixed }
import ./recurrence
import ./series { Stretch }
import ./tail

// The tail bound doesn't apply below this.
const first_series_input = 2

// Counts up to here are checked by the recurrence.
pub const largest_small_input = 1000

// No series has 2^32 terms. So with this many guard bits, each would have to be off by 2^60 units
// for the rounding to leave several integers. More bits wouldn't mend such a bug.
const ample_guard_bits = 96

// One pass over the terms. The sum's error covers all of its rounding, but not the tail.
pub data Attempt { guard_bits: Size, stretches: List<Stretch>, sum: Fixed }

// How a count was reached. The rejected attempts left more than one possible integer.
pub data Evaluation { terms: Int, tail_bound: Fixed, rejected: List<Attempt>, accepted: Attempt }

// `evaluation` is none if the series wasn't needed.
pub data Count { value: Integer, evaluation: Evaluation?, is_recounted: Bool }

fn Attempt.bits_spent(self) -> Int { @stretches.sum(stretch => stretch.subtotal.bits_spent) }

// The precision that was spent over all the attempts.
pub fn Count.bits_spent(self) -> Int {
  evaluation = @evaluation else return 0
  evaluation.rejected.sum(Attempt.bits_spent) + evaluation.accepted.bits_spent()
}

// Returns p(n). Without `first_guard_bits`, it starts with a precision that should be enough.
pub fn count(n: Int, first_guard_bits: Size? = none) -> Count {
  require n >= 0
  claim if n >= 2 {
    result.evaluation is some(evaluation) and settles(evaluation, n, result.value)
  }

  claim result.is_recounted == (n <= 1000)
  claim if n <= 1000 { result.value == recurrence.counts_up_to(n)[n] }

  var value = Integer.from_int(1), evaluation: Evaluation? = none
  if n >= first_series_input {
    (settled, reached_by) = evaluate(n, first_guard_bits)
    (value, evaluation) = (settled, reached_by)
  }

  is_recounted = n <= largest_small_input
  if is_recounted and value != recurrence.counts_up_to(n)[n] {
    panic("the series and the recurrence disagree")
  }

  Count { value, evaluation, is_recounted }
}

// The series' sum, with its rounding error and the tail bound for as many terms, holds the value
// and no other integer.
spec fn settles(evaluation: Evaluation, n: Int, value: Integer) -> Bool {
  evaluation.accepted == attempt(n, evaluation.terms, evaluation.accepted.guard_bits)
    and evaluation.tail_bound == tail.bound(n, evaluation.terms)
    and evaluation.accepted.sum.widened(evaluation.tail_bound).holds_only(value)
}

fn evaluate(n: Int, first_guard_bits: Size?) -> (Integer, Evaluation) {
  require n >= first_series_input
  claim settles(result.1, n, result.0)

  // The precision can't be raised forever.
  claim attempt.calls.size <= 6

  terms = tail.terms_needed(n)
  tail_bound = tail.bound(n, terms)

  // Each term is off by a few units in its last place.
  var guard_bits: Size = first_guard_bits else terms.bit_width() + 8, rejected = List<Attempt>()
  loop {
    invariant attempt.calls.size == rejected.size and rejected.size <= 5
    invariant guard_bits + 4 >= 4 << rejected.size

    latest = attempt(n, terms, guard_bits)
    match candidates(latest.sum, tail_bound) {
      :only(value) => return (value, Evaluation { terms, tail_bound, rejected, accepted: latest })
      :no_integer => panic("the error bounds leave no integer")
      :several => rejected.push(latest)
    }

    if guard_bits >= ample_guard_bits { panic("more precision didn't narrow the bounds") }

    guard_bits = 2 * guard_bits + 4
  }
}

fn candidates(sum: Fixed, tail_bound: Fixed) -> Candidates {
  claim if result is :only(value) { sum.widened(tail_bound).holds_only(value) }
  claim if result is :several {
    every value: Integer { not sum.widened(tail_bound).holds_only(value) }
  }

  // With a tail of at most 1/4, rounding of 1/8 is always good enough, once there are 4 guard bits.
  spec tail_size = tail_bound.in_units().reach()
  claim if sum.places >= 6
      and 8 * sum.error.value() <= power(2, sum.places)
      and tail_bound.places >= 0
      and 4 * tail_size <= power(2, tail_bound.places) {
    result is not :several
  }

  bounds = sum.widened(tail_bound)
  proof quarter_in_units(
    bounds.error.value() - sum.error.value() - 3,
    sum.places,
    tail_size,
    tail_bound.places,
  )
  proof big.power_of_two_is_monotonic(min(6, sum.places), sum.places)
  bounds.candidates()
}

proof fn quarter_in_units(units: Int, places: Int, tail: Int, tail_places: Int) {
  require units * power(2, tail_places - places) <= tail * power(2, places - tail_places)
  claim if places >= 0 and tail_places >= 0 and 4 * tail <= power(2, tail_places) {
    4 * units <= power(2, places)
  }

  if places >= 0 and tail_places >= 0 and 4 * tail <= power(2, tail_places) {
    if places >= tail_places {
      big.exponents_add(2, tail_places, places - tail_places)
    } else {
      big.exponents_add(2, places, tail_places - places)
    }
  }
}

fn attempt(n: Int, terms: Int, guard_bits: Size) -> Attempt {
  stretches = series.sum_stretches(n, terms, guard_bits)
  var sum = Fixed.of(0)
  for stretch in stretches { sum = sum.add(stretch.subtotal.sum) }
  Attempt { guard_bits, stretches, sum }
}
