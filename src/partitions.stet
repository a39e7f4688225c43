// Decides when the series has settled on a count, and raises the precision until it has. If it was
// asked for too few terms, it takes more.
import big { Integer, power }
import ./fixed { Candidates, Fixed }
import ./recurrence
import ./series { Stretch }
import ./tail

// The tail bound doesn't apply below this.
const first_series_input = 2

// Counts up to here are checked by the recurrence.
pub const largest_small_input = 1000

// No series has 2^32 terms. So with this many guard bits, each would have to be off by 2^60 units
// for the rounding to leave several integers. More bits wouldn't mend such a bug.
const ample_guard_bits = 96

// A number whose partitions can be counted.
pub type Number = Int where it >= 0, "can't be negative"

// How many of the series' terms can be asked for.
pub type Terms = Int where 1 <= it <= 1_000_000, "must be from 1 to 1,000,000"

// The guard bits that can be asked for. Later attempts may have more.
pub type FirstGuardBits = u16

// One pass over the terms. The sum's error covers all of its rounding, but not the tail.
pub data Attempt { guard_bits: Size, stretches: List<Stretch>, sum: Fixed }

// The attempts with a number of terms whose tail was too wide to leave one integer.
pub data Shortfall { terms: Int, tail_bound: Fixed, rejected: List<Attempt> }

// How a count was reached. The rejected attempts left more than one possible integer. A shortfall
// came before them all.
pub data Evaluation {
  terms: Int,
  tail_bound: Fixed,
  rejected: List<Attempt>,
  accepted: Attempt,
  shortfall: Shortfall? = none,
}

// `evaluation` is none if the series wasn't needed.
pub data Count { value: Integer, evaluation: Evaluation?, is_recounted: Bool }

fn Attempt.bits_spent(self) -> Int { @stretches.sum(stretch => stretch.subtotal.bits_spent) }

pub fn Evaluation.attempt_count(self) -> Int {
  (@shortfall?.rejected.size else 0) + @rejected.size + 1
}

// How many terms the accepted sum has.
pub fn Count.terms(self) -> Int { @evaluation?.terms else 0 }

// Whether the terms that were asked for were given up.
pub fn Count.had_too_few(self) -> Bool { @evaluation?.shortfall is not none }

// The precision that was spent over all the attempts.
pub fn Count.bits_spent(self) -> Int {
  evaluation = @evaluation else return 0
  given_up = if evaluation.shortfall is some(short) {
    short.rejected.sum(Attempt.bits_spent)
  } else {
    0
  }

  given_up + evaluation.rejected.sum(Attempt.bits_spent) + evaluation.accepted.bits_spent()
}

// Returns p(n). Without `first_guard_bits` or `asked_terms`, it starts with a precision or a number
// of terms that should be enough.
pub fn count(
  n: Int,
  first_guard_bits: FirstGuardBits? = none,
  asked_terms: Terms? = none,
) -> Count {
  require n >= 0
  claim result.value.sign() > 0
  claim if n >= 2 {
    result.evaluation is some(evaluation)
      and settles(evaluation, n, result.value)
      and heeds(evaluation, n, asked_terms)
  }

  claim if n < 2 { result.evaluation is none }
  claim result.is_recounted == (n <= 1000)
  claim if n <= 1000 { result.value == recurrence.counts_up_to(n)[n] }

  var value = Integer.from_int(1), evaluation: Evaluation? = none
  if n >= first_series_input {
    (settled, reached_by) = evaluate(n, first_guard_bits, asked_terms)
    (value, evaluation) = (settled, reached_by)
  }

  is_recounted = n <= largest_small_input
  if is_recounted and value != recurrence.counts_up_to(n)[n] {
    panic("the series and the recurrence disagree")
  }

  if value.sign() <= 0 { panic("every number has a partition") }

  Count { value, evaluation, is_recounted }
}

// The series' sum, with its rounding error and the tail bound for as many terms, holds the value
// and no other integer.
spec fn settles(evaluation: Evaluation, n: Int, value: Integer) -> Bool {
  is_settled(evaluation.accepted, n, evaluation.terms, evaluation.tail_bound, value)
}

spec fn is_settled(tried: Attempt, n: Int, terms: Int, tail_bound: Fixed, value: Integer) -> Bool {
  opaque

  tried == attempt(n, terms, tried.guard_bits)
    and tail_bound == tail.bound(n, terms)
    and tried.sum.widened(tail_bound).holds_only(value)
}

// The terms are those that were asked for. They only give way to the usual number once they've been
// tried, and have left several integers for a reason that no precision should mend.
spec fn heeds(evaluation: Evaluation, n: Int, asked_terms: Terms?) -> Bool {
  opaque

  are_unsettled(evaluation.rejected, n, evaluation.terms, evaluation.tail_bound)
    and if evaluation.shortfall is some(shortfall) {
      asked_terms is some(asked)
        and falls_short(shortfall, n, asked)
        and evaluation.terms == tail.terms_needed(n)
    } else {
      evaluation.terms == (asked_terms else tail.terms_needed(n))
    }
}

spec fn falls_short(shortfall: Shortfall, n: Int, terms: Int) -> Bool {
  latest = shortfall.rejected.last() else return false
  shortfall.terms == terms
    and are_unsettled(shortfall.rejected, n, terms, shortfall.tail_bound)
    and is_too_wide(shortfall.tail_bound, latest.guard_bits)
}

// The bound is 1 or more, or it's 1/4 or more and there were at least 96 guard bits.
spec fn is_too_wide(tail_bound: Fixed, guard_bits: Int) -> Bool {
  opaque

  tail_bound.magnitude() > 0 or (tail_bound.magnitude() > -2 and guard_bits >= 96)
}

spec fn are_unsettled(attempts: [Attempt], n: Int, terms: Int, tail_bound: Fixed) -> Bool {
  every tried in attempts { is_unsettled(tried, n, terms, tail_bound) }
}

// It's a sum of that many terms, whose bounds don't single out an integer.
spec fn is_unsettled(tried: Attempt, n: Int, terms: Int, tail_bound: Fixed) -> Bool {
  opaque

  attempt(n, terms, tried.guard_bits) returns _
    and tried == attempt(n, terms, tried.guard_bits)
    and tail_bound == tail.bound(n, terms)
    and tried.sum.widened(tail_bound) returns _
    and every value: Integer { not tried.sum.widened(tail_bound).holds_only(value) }
}

fn evaluate(
  n: Int,
  first_guard_bits: FirstGuardBits?,
  asked_terms: Terms? = none,
) -> (Integer, Evaluation) {
  require n >= first_series_input
  claim settles(result.1, n, result.0)
  claim heeds(result.1, n, asked_terms)

  // It keeps a record of as many attempts as it made.
  claim attempt.calls.size == result.1.attempt_count()

  // The precision can't be raised forever, with the terms that were asked for or with its own.
  claim attempt.calls.size <= if asked_terms is none { 6 } else { 12 }

  var shortfall: Shortfall? = none
  if asked_terms is some(terms) {
    match try_terms(n, terms, first_guard_bits) {
      :settled(value, evaluation) => return (value, evaluation)
      :too_few(tried) => shortfall = tried
    }
  }

  :settled(value, evaluation) = try_terms(n, tail.terms_needed(n), first_guard_bits)
    else panic("a tail below 1/4 is narrow enough")
  (value, Evaluation { ..evaluation, shortfall })
}

type Outcome = settled(Integer, Evaluation) | too_few(Shortfall)

// Raises the precision until this many terms leave one integer, or their tail is to blame.
fn try_terms(n: Int, terms: Int, first_guard_bits: FirstGuardBits?) -> Outcome {
  require n >= first_series_input
  claim if result is :settled(value, evaluation) {
    settles(evaluation, n, value)
      and evaluation.terms == terms
      and evaluation.shortfall is none
      and are_unsettled(evaluation.rejected, n, terms, evaluation.tail_bound)
  }

  claim if result is :too_few(shortfall) { falls_short(shortfall, n, terms) }
  claim attempt.calls.size == match result {
    :settled(_, evaluation) => evaluation.rejected.size + 1
    :too_few(shortfall) => shortfall.rejected.size
  }

  claim attempt.calls.size <= 6

  tail_bound = tail.bound(n, terms)

  // Each term is off by a few units in its last place.
  var guard_bits: Size = first_guard_bits else u16(terms.bit_width() + 8)
  var rejected = List<Attempt>()
  loop {
    invariant attempt.calls.size == rejected.size and rejected.size <= 5
    invariant guard_bits + 4 >= 4 << rejected.size

    // Whichever way it ends, these are reported as having left several integers.
    invariant are_unsettled(rejected, n, terms, tail_bound)

    latest = attempt(n, terms, guard_bits)
    match candidates(latest.sum, tail_bound) {
      :only(value) => {
        // The count rests on this attempt alone, whatever came before.
        prove is_settled(latest, n, terms, tail_bound, value)
        return :settled(value, Evaluation { terms, tail_bound, rejected, accepted: latest })
      }
      :no_integer => panic("the error bounds leave no integer")
      :several => {
        prove is_unsettled(latest, n, terms, tail_bound)
        rejected.push(latest)
      }
    }

    if is_tail_to_blame(tail_bound, guard_bits) {
      return :too_few(Shortfall { terms, tail_bound, rejected })
    }

    if guard_bits >= ample_guard_bits { panic("more precision didn't narrow the bounds") }

    guard_bits = 2 * guard_bits + 4
  }
}

// A tail bound of 1 or more always leaves several integers. From 1/4 up to 1, it depends on where
// the sum falls, so the precision is raised until the rounding is too small to matter.
fn is_tail_to_blame(tail_bound: Fixed, guard_bits: Size) -> Bool {
  claim result == is_too_wide(tail_bound, guard_bits)

  tail_bound.magnitude() > if guard_bits < ample_guard_bits { 0 } else { -2 }
}

fn candidates(sum: Fixed, tail_bound: Fixed) -> Candidates {
  claim if result is :only(value) { sum.widened(tail_bound).holds_only(value) }
  claim if result is :several {
    every value: Integer { not sum.widened(tail_bound).holds_only(value) }
  }

  // With a tail of at most 1/4, rounding of 1/8 is always good enough, once there are 4 guard bits.
  spec tail_size = tail_bound.in_units().reach()
  claim if sum.places >= 6
      and 8 * sum.error.value() <= power(2, sum.places)
      and tail_bound.places >= 0
      and 4 * tail_size <= power(2, tail_bound.places) {
    result is not :several
  }

  bounds = sum.widened(tail_bound)
  proof quarter_in_units(
    bounds.error.value() - sum.error.value() - 3,
    sum.places,
    tail_size,
    tail_bound.places,
  )
  proof big.power_of_two_is_monotonic(min(6, sum.places), sum.places)
  bounds.candidates()
}

proof fn quarter_in_units(units: Int, places: Int, tail: Int, tail_places: Int) {
  require units * power(2, tail_places - places) <= tail * power(2, places - tail_places)
  claim if places >= 0 and tail_places >= 0 and 4 * tail <= power(2, tail_places) {
    4 * units <= power(2, places)
  }

  if places >= 0 and tail_places >= 0 and 4 * tail <= power(2, tail_places) {
    if places >= tail_places {
      big.exponents_add(2, tail_places, places - tail_places)
    } else {
      big.exponents_add(2, places, tail_places - places)
    }
  }
}

fn attempt(n: Int, terms: Int, guard_bits: Size) -> Attempt {
  claim result.guard_bits == guard_bits

  stretches = series.sum_stretches(n, terms, guard_bits)
  var sum = Fixed.of(0)
  for stretch in stretches { sum = sum.add(stretch.subtotal.sum) }
  Attempt { guard_bits, stretches, sum }
}
