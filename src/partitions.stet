// Decides when the series has settled on a count, and raises the precision until it has. If it was
// asked for too few terms, it takes more.
import big { Integer, power }
import ./fixed { Candidates, Fixed }
import ./recurrence
import ./series { Stretch }
import ./tail

// The tail bound doesn't apply below this.
const first_series_input = 2

// Counts up to here are checked by the recurrence.
pub const largest_small_input = 1000

// No series has 2^32 terms. So with this many guard bits, each would have to be off by 2^60 units
// for the rounding to leave several integers. More bits wouldn't mend such a bug.
const ample_guard_bits = 96

// A number whose partitions can be counted.
pub type Number = Int where it >= 0, "can't be negative"

// How many of the series' terms can be asked for.
pub type Terms = Int where 1 <= it <= 1_000_000, "must be from 1 to 1,000,000"

// The guard bits that can be asked for. Later attempts may have more.
pub type FirstGuardBits = u16

// One pass over the terms. The sum's error covers all of its rounding, but not the tail.
pub data Attempt { guard_bits: Size, stretches: List<Stretch>, sum: Fixed }

// The attempts with one number of terms, as the precision was raised. Each left several integers,
// except that the last left just one if `is_settled`.
pub data Trial { terms: Int, tail_bound: Fixed, attempts: List<Attempt>, is_settled: Bool }

// The last trial settled the value, and one before it had too few terms. There are none if the
// series wasn't needed.
pub data Count { value: Integer, trials: List<Trial>, is_recounted: Bool = false }

fn Attempt.bits_spent(self) -> Int { @stretches.sum(stretch => stretch.subtotal.bits_spent) }

// The precision that was spent over all the attempts.
pub fn Count.bits_spent(self) -> Int {
  @trials.sum(trial => trial.attempts.sum(Attempt.bits_spent))
}

pub fn Count.attempt_count(self) -> Int { @trials.sum(trial => trial.attempts.size) }

// How many terms the accepted sum has.
pub fn Count.terms(self) -> Int { @trials.last()?.terms else 0 }

// Whether the terms that were asked for were given up.
pub fn Count.had_too_few(self) -> Bool { @trials.size > 1 }

// Returns p(n). Without `first_guard_bits` or `asked_terms`, it starts with a precision or a number
// of terms that should be enough.
pub fn count(
  n: Int,
  first_guard_bits: FirstGuardBits? = none,
  asked_terms: Terms? = none,
) -> Count {
  require n >= 0
  claim result.value.sign() > 0
  claim if n >= 2 {
    settles(result.trials, n, result.value) and heeds(result.trials, n, asked_terms)
  }

  claim if n < 2 { result.trials.is_empty() }
  claim result.is_recounted == (n <= 1000)
  claim if n <= 1000 { result.value == recurrence.counts_up_to(n)[n] }

  var found = if n >= first_series_input {
    evaluate(n, first_guard_bits, asked_terms)
  } else {
    Count { value: Integer.from_int(1), trials: [] }
  }

  found.is_recounted = n <= largest_small_input
  if found.is_recounted and found.value != recurrence.counts_up_to(n)[n] {
    panic("the series and the recurrence disagree")
  }

  if found.value.sign() <= 0 { panic("every number has a partition") }

  found
}

spec fn settles(trials: [Trial], n: Int, value: Integer) -> Bool {
  trials.last() is some(trial) and ends_with_only(trial, n, value)
}

// Its last attempt singled out the value, and no earlier one singled out any integer.
spec fn ends_with_only(trial: Trial, n: Int, value: Integer) -> Bool {
  opaque

  latest = trial.attempts.last() else return false
  trial.is_settled
    and leaves_only(latest, n, trial.terms, trial.tail_bound, value)
    and are_unsettled(trial.attempts[..trial.attempts.size - 1], n, trial.terms, trial.tail_bound)
}

// The series' sum, with its rounding error and the tail bound for as many terms, holds the value
// and no other integer.
spec fn leaves_only(tried: Attempt, n: Int, terms: Int, tail_bound: Fixed, value: Integer) -> Bool {
  opaque

  tried == attempt(n, terms, tried.guard_bits)
    and tail_bound == tail.bound(n, terms)
    and tried.sum.widened(tail_bound).holds_only(value)
}

// The terms are those that were asked for. They only give way to the usual number once they've been
// tried, and have left several integers for a reason that no precision should mend.
spec fn heeds(trials: [Trial], n: Int, asked_terms: Terms?) -> Bool {
  opaque

  match trials {
    [only] => only.terms == (asked_terms else tail.terms_needed(n))
    [asked, usual] => asked_terms is some(terms)
      and asked.terms == terms
      and falls_short(asked, n)
      and usual.terms == tail.terms_needed(n)
    else => false
  }
}

spec fn falls_short(trial: Trial, n: Int) -> Bool {
  opaque

  latest = trial.attempts.last() else return false
  not trial.is_settled
    and are_unsettled(trial.attempts, n, trial.terms, trial.tail_bound)
    and is_too_wide(trial.tail_bound, latest.guard_bits)
}

// The bound is 1 or more, or it's 1/4 or more and there were at least 96 guard bits.
spec fn is_too_wide(tail_bound: Fixed, guard_bits: Int) -> Bool {
  opaque

  tail_bound.magnitude() > 0 or (tail_bound.magnitude() > -2 and guard_bits >= 96)
}

spec fn are_unsettled(attempts: [Attempt], n: Int, terms: Int, tail_bound: Fixed) -> Bool {
  every tried in attempts { is_unsettled(tried, n, terms, tail_bound) }
}

// It's a sum of that many terms, whose bounds don't single out an integer.
spec fn is_unsettled(tried: Attempt, n: Int, terms: Int, tail_bound: Fixed) -> Bool {
  opaque

  attempt(n, terms, tried.guard_bits) returns _
    and tried == attempt(n, terms, tried.guard_bits)
    and tail_bound == tail.bound(n, terms)
    and tried.sum.widened(tail_bound) returns _
    and every value: Integer { not tried.sum.widened(tail_bound).holds_only(value) }
}

fn evaluate(n: Int, first_guard_bits: FirstGuardBits?, asked_terms: Terms?) -> Count {
  require n >= first_series_input
  claim settles(result.trials, n, result.value)
  claim heeds(result.trials, n, asked_terms)

  // It keeps a record of as many attempts as it made.
  claim attempt.calls.size == result.attempt_count()

  // The precision can't be raised forever, with the terms that were asked for or with its own.
  claim attempt.calls.size <= if asked_terms is none { 6 } else { 12 }

  var trials = List<Trial>()
  if asked_terms is some(terms) {
    (asked, found) = try_terms(n, terms, first_guard_bits)
    trials.push(asked)
    if take found is some(value) { return Count { value, trials } }
  }

  (usual, found) = try_terms(n, tail.terms_needed(n), first_guard_bits)
  trials.push(usual)
  Count { value: take found else panic("a tail below 1/4 is narrow enough"), trials }
}

// Raises the precision until this many terms leave one integer, which it returns, or until their
// tail is to blame.
fn try_terms(n: Int, terms: Int, first_guard_bits: FirstGuardBits?) -> (Trial, Integer?) {
  require n >= first_series_input
  claim result.0.terms == terms
  claim if result.1 is some(value) { ends_with_only(result.0, n, value) }
  claim if result.1 is none { falls_short(result.0, n) }
  claim attempt.calls.size == result.0.attempts.size
  claim attempt.calls.size <= 6

  tail_bound = tail.bound(n, terms)

  // Each term is off by a few units in its last place.
  var guard_bits: Size = first_guard_bits else u16(terms.bit_width() + 8)
  var attempts = List<Attempt>()
  loop {
    invariant attempt.calls.size == attempts.size and attempts.size <= 5
    invariant guard_bits + 4 >= 4 << attempts.size

    // Whichever way it ends, these are reported as having left several integers.
    invariant are_unsettled(attempts, n, terms, tail_bound)

    latest = attempt(n, terms, guard_bits)
    match candidates(latest.sum, tail_bound) {
      :only(value) => {
        // The count rests on this attempt alone, whatever came before.
        prove leaves_only(latest, n, terms, tail_bound, value)
        attempts.push(latest)
        return (Trial { terms, tail_bound, attempts, is_settled: true }, value)
      }
      :no_integer => panic("the error bounds leave no integer")
      :several => {
        prove is_unsettled(latest, n, terms, tail_bound)
        attempts.push(latest)
      }
    }

    if is_tail_to_blame(tail_bound, guard_bits) {
      return (Trial { terms, tail_bound, attempts, is_settled: false }, none)
    }

    if guard_bits >= ample_guard_bits { panic("more precision didn't narrow the bounds") }

    guard_bits = 2 * guard_bits + 4
  }
}

// A tail bound of 1 or more always leaves several integers. From 1/4 up to 1, it depends on where
// the sum falls, so the precision is raised until the rounding is too small to matter.
fn is_tail_to_blame(tail_bound: Fixed, guard_bits: Size) -> Bool {
  claim result == is_too_wide(tail_bound, guard_bits)

  tail_bound.magnitude() > if guard_bits < ample_guard_bits { 0 } else { -2 }
}

fn candidates(sum: Fixed, tail_bound: Fixed) -> Candidates {
  claim if result is :only(value) { sum.widened(tail_bound).holds_only(value) }
  claim if result is :several {
    every value: Integer { not sum.widened(tail_bound).holds_only(value) }
  }

  // With a tail of at most 1/4, rounding of 1/8 is always good enough, once the sum has 6 places.
  // It has 2 more than the guard bits. Adding in the tail can cost 3 units in the last of them, and
  // with 6 places that's less than the 1/8 that's left.
  spec tail_size = tail_bound.in_units().reach()
  claim if sum.places >= 6
      and 8 * sum.error.value() <= power(2, sum.places)
      and tail_bound.places >= 0
      and 4 * tail_size <= power(2, tail_bound.places) {
    result is not :several
  }

  bounds = sum.widened(tail_bound)
  proof quarter_in_units(
    bounds.error.value() - sum.error.value() - 3,
    sum.places,
    tail_size,
    tail_bound.places,
  )
  proof big.power_of_two_is_monotonic(min(6, sum.places), sum.places)
  bounds.candidates()
}

proof fn quarter_in_units(units: Int, places: Int, tail: Int, tail_places: Int) {
  require units * power(2, tail_places - places) <= tail * power(2, places - tail_places)
  claim if places >= 0 and tail_places >= 0 and 4 * tail <= power(2, tail_places) {
    4 * units <= power(2, places)
  }

  if places >= 0 and tail_places >= 0 and 4 * tail <= power(2, tail_places) {
    if places >= tail_places {
      big.exponents_add(2, tail_places, places - tail_places)
    } else {
      big.exponents_add(2, places, tail_places - places)
    }
  }
}

fn attempt(n: Int, terms: Int, guard_bits: Size) -> Attempt {
  claim result.guard_bits == guard_bits

  stretches = series.sum_stretches(n, terms, guard_bits)
  var sum = Fixed.of(0)
  for stretch in stretches { sum = sum.add(stretch.subtotal.sum) }
  Attempt { guard_bits, stretches, sum }
}
