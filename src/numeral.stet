// Reads decimal digits back, to check them against the number that they came from. That takes a
// hundredth of the time of finding them, and shares none of its long products.
import big { Nat, limbs_value }
import ./limbs

pub type Divisor = Nat where not it.is_zero()

// The largest prime in a word. One wrong digit always changes the remainder by it, and so do all
// but one in 2^64 of random mistakes.
pub const check_prime: u64 = 0xffff_ffff_ffff_ffc5

// 10^18 is the largest power of ten in an Int.
const word_digits = 18

// The number that's been read so far may grow by this many limbs before it's divided.
const spare_limbs = 12

pub spec fn number_of(digits: [u8]) -> Int { value_of_digits(digits, 10) }

// The digits have no leading 0, and their number has the same remainders as `value`, by the prime
// and by each divisor.
pub spec fn agrees(digits: [u8], value: Int, divisors: [Divisor]) -> Bool {
  digits.size > 0
    and (digits.size == 1 or digits[0] != '0')
    and (every digit in digits { digit.is_digit() })
    and number_of(digits) % check_prime == value % check_prime
    and every divisor in divisors {
      divisor.value() > 0 and number_of(digits) % divisor.value() == value % divisor.value()
    }
}

pub fn check(digits: [u8], value: Nat, divisors: [Divisor]) -> Bool {
  claim if result { agrees(digits, value.value(), divisors) }

  if digits.is_empty() or (digits.size > 1 and digits[0] == '0') { return false }

  // One pass does for all the divisors.
  var modulus = Nat.from_u64(check_prime)
  for at, divisor in divisors {
    invariant if number_of(digits) % modulus.value() == value.value() % modulus.value() {
      number_of(digits) % check_prime == value.value() % check_prime and every i in 0..at {
        number_of(digits) % divisors[i].value() == value.value() % divisors[i].value()
      }
    }

    proof same_remainder_by_factor(
      number_of(digits),
      value.value(),
      divisor.value(),
      modulus.value(),
    )
    modulus = modulus.mul(divisor)
  }

  found = read_modulo(digits, modulus) else return false
  found == remainder(value, modulus)
}

// Returns none if a byte isn't a digit.
fn read_modulo(digits: [u8], modulus: Nat) -> Nat? {
  proved require modulus.value() > 0
  claim (result is not none) == every digit in digits { digit.is_digit() }
  claim if result is some(found) { found.value() == number_of(digits) % modulus.value() }

  var rest = List<u64>(), at = 0
  spec var wraps = 0
  while at < digits.size {
    invariant number_of(digits[..at]) == limbs_value(rest) + wraps * modulus.value()

    end = min(at + word_digits, digits.size)
    word = try digits[at..end].parse_digits(10)
    scale = u64(10).pow(end - at)
    proof digits_join(digits, at, end)
    append_word(edit rest, scale, word)
    spec wraps *= scale
    if rest.size > modulus.limbs.size + spare_limbs {
      spec wraps += limbs_value(rest) / modulus.value()
      rest = remainder(Nat.from_limbs(rest), modulus).limbs
    }

    at = end
  }

  remainder(Nat.from_limbs(rest), modulus)
}

inline fn append_word(edit number: List<u64>, scale: u64, word: Int) {
  proved require word >= 0
  claim limbs_value(number) == limbs_value(old number) * scale + word

  high = limbs.mul_word(edit number, scale)
  carry = limbs.add_word(edit number, word)
  top = high + u64(carry)
  proof big.value_after_push(number, top)
  number.push(top)
}

pub fn remainder(value: Nat, divisor: Nat) -> Nat {
  claim divisor.value() > 0 and result.value() == value.value() % divisor.value()

  division = value.div_rem(divisor) else panic("a divisor isn't 0")
  division.remainder
}

proof fn digits_join(digits: [u8], at: Int, end: Int) {
  require 0 <= at <= end <= digits.size
  decreases end
  claim number_of(digits[..end])
    == number_of(digits[..at]) * Int(10).power(end - at) + number_of(digits[at..end])

  if end > at { digits_join(digits, at, end - 1) }
}

proof fn same_remainder_by_factor(a: Int, b: Int, factor: Int, other: Int) {
  require a >= 0, b >= 0, factor > 0, other > 0
  claim factor * other > 0
  claim if a % (factor * other) == b % (factor * other) { a % factor == b % factor }
}
