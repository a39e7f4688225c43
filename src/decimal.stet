// The decimal digits of a long number, with one division and otherwise only products.
//
// A number v of N digits becomes a fraction y, such that y · 10^N is v plus an offset that's from
// 1/8 to 7/8. Its last N/2 digits are then those of y · 10^(N/2) without its whole part, and its
// first N/2 are y's own. Each fraction has a spare limb, and there are far too few roundings of
// that limb to move an offset past 0 or 1.
import big { Nat }
import parallel
import ./fixed { Fixed }
import ./limbs
import ./long { Long }
import ./newton
import ./numeral { Divisor }
import ./product { Factor, Shape }

// Fractions with up to this many digits aren't worth halving.
const leaf_digits = 1100

// Halves with fewer digits than this aren't worth another core.
const min_parallel_digits = 20_000

// 10^19 is the largest power of ten in a word.
const word_digits = 19

// Returns the digits, once they've been read back.
pub fn text(value: Nat, divisors: [Divisor] = []) -> Text {
  claim numeral.agrees(result, value.value(), divisors)

  digits = unchecked_text(value)
  if not numeral.check(digits, value, divisors) { panic("the digits aren't those of the count") }
  digits
}

fn unchecked_text(value: Nat) -> Text {
  most_digits = value.bit_length() * 30_103 / 100_000 + 1  // log10 2, rounded up
  if most_digits <= 2 * leaf_digits { return value.decimal() }

  depth = (most_digits / leaf_digits).bit_width()
  leaf = most_digits.ceil_div(1 << depth)
  var fives = List.filled(1, Long.from_fixed(Fixed.exact(Nat.from_u64(5).pow(leaf).to_integer())))
  while fives.size < depth {
    fives.push(fives[fives.size - 1].squared(value.bit_length()))
  }

  (fraction, splitters) = parallel.both_complete(
    () => first_fraction(value, fives[depth - 1], leaf << depth),
    () => List.filled_by(depth, level => Splitter.new(fives[level], leaf << level)),
  )

  var digits = List<u8>.filled(leaf << depth, 0)
  write(fraction, splitters, edit digits)
  digits.remove_range(0, digits.skip(0, "0"))
  digits.into_text() else panic("digits are text")
}

// log2 10, rounded up
fn fraction_limbs(digits: Size) -> Size { (digits * 33_220 / 10_000 + 1).ceil_div(64) + 1 }

// Returns the limbs of (value + 1/2) / 10^digits. `root` is 5^(digits / 2).
fn first_fraction(value: Nat, root: Long, digits: Size) -> List<u64> {
  size = fraction_limbs(digits)
  centered = Long.from_fixed(Fixed.exact(value.to_integer())).add(Long.of(1).scaled(-1))
  fraction = newton.quotient(centered, root.squared(64 * size), 64 * size).scaled(-digits)
  if fraction.error.exponent > 32 - 64 * size { panic("a quotient was rougher than was asked for") }
  fraction.to_fixed().at(64 * size).mid.magnitude.low_limbs(size)
}

// Cuts fractions of 2 · digits digits in two. 10^digits is `power` times 2^(64 · (digits / 64)).
type Splitter { digits: Size, power: List<u64>, factor: Factor, power_bits: Size }

fn Splitter.new(five_to_digits: Long, digits: Size) -> Splitter {
  require five_to_digits.error.is_zero()

  power = (copy five_to_digits).to_fixed().at(digits % 64).mid.magnitude

  // What wraps around lands below the limbs that are kept.
  operand = fraction_limbs(2 * digits) - digits / 64
  shape = Shape.fitting(
    max(operand + 1, power.limbs.size + fraction_limbs(digits)),
    power.limbs.size,
    operand,
  )
  Splitter {
    digits,
    factor: Factor.of(power.limbs, shape),
    power_bits: power.bit_length() + digits / 64 * 64,
    power: copy power.limbs,
  }
}

// Returns the fractions for the first half of the digits, and for the second.
fn Splitter.split(self, take fraction: List<u64>) -> (List<u64>, List<u64>) {
  size = fraction_limbs(@digits)
  operand = fraction[..fraction.size - @digits / 64]
  second = @factor.times(@power, operand, operand.size - size, operand.size).limbs

  // The first half's offset is the second fraction. If that's within 1/4 of 0 or 1, it's moved
  // toward the middle by between 1/8 and 1/4.
  var first = fraction[fraction.size - size..].list()
  nudge = 64 * size - @power_bits - 2
  word = [u64(1) << (nudge % 64)]
  match second[size - 1] >> 62 {
    0 => _ = limbs.add(edit first[nudge / 64..], word)
    3 => _ = limbs.sub(edit first[nudge / 64..], word)
    else => {}
  }

  (first, second)
}

fn write(take fraction: List<u64>, splitters: [Splitter], edit digits: [u8]) {
  splitter = splitters.last() else return write_leaf(fraction, edit digits)
  (first, second) = splitter.split(fraction)
  rest = splitters[..splitters.size - 1]
  if splitter.digits < min_parallel_digits {
    write(first, rest, edit digits[..splitter.digits])
    write(second, rest, edit digits[splitter.digits..])
  } else {
    digits.parallel_chunks(
      splitter.digits,
      (start, edit half) => write(if start == 0 { first } else { second }, rest, edit half),
    )
  }
}

// Each product with a power of ten carries out the next digits.
fn write_leaf(take fraction: List<u64>, edit digits: [u8]) {
  var at = 0
  while at < digits.size {
    count = min(digits.size - at, word_digits)
    unneeded = fraction.size - fraction_limbs(digits.size - at)
    var word = limbs.mul_word(edit fraction[unneeded..], u64(10).pow(count))
    for i in reverse at..at + count { (digits[i], word) = ('0' + u8(word % 10), word / 10) }
    at += count
  }
}
