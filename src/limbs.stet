// Loops over the 64-bit limbs of whole numbers, which have the lowest first.

// Adds `other` to the lowest limbs, and returns what's carried out of the highest.
pub fn add(edit limbs: [u64], other: [u64]) -> u64 {
  require other.size <= limbs.size

  var carry: u64 = 0
  for i in 0..other.size {
    sum = i128(limbs[i]) + other[i] + carry
    (limbs[i], carry) = (u64.wrap(sum), u64(sum >> 64))
  }

  u64(add_word(edit limbs[other.size..], Int(carry)))
}

// Subtracts `other` from the lowest limbs, and returns what's borrowed by the highest.
pub fn sub(edit limbs: [u64], other: [u64]) -> u64 {
  require other.size <= limbs.size

  var borrow: u64 = 0
  for i in 0..other.size {
    gap = i128(limbs[i]) - other[i] - borrow
    (limbs[i], borrow) = (u64.wrap(gap), u64(gap < 0))
  }

  u64(-add_word(edit limbs[other.size..], -Int(borrow)))
}

// Adds a word of either sign, and returns what's carried out.
pub fn add_word(edit limbs: [u64], word: Int) -> Int {
  var carry = word, at = 0
  while carry != 0 and at < limbs.size {
    sum = i128(limbs[at]) + carry
    (limbs[at], carry) = (u64.wrap(sum), Int(sum >> 64))
    at += 1
  }

  carry
}

// Takes the two's complement.
pub simd fn negate(edit limbs: [u64]) {
  for edit limb in limbs { limb = ~limb }
  _ = add_word(edit limbs, 1)
}

// Returns the 64 bits from bit `shift` of a pair of limbs.
pub inline fn funnel(low: u64, high: u64, shift: Int) -> u64 {
  (low >> shift) | (high <<% 1 <<% (63 - shift))
}

// Divides by 2^shift, rounding down.
pub simd fn shift_down(edit limbs: [u64], shift: Int) {
  require 0 <= shift < 64, limbs.size > 0

  for i in 0..limbs.size - 1 { limbs[i] = funnel(limbs[i], limbs[i + 1], shift) }
  limbs[limbs.size - 1] >>= shift
}

// Multiplies by a word, and returns the limb that's carried out.
pub fn mul_word(edit limbs: [u64], word: u64) -> u64 {
  var carry: u64 = 0
  for edit limb in limbs {
    (high, low) = (limb.mul_high(word), limb *% word)
    limb = low +% carry
    carry = high +% u64(limb < low)
  }

  carry
}

// Divides by a word, rounding down.
pub fn div_word(edit limbs: [u64], word: u64) {
  require word > 0

  var rest: u64 = 0
  for i in reverse 0..limbs.size {
    (quotient, remainder) = rest.div_wide(limbs[i], word)
    (limbs[i], rest) = (quotient, remainder)
  }
}

// Returns the product's limbs from `from` up, by long multiplication. Products of limbs that start
// below `from` are left out, so it's short by less than min(a.size, b.size) times 2^64.
pub fn mul_from(a: [u64], b: [u64], from: Size) -> List<u64> {
  require from <= a.size + b.size

  var out = List<u64>.filled(a.size + b.size - from, 0)
  for i in max(from - b.size, 0)..a.size {
    skipped = max(from - i, 0)
    out[i + b.size - from] =
      add_multiple(edit out[i + skipped - from..i + b.size - from], b[skipped..], a[i])
  }

  out
}

// Adds `other` times a word, and returns the limb that's carried out.
inline fn add_multiple(edit limbs: [u64], other: [u64], word: u64) -> u64 {
  require other.size == limbs.size

  var carry: u64 = 0
  for i in 0..limbs.size {
    (high, low) = (other[i].mul_high(word), other[i] *% word)
    partial = low +% limbs[i]
    limbs[i] = partial +% carry
    carry = high +% u64(partial < low) +% u64(limbs[i] < partial)
  }

  carry
}
