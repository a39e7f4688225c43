// Loops over the 64-bit limbs of whole numbers, which have the lowest first.

// Adds `other` to the lowest limbs, and returns what's carried out of the highest.
pub fn add(edit limbs: [u64], other: [u64]) -> Int {
  require other.size <= limbs.size

  carry = add_flipped(edit limbs[..other.size], 0, other, 0, 0)
  add_word(edit limbs[other.size..], carry)
}

// Subtracts `other` from the lowest limbs, and returns -1 if the highest borrows, or else 0.
pub fn sub(edit limbs: [u64], other: [u64]) -> Int {
  require other.size <= limbs.size

  carry = add_flipped(edit limbs[..other.size], 0, other, all_bits, 1) - 1
  add_word(edit limbs[other.size..], carry)
}

pub const all_bits = u64.max_value()

// Adds `other` and a carry of 0 or 1, after flipping some bits of each side's limbs, and returns
// the carry out.
pub simd fn add_flipped(
  edit limbs: [u64],
  own_flips: u64,
  other: [u64],
  flips: u64,
  carry_in: Int,
) -> Int {
  require other.size == limbs.size, 0 <= carry_in <= 1

  var carry = u64(carry_in), at: Size = 0
  while at < limbs.size {
    // Unless a sum of two limbs is all ones, what it carries out doesn't depend on what comes in.
    var below = [carry; 8]
    while at + 8 <= limbs.size {
      var sums = [u64(0); 8], carries = [u64(0); 8], is_full = false
      for k in 0..8 {
        sums[k] = (limbs[at + k] ^ own_flips) +% (other[at + k] ^ flips)
      }

      for k in 0..8 { is_full |= sums[k] == all_bits }
      if is_full { break }

      for k in 0..8 { carries[k] = u64(sums[k] < (other[at + k] ^ flips)) }
      for k in 0..8 {
        sums[k] = sums[k] +% (if k == 0 { below[7] } else { carries[k - 1] })
      }

      for k in 0..8 { limbs[at + k] = sums[k] }
      (below, at) = (carries, at + 8)
    }

    carry = below[7]
    for i in at..min(at + 8, limbs.size) {
      sum = i128(limbs[i] ^ own_flips) + (other[i] ^ flips) + carry
      (limbs[i], carry) = (u64.wrap(sum), u64(sum >> 64))
    }

    at += 8
  }

  Int(carry)
}

// Adds a word of either sign, and returns what's carried out.
pub fn add_word(edit limbs: [u64], word: Int) -> Int {
  var carry = word, at = 0
  while carry != 0 and at < limbs.size {
    sum = i128(limbs[at]) + carry
    (limbs[at], carry) = (u64.wrap(sum), Int(sum >> 64))
    at += 1
  }

  carry
}

// Takes the two's complement, and returns -1 if that borrows, or 0 if the limbs are all 0.
pub simd fn negate(edit limbs: [u64]) -> Int {
  for edit limb in limbs { limb = ~limb }
  add_word(edit limbs, 1) - 1
}

// Returns the 64 bits from bit `shift` of a pair of limbs.
pub inline fn funnel(low: u64, high: u64, shift: Int) -> u64 {
  (low >> shift) | (high <<% 1 <<% (63 - shift))
}

// Divides by 2^shift, rounding down.
pub simd fn shift_down(edit limbs: [u64], shift: Int) {
  require 0 <= shift < 64, limbs.size > 0

  for i in 0..limbs.size - 1 { limbs[i] = funnel(limbs[i], limbs[i + 1], shift) }
  limbs[limbs.size - 1] >>= shift
}

// Multiplies by a word, and returns the limb that's carried out.
pub fn mul_word(edit limbs: [u64], word: u64) -> u64 {
  var carry: u64 = 0
  for edit limb in limbs {
    (high, low) = (limb.mul_high(word), limb *% word)
    limb = low +% carry
    carry = high + u64(limb < low)
  }

  carry
}

// Divides by a word, rounding down.
pub fn div_word(edit limbs: [u64], word: u64) {
  require word > 0

  var rest: u64 = 0
  for i in reverse 0..limbs.size {
    (quotient, remainder) = rest.div_wide(limbs[i], word)
    (limbs[i], rest) = (quotient, remainder)
  }
}

// Returns the product's limbs from `from` up, by long multiplication. Products of limbs that start
// below `from` are left out, so it's short by less than min(a.size, b.size) times 2^64.
pub fn mul_from(a: [u64], b: [u64], from: Size) -> List<u64> {
  require from <= a.size + b.size

  var out = List<u64>.filled(a.size + b.size - from, 0)
  for i in max(from - b.size, 0)..a.size {
    skipped = max(from - i, 0)
    out[i + b.size - from] =
      add_multiple(edit out[i + skipped - from..i + b.size - from], b[skipped..], a[i])
  }

  out
}

// Adds `other` times a word, and returns the limb that's carried out.
inline fn add_multiple(edit limbs: [u64], other: [u64], word: u64) -> u64 {
  require other.size == limbs.size

  var carry: u64 = 0
  for i in 0..limbs.size {
    (high, low) = (other[i].mul_high(word), other[i] *% word)
    partial = low +% limbs[i]
    limbs[i] = partial +% carry
    carry = high + u64(partial < low) + u64(limbs[i] < partial)
  }

  carry
}
