// Loops over the 64-bit limbs of whole numbers, which have the lowest first.
part proofs/limbs

import big { limbs_value, place_value, power }

// 2^(64 · index), which is what a limb at that index counts.
pub spec fn place(index: Int) -> Int { place_value(2 * index) }

// Adds `other` to the lowest limbs, and returns what's carried out of the highest.
pub fn add(edit limbs: [u64], other: [u64]) -> Int {
  require other.size <= limbs.size
  claim limbs_value(limbs) + result * place(limbs.size)
    == limbs_value(old limbs) + limbs_value(other)
  claim 0 <= result <= 1

  proof value_splits(limbs, other.size)
  carry = add_flipped(edit limbs[..other.size], 0, other, 0, 0)
  out = add_word(edit limbs[other.size..], carry)
  proof value_splits(limbs, other.size)
  out
}

// Subtracts `other` from the lowest limbs, and returns -1 if the highest borrows, or else 0.
pub fn sub(edit limbs: [u64], other: [u64]) -> Int {
  require other.size <= limbs.size
  claim limbs_value(limbs) + result * place(limbs.size)
    == limbs_value(old limbs) - limbs_value(other)
  claim -1 <= result <= 0

  proof value_splits(limbs, other.size)
  carry = add_flipped(edit limbs[..other.size], 0, other, all_bits, 1) - 1
  out = add_word(edit limbs[other.size..], carry)
  proof value_splits(limbs, other.size)
  out
}

pub const all_bits = u64.max_value()

pub spec fn flipped_value(limbs: [u64], flips: u64) -> Int {
  if flips == 0 { limbs_value(limbs) } else { place(limbs.size) - 1 - limbs_value(limbs) }
}

// Adds `other` and a carry of 0 or 1, after flipping all or none of each side's bits, and returns
// the carry out.
pub simd fn add_flipped(
  edit limbs: [u64],
  own_flips: u64,
  other: [u64],
  flips: u64,
  carry_in: Int,
) -> Int {
  require other.size == limbs.size, 0 <= carry_in <= 1
  proved require own_flips == 0 or own_flips == all_bits, flips == 0 or flips == all_bits
  claim limbs_value(limbs) + result * place(limbs.size)
    == flipped_value(old limbs, own_flips) + flipped_value(other, flips) + carry_in
  claim 0 <= result <= 1

  spec sum = Sum {
    left: old limbs,
    left_flips: own_flips,
    right: other,
    right_flips: flips,
    carry_in,
  }

  var carry = u64(carry_in), at: Size = 0
  while at < limbs.size {
    invariant sum.is_done_up_to(min(at, limbs.size), limbs, carry)

    // Unless a sum of two limbs is all ones, what it carries out doesn't depend on what comes in.
    var below = [carry; 8]
    while at + 8 <= limbs.size {
      invariant at <= limbs.size and sum.is_done_up_to(at, limbs, below[7])

      var sums = [u64(0); 8], carries = [u64(0); 8], is_full = false
      for k in 0..8 {
        sums[k] = (limbs[at + k] ^ own_flips) +% (other[at + k] ^ flips)
      }

      for k in 0..8 { is_full |= sums[k] == all_bits }
      if is_full { break }

      for k in 0..8 { carries[k] = u64(sums[k] < (other[at + k] ^ flips)) }

      prove every k in 0..8 { carries[k] == sum.carry_into(at + k + 1) }
      for k in 0..8 {
        sums[k] = sums[k] +% (if k == 0 { below[7] } else { carries[k - 1] })
      }

      prove every k in 0..8 { sums[k] == sum.limb(at + k) }
      for k in 0..8 { limbs[at + k] = sums[k] }
      (below, at) = (carries, at + 8)
    }

    carry = below[7]
    for i in at..min(at + 8, limbs.size) {
      wide = i128(limbs[i] ^ own_flips) + (other[i] ^ flips) + carry
      (limbs[i], carry) = (u64.wrap(wide), u64(wide >> 64))
    }

    at += 8
  }

  proof columns_add_up(sum, limbs, limbs.size)
  Int(carry)
}

// Adds a word of either sign, and returns what's carried out.
pub fn add_word(edit limbs: [u64], word: Int) -> Int {
  claim limbs_value(limbs) + result * place(limbs.size) == limbs_value(old limbs) + word
  claim min(word, 0) <= result <= max(word, 0)

  var carry = word, at = 0
  while carry != 0 and at < limbs.size {
    // What hasn't been added yet is in the carry.
    invariant limbs_value(limbs) + carry * place(at) == limbs_value(old limbs) + word

    sum = i128(limbs[at]) + carry
    proof value_after_carry(limbs, at, u64.wrap(sum), Int(sum >> 64), carry)
    (limbs[at], carry) = (u64.wrap(sum), Int(sum >> 64))
    at += 1
  }

  carry
}

// Takes the two's complement, and returns -1 if that borrows, or 0 if the limbs are all 0.
pub simd fn negate(edit limbs: [u64]) -> Int {
  claim limbs_value(limbs) + result * place(limbs.size) == -limbs_value(old limbs)
  claim -1 <= result <= 0

  for edit limb in limbs { limb = ~limb }
  proof value_of_complement(old limbs, limbs)
  add_word(edit limbs, 1) - 1
}

// Returns the 64 bits from bit `shift` of a pair of limbs.
pub inline fn funnel(low: u64, high: u64, shift: Int) -> u64 {
  (low >> shift) | (high <<% 1 <<% (63 - shift))
}

// Divides by 2^shift, rounding down.
pub simd fn shift_down(edit limbs: [u64], shift: Int) {
  require 0 <= shift < 64, limbs.size > 0
  claim limbs_value(limbs) * (1 << shift) + (old limbs)[0] % (1 << shift) == limbs_value(old limbs)

  for i in 0..limbs.size - 1 { limbs[i] = funnel(limbs[i], limbs[i + 1], shift) }

  limbs[limbs.size - 1] >>= shift
  proof value_after_shift(old limbs, limbs, shift)
}

// Multiplies by a word, and returns the limb that's carried out.
pub fn mul_word(edit limbs: [u64], word: u64) -> u64 {
  claim limbs_value(limbs) + result * place(limbs.size) == limbs_value(old limbs) * word

  var carry: u64 = 0
  for i in 0..limbs.size {
    invariant limbs_value(limbs) + carry * place(i)
      == limbs_value(old limbs) + limbs_value((old limbs)[..i]) * (word - 1)

    (low, high) = product_plus(limbs[i], word, 0, carry)
    proof value_after_carry(limbs, i, low, high, limbs[i] * (word - 1) + carry)
    proof big.prefix_value_step(old limbs, i)
    (limbs[i], carry) = (low, high)
  }

  carry
}

// Returns the low and high limbs of a b + c + carry.
inline fn product_plus(a: u64, b: u64, c: u64, carry: u64) -> (u64, u64) {
  claim result.0 + result.1 * base == a * b + c + carry

  (high, low) = (a.mul_high(b), a *% b)
  partial = low +% c
  total = partial +% carry
  (total, high + u64(partial < low) + u64(total < partial))
}

// Divides by a word, rounding down.
pub fn div_word(edit limbs: [u64], word: u64) {
  require word > 0
  claim 0 <= limbs_value(old limbs) - limbs_value(limbs) * word < word

  var rest: u64 = 0
  for i in reverse 0..limbs.size {
    invariant rest < word and every j in 0..i { limbs[j] == (old limbs)[j] }
    invariant limbs_value(limbs[i..]) * word + rest == limbs_value((old limbs)[i..])

    (quotient, remainder) = rest.div_wide(limbs[i], word)
    (limbs[i], rest) = (quotient, remainder)
  }
}

// Returns the product's limbs from `from` up, by long multiplication. Products of limbs that start
// below `from` are left out, so it's short by at most a.size times 2^64.
pub fn mul_from(a: [u64], b: [u64], from: Size) -> List<u64> {
  require from <= a.size + b.size
  spec shortfall = limbs_value(a) * limbs_value(b) - limbs_value(result) * place(from)
  claim result.size == a.size + b.size - from
  claim 0 <= shortfall <= min(a.size, from) * place(from + 1)

  var out = List<u64>.filled(a.size + b.size - from, 0)
  proof big.value_of_zeros(out)
  proof rows_below(a, b, from)
  for i in max(from - b.size, 0)..a.size {
    // Each pass adds one row, and sets the first limb that no row has reached.
    invariant has_rows(out, a, b, from, i)
    invariant every j in i + b.size - from..out.size { out[j] == 0 }

    skipped = max(from - i, 0)
    spec before = out
    out[i + b.size - from] =
      add_multiple(edit out[i + skipped - from..i + b.size - from], b[skipped..], a[i])
    proof value_after_row(
      before,
      out,
      i + skipped - from,
      i + b.size - from,
      limbs_value(b[skipped..]) * a[i],
    )
    proof one_more_row(before, out, a, b, from, i)
  }

  out
}

// Adds `other` times a word, and returns the limb that's carried out.
inline fn add_multiple(edit limbs: [u64], other: [u64], word: u64) -> u64 {
  require other.size == limbs.size
  claim limbs_value(limbs) + result * place(limbs.size)
    == limbs_value(old limbs) + limbs_value(other) * word

  var carry: u64 = 0
  for i in 0..limbs.size {
    invariant limbs_value(limbs) + carry * place(i)
      == limbs_value(old limbs) + limbs_value(other[..i]) * word

    (low, high) = product_plus(other[i], word, limbs[i], carry)
    proof value_after_carry(limbs, i, low, high, other[i] * word + carry)
    proof big.prefix_value_step(other, i)
    (limbs[i], carry) = (low, high)
  }

  carry
}
