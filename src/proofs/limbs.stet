part of limbs

pub const base = i128(1) << 64

pub proof fn places_add(a: Int, b: Int) {
  require a >= 0, b >= 0
  claim place(a + b) == place(a) * place(b)

  big.place_value_of_sum(2 * a, 2 * b)
}

pub proof fn places_grow(low: Int, high: Int) {
  require 0 <= low <= high
  claim place(low) <= place(high)

  places_add(low, high - low)
}

pub proof fn next_place(index: Int) {
  require index >= 0
  claim place(index + 1) == place(index) * base
}

pub proof fn value_splits(limbs: [u64], at: Int) {
  require 0 <= at <= limbs.size
  claim limbs_value(limbs) == limbs_value(limbs[..at]) + place(at) * limbs_value(limbs[at..])
  claim place(limbs.size) == place(at) * place(limbs.size - at)
  claim limbs_value(limbs[..at]) < place(at)

  big.value_of_concat(limbs[..at], limbs[at..])
}

proof fn value_after_carry(limbs: [u64], at: Int, limb: u64, carry: Int, added: Int) {
  require 0 <= at < limbs.size, limb + carry * base == limbs[at] + added
  claim limbs_value(limbs.with_item_at(at, limb)) + carry * place(at + 1)
    == limbs_value(limbs) + added * place(at)
}

// A sum as it's done by hand, a column at a time.
spec data Sum { left: [u64], left_flips: u64, right: [u64], right_flips: u64, carry_in: Int }

spec fn Sum.column(self, i: Int) -> Int {
  claim 0 <= result <= 2 * base - 2

  Int((@left.get(i) else 0) ^ @left_flips) + ((@right.get(i) else 0) ^ @right_flips)
}

spec fn Sum.carry_into(self, i: Int) -> Int {
  decreases i
  claim 0 <= result <= 1

  if i <= 0 { Int(@carry_in > 0) } else { Int(@column(i - 1) + @carry_into(i - 1) >= base) }
}

spec fn Sum.limb(self, i: Int) -> Int { @column(i) + @carry_into(i) - base * @carry_into(i + 1) }

spec fn Sum.is_done_up_to(self, at: Int, limbs: [u64], carry: Int) -> Bool {
  0 <= at <= limbs.size
    and limbs.size == @left.size
    and carry == @carry_into(at)
    and (every i in 0..at { limbs[i] == @limb(i) })
    and (every i in at..limbs.size { limbs[i] == @left[i] })
}

proof fn columns_add_up(sum: Sum, limbs: [u64], end: Int) {
  require 0 <= end <= limbs.size, limbs.size == sum.left.size, limbs.size == sum.right.size
  require sum.left_flips == 0 or sum.left_flips == all_bits
  require sum.right_flips == 0 or sum.right_flips == all_bits
  require every i in 0..limbs.size { limbs[i] == sum.limb(i) }
  decreases end
  claim limbs_value(limbs[..end]) + sum.carry_into(end) * place(end)
    == flipped_value(sum.left[..end], sum.left_flips)
      + flipped_value(sum.right[..end], sum.right_flips)
      + sum.carry_into(0)

  if end > 0 {
    i = end - 1
    columns_add_up(sum, limbs, i)
    big.prefix_value_step(limbs, i)
    flipped_step(sum.left, sum.left_flips, i)
    flipped_step(sum.right, sum.right_flips, i)
    next_place(i)
  }
}

proof fn flipped_step(limbs: [u64], flips: u64, i: Int) {
  require 0 <= i < limbs.size, flips == 0 or flips == all_bits
  claim flipped_value(limbs[..i + 1], flips)
    == flipped_value(limbs[..i], flips) + place(i) * (limbs[i] ^ flips)

  big.prefix_value_step(limbs, i)
  next_place(i)
  if flips == 0 {
    multiply_both_sides(limbs[i] ^ flips, limbs[i], place(i))
  } else {
    multiply_both_sides(limbs[i] ^ flips, base - 1 - limbs[i], place(i))
  }
}

proof fn value_of_complement(before: [u64], after: [u64]) {
  require after.size == before.size, every i in 0..after.size { after[i] == all_bits - before[i] }
  claim limbs_value(after) + limbs_value(before) + 1 == place(after.size)

  if after.size > 0 { value_of_complement(before[1..], after[1..]) }
}

proof fn funnel_shifts(low: u64, high: u64, shift: Int) {
  require 0 <= shift < 64
  claim funnel(low, high, shift) * (1 << shift) + low % (1 << shift)
    == low + base * (high % (1 << shift))
}

proof fn value_after_shift(before: [u64], after: [u64], shift: Int) {
  require 0 <= shift < 64, after.size == before.size, after.size > 0
  require every i in 0..after.size - 1 { after[i] == funnel(before[i], before[i + 1], shift) }
  require after[after.size - 1] == before[after.size - 1] >> shift
  claim limbs_value(after) * (1 << shift) + before[0] % (1 << shift) == limbs_value(before)

  if after.size > 1 {
    value_after_shift(before[1..], after[1..], shift)
    funnel_shifts(before[0], before[1], shift)
  }
}

// `out` has the product of b and a's first limbs, apart from what starts below `from`.
spec fn has_rows(out: [u64], a: [u64], b: [u64], from: Int, rows: Int) -> Bool {
  0 <= rows <= a.size
    and 0
      <= limbs_value(a[..rows]) * limbs_value(b) - limbs_value(out) * place(from)
      <= min(rows, from) * place(from + 1)
}

proof fn rows_below(a: [u64], b: [u64], from: Int) {
  require 0 <= from <= a.size + b.size

  spec rows = max(from - b.size, 0)
  claim 0 <= limbs_value(a[..rows]) * limbs_value(b) <= rows * place(from + 1)

  if rows > 0 {
    big.value_upper_bound(b)
    product_grows(limbs_value(a[..rows]), limbs_value(b), place(rows), place(b.size))
    places_add(rows, b.size)
  }
}

proof fn value_after_row(before: [u64], after: [u64], start: Int, end: Int, added: Int) {
  require 0 <= start <= end < before.size, after.size == before.size, before[end] == 0
  require after[..start] == before[..start], after[end + 1..] == before[end + 1..]
  require limbs_value(after[start..end]) + after[end] * place(end - start)
    == limbs_value(before[start..end]) + added
  claim limbs_value(after) == limbs_value(before) + added * place(start)

  value_around(before, start, end)
  value_around(after, start, end)
}

proof fn value_around(limbs: [u64], start: Int, end: Int) {
  require 0 <= start <= end < limbs.size
  claim limbs_value(limbs)
    == limbs_value(limbs[..start])
      + place(start) * (limbs_value(limbs[start..end]) + limbs[end] * place(end - start))
      + place(end + 1) * limbs_value(limbs[end + 1..])

  value_splits(limbs, end + 1)
  big.prefix_value_step(limbs, end)
  value_splits(limbs[..end], start)
}

proof fn one_more_row(before: [u64], after: [u64], a: [u64], b: [u64], from: Int, i: Int) {
  spec skipped = max(from - i, 0)

  require 0 <= from, 0 <= i < a.size, skipped <= b.size, has_rows(before, a, b, from, i)
  require limbs_value(after)
    == limbs_value(before) + limbs_value(b[skipped..]) * a[i] * place(i + skipped - from)

  claim has_rows(after, a, b, from, i + 1)

  big.prefix_value_step(a, i)
  value_splits(b, skipped)
  places_add(i, skipped)
  places_add(i + skipped - from, from)
  next_place(from)
  lost = a[i] * place(i) * limbs_value(b[..skipped])
  prove limbs_value(a[..i + 1]) * limbs_value(b) - limbs_value(after) * place(from)
    == limbs_value(a[..i]) * limbs_value(b) - limbs_value(before) * place(from) + lost
  if i < from {
    product_grows(a[i], limbs_value(b[..skipped]), base, place(skipped))
  }
}
