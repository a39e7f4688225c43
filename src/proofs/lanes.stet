part of lanes

// No proof looks at a digit that's further from the point than this.
const far = 1000

proof fn next_weight(index: Int) {
  require index <= far
  claim weight(index - 1) == weight(index) * base

  grain.shifted(-digit_bits * index, digit_bits)
}

proof fn zeros_count_nothing(digits: [Int], from: Int, end: Int) {
  require 0 <= from <= end, every i in from..end { digit_at(digits, i) == 0 }
  decreases end
  claim first_digits(digits, end) == first_digits(digits, from)

  if end > from { zeros_count_nothing(digits, from, end - 1) }
}

proof fn value_after_store(digits: [Int], at: Int, digit: Int, end: Int) {
  require 0 <= at < end <= digits.size
  decreases end
  claim first_digits(digits.with_item_at(at, digit), end)
    == first_digits(digits, end) + (digit - digits[at]) * weight(at)

  if end > at + 1 { value_after_store(digits, at, digit, end - 1) }
}

proof fn values_combine(sum: [Int], factor: Int, a: [Int], b: [Int], end: Int) {
  require every i in 0..end { digit_at(sum, i) == factor * digit_at(a, i) + digit_at(b, i) }
  decreases end
  claim first_digits(sum, end) == factor * first_digits(a, end) + first_digits(b, end)

  if end > 0 { values_combine(sum, factor, a, b, end - 1) }
}

// The digits from `from` on add up to less than twice what the first of them could.
proof fn later_digits_are_small(digits: [Int], most: Int, from: Int, end: Int) {
  require 0 <= from <= end < far, most >= 0, is_within(digits, most)
  decreases end
  claim abs(first_digits(digits, end) - first_digits(digits, from))
    <= 2 * most * weight(from) - 2 * most * weight(end)

  if end > from {
    later_digits_are_small(digits, most, from, end - 1)
    ball.product_is_within(digit_at(digits, end - 1), weight(end - 1), most, weight(end - 1))
    next_weight(end)
  }
}

proof fn later_digits_are_under_a_unit(digits: [Int], from: Int) {
  require 0 <= from < far, digits.size < far, is_within(digits, half)
  claim abs(value(digits) - first_digits(digits, from)) <= weight(from - 1)

  next_weight(from)
  if from <= digits.size { later_digits_are_small(digits, half, from, digits.size) }
}

proof fn cut_short(digits: [Int], short: [Int]) {
  require short.size <= digits.size < far, is_within(digits, half)
  require every i in 0..short.size { short[i] == digits[i] }
  claim abs(value(digits) - value(short))
    <= if short.size < digits.size { weight(short.size - 1) } else { 0 }

  later_digits_are_under_a_unit(digits, short.size)
}

// The first digits, as a whole number.
spec fn leading(digits: [Int], end: Int) -> Int {
  decreases end

  if end <= 0 { 0 } else { leading(digits, end - 1) * base + digit_at(digits, end - 1) }
}

proof fn value_of_leading(digits: [Int], end: Int) {
  require 0 <= end < far
  decreases end
  claim first_digits(digits, end) == leading(digits, end) * weight(end - 1)

  if end > 0 {
    value_of_leading(digits, end - 1)
    next_weight(end - 1)
  }
}

proof fn leading_digits_bound(digits: [Int], end: Int, most: Int) {
  require 0 <= end < far,
    digits.size < far,
    is_within(digits, half),
    abs(leading(digits, end)) <= most
  claim abs(value(digits)) <= (most + 1) * weight(end - 1)

  value_of_leading(digits, end)
  later_digits_are_under_a_unit(digits, end)
}

const carry_limit = 1 << 35

// What's carried out of a column, into the one before.
spec fn carry_from(sums: [Int], index: Int) -> Int {
  decreases sums.size - index

  if index >= sums.size {
    0
  } else {
    (digit_at(sums, index) + carry_from(sums, index + 1) + half).floor_div(base)
  }
}

spec fn carried_digit(sums: [Int], index: Int) -> Int {
  claim abs(result) <= half

  digit_at(sums, index) + carry_from(sums, index + 1) - base * carry_from(sums, index)
}

proof fn carrying_keeps_value(sums: [Int], digits: [Int], end: Int) {
  require 0 <= end <= sums.size, sums.size < far, digits.size == sums.size, carry_from(sums, 0) == 0
  require every i in 0..digits.size { digits[i] == carried_digit(sums, i) }
  decreases end
  claim first_digits(digits, end)
    == first_digits(sums, end) + carry_from(sums, end) * weight(end - 1)

  if end > 0 {
    carrying_keeps_value(sums, digits, end - 1)
    next_weight(end - 1)
  }
}

// One column of a long multiplication, for a's digits before `end`.
spec fn column_sum(a: [Int], b: [Int], column: Int, end: Int) -> Int {
  decreases end

  if end <= 0 {
    0
  } else {
    column_sum(a, b, column, end - 1) + digit_at(a, end - 1) * digit_at(b, column - end + 1)
  }
}

proof fn no_products(a: [Int], b: [Int], column: Int, from: Int, end: Int) {
  require 0 <= from <= end,
    from == end or from > column or from >= a.size or column - end + 1 >= b.size
  decreases end
  claim column_sum(a, b, column, end) == column_sum(a, b, column, from)

  if end > from { no_products(a, b, column, from, end - 1) }
}

proof fn column_is_small(a: [Int], b: [Int], column: Int, end: Int) {
  require end >= 0, is_within(a, half), is_within(b, half)
  decreases end
  claim abs(column_sum(a, b, column, end)) <= end * half * half

  if end > 0 {
    column_is_small(a, b, column, end - 1)
    ball.product_is_within(digit_at(a, end - 1), digit_at(b, column - end + 1), half, half)
  }
}

spec fn is_symmetric(a: [Int], column: Int) -> Bool {
  middle = if column % 2 == 0 { digit_at(a, column / 2) * digit_at(a, column / 2) } else { 0 }
  column_sum(a, a, column, a.size) == 2 * column_sum(a, a, column, (column + 1) / 2) + middle
}

proof fn column_is_symmetric(a: [Int], column: Int) {
  require column >= 0
  claim is_symmetric(a, column)

  ends_match(a, column, (column + 1) / 2)
  no_products(a, a, column, min(column + 1, a.size), max(column + 1, a.size))
}

proof fn ends_match(a: [Int], column: Int, end: Int) {
  require 0 <= end <= column + 1
  decreases end
  claim column_sum(a, a, column, column + 1)
    == column_sum(a, a, column, column + 1 - end) + column_sum(a, a, column, end)

  if end > 0 { ends_match(a, column, end - 1) }
}

// The first `size` columns of a long multiplication, for a's digits before `end`.
spec fn all_columns(a: [Int], b: [Int], size: Int, end: Int) -> [Int] {
  opaque

  claim result.size == max(size, 0)
  claim every column in 0..size { result[column] == column_sum(a, b, column, end) }

  range_list(0, size).map(column => column_sum(a, b, column, end))
}

proof fn one_more_row(a: [Int], b: [Int], size: Int, row: Int, end: Int) {
  require 0 <= end <= size < far, 0 <= row < far
  decreases end
  claim first_digits(all_columns(a, b, size, row + 1), end) * one()
    == first_digits(all_columns(a, b, size, row), end) * one()
      + digit_at(a, row) * weight(row) * first_digits(b, end - row)

  if end > 0 {
    one_more_row(a, b, size, row, end - 1)
    added = digit_at(a, row) * digit_at(b, end - 1 - row)
    grain.multiplied(-digit_bits * row, -digit_bits * (end - 1 - row))
    multiply_both_sides(weight(row) * weight(end - 1 - row), weight(end - 1) * one(), added)
    multiply_both_sides(
      all_columns(a, b, size, row + 1)[end - 1],
      all_columns(a, b, size, row)[end - 1] + added,
      weight(end - 1) * one(),
    )
  }
}

proof fn columns_make_product(a: [Int], b: [Int], size: Int, end: Int) {
  require end >= 0, end + b.size <= size < far
  decreases end
  claim value(all_columns(a, b, size, end)) * one() == first_digits(a, end) * value(b)

  if end > 0 {
    columns_make_product(a, b, size, end - 1)
    one_more_row(a, b, size, end - 1, size)
    zeros_count_nothing(b, b.size, size - end + 1)
  } else {
    zeros_count_nothing(all_columns(a, b, size, 0), 0, size)
  }
}

// The columns before `end` are those of scale · a · b + plus.
spec fn has_columns(columns: [Row], end: Int, scale: Int, a: [Row], b: [Row], plus: [Int]) -> Bool {
  end <= columns.size and every column in 0..end {
    every k in 0..count {
      abs(columns[column][k]) <= column_limit
        and columns[column][k]
          == scale * column_sum(lane(a, k), lane(b, k), column, a.size) + digit_at(plus, column)
    }
  }
}

proof fn first_columns_are_near(sums: [Int], scale: Int, a: [Int], b: [Int], plus: [Int]) {
  require 1 <= scale <= 2, 2 <= sums.size <= max_size + 1
  require a.size <= max_size, b.size <= max_size, plus.size <= max_size
  require is_within(a, half), is_within(b, half), is_within(plus, half)
  require every i in 0..sums.size {
    sums[i] == scale * column_sum(a, b, i, a.size) + digit_at(plus, i)
  }

  claim abs((value(sums) - value(plus)) * one() - scale * value(a) * value(b))
    <= (a.size + 1) * weight(sums.size - 2) * one()

  whole = all_columns(a, b, 2 * max_size, a.size)
  columns_make_product(a, b, whole.size, a.size)
  values_combine(sums, scale, whole, plus, sums.size)
  prove every i in 0..whole.size { abs(whole[i]) <= a.size * half * half } by {
    column_is_small(a, b, i, a.size)
  }

  later_digits_are_small(whole, a.size * half * half, sums.size, whole.size)
  later_digits_are_under_a_unit(plus, sums.size)
  next_weight(sums.size)
  next_weight(sums.size - 1)
  ball.product_is_within(
    value(sums) - value(plus) - scale * value(whole),
    one(),
    (a.size + 1) * weight(sums.size - 2),
    one(),
  )
}

proof fn product_is_held(
  found: Ball,
  sums: [Row],
  scale: Int,
  a: Lanes,
  b: Lanes,
  plus: Constant,
  k: Int,
  carried: Int,
  error: Int,
) {
  require 0 <= k < count, 1 <= scale <= 2, 2 <= sums.size <= max_size + 1
  require has_columns(sums, sums.size, scale, a.digits, b.digits, plus.digits)
  require carried * one()
    >= scale
      * (a.error.value() * (b.size.value() + b.error.value()) + b.error.value() * a.size.value())
  require error >= carried + plus.error.value() + (a.digits.size + 1) * weight(sums.size - 2)
  require found.encloses(Ball { mid: value(lane(sums, k)), radius: error })
  claim found.by(one()).encloses(a.ball(k).times(b.ball(k)).by(scale).plus(plus.ball().by(one())))

  first_columns_are_near(lane(sums, k), scale, lane(a.digits, k), lane(b.digits, k), plus.digits)
  ball.radius_grows(a.ball(k), b.ball(k), a.size.value(), b.size.value())
  ball.encloses_at_any_scale(found, Ball { mid: value(lane(sums, k)), radius: error }, one())
  mul_monotonic(
    carried + plus.error.value() + (a.digits.size + 1) * weight(sums.size - 2),
    error,
    one(),
  )
}

// A long division has reached digit `end`.
spec fn is_divided(dividend: [Int], divisor: Int, quotient: [Int], rest: Int, end: Int) -> Bool {
  first_digits(dividend, end) == first_digits(quotient, end) * divisor + rest * weight(end - 1)
}

proof fn one_more_digit(
  dividend: [Int],
  divisor: Int,
  before: [Int],
  carried: Int,
  after: [Int],
  rest: Int,
  at: Int,
) {
  require 0 <= at < dividend.size < far, before.size == dividend.size, after.size == dividend.size
  require is_divided(dividend, divisor, before, carried, at),
    every i in 0..at { after[i] == before[i] }
  require after[at] * divisor + rest == carried * base + dividend[at]
  claim is_divided(dividend, divisor, after, rest, at + 1)

  next_weight(at)
}

proof fn later_terms_are_small(series: Series, x: Fraction, most: Int, from: Int) {
  require most >= 0, from >= 0, Ball { mid: 0, radius: two_to(-1) }.has(x)
  require every j in from..series.coefficients.size {
    Ball { mid: 0, radius: most }.has(series.coefficients[j])
  }

  decreases series.coefficients.size - from
  claim Ball { mid: 0, radius: 2 * most }.has(series.sum(x, from))

  if from < series.coefficients.size {
    later_terms_are_small(series, x, most, from + 1)
    grain.shifted(-1, 1)
    ball.has_product_plus(
      Ball { mid: 0, radius: 2 * most },
      Ball { mid: 0, radius: two_to(-1) },
      Ball { mid: 0, radius: 2 * most },
      Ball { mid: 0, radius: most },
      x,
      series.sum(x, from + 1),
      series.coefficients[from],
    )
  }
}

proof fn holds_later_terms(found: Ball, argument: Ball, first: [Constant], later: Bound) {
  require found.mid == 0, found.radius >= 2 * later.value(), argument.reach() <= two_to(-1)
  claim holds_sums(found, argument, first, later, first.size)

  prove every x: Fraction {
    every series: Series {
      if argument.has(x) and series.matches(first, later) { found.has(series.sum(x, first.size)) }
    }
  } by {
    later_terms_are_small(series, x, later.value(), first.size)
  }
}

proof fn holds_one_more_term(
  found: Ball,
  inner: Ball,
  argument: Ball,
  first: [Constant],
  later: Bound,
  j: Int,
) {
  require 0 <= j < first.size, holds_sums(inner, argument, first, later, j + 1)
  require found.by(one()).encloses(argument.times(inner).plus(first[j].ball().by(one())))
  claim holds_sums(found, argument, first, later, j)

  prove every x: Fraction {
    every series: Series {
      if argument.has(x) and series.matches(first, later) { found.has(series.sum(x, j)) }
    }
  } by {
    ball.has_product_plus(
      found,
      argument,
      inner,
      first[j].ball(),
      x,
      series.sum(x, j + 1),
      series.coefficients[j],
    )
  }
}

proof fn value_of_power(digits: [Int], halvings: Int) {
  require 0 <= halvings <= Int.max_value(), 1 <= digits.size < far
  require every i in 0..digits.size { digits[i] == digit_of_power(halvings, i) }
  claim abs(two_to(-halvings) - value(digits)) <= weight(digits.size - 1)

  at = halvings.ceil_div(digit_bits)
  zeros_count_nothing(digits, 0, min(at, digits.size))
  if at < digits.size {
    zeros_count_nothing(digits, at + 1, digits.size)
    grain.shifted(-digit_bits * at, digit_bits * at - halvings)
  } else {
    grain.ordered(-halvings, -digit_bits * (digits.size - 1))
  }
}

proof fn zeros_above(digits: [i128], longer: [i128]) {
  require digits.size <= longer.size,
    every i in 0..longer.size { longer[i] == (digits.get(i) else 0) }
  decreases longer.size
  claim whole(longer) == whole(digits)

  if longer.size > 0 { zeros_above(digits[min(1, digits.size)..], longer[1..]) }
}

proof fn whole_after_store(digits: [i128], at: Int, digit: i128) {
  require 0 <= at < digits.size
  decreases at
  claim whole(digits.with_item_at(at, digit)) * one()
    == whole(digits) * one() + (digit - digits[at]) * weight(-at)

  if at > 0 {
    whole_after_store(digits[1..], at - 1, digit)
    next_weight(1 - at)
  }
}

// The digits from `at` on, moved up by `first` places and multiplied by `scale`, have made `added`
// and a fraction, which has been rounded down.
spec fn is_added_from(
  at: Int,
  digits: [Int],
  scale: Int,
  first: Int,
  added: Int,
  fraction: Int,
) -> Bool {
  last_place = weight(max(at - first - 1, 0))
  exact = (value(digits) - first_digits(digits, at)) * scale * weight(-first)
  0 <= exact - (added + fraction * last_place) * one() < last_place * one()
}

proof fn adds_one_more(at: Int, digits: [Int], scale: Int, first: Int, added: Int, fraction: Int) {
  require Int.min_value() <= first <= Int.max_value(), Int.min_value() <= at < far
  require is_added_from(at + 1, digits, scale, first, added, fraction)

  spec digit = digit_at(digits, at) * scale
  claim if at > first {
    is_added_from(at, digits, scale, first, added, (fraction + digit).floor_div(base))
  }

  claim if at <= first {
    is_added_from(at, digits, scale, first, added + digit * weight(at - first), fraction)
  }

  grain.multiplied(-digit_bits * at, digit_bits * first)
  multiply_both_sides(weight(at) * weight(-first), weight(at - first) * one(), digit)
  prove first_digits(digits, at + 1) == first_digits(digits, at) + digit_at(digits, at) * weight(at)
  if at > first {
    grain.shifted(-digit_bits * (at - first), digit_bits)
    product_grows(
      (fraction + digit).floor_mod(base),
      weight(at - first) * one(),
      base - 1,
      weight(at - first) * one(),
    )
  }
}

proof fn scaled_error(error: Bound, exponent: Int, rounded_up: Int) {
  require exponent >= Int.min_value(), max(error.exponent + exponent, 0) <= rounded_up <= 64
  claim error.value() * two_to(exponent) <= (1 << rounded_up) * one() * one()

  grain.multiplied(error.exponent, exponent)
  grain.ordered(error.exponent + exponent, rounded_up)
  grain.shifted(0, rounded_up)
}
