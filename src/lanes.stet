// Short fixed-point numbers, 32 at a time, whose arithmetic the vector instructions share.
//
// A number is a list of signed digits in base 2^28, of which the first is its whole part. The lanes
// share one bound on their errors. Every operation's result holds the true answer, wherever in
// their bounds the operands' true values are.
part lanes_series, lanes_total, proofs/lanes

import big { Integer, Nat, limbs_value }
import ./ball { Ball, Fraction, abs }
import ./bound { Bound }
import ./fixed { Fixed }
import ./grain { one, two_to }
import ./limbs

pub const count = 32
pub const digit_bits = 28

const base = 1 << digit_bits
const half = base / 2

// Twice this many products of digits, and a carry, still fit in an Int.
pub const max_size = 120

pub type Digits = Int where 1 <= it <= max_size

// A value for each lane.
pub type Row = [Int; count]

// A number in each lane.
pub type Lanes { digits: List<Row>, pub readonly error: Bound, size: Bound }
  claim @digits.size <= max_size and rows_within(@digits, half)
  claim every k in 0..count { abs(value(lane(@digits, k))) <= @size.value() }

// A number that's the same in all lanes.
pub type Constant { digits: List<Int>, error: Bound }
  claim @digits.size <= max_size and is_within(@digits, half)

// The numbers that a lane may stand for, in grains.
pub spec fn Lanes.ball(self, k: Int) -> Ball {
  Ball { mid: value(lane(@digits, k)), radius: @error.value() }
}

pub spec fn Lanes.places(self) -> Int { digit_bits * (@digits.size - 1) }
pub spec fn Constant.places(self) -> Int { digit_bits * (@digits.size - 1) }

pub spec fn Constant.ball(self) -> Ball { Ball { mid: value(@digits), radius: @error.value() } }

spec fn weight(index: Int) -> Int { two_to(-digit_bits * index) }
spec fn value(digits: [Int]) -> Int { first_digits(digits, digits.size) }

spec fn first_digits(digits: [Int], end: Int) -> Int {
  decreases end

  if end <= 0 {
    0
  } else {
    first_digits(digits, end - 1) + digit_at(digits, end - 1) * weight(end - 1)
  }
}

spec fn digit_at(digits: [Int], index: Int) -> Int { digits.get(index) else 0 }

spec fn lane(rows: [Row], k: Int) -> [Int] {
  opaque

  claim result.size == rows.size
  claim if 0 <= k < count {
    every i in 0..rows.size { result[i] == rows[i][k] }
  }

  rows.map(row => row.get(k) else 0)
}

spec fn is_within(digits: [Int], most: Int) -> Bool {
  every i in 0..digits.size { abs(digits[i]) <= most }
}

spec fn rows_within(rows: [Row], most: Int) -> Bool {
  every i in 0..rows.size {
    every k in 0..count { abs(rows[i][k]) <= most }
  }
}

pub const nothing = Constant { digits: [], error: bound.zero }
pub const unity = Constant { digits: [1], error: bound.zero }
const minus_one = Constant { digits: [-1], error: bound.zero }

pub proof fn constants_are_as_named() {
  claim nothing.ball() == Ball { mid: 0, radius: 0 }
  claim unity.ball() == Ball { mid: one(), radius: 0 } and minus_one.ball() == unity.ball().neg()

  value_of_leading(unity.digits, 1)
  prove leading(unity.digits, 1) == 1 and leading(minus_one.digits, 1) == -1
}

// A unit of the last of this many digits.
fn unit(size: Int) -> Bound { bound.power_of_two(-digit_bits * (size - 1)) }

// The number's whole part has to fit in a digit.
pub fn Constant.of(x: Fixed, size: Digits) -> Constant {
  claim result.ball().encloses(x.ball()) and result.places() == digit_bits * (size - 1)

  rounded = x.at(digit_bits * (size - 1))
  var rest = copy rounded.mid.magnitude.limbs, digits = List.filled(size, 0), carry = 0
  rest.push(0)
  spec sign = if rounded.mid.negative { -1 } else { 1 }
  proof big.value_after_push(rounded.mid.magnitude.limbs, 0)
  proof zeros_count_nothing(digits, 0, size)
  for i in reverse 0..size {
    invariant digits.size == size and rest.size > 0 and 0 <= carry <= 1 and is_within(digits, half)
    invariant value(digits) + sign * (limbs_value(rest) + carry) * weight(i - 1)
      == rounded.ball().mid

    digit = Int(rest[0] % base) + carry
    limbs.shift_down(edit rest, digit_bits)
    carry = Int(digit > half)
    signed = if rounded.mid.negative { carry * base - digit } else { digit - carry * base }
    proof {
      value_after_store(digits, i, signed, size)
      next_weight(i)
    }

    digits[i] = signed
  }

  if carry != 0 or rest.any(limb => limb != 0) { panic("a constant was too large for the lanes") }

  proof big.value_of_zeros(rest)
  Constant { digits, error: Bound.of_nat(rounded.error, -rounded.places) }
}

pub inline fn row(of_lane: fn(Int) -> Int) -> Row {
  var lanes = [0; count]
  for k in 0..count { lanes[k] = of_lane(k) }
  lanes
}

// This is quicker than `List.filled` for a short list of wide items.
inline fn zeros(size: Size) -> List<Row> { List.filled_by(size, _ => [0; count]) }

// There's a vector instruction for the product of two 32-bit numbers.
inline fn times(a: Int, b: Int) -> Int {
  claim if abs(a) <= half and abs(b) <= half { result == a * b and abs(result) <= half * half }

  Int(i32.wrap(a)) * Int(i32.wrap(b))
}

inline fn largest(values: Row) -> Int {
  claim result >= 0
  claim every k in 0..count { values[k] == Int.min_value() or abs(values[k]) <= result }

  var most = 0
  for k in 0..count { most = max(most, max(values[k], 0 -% values[k])) }

  most
}

// A column, with what's carried into it, has to fit in an Int.
const column_limit = 1 << 62

// Carries between the columns, and keeps `size` digits.
simd fn Lanes.of(take columns: List<Row>, size: Digits, error: Bound) -> Lanes {
  require size <= columns.size
  proved require columns.size <= max_size + 1, rows_within(columns, column_limit)
  claim result.digits.size == size
  claim every k in 0..count {
    result.ball(k).encloses(Ball { mid: value(lane(old columns, k)), radius: error.value() })
  }

  spec sums = columns
  var carry = [0; count]
  for i in reverse 0..columns.size {
    invariant columns.size == sums.size and every j in 0..i { columns[j] == sums[j] }
    invariant every k in 0..count {
      carry[k] == carry_from(lane(sums, k), i) and abs(carry[k]) <= carry_limit
    }

    invariant every j in i..columns.size {
      every k in 0..count { columns[j][k] == carried_digit(lane(sums, k), j) }
    }

    total = row(k => columns[i][k] +% carry[k] +% half)
    carry = row(k => total[k] >> digit_bits)
    columns[i] = row(k => (total[k] & (base - 1)) - half)
  }

  if largest(carry) != 0 { panic("a number was too large for the lanes") }

  rounded = if size < columns.size { error.add(unit(size)) } else { error }
  spec carried = columns
  columns.truncate(size)
  prove every k in 0..count {
    abs(value(lane(columns, k)) - value(lane(sums, k))) + error.value() <= rounded.value()
  } by {
    carrying_keeps_value(lane(sums, k), lane(carried, k), sums.size)
    cut_short(lane(carried, k), lane(columns, k))
  }

  most = size_of(columns)
  Lanes { digits: columns, error: rounded, size: most }
}

// Looks at a third digit if the first two are small.
inline fn size_of(digits: [Row]) -> Bound {
  proved require digits.size <= max_size, rows_within(digits, half)
  claim every k in 0..count { abs(value(lane(digits, k))) <= result.value() }

  (first, second) = (digits.get(0) else [0; count], digits.get(1) else [0; count])
  pair = row(k => (first[k] <<% digit_bits) +% second[k])
  most = largest(pair)
  prove every k in 0..count {
    pair[k] == leading(lane(digits, k), 2) and abs(pair[k]) <= most
  }

  if most >= 1 << 32 {
    prove every k in 0..count { abs(value(lane(digits, k))) <= (most + 1) * weight(1) } by {
      leading_digits_bound(lane(digits, k), 2, most)
    }

    return Bound.of(most + 1, -digit_bits)
  }

  third = digits.get(2) else [0; count]
  triple = row(k => (pair[k] <<% digit_bits) +% third[k])
  finer = largest(triple)
  prove every k in 0..count {
    triple[k] == leading(lane(digits, k), 3) and abs(triple[k]) <= finer
  }

  prove every k in 0..count { abs(value(lane(digits, k))) <= (finer + 1) * weight(2) } by {
    leading_digits_bound(lane(digits, k), 3, finer)
  }

  Bound.of(finer + 1, -2 * digit_bits)
}

// A bound on the true values' sizes.
pub fn Lanes.reach(self) -> Bound {
  claim every k in 0..count { result.value() >= @ball(k).reach() }

  @size.add(@error)
}

pub fn Lanes.widened(take self, extra: Bound) -> Lanes {
  claim result.places() == (old self).places()
  claim every k in 0..count {
    result.ball(k).encloses((old self).ball(k).widened(extra.value()))
  }

  @error = @error.add(extra)
  self
}

pub fn Lanes.neg(self) -> Lanes {
  claim every k in 0..count { result.ball(k) == @ball(k).neg() }

  digits = @digits.map(digits => row(k => 0 -% digits[k]))
  prove every k in 0..count { value(lane(digits, k)) == -value(lane(@digits, k)) } by {
    values_combine(lane(digits, k), -1, lane(@digits, k), [], digits.size)
    zeros_count_nothing([], 0, digits.size)
  }

  Lanes { digits, error: @error, size: @size }
}

// Returns this number plus the other, which is exact.
pub simd fn Lanes.add(self, other: Lanes) -> Lanes {
  require @digits.size == other.digits.size
  claim result.places() == @places()
  claim every k in 0..count { result.ball(k).encloses(@ball(k).plus(other.ball(k))) }

  var columns = zeros(@digits.size)
  for i in 0..@digits.size {
    invariant every j in 0..i {
      every k in 0..count { columns[j][k] == @digits[j][k] + other.digits[j][k] }
    }

    columns[i] = row(k => @digits[i][k] +% other.digits[i][k])
  }

  prove every k in 0..count { value(lane(columns, k)) == @ball(k).mid + other.ball(k).mid } by {
    values_combine(lane(columns, k), 1, lane(@digits, k), lane(other.digits, k), columns.size)
  }

  Lanes.of(columns, @digits.size, @error.add(other.error))
}

pub fn Lanes.mul(self, other: Lanes) -> Lanes {
  claim result.places() == @places()
  claim every k in 0..count {
    result.ball(k).by(one()).encloses(@ball(k).times(other.ball(k)))
  }

  @mul_add(other, nothing, @digits.size)
}

// Returns this number times the other, plus a constant, with `size` digits.
simd fn Lanes.mul_add(self, other: Lanes, plus: Constant, size: Digits) -> Lanes {
  claim result.digits.size == size
  claim every k in 0..count {
    result.ball(k).by(one()).encloses(@ball(k).times(other.ball(k)).plus(plus.ball().by(one())))
  }

  var columns = zeros(size + 1)
  for column in 0..size + 1 {
    (sum, added) =
      (products(@digits, other.digits, column, @digits.size), plus.digits.get(column) else 0)
    columns[column] = row(k => sum[k] +% added)
  }

  carried = bound.product_error(@size, @error, other.size, other.error)
  error = carried.add(plus.error).add(columns_left_out(@digits.size, size))
  spec sums = columns
  found = Lanes.of(columns, size, error)
  prove every k in 0..count {
    found.ball(k).by(one()).encloses(@ball(k).times(other.ball(k)).plus(plus.ball().by(one())))
  } by {
    product_is_held(found.ball(k), sums, 1, self, other, plus, k, carried.value(), error.value())
  }

  found
}

// Adds up the products in one column of a long multiplication, for a's digits before `end`.
inline fn products(a: [Row], b: [Row], column: Size, end: Size) -> Row {
  proved require end <= a.size <= max_size, rows_within(a, half), rows_within(b, half)
  claim every k in 0..count {
    result[k] == column_sum(lane(a, k), lane(b, k), column, end)
      and abs(result[k]) <= end * half * half
  }

  var sum = [0; count]
  (first, last) = (min(max(column + 1 - b.size, 0), end), min(column + 1, end))

  for i in first..last {
    invariant every k in 0..count {
      sum[k] == column_sum(lane(a, k), lane(b, k), column, i) and abs(sum[k]) <= i * half * half
    }

    (left, right) = (a[i], b[column - i])
    sum = row(k => sum[k] +% times(left[k], right[k]))
  }

  sum
}

// A product only has the columns for `size` digits and one more.
fn columns_left_out(factor_size: Size, size: Digits) -> Bound {
  claim result.value() >= (factor_size + 1) * weight(size - 1)

  Bound.of(factor_size + 1, -digit_bits * (size - 1))
}

// Returns x², or 2x² - 1, which is the cosine of twice the angle if x is a cosine.
pub simd fn Lanes.square(self, is_cosine: Bool = false) -> Lanes {
  require @digits.size > 0
  spec scale = if is_cosine { 2 } else { 1 }
  spec plus = if is_cosine { minus_one } else { nothing }
  claim result.places() == @places()
  claim every k in 0..count {
    result.ball(k)
      .by(one())
      .encloses(@ball(k).times(@ball(k)).by(scale).plus(plus.ball().by(one())))
  }

  var columns = zeros(@digits.size + 1)
  for column in 0..@digits.size + 1 {
    // These are the columns of an ordinary product of the number with itself.
    invariant has_columns(columns, column, scale, @digits, @digits, plus.digits)

    sum = square_products(@digits, column)
    columns[column] = if is_cosine { row(k => sum[k] +% sum[k] -% Int(column == 0)) } else { sum }
  }

  once = bound.product_error(@size, @error, @size, @error)
  carried = if is_cosine { once.add(once) } else { once }
  error = carried.add(columns_left_out(@digits.size, @digits.size))
  spec sums = columns
  found = Lanes.of(columns, @digits.size, error)
  prove every k in 0..count {
    found.ball(k).by(one()).encloses(@ball(k).times(@ball(k)).by(scale).plus(plus.ball().by(one())))
  } by {
    product_is_held(found.ball(k), sums, scale, self, self, plus, k, carried.value(), error.value())
  }

  found
}

// A square's column has each product twice, apart from any in the middle.
inline fn square_products(a: [Row], column: Size) -> Row {
  proved require 1 <= a.size <= max_size, column <= a.size, rows_within(a, half)
  claim every k in 0..count {
    result[k] == column_sum(lane(a, k), lane(a, k), column, a.size)
      and abs(result[k]) <= (max_size + 2) * half * half
  }

  lower = products(a, a, column, (column + 1) / 2)
  prove every k in 0..count { is_symmetric(lane(a, k), column) } by {
    column_is_symmetric(lane(a, k), column)
  }

  if column % 2 == 1 { return row(k => lower[k] +% lower[k]) }

  middle = a[column / 2]
  row(k => lower[k] +% lower[k] +% times(middle[k], middle[k]))
}

// The size of a factor has to be below this, and a divisor below twice this.
const factor_limit = 1 << 31

inline fn multiple_columns(factor: Row, a: Constant, plus: Constant) -> List<Row> {
  require plus.digits.size <= a.digits.size
  require every k in 0..count { -factor_limit < factor[k] < factor_limit }
  claim result.size == a.digits.size and rows_within(result, factor_limit * half)
  claim every k in 0..count {
    value(lane(result, k)) == a.ball().mid * factor[k] + plus.ball().mid
  }

  var columns = zeros(a.digits.size)
  for i, digit in a.digits {
    invariant every j in 0..i {
      every k in 0..count {
        columns[j][k] == factor[k] * a.digits[j] + digit_at(plus.digits, j)
      }
    }

    added = plus.digits.get(i) else 0

    columns[i] = row(k => Int(i32.wrap(factor[k])) * Int(i32.wrap(digit)) +% added)
  }

  prove every k in 0..count {
    value(lane(columns, k)) == a.ball().mid * factor[k] + plus.ball().mid
  } by {
    values_combine(lane(columns, k), factor[k], a.digits, plus.digits, columns.size)
    zeros_count_nothing(plus.digits, plus.digits.size, columns.size)
  }

  columns
}

// Returns factor · a + plus, with `size` digits.
pub simd fn multiple(factor: Row, a: Constant, plus: Constant, size: Digits) -> Lanes {
  claim every k in 0..count {
    result.ball(k).encloses(a.ball().by(factor[k]).plus(plus.ball()))
  }

  (columns, most) = (multiple_columns(factor, a, plus), largest(factor))
  prove every k in 0..count { a.error.value() * abs(factor[k]) <= a.error.value() * most }

  Lanes.of(columns, size, a.error.mul_int(most).add(plus.error))
}

// Returns (factor · a + plus) / divisor, with as many digits as a.
pub simd fn ratio(factor: Row, a: Constant, plus: Constant, divisor: Row) -> Lanes {
  require every k in 0..count { 0 <= factor[k] < divisor[k] < 2 * factor_limit }
  claim result.places() == a.places()
  claim every k in 0..count {
    result.ball(k).by(divisor[k]).encloses(a.ball().by(factor[k]).plus(plus.ball()))
  }

  var columns = multiple_columns(factor, a, plus), rest = [0; count], inverse = [0.0; count]
  for k in 0..count { inverse[k] = 1.0 / F64(divisor[k]) }

  spec dividend = columns
  for i in 0..columns.size {
    invariant every k in 0..count {
      abs(rest[k]) <= divisor[k]
        and is_divided(lane(dividend, k), divisor[k], lane(columns, k), rest[k], i)
    }

    spec (before, carried) = (columns, rest)
    (quotient, remainder) = divided(rest, columns[i], divisor, inverse)
    (columns[i], rest) = (quotient, remainder)
    prove every k in 0..count {
      is_divided(lane(dividend, k), divisor[k], lane(columns, k), rest[k], i + 1)
    } by {
      one_more_digit(
        lane(dividend, k),
        divisor[k],
        lane(before, k),
        carried[k],
        lane(columns, k),
        rest[k],
        i,
      )
    }
  }

  spec quotients = columns
  error = a.error.add(plus.error).add(unit(a.digits.size))
  found = Lanes.of(columns, a.digits.size, error)
  prove every k in 0..count {
    found.ball(k).by(divisor[k]).encloses(a.ball().by(factor[k]).plus(plus.ball()))
  } by {
    ball.encloses_at_any_scale(
      found.ball(k),
      Ball { mid: value(lane(quotients, k)), radius: error.value() },
      divisor[k],
    )
    ball.product_is_within(
      rest[k],
      weight(a.digits.size - 1),
      divisor[k],
      weight(a.digits.size - 1),
    )
    mul_monotonic(factor[k], divisor[k], a.error.value())
    mul_monotonic(1, divisor[k], plus.error.value())
    mul_monotonic(
      a.error.value() + plus.error.value() + weight(a.digits.size - 1),
      error.value(),
      divisor[k],
    )
  }

  found
}

// Adding this leaves the nearest integer in a float's low bits.
const rounder = F64(3 << 51)

// Takes a step of a long division, and returns the digit and the remainder. Floats guess the digit,
// and its exact remainder shows whether the guess was good enough.
inline fn divided(rest: Row, column: Row, divisor: Row, inverse: [F64; count]) -> (Row, Row) {
  proved require every k in 0..count {
    abs(rest[k]) <= divisor[k] < 2 * factor_limit and abs(column[k]) <= factor_limit * half
  }

  claim every k in 0..count {
    result.0[k] * divisor[k] + result.1[k] == rest[k] * base + column[k]
      and abs(result.0[k]) <= 1 << 30
      and abs(result.1[k]) <= divisor[k]
  }

  total = row(k => (rest[k] <<% digit_bits) +% column[k])
  quotient = row(k => Int.wrap(F64(total[k]).mul_add(inverse[k], rounder).bits() <<% 33) >> 33)

  remainder = row(k => total[k] -% quotient[k] *% divisor[k])
  is_off = row(k => Int(remainder[k] > divisor[k]) + Int(remainder[k] < 0 -% divisor[k]))
  if largest(is_off) != 0 { panic("a quotient's digit was guessed badly") }
  (quotient, remainder)
}

// Gives each lane the constant that it chooses. They have to have at least `size` digits.
pub fn chosen(constants: [Constant], choices: Row, size: Digits) -> Lanes {
  require every k in 0..count { 0 <= choices[k] < constants.size }
  require every constant in constants { constant.digits.size >= size }
  claim every k in 0..count { result.ball(k).encloses(constants[choices[k]].ball()) }

  var columns = zeros(size), error = unit(size)
  for at, constant in constants {
    invariant error.value() >= weight(size - 1)
    invariant every j in 0..at {
      error.value() >= constants[j].error.value() + weight(size - 1)
    }

    error = error.add(constant.error)
  }

  for i in 0..size {
    invariant every j in 0..i {
      every k in 0..count { columns[j][k] == constants[choices[k]].digits[j] }
    }

    columns[i] = row(k => constants[choices[k]].digits[i])
  }

  prove every k in 0..count {
    abs(constants[choices[k]].ball().mid - value(lane(columns, k))) <= weight(size - 1)
  } by {
    cut_short(constants[choices[k]].digits, lane(columns, k))
  }

  Lanes.of(columns, size, error)
}

// Gives each lane 2^-halvings, or 0 if that's below its last digit.
pub fn powers_of_half(halvings: Row, size: Digits) -> Lanes {
  require every k in 0..count { halvings[k] >= 0 }
  claim every k in 0..count {
    result.ball(k).encloses(Ball { mid: two_to(-halvings[k]), radius: 0 })
  }

  var columns = zeros(size)
  for i in 0..size {
    invariant every j in 0..i {
      every k in 0..count { columns[j][k] == digit_of_power(halvings[k], j) }
    }

    columns[i] = row(k => digit_of_power(halvings[k], i))
  }

  prove every k in 0..count {
    abs(two_to(-halvings[k]) - value(lane(columns, k))) <= weight(size - 1)
  } by {
    value_of_power(lane(columns, k), halvings[k])
  }

  Lanes.of(columns, size, unit(size))
}

inline fn digit_of_power(halvings: Int, index: Int) -> Int {
  claim 0 <= result <= half

  shift = digit_bits * index - halvings
  if 0 <= shift < digit_bits { 1 << shift } else { 0 }
}
