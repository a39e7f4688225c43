// Short fixed-point numbers, 32 at a time, whose arithmetic the vector instructions share.
//
// A number is a list of signed digits in base 2^28, of which the first is its whole part. The lanes
// share one bound on their errors. Every operation's result holds the true answer, wherever in
// their bounds the operands' true values are.
import big { Integer, Nat }
import ./bound { Bound }
import ./fixed { Fixed }
import ./limbs

pub const count = 32
pub const digit_bits = 28

const base = 1 << digit_bits
const half = base / 2

// Twice this many products of digits, and a carry, still fit in an Int.
pub const max_size = 120

pub type Digits = Int where 1 <= it <= max_size

// A value for each lane.
pub type Row = [Int; count]

// A number in each lane. No midpoint is larger than `size`.
pub type Lanes { digits: List<Row>, pub readonly error: Bound, size: Bound }

// A number that's the same in all lanes.
pub type Constant { digits: List<Int>, error: Bound }

pub const nothing = Constant { digits: [], error: bound.zero }
pub const unity = Constant { digits: [1], error: bound.zero }

// A unit of the last of this many digits.
fn unit(size: Int) -> Bound { bound.power_of_two(-digit_bits * (size - 1)) }

// The number's whole part has to fit in a digit.
pub fn Constant.of(x: Fixed, size: Digits) -> Constant {
  rounded = x.at(digit_bits * (size - 1))
  var rest = rounded.mid.magnitude.limbs + [0], digits = List.filled(size, 0), carry = 0
  for i in reverse 0..size {
    digit = Int(rest[0] % base) + carry
    limbs.shift_down(edit rest, digit_bits)
    carry = Int(digit > half)
    digits[i] = if rounded.mid.negative { carry * base - digit } else { digit - carry * base }
  }

  if carry != 0 or rest.any(limb => limb != 0) { panic("a constant was too large for the lanes") }
  Constant { digits, error: Bound.of_nat(rounded.error, -rounded.places) }
}

pub inline fn row(lane: fn(Int) -> Int) -> Row {
  var lanes = [0; count]
  for k in 0..count { lanes[k] = lane(k) }
  lanes
}

// This is quicker than `List.filled` for a short list of wide items.
inline fn zeros(size: Size) -> List<Row> { List.filled_by(size, _ => [0; count]) }

// There's a vector instruction for the product of two 32-bit numbers.
inline fn times(a: Int, b: Int) -> Int { Int(i32.wrap(a)) * Int(i32.wrap(b)) }

inline fn largest(values: Row) -> Int {
  var most = 0
  for k in 0..count { most = max(most, max(values[k], 0 -% values[k])) }
  most
}

// Carries between the columns, and keeps `size` digits.
simd fn Lanes.of(take columns: List<Row>, size: Digits, error: Bound) -> Lanes {
  require size <= columns.size

  var carry = [0; count]
  for i in reverse 0..columns.size {
    total = row(k => columns[i][k] +% carry[k] +% half)
    carry = row(k => total[k] >> digit_bits)
    columns[i] = row(k => (total[k] & (base - 1)) - half)
  }

  if largest(carry) != 0 { panic("a number was too large for the lanes") }

  rounded = if size < columns.size { error.add(unit(size)) } else { error }
  columns.truncate(size)
  most = size_of(columns)
  Lanes { digits: columns, error: rounded, size: most }
}

// Looks at a third digit if the first two are small.
inline fn size_of(digits: [Row]) -> Bound {
  (first, second) = (digits.get(0) else [0; count], digits.get(1) else [0; count])
  pair = row(k => (first[k] <<% digit_bits) +% second[k])
  most = largest(pair)
  if most >= 1 << 32 { return Bound.of(most + 1, -digit_bits) }

  third = digits.get(2) else [0; count]
  Bound.of(largest(row(k => (pair[k] <<% digit_bits) +% third[k])) + 1, -2 * digit_bits)
}

// A bound on the true values' sizes.
pub fn Lanes.reach(self) -> Bound { @size.add(@error) }

pub fn Lanes.widened(take self, extra: Bound) -> Lanes {
  @error = @error.add(extra)
  self
}

pub fn Lanes.neg(self) -> Lanes {
  Lanes { digits: @digits.map(digits => row(k => 0 -% digits[k])), error: @error, size: @size }
}

// Returns this number plus the other, which is exact.
pub simd fn Lanes.add(self, other: Lanes) -> Lanes {
  require @digits.size == other.digits.size

  var columns = zeros(@digits.size)
  for i in 0..@digits.size { columns[i] = row(k => @digits[i][k] +% other.digits[i][k]) }
  Lanes.of(columns, @digits.size, @error.add(other.error))
}

pub fn Lanes.mul(self, other: Lanes) -> Lanes { @mul_add(other, nothing, @digits.size) }

// Returns this number times the other, plus a constant, with `size` digits.
simd fn Lanes.mul_add(self, other: Lanes, plus: Constant, size: Digits) -> Lanes {
  (a, b) = (@digits[..], other.digits[..])
  var columns = zeros(size + 1)
  for column in 0..size + 1 {
    var sum = [plus.digits.get(column) else 0; count]
    for i in max(column + 1 - b.size, 0)..min(column + 1, a.size) {
      for k in 0..count { sum[k] = sum[k] +% times(a[i][k], b[column - i][k]) }
    }

    columns[column] = sum
  }

  error = bound.product_error(@size, @error, other.size, other.error)
  Lanes.of(columns, size, error.add(plus.error).add(columns_left_out(a.size, size)))
}

// A product only has the columns for `size` digits and one more.
fn columns_left_out(factor_size: Size, size: Digits) -> Bound {
  Bound.of(factor_size + 1, -digit_bits * (size - 1))
}

// Returns x², or 2x² - 1, which is the cosine of twice the angle if x is a cosine.
pub simd fn Lanes.square(self, is_cosine: Bool = false) -> Lanes {
  a = @digits[..]
  var columns = zeros(a.size + 1)
  for column in 0..a.size + 1 {
    var sum = [0; count]
    for i in max(column + 1 - a.size, 0)..(column + 1) / 2 {
      for k in 0..count { sum[k] = sum[k] +% times(a[i][k], a[column - i][k]) }
    }

    for k in 0..count { sum[k] = sum[k] +% sum[k] }
    if column % 2 == 0 {
      for k in 0..count { sum[k] = sum[k] +% times(a[column / 2][k], a[column / 2][k]) }
    }

    if is_cosine { sum = row(k => sum[k] +% sum[k] -% Int(column == 0)) }
    columns[column] = sum
  }

  error = bound.product_error(@size, @error, @size, @error).add(columns_left_out(a.size, a.size))
  Lanes.of(columns, a.size, if is_cosine { error.add(error) } else { error })
}

// The size of a factor has to be below this, and a divisor below twice this.
const factor_limit = 1 << 31

inline fn multiple_columns(factor: Row, a: Constant, plus: Constant) -> List<Row> {
  require largest(factor) < factor_limit, plus.digits.size <= a.digits.size

  var columns = zeros(a.digits.size)
  for i, digit in a.digits {
    added = plus.digits.get(i) else 0
    columns[i] = row(k => times(factor[k], digit) +% added)
  }

  columns
}

// Returns factor · a + plus, with `size` digits.
pub simd fn multiple(factor: Row, a: Constant, plus: Constant, size: Digits) -> Lanes {
  Lanes.of(
    multiple_columns(factor, a, plus),
    size,
    a.error.mul_int(largest(factor)).add(plus.error),
  )
}

// Adding this leaves the nearest integer in a float's low bits.
const rounder = F64(3 << 51)

// Returns (factor · a + plus) / divisor, with as many digits as a.
pub simd fn ratio(factor: Row, a: Constant, plus: Constant, divisor: Row) -> Lanes {
  require every k in 0..count { 0 <= factor[k] < divisor[k] < 2 * factor_limit }

  var columns = multiple_columns(factor, a, plus), rest = [0; count], inverse = [0.0; count]
  for k in 0..count { inverse[k] = 1.0 / F64(divisor[k]) }

  // Floats guess each digit, and its exact remainder shows whether the guess was good enough.
  for i in 0..columns.size {
    total = row(k => (rest[k] <<% digit_bits) +% columns[i][k])
    quotient = row(k => Int.wrap(F64(total[k]).mul_add(inverse[k], rounder).bits() <<% 33) >> 33)
    rest = row(k => total[k] -% quotient[k] *% divisor[k])
    if largest(row(k => Int(rest[k] > divisor[k]) | Int(rest[k] < 0 -% divisor[k]))) != 0 {
      panic("a quotient's digit was guessed badly")
    }

    columns[i] = quotient
  }

  Lanes.of(columns, a.digits.size, a.error.add(plus.error).add(unit(a.digits.size)))
}

// Returns the sum of a power series, for an x of at most 1/2. The coefficients start from the
// constant one, and none of those that aren't given is larger than `later`. The inner steps of
// Horner's rule have fewer digits, which costs little if x is at most 2^-zeros.
pub fn Lanes.series(self, coefficients: [Constant], later: Bound, zeros: Int) -> Lanes {
  require @reach().exponent < 0

  var total = Lanes { digits: [], error: later.add(later), size: bound.zero }
  for j in reverse 0..coefficients.size {
    total = @mul_add(total, coefficients[j], max(@digits.size - zeros * j / digit_bits, 1))
  }

  total
}

// Gives each lane the constant that it chooses. They have to have more than `size` digits.
pub fn chosen(constants: [Constant], choices: Row, size: Digits) -> Lanes {
  var columns = zeros(size), error = unit(size)
  for constant in constants { error = error.add(constant.error) }
  for i in 0..size { columns[i] = row(k => constants[choices[k]].digits[i]) }
  Lanes.of(columns, size, error)
}

// Gives each lane 2^-halvings, or 0 if that's below its last digit.
pub fn powers_of_half(halvings: Row, size: Digits) -> Lanes {
  var columns = zeros(size)
  for k in 0..count {
    at = halvings[k].ceil_div(digit_bits)
    if at < size { columns[at][k] = 1 << (digit_bits * at - halvings[k]) }
  }

  Lanes.of(columns, size, unit(size))
}

// A sum of whole numbers, as digits that haven't been carried yet, with the lowest first.
pub type Total { digits: List<i128>, error: Size }

pub fn Total.new() -> Total { Total { digits: [], error: 0 } }

// Adds a lane's number times ±2^exponent, rounded down. That's off by a unit, and by the lane's own
// error, which is rounded up.
pub fn Total.add(edit self, x: Lanes, lane: Int, is_negative: Bool, exponent: Int) {
  require 0 <= lane < count

  first = exponent.floor_div(digit_bits)
  scale = (if is_negative { -1 } else { 1 }) << exponent.floor_mod(digit_bits)
  @digits.grow_to(max(first + 1, 1), 0)

  var fraction = 0
  for i in reverse min(first + 1, 0)..x.digits.size {
    digit = if i < 0 { 0 } else { x.digits[i][lane] * scale }
    if i > first {
      fraction = (fraction + digit) >> digit_bits
    } else {
      @digits[first - i] += digit
    }
  }

  @digits[0] += fraction
  @error += 1 + (1 << max(x.error.exponent + exponent, 0))
}

pub fn Total.value(self) -> Fixed {
  var mid = Integer.from_int(0)
  for digit in reverse @digits { mid = mid.shl(digit_bits).add(Integer.from_i128(digit)) }
  Fixed { mid, error: Nat.from_u64(u64(@error)), places: 0 }
}
