// Short fixed-point numbers, 32 at a time, whose arithmetic the vector instructions share.
//
// A number is a list of signed digits in base 2^23, which are held in floats. The first is its
// whole part. Products of digits add up exactly, so an operation only rounds by leaving digits out,
// and is off by at most `rounding(size)` units of its last digit.
import big { Integer }
import ./fixed { Fixed }

pub const count = 32
pub const digit_bits = 23

// Twice this many products of digits, and a carry, still fit in a float.
pub const max_size = 240

// A value for each lane.
pub type Row = [F64; count]

// A number in each lane. No digit is more than half of the base.
pub type Lanes = List<Row>

// A number that's the same in all lanes.
pub type Constant = List<F64>

const base = F64(1 << digit_bits)

// Adding and then subtracting this rounds to a whole number.
const rounder = F64(3 << 51)

pub fn rounding(size: Int) -> Int { size + 4 }

// Rounds the midpoint of a number that's below 2^22.
pub fn constant(x: Fixed, size: Size) -> Constant {
  mid = x.at(digit_bits * (size - 1)).mid
  var digits = List.filled(size, 0.0), carry = 0
  for i in 0..size {
    at = digit_bits * i
    pair = i128(mid.magnitude.limbs.get(at / 64) else 0)
      + i128((mid.magnitude.limbs.get(at / 64 + 1) else 0) % (1 << 32)) * (1 << 64)
    digit = Int((pair >> (at % 64)) % (1 << digit_bits)) + carry
    carry = Int(digit > 1 << (digit_bits - 1))
    digits[size - 1 - i] = F64((digit - (carry << digit_bits)) * mid.sign())
  }

  digits
}

pub inline fn row(lane: fn(Int) -> F64) -> Row {
  var lanes = [0.0; count]
  for k in 0..count { lanes[k] = lane(k) }
  lanes
}

// This is quicker than `List.filled` for a short list of wide items.
inline fn zeros(size: Size) -> Lanes { List.filled_by(size, _ => [0.0; count]) }

// Adds a column's sum to the carry from below, and returns its digit.
inline fn carried(sum: Row, edit carry: Row) -> Row {
  total = row(k => sum[k] + carry[k])
  carry = row(k => total[k].mul_add(1.0 / base, rounder) - rounder)
  row(k => carry[k].mul_add(-base, total[k]))
}

// Returns a b + plus, with `size` digits.
pub simd fn mul_add(a: [Row], b: [Row], plus: [F64], size: Size) -> Lanes {
  require size <= max_size

  var out = zeros(size + 1), carry = [0.0; count]
  for column in reverse 0..size + 1 {
    var sum = [plus.get(column) else 0.0; count]
    for i in max(column + 1 - b.size, 0)..min(column + 1, a.size) {
      for k in 0..count { sum[k] = a[i][k].mul_add(b[column - i][k], sum[k]) }
    }

    out[column] = carried(sum, edit carry)
  }

  out.truncate(size)
  out
}

pub fn mul(a: [Row], b: [Row]) -> Lanes { mul_add(a, b, [], a.size) }

// Returns scale · a² + plus, for a scale of 1 or 2 and a whole number to add.
pub simd fn square(a: [Row], scale: F64 = 1.0, plus: F64 = 0.0) -> Lanes {
  require a.size <= max_size

  var out = zeros(a.size + 1), carry = [0.0; count]
  for column in reverse 0..a.size + 1 {
    var sum = [0.0; count]
    for i in max(column + 1 - a.size, 0)..(column + 1) / 2 {
      for k in 0..count { sum[k] = a[i][k].mul_add(a[column - i][k], sum[k]) }
    }

    for k in 0..count { sum[k] += sum[k] }
    if column % 2 == 0 {
      for k in 0..count { sum[k] = a[column / 2][k].mul_add(a[column / 2][k], sum[k]) }
    }

    added = if column == 0 { plus } else { 0.0 }
    out[column] = carried(row(k => sum[k].mul_add(scale, added)), edit carry)
  }

  out.truncate(a.size)
  out
}

// Returns (factor · a + plus) / divisor. The factor's size has to be at most 7 · 2^28, and below
// 2^28 times the divisor, which has to be below 2^32. Then each remainder is exact.
pub simd fn ratio(factor: Row, a: [F64], plus: [F64], divisor: Row) -> Lanes {
  var out = zeros(a.size), rest = [0.0; count]
  inverse = row(k => 1.0 / divisor[k])
  for i, digit in a {
    added = plus.get(i) else 0.0
    next = row(k => factor[k].mul_add(digit, added))
    quotient = row(k => rest[k].mul_add(base, next[k]).mul_add(inverse[k], rounder) - rounder)
    rest = row(k => (-quotient[k]).mul_add(divisor[k], rest[k] * base) + next[k])
    out[i] = quotient
  }

  var carry = [0.0; count]
  for i in reverse 0..out.size { out[i] = carried(out[i], edit carry) }
  out
}

// Returns a + b, which is exact.
pub simd fn add(a: [Row], b: [Row]) -> Lanes {
  require a.size == b.size

  var out = zeros(a.size), carry = [0.0; count]
  for i in reverse 0..a.size { out[i] = carried(row(k => a[i][k] + b[i][k]), edit carry) }
  out
}

// Returns the polynomial with these coefficients, from the constant up, at an x that's at most
// 2^-zeros. Each step of Horner's rule adds one rounding, as the inner ones have fewer digits.
pub fn polynomial(coefficients: [Constant], x: [Row], zeros: Int) -> Lanes {
  var total = Lanes()
  for j in reverse 0..coefficients.size {
    total = mul_add(x, total, coefficients[j], max(x.size - zeros * j / digit_bits, 1))
  }

  total
}

// Gives each lane the constant that it chooses.
pub fn chosen(constants: [Constant], size: Size, choice: fn(Int) -> Int) -> Lanes {
  var out = zeros(size)
  for k in 0..count {
    for i, digit in constants[choice(k)][..size] { out[i][k] = digit }
  }

  out
}

// Gives each lane 2^-halvings, or 0 if that's below its last digit.
pub fn powers_of_half(size: Size, halvings: fn(Int) -> Size) -> Lanes {
  var out = zeros(size)
  for k in 0..count {
    bits = halvings(k)
    at = bits.ceil_div(digit_bits)
    if at < size { out[at][k] = F64(1 << (digit_bits * at - bits)) }
  }

  out
}

// A sum of whole numbers, as digits that haven't been carried yet, with the lowest first. It has
// room for 2^17 of them.
pub type Total { digits: List<Int> }

pub fn Total.new() -> Total { Total { digits: [] } }

// Adds a lane's number times ±2^exponent, rounded down.
pub fn Total.add(edit self, x: [Row], lane: Int, is_negative: Bool, exponent: Int) {
  require 0 <= lane < count

  first = exponent.floor_div(digit_bits)
  scale = (if is_negative { -1 } else { 1 }) << exponent.floor_mod(digit_bits)
  @digits.grow_to(max(first + 1, 1), 0)

  var fraction = 0
  for i in reverse 0..x.size {
    digit = (x[i][lane].to_int(-(1 << 22), 1 << 22) else panic("a digit wasn't carried")) * scale
    if i > first {
      fraction = (fraction + digit) >> digit_bits
    } else {
      @digits[first - i] += digit
    }
  }

  // A number that's wholly below the point has more digits to pass.
  @digits[0] += fraction >> min(digit_bits * max(-first - 1, 0), 63)
}

pub fn Total.value(self) -> Integer {
  var total = Integer.from_int(0)
  for digit in reverse @digits { total = total.shl(digit_bits).add_int(digit) }
  total
}
