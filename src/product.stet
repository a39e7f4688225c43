// Products of long whole numbers, which are slices of 64-bit limbs with the lowest first.
//
// A number is cut into signed digits. The lower half of them are the real parts of a polynomial's
// coefficients, and the upper half the imaginary parts. Multiplying two of those modulo x^n - i
// multiplies the numbers modulo B + 1, where B is 2 to the power of all the digits' bits. The
// floats' rounding is bounded before each product, so its digits are exact.
import big { Nat, limbs_value }
import parallel
import ./ball { abs }
import ./fourier { Points, Row, Run, quarter_turn, row, zeros }
import ./limbs { add_word, funnel, place }

// Four digits and one more bit have to fit in a word.
type DigitBits = Int where 1 <= it <= 15

// From this many levels up, a transform is cut into 64 pieces, which the cores share.
const grid_levels = 11

// The size of a transform, which has `run << levels` Points.
pub data Shape { run: Run, levels: Int where 3 <= it <= 48, digit_bits: DigitBits }

// Returns the smallest shape that has at least `limbs` limbs, and whose digits are short enough for
// typical factors of these sizes.
pub fn Shape.fitting(limbs: Size, left: Size, right: Size) -> Shape {
  claim result.limbs() >= limbs

  var digit_bits: DigitBits = 15
  loop {
    points = max((4 * limbs).ceil_div(digit_bits), 32)
    levels = (points - 1).bit_width() - 3
    run = points.ceil_div(1 << levels)
    shape = if run == 8 {
      Shape { run: 4, levels: levels + 1, digit_bits }
    } else {
      Shape { run, levels, digit_bits }
    }

    // The mean square of a random digit is a twelfth of its base's square.
    limb_norm = F64(64 << (2 * digit_bits)) / F64(digit_bits) / 11.5
    if shape.is_exact(F64(left) * limb_norm, F64(right) * limb_norm) { return shape }
    digit_bits -= 1
  }
}

// Products wrap around at B = 2^(64 · limbs).
pub fn Shape.limbs(self) -> Size { @points() * @digit_bits / 4 }

fn Shape.points(self) -> Size { @run << @levels }

// Whether factors whose digits' squares have these sums are sure to round to the right product. The
// margin below 1/2 covers the rounding of those sums, and errors of the second order.
fn Shape.is_exact(self, left: F64, right: F64) -> Bool {
  (left * right).sqrt() * fourier.error_factor(@levels) < 0.499
}

// A number that has been transformed, so that it can be a factor of several products.
pub type Factor { pub readonly shape: Shape, rows: List<Pieces>, norm: F64 }

type Pieces = List<List<Points>>

pub fn Factor.of(limbs: [u64], shape: Shape) -> Factor {
  require limbs.size < shape.limbs()
  claim result.shape == shape

  var (rows, norm) = digit_rows(limbs, shape)
  if rows.size == 1 {
    fourier.transform(edit rows[0][0], quarter_turn, shape.run)
  } else {
    rows.parallel_each((r, edit pieces) => {
      c = fourier.root(quarter_turn, r, 8)
      fourier.split_lists(edit pieces, c)
      for k in 0..8 {
        fourier.transform(edit pieces[k], fourier.root(c, k, 8), shape.run)
      }
    })
  }

  Factor { shape, rows, norm }
}

// Some limbs of a product, and what would be carried out of the last of them.
pub data Window { limbs: List<u64>, carry: Int }

// The prover can't follow the floats, so the claims on long products suppose this: that each window
// that the call took from a transform was right. The tests try it.
pub spec fn were_right() -> Bool {
  (every Factor.times(factor, a, b, from, to) returned found {
    found.is_right(a, b, factor.shape.limbs(), from, to)
  })
    and (every square(a, shape, from, to) returned found {
      found.is_right(a, a, shape.limbs(), from, to)
    })
}

// A whole window is congruent to the product. Any window is within 2 of the product's limbs, as
// long as what wraps around lands well below it. Signed digits can reach a limb past the product.
pub spec fn Window.is_right(self, a: [u64], b: [u64], size: Int, from: Int, to: Int) -> Bool {
  product = limbs_value(a) * limbs_value(b)
  @limbs.size == to - from
    and (if from == 0 and to == size {
      (limbs_value(@limbs) - @carry - product).floor_mod(place(size) + 1) == 0
    })
    and (if a.size + b.size < size + from {
      abs(product - @unwrapped(product, from) * place(from))
        <= if from == 0 { 0 } else { 2 * place(from) }
    })
}

// The window's limbs, with the higher ones that bring them closest to the product.
pub spec fn Window.unwrapped(self, product: Int, from: Int) -> Int {
  limbs_value(@limbs) + @higher_limbs(product, from) * place(@limbs.size)
}

pub spec fn Window.higher_limbs(self, product: Int, from: Int) -> Int {
  opaque

  (product - (limbs_value(@limbs) - 2) * place(from)).floor_div(place(from + @limbs.size))
}

// Returns limbs `from` up to `to` of a number V that's congruent to the product, modulo B + 1. If
// the window is the whole shape, then V is its limbs plus B times its carry. Lower limbs aren't
// worked out, so a window that starts later may be off by 1, and wraps around if so. `limbs` is
// the number that was transformed.
pub fn Factor.times(self, limbs: [u64], other: [u64], from: Size, to: Size) -> Window {
  require other.size < @shape.limbs(), from < to <= @shape.limbs()

  // The floats are only used once these very digits have passed the bound on their rounding.
  claim before multiply_rows(_, _, _) {
    any digit_rows(_, _) returned found { Shape.is_exact(@shape, found.1, @norm) returned true }
  }

  var (rows, norm) = digit_rows(other, @shape)
  if not @shape.is_exact(norm, @norm) { return plain_window(limbs, other, @shape, from, to) }
  multiply_rows(edit rows, @rows, @shape)
  window(rows, @shape, from, to)
}

// The same for a square, which takes one transform less.
pub fn square(limbs: [u64], shape: Shape, from: Size, to: Size) -> Window {
  require limbs.size < shape.limbs(), from < to <= shape.limbs()
  claim before multiply_rows(_, _, _) {
    any digit_rows(_, _) returned found { Shape.is_exact(shape, found.1, found.1) returned true }
  }

  var (rows, norm) = digit_rows(limbs, shape)
  if not shape.is_exact(norm, norm) { return plain_window(limbs, limbs, shape, from, to) }
  multiply_rows(edit rows, [], shape)
  window(rows, shape, from, to)
}

// For the rare factors whose digits are much larger than random ones.
fn plain_window(left: [u64], right: [u64], shape: Shape, from: Size, to: Size) -> Window {
  whole = Nat.from_limbs(left).mul(Nat.from_limbs(right))
  bits = 64 * shape.limbs()
  wrapped = whole.low_bits(bits).to_integer().sub(whole.shr(bits).to_integer())
  carry = wrapped.shr(bits)
  Window {
    limbs: wrapped.sub(carry.shl(bits)).magnitude.shr(64 * from).low_limbs(to - from),
    carry: carry.sign(),
  }
}

fn multiply_rows(edit rows: List<Pieces>, other: [Pieces], shape: Shape) {
  if rows.size == 1 {
    return fourier.multiply(edit rows[0][0], piece(other, 0, 0), quarter_turn, shape.run)
  }

  rows.parallel_each((r, edit pieces) => {
    c = fourier.root(quarter_turn, r, 8)
    fourier.split_lists(edit pieces, c)
    for k in 0..8 {
      fourier.multiply(edit pieces[k], piece(other, r, k), fourier.root(c, k, 8), shape.run)
    }

    fourier.join_lists(edit pieces, c)
  })
}

fn piece(rows: [Pieces], r: Int, k: Int) -> [Points] {
  if rows.is_empty() { [] } else { rows[r][k] }
}

// Returns a number's digits, and the sum of their squares. A small shape has one row of one piece.
// A large one has had its first pass, which leaves 8 rows. That pass works on columns, and a core
// can only write to lists of its own, so each row has a piece for each of 8 columns.
fn digit_rows(limbs: [u64], shape: Shape) -> (List<Pieces>, F64) {
  if shape.levels < grid_levels {
    (points, norm) = all_digits(limbs, shape)
    return ([[points]], norm)
  }

  var rows = List.filled_by(8, _ => Pieces()), total = 0.0
  for (pieces, norm) in take parallel.filled_by(8, k => split_column(limbs, shape, k)) {
    for r, points in take pieces { rows[r].push(points) }
    total += norm
  }

  (rows, total)
}

simd fn all_digits(limbs: [u64], shape: Shape) -> (List<Points>, F64) {
  var points = List<Points>(), norms = [0.0; 8]
  points.reserve_exact(shape.points())
  digits = Digits.of(limbs, shape)
  for quad in 0..shape.points() / 4 {
    (real, imaginary) = (digits.words(quad), digits.words(quad + shape.points() / 4))
    for j in 0..4 { points.push(digits.points(real, imaginary, j, edit norms)) }
  }

  (points, norms.sum())
}

simd fn split_column(limbs: [u64], shape: Shape, column: Int) -> (Pieces, F64) {
  quads = shape.points() / 256
  var pieces = List.filled_by(8, _ => List<Points>()), norms = [0.0; 8]
  for edit points in pieces { points.reserve_exact(4 * quads) }

  digits = Digits.of(limbs, shape)
  w = fourier.spread(fourier.powers(quarter_turn / 8))
  var tile = [zeros; 32]
  for quad in column * quads..(column + 1) * quads {
    for r in 0..8 {
      (real, imaginary) =
        (digits.words(quad + 8 * r * quads), digits.words(quad + 8 * (r + 8) * quads))
      for j in 0..4 {
        tile[8 * j + r] = digits.points(real, imaginary, j, edit norms)
      }
    }

    for j in 0..4 {
      parts = fourier.split_eight(r => tile[8 * j + r], w)
      for r in 0..8 { pieces[r].push(parts[r]) }
    }
  }

  (pieces, norms.sum())
}

// Reads a number's signed digits. Each is its own bits, taken as signed, plus the bit below them.
type Digits { limbs: [u64], bits: DigitBits }

// Each word starts with the bit below its four digits.
type Words = [u64; 8]

inline fn Digits.of(limbs: [u64], shape: Shape) -> Digits {
  Digits { limbs, bits: shape.digit_bits }
}

// Returns the words for a quad, which is the real or imaginary parts of four Points.
inline fn Digits.words(self, quad: Int) -> Words? {
  start = 32 * @bits * quad - 1
  at = start >> 6
  if at >= @limbs.size { return none }

  var words = [u64(0); 8]
  if @bits >= 14 and 0 <= at and at + 9 <= @limbs.size {
    // These words are so nearly a limb long that each starts in the next limb.
    window = @limbs[at..at + 9]
    for k in 0..8 {
      words[k] = funnel(window[k], window[k + 1], (start + 4 * @bits * k) & 63)
    }
  } else {
    words = edge_words(@limbs, start, 4 * @bits)
  }

  words
}

// There are zeros beyond both ends of the limbs.
fn edge_words(limbs: [u64], start: Int, step: Int) -> Words {
  var words = [u64(0); 8]
  for k in 0..8 {
    at = start + step * k
    words[k] = funnel(limbs.get(at >> 6) else 0, limbs.get((at >> 6) + 1) else 0, at & 63)
  }

  words
}

inline fn Digits.points(self, real: Words?, imaginary: Words?, j: Int, edit norms: Row) -> Points {
  Points { real: @row(real, j, edit norms), imaginary: @row(imaginary, j, edit norms) }
}

inline fn Digits.row(self, found: Words?, j: Int, edit norms: Row) -> Row {
  words = found else return [0.0; 8]
  var pair = [u64(0); 8]
  for k in 0..8 { pair[k] = words[2 * j + k / 4] }
  digits = row(k => {
    field = Int.wrap(pair[k] <<% (63 - @bits * (k % 4 + 1))) >> (63 - @bits)
    F64(field - (field >> 1))
  })

  for k in 0..8 { norms[k] = digits[k].mul_add(digits[k], norms[k]) }
  digits
}

// Rounds the digits of a product, and carries between them. They're taken in groups of 64, which
// fill a whole number of limbs.
fn window(rows: [Pieces], shape: Shape, from: Size, to: Size) -> Window {
  bits = shape.digit_bits
  (first, end) = (max(from - 1, 0) / bits, to.ceil_div(bits))
  var whole = Window { limbs: [], carry: 0 }
  if rows.size == 1 {
    whole = carry_groups(rows[0][0], shape, first, end)
    whole.limbs.remove_range(0, from - first * bits)
  } else {
    columns = parallel.filled_by(8, k => join_column(rows, shape, k, first, end))
    var skipped = from - first * bits
    whole.limbs.reserve_exact(end * bits - from)
    for r in 0..16 {
      for column in columns {
        if column[r].limbs.is_empty() { continue }
        whole.append(column[r].limbs[skipped..], column[r].carry)
        skipped = 0
      }
    }
  }

  whole.limbs.truncate(to - from)
  whole
}

fn Window.append(edit self, more: [u64], carry: Int) {
  at = @limbs.size
  @limbs.extend(more)
  @carry = add_word(edit @limbs[at..], @carry) + carry
}

simd fn carry_groups(points: [Points], shape: Shape, first: Int, end: Int) -> Window {
  (bits, half) = (shape.digit_bits, points.size / 8)
  var out = Window { limbs: List.filled((end - first) * bits, 0), carry: 0 }
  for group in first..end {
    part = points.chunk(if group < half { group } else { group - half }, 8)
    out.carry =
      carry_group(part, group >= half, shape, out.carry, edit out.limbs.chunk(group - first, bits))
  }

  out
}

// Undoes the first pass for a column. Returns the limbs that it has in the real part of each row,
// and then in the imaginary part of each, as far as they're in the groups from `first` to `end`.
simd fn join_column(
  rows: [Pieces],
  shape: Shape,
  column: Int,
  first: Int,
  end: Int,
) -> List<Window> {
  (bits, groups) = (shape.digit_bits, shape.points() / 512)
  starts = List.filled_by(16, r => (first - (8 * r + column) * groups).clamp(0, groups))
  ends = List.filled_by(16, r => (end - (8 * r + column) * groups).clamp(0, groups))
  var outs = List.filled_by(16, r => Window {
    limbs: List.filled((ends[r] - starts[r]) * bits, 0),
    carry: 0,
  })

  w = fourier.spread(fourier.powers(quarter_turn / 8))
  pieces = rows.map(pieces => pieces[column][..])
  var tile = List.filled(64, zeros)
  for group in 0..groups {
    for j in 0..8 {
      parts = fourier.join_eight(r => pieces[r][8 * group + j], w)
      for r in 0..8 { tile[8 * r + j] = parts[r] }
    }

    for r in 0..16 {
      if group < starts[r] or group >= ends[r] { continue }
      edit out = outs[r]
      out.carry = carry_group(
        tile.chunk(r % 8, 8),
        r >= 8,
        shape,
        out.carry,
        edit out.limbs.chunk(group - starts[r], bits),
      )
    }
  }

  outs
}

// Adding this leaves the nearest integer in a float's low bits.
const rounder = F64(3 << 51)

// A float's exponent is stored with this added, above the 52 bits of its fraction.
const exponent_bias = 1023

simd fn carry_group(
  points: [Points],
  is_imaginary: Bool,
  shape: Shape,
  carry: Int,
  edit out: [u64],
) -> Int {
  // `fourier.multiply` leaves the digits too large by 2^(levels + 3).
  scale = F64.from_bits(u64(exponent_bias - 3 - shape.levels) << 52)
  match shape.digit_bits {
    15 => carry_digits(points, is_imaginary, scale, 15, carry, edit out)
    14 => carry_digits(points, is_imaginary, scale, 14, carry, edit out)
    else => carry_digits(points, is_imaginary, scale, shape.digit_bits, carry, edit out)
  }
}

inline fn carry_digits(
  points: [Points],
  is_imaginary: Bool,
  scale: F64,
  bits: DigitBits,
  carry: Int,
  edit out: [u64],
) -> Int {
  require points.size == 8, out.size == bits, -(1 << 60) < carry < 1 << 60

  // Each lane makes a word of four digits, and what that carries into the next.
  mask = (1 << (2 * bits)) - 1
  var words = [[0; 8]; 2], carries = [[0; 8]; 2]
  for half in 0..2 {
    var rounded = [[u64(0); 8]; 4], digits = [[u64(0); 8]; 4]
    for j in 0..4 {
      x = if is_imaginary { points[4 * half + j].imaginary } else { points[4 * half + j].real }
      for k in 0..8 { rounded[j][k] = x[k].mul_add(scale, rounder).bits() }
    }

    for t in 0..4 {
      for k in 0..8 { digits[t][k] = rounded[k / 2][4 * (k % 2) + t] }
    }

    for k in 0..8 {
      low = whole_number(digits[0][k]) + (whole_number(digits[1][k]) << bits)
      high = whole_number(digits[2][k]) + (whole_number(digits[3][k]) << bits) + (low >> (2 * bits))
      words[half][k] = (low & mask) | ((high & mask) << (2 * bits))
      carries[half][k] = high >> (2 * bits)
    }
  }

  // It's rare for one of those carries to overflow the word above.
  width = 4 * bits
  var sums = [[u64(0); 8]; 2], spilled: u64 = 0
  for half in 0..2 {
    var below = [0; 8]
    for k in 0..8 {
      below[k] = if k > 0 { carries[half][k - 1] } else if half > 0 { carries[0][7] } else { carry }
    }

    for k in 0..8 { sums[half][k] = u64.wrap(words[half][k] + below[k]) }
  }

  for k in 0..8 { spilled |= sums[0][k] | sums[1][k] }
  if bits < 14 or spilled >> width != 0 { return carry_slowly(sums, carries[1][7], edit out) }

  // The two stores overlap.
  for half in 0..2 {
    first = half * (bits - 8)
    var lower = [u64(0); 8], upper = [u64(0); 8]
    for k in 0..8 {
      lower[k] = sums[64 * (first + k) / width / 8][64 * (first + k) / width % 8]
    }

    for k in 0..8 {
      upper[k] = sums[(64 * (first + k) / width + 1) / 8][(64 * (first + k) / width + 1) % 8]
    }

    for k in 0..8 {
      lower[k] =
        (lower[k] >> (64 * (first + k) % width)) | (upper[k] <<% (width - 64 * (first + k) % width))
    }

    for k in 0..8 { out[first + k] = lower[k] }
  }

  carries[1][7]
}

// Returns the whole number in the low bits of a float that's had `rounder` added. `is_exact` keeps
// every digit of a product below 2^46, so its sign is in bit 46.
inline fn whole_number(float_bits: u64) -> Int { Int.wrap(float_bits <<% 17) >> 17 }

// Packs 16 words, which are in two's complement and may be too wide, into limbs.
fn carry_slowly(sums: [[u64; 8]; 2], last_carry: Int, edit out: [u64]) -> Int {
  width = 4 * out.size
  var rest = 0, pending: u64 = 0, filled = 0, at = 0
  for k in 0..16 {
    sum = Int.wrap(sums[k / 8][k % 8]) + rest
    rest = sum >> width
    word = u64(sum - (rest << width))
    pending |= word <<% filled
    filled += width
    if filled >= 64 {
      out[at] = pending
      (at, filled) = (at + 1, filled - 64)
      pending = word >> (width - filled)
    }
  }

  rest + last_carry
}
