// Multiplies polynomials with complex coefficients, modulo x^n - c, by Fourier transforms.
//
// Each pass splits a remainder modulo x^n - c into those modulo x^(n/8) - r, for the 8 eighth roots
// r of c. Once only a run of 4 to 7 coefficients is left, the runs are multiplied directly, and the
// passes are undone. Those four lengths let a transform fit its input closely.
import ./cosine { Angle }
import ./fixed { Fixed }
import ./pi

pub type Row = [F64; 8]

// Eight complex numbers, which are usually neighboring coefficients.
pub data Points { real: Row, imaginary: Row }

pub const zeros = Points { real: [0.0; 8], imaginary: [0.0; 8] }

// The complex number e^(2πi · turn / 2^64).
pub type Turn = u64

pub const quarter_turn: Turn = 1 << 62

pub type Run = Int where 4 <= it <= 7

// No coefficient of a product is off by more than this times the Euclidean norms of both factors,
// if each has `run << levels` Points. The argument is Percival's, in "Rapid multiplication modulo
// the sum and difference of highly composite numbers" (2003), and adds up relative errors.
//
// In units of 2^-53, a sum costs 1, a fused complex product 2, and a root from `powers` 1.5. So a
// pass of 3, 2 or 1 levels costs at most 8.2, 5.5 or 4.5, which is under 2.75 a level plus 1.75,
// and the pass across a leaf's lanes costs 11. There are three transforms. Multiplying the runs
// costs 2√2 for each coefficient of a run, and 9 for the modulus.
pub fn error_factor(levels: Int) -> F64 {
  (3.0 * (2.75 * F64(levels) + 1.75 + 11.0) + 30.0).ldexp(-53)
}

// Turns the coefficients of a remainder modulo x^n - c into their transform.
pub simd fn transform(edit xs: [Points], c: Turn, run: Run) {
  if xs.size == 8 * run {
    return match run {
      4 => split_leaf<4>(edit xs, Leaf.of(c))
      5 => split_leaf<5>(edit xs, Leaf.of(c))
      6 => split_leaf<6>(edit xs, Leaf.of(c))
      else => split_leaf<7>(edit xs, Leaf.of(c))
    }
  }

  radix = radix_for(xs.size, run)
  split(edit xs, powers(c / u64(radix)), radix)
  for k in 0..radix {
    transform(edit xs.chunk(k, xs.size / radix), root(c, k, radix), run)
  }
}

// Multiplies `xs` by the polynomial whose transform is `other`, or by itself if that's empty. The
// result is too large by a factor of 8 · xs.size / run.
pub simd fn multiply(edit xs: [Points], other: [Points], c: Turn, run: Run) {
  if xs.size == 8 * run {
    return match run {
      4 => multiply_leaf<4>(edit xs, other, c)
      5 => multiply_leaf<5>(edit xs, other, c)
      6 => multiply_leaf<6>(edit xs, other, c)
      else => multiply_leaf<7>(edit xs, other, c)
    }
  }

  // Finishing one part before the next keeps it in the cache.
  radix = radix_for(xs.size, run)
  twiddles = powers(c / u64(radix))
  split(edit xs, twiddles, radix)
  for k in 0..radix {
    multiply(
      edit xs.chunk(k, xs.size / radix),
      other.chunk(k, other.size / radix),
      root(c, k, radix),
      run,
    )
  }

  join(edit xs, twiddles, radix)
}

// Returns the k-th of the roots of c that a pass splits into.
pub inline fn root(c: Turn, k: Int, radix: Int) -> Turn {
  (c >> (radix.bit_width() - 1)) + (u64(k) << (65 - radix.bit_width()))
}

inline fn radix_for(size: Int, run: Run) -> Int {
  if size == 16 * run { 2 } else if size == 32 * run or size == 128 * run { 4 } else { 8 }
}

simd fn split(edit xs: [Points], twiddles: Points, radix: Int) {
  step = xs.size / radix
  w = spread(twiddles)
  if radix == 8 {
    for j in 0..step {
      parts = split_eight(k => xs[j + k * step], w)
      for k in 0..8 { xs[j + k * step] = parts[k] }
    }
  } else if radix == 4 {
    for j in 0..step {
      parts = dft_four(
        xs[j],
        xs[j + step].mul(w[1]),
        xs[j + 2 * step].mul(w[2]),
        xs[j + 3 * step].mul(w[3]),
      )
      for k in 0..4 { xs[j + k * step] = parts[k] }
    }
  } else {
    for j in 0..step {
      (low, high) = (xs[j], xs[j + step].mul(w[1]))
      xs[j] = low.add(high)
      xs[j + step] = low.sub(high)
    }
  }
}

simd fn join(edit xs: [Points], twiddles: Points, radix: Int) {
  step = xs.size / radix
  w = spread(twiddles)
  if radix == 8 {
    for j in 0..step {
      parts = join_eight(k => xs[j + k * step], w)
      for k in 0..8 { xs[j + k * step] = parts[k] }
    }
  } else if radix == 4 {
    for j in 0..step {
      parts = dft_four(xs[j], xs[j + 3 * step], xs[j + 2 * step], xs[j + step])
      xs[j] = parts[0]
      for k in 1..4 { xs[j + k * step] = parts[k].mul_conjugate(w[k]) }
    }
  } else {
    for j in 0..step {
      (low, high) = (xs[j], xs[j + step])
      xs[j] = low.add(high)
      xs[j + step] = low.sub(high).mul_conjugate(w[1])
    }
  }
}

// A pass of radix 8 over parts that are in separate lists.
pub simd fn split_lists(edit lists: [List<Points>], c: Turn) {
  require lists.size == 8

  w = spread(powers(c / 8))
  for j in 0..lists[0].size {
    parts = split_eight(k => lists[k][j], w)
    for k in 0..8 { lists[k][j] = parts[k] }
  }
}

pub simd fn join_lists(edit lists: [List<Points>], c: Turn) {
  require lists.size == 8

  w = spread(powers(c / 8))
  for j in 0..lists[0].size {
    parts = join_eight(k => lists[k][j], w)
    for k in 0..8 { lists[k][j] = parts[k] }
  }
}

// The twiddles for the last two passes. The first of them leaves 8 blocks, which then each take a
// lane, so that the second pass and the products of the runs need no shuffles.
type Leaf { outer: Points, inner: [Points; 8] }

inline fn Leaf.of(c: Turn) -> Leaf {
  shared = spread(powers(c / 64))
  var inner = [zeros; 8]
  for k in 1..8 { inner[k] = shared[k].mul(lane_roots[k]) }
  Leaf { outer: powers(c / 8), inner }
}

// Where coefficient i of the leaf's blocks is, once they're in lanes.
inline fn place(i: Int, run: Int) -> Int { (i & 7) * run + (i >> 3) }

simd fn multiply_leaf<run>(edit xs: [Points], other: [Points], c: Turn) {
  leaf = Leaf.of(c)
  split_leaf<run>(edit xs, leaf)
  multiply_runs<run>(edit xs, other, leaf)
  join_leaf<run>(edit xs, leaf)
}

simd fn split_leaf<run>(edit xs: [Points], leaf: Leaf) {
  require xs.size == 8 * run

  w = spread(leaf.outer)
  for j in 0..run {
    parts = transposed(split_eight(k => xs[j + k * run], w))
    for k in 0..8 { xs[j + k * run] = parts[k] }
  }

  for j in 0..run {
    parts = split_eight(k => xs[place(j + k * run, run)], leaf.inner)
    for k in 0..8 { xs[place(j + k * run, run)] = parts[k] }
  }
}

simd fn join_leaf<run>(edit xs: [Points], leaf: Leaf) {
  require xs.size == 8 * run

  for j in 0..run {
    parts = join_eight(k => xs[place(j + k * run, run)], leaf.inner)
    for k in 0..8 { xs[place(j + k * run, run)] = parts[k] }
  }

  w = spread(leaf.outer)
  for j in 0..run {
    var lanes = [zeros; 8]
    for k in 0..8 { lanes[k] = xs[j + k * run] }
    blocks = transposed(lanes)
    parts = join_eight(k => blocks[k], w)
    for k in 0..8 { xs[j + k * run] = parts[k] }
  }
}

simd fn multiply_runs<run>(edit xs: [Points], other: [Points], leaf: Leaf) {
  require xs.size == 8 * run, other.size == 0 or other.size == 8 * run

  for block in 0..8 {
    modulus = leaf.inner[1].mul(eighth_roots[block])
    var a = [zeros; run]
    for i in 0..run { a[i] = xs[place(block * run + i, run)] }
    if other.size == 0 {
      var twice = [zeros; run]
      for i in 0..run { twice[i] = a[i].add(a[i]) }
      for k in 0..run {
        var wrapped = zeros
        for i in 0..run {
          if k < i and 2 * i < run + k { wrapped = a[i].mul_add(twice[run + k - i], wrapped) }
          if k < i and 2 * i == run + k { wrapped = a[i].mul_add(a[i], wrapped) }
        }

        var sum = if k == run - 1 { zeros } else { wrapped.mul(modulus) }
        for i in 0..run {
          if 2 * i < k { sum = a[i].mul_add(twice[k - i], sum) }
          if 2 * i == k { sum = a[i].mul_add(a[i], sum) }
        }

        xs[place(block * run + k, run)] = sum
      }
    } else {
      var b = [zeros; run]
      for i in 0..run { b[i] = other[place(block * run + i, run)] }
      for k in 0..run {
        var wrapped = zeros
        for i in 0..run {
          if k < i { wrapped = a[i].mul_add(b[run + k - i], wrapped) }
        }

        var sum = if k == run - 1 { zeros } else { wrapped.mul(modulus) }
        for i in 0..run {
          if i <= k { sum = a[i].mul_add(b[k - i], sum) }
        }

        xs[place(block * run + k, run)] = sum
      }
    }
  }
}

// One butterfly of a pass of radix 8. `w` has the powers of the first root.
pub inline fn split_eight(x: fn(Int) -> Points, w: [Points; 8]) -> [Points; 8] {
  dft_eight(
    dft_four(x(0), x(2).mul(w[2]), x(4).mul(w[4]), x(6).mul(w[6])),
    dft_four(x(1).mul(w[1]), x(3).mul(w[3]), x(5).mul(w[5]), x(7).mul(w[7])),
  )
}

// Undoes `split_eight`, but for a factor of 8.
pub inline fn join_eight(x: fn(Int) -> Points, w: [Points; 8]) -> [Points; 8] {
  var parts = dft_eight(dft_four(x(0), x(6), x(4), x(2)), dft_four(x(7), x(5), x(3), x(1)))
  for k in 1..8 { parts[k] = parts[k].mul_conjugate(w[k]) }
  parts
}

inline fn dft_four(a: Points, b: Points, c: Points, d: Points) -> [Points; 4] {
  (even_sum, even_gap, odd_sum, odd_gap) = (a.add(c), a.sub(c), b.add(d), b.sub(d))
  [even_sum.add(odd_sum), even_gap.add_i(odd_gap), even_sum.sub(odd_sum), even_gap.sub_i(odd_gap)]
}

inline fn dft_eight(even: [Points; 4], odd: [Points; 4]) -> [Points; 8] {
  first = odd[1].add_i(odd[1])
  third = odd[3].sub_i(odd[3])
  [
    even[0].add(odd[0]),
    even[1].add_scaled(first, half_root),
    even[2].add_i(odd[2]),
    even[3].add_scaled(third, -half_root),
    even[0].sub(odd[0]),
    even[1].add_scaled(first, -half_root),
    even[2].sub_i(odd[2]),
    even[3].add_scaled(third, half_root),
  ]
}

const half_root = F64(0.5).sqrt()

pub inline fn row(lane: fn(Int) -> F64) -> Row {
  var lanes = [0.0; 8]
  for k in 0..8 { lanes[k] = lane(k) }
  lanes
}

inline fn points(real: fn(Int) -> F64, imaginary: fn(Int) -> F64) -> Points {
  Points { real: row(real), imaginary: row(imaginary) }
}

inline fn Points.add(self, other: Points) -> Points {
  points(k => @real[k] + other.real[k], k => @imaginary[k] + other.imaginary[k])
}

inline fn Points.sub(self, other: Points) -> Points {
  points(k => @real[k] - other.real[k], k => @imaginary[k] - other.imaginary[k])
}

// Adds i times the other.
inline fn Points.add_i(self, other: Points) -> Points {
  points(k => @real[k] - other.imaginary[k], k => @imaginary[k] + other.real[k])
}

inline fn Points.sub_i(self, other: Points) -> Points {
  points(k => @real[k] + other.imaginary[k], k => @imaginary[k] - other.real[k])
}

inline fn Points.add_scaled(self, other: Points, scale: F64) -> Points {
  points(
    k => other.real[k].mul_add(scale, @real[k]),
    k => other.imaginary[k].mul_add(scale, @imaginary[k]),
  )
}

inline fn Points.mul(self, other: Points) -> Points {
  points(
    k => (-@imaginary[k]).mul_add(other.imaginary[k], @real[k] * other.real[k]),
    k => @real[k].mul_add(other.imaginary[k], @imaginary[k] * other.real[k]),
  )
}

inline fn Points.mul_conjugate(self, other: Points) -> Points {
  points(
    k => @imaginary[k].mul_add(other.imaginary[k], @real[k] * other.real[k]),
    k => (-@real[k]).mul_add(other.imaginary[k], @imaginary[k] * other.real[k]),
  )
}

inline fn Points.mul_add(self, other: Points, plus: Points) -> Points {
  points(
    k => (-@imaginary[k]).mul_add(
      other.imaginary[k],
      @real[k].mul_add(other.real[k], plus.real[k]),
    ),
    k => @real[k].mul_add(
      other.imaginary[k],
      @imaginary[k].mul_add(other.real[k], plus.imaginary[k]),
    ),
  )
}

inline fn transposed(xs: [Points; 8]) -> [Points; 8] {
  var out = [zeros; 8]
  for i in 0..8 { out[i] = points(k => xs[k].real[i], k => xs[k].imaginary[i]) }
  out
}

// Gives each lane's number all the lanes of its own Points.
pub inline fn spread(x: Points) -> [Points; 8] {
  var out = [zeros; 8]
  for i in 0..8 {
    out[i] = Points { real: [x.real[i]; 8], imaginary: [x.imaginary[i]; 8] }
  }

  out
}

// Returns the 0th to 7th powers of w. Each is the nearest of 1,024 roots of unity, plus a small
// correction, so each part is off by two roundings of at most 2^-54, and by under 2^-58 besides.
pub inline fn powers(w: Turn) -> Points {
  var near = zeros, rest = [0; 8]
  for k in 0..8 { rest[k] = Int.wrap((w *% u64(k)) <<% 10) }
  for k in 0..8 {
    index = Int(((w *% u64(k)) +% (1 << 53)) >> 54)
    near.real[k] = cosines[index]
    near.imaginary[k] = cosines[(index + sine_offset) & 1023]
  }

  angle = row(k => F64(rest[k]) * radians_per_unit)
  square = row(k => angle[k] * angle[k])
  change = points(
    k => square[k] * square[k].mul_add(1.0 / 24.0, -0.5),
    k => (angle[k] * square[k]).mul_add(square[k].mul_add(1.0 / 120.0, -1.0 / 6.0), angle[k]),
  )

  near.add(near.mul(change))
}

const radians_per_unit = nearest_float(pi.compute(80)).ldexp(-73)

const cosines: [F64; 1024] = table_of_cosines()

// An angle's sine is the cosine three quarters of a turn later.
const sine_offset = 3 * 1024 / 4

fn table_of_cosines() -> [F64; 1024] {
  long_pi = pi.compute(cosine.working_places(80))
  var found = [0.0; 1024]
  for k in 0..=256 {
    value = nearest_float(cosine.cos(Angle { numerator: k, denominator: 512 }, long_pi, 80))
    (found[512 - k], found[512 + k]) = (-value, -value)
    (found[k], found[(1024 - k) % 1024]) = (value, value)
  }

  found
}

fn nearest_float(x: Fixed) -> F64 {
  (x.at(80).mid.to_float() else panic("it is small")).ldexp(-80)
}

const lane_roots: [Points; 8] = table_of_roots((power, lane) => 16 * power * lane)
const eighth_roots: [Points; 8] = table_of_roots((power, _) => 128 * power)

fn table_of_roots(index: readonly fn(Int, Int) -> Int) -> [Points; 8] {
  var found = [zeros; 8]
  for i in 0..8 {
    found[i] = points(k => cosines[index(i, k)], k => cosines[(index(i, k) + sine_offset) % 1024])
  }

  found
}
