// Arithmetic modulo numbers that fit in a word.

pub data PrimePower { prime: Int, power: Int }

// Returns n's prime powers, by increasing prime.
pub fn factor(n: Int) -> List<PrimePower> {
  require n > 0

  var found = List<PrimePower>(), rest = n, trial = 2
  while rest > 1 {
    if trial > rest / trial { trial = rest }
    var power = 1
    while rest % trial == 0 {
      rest /= trial
      power *= trial
    }

    if power > 1 { found.push(PrimePower { prime: trial, power }) }
    trial += if trial == 2 { 1 } else { 2 }
  }

  found
}

pub fn mul(a: Int, b: Int, modulus: Int) -> Int {
  require 0 <= a < modulus, 0 <= b < modulus
  claim result == a * b % modulus

  (_, remainder) = u64(a).mul_high(u64(b)).div_wide(u64(a) *% u64(b), u64(modulus))
  Int(remainder)
}

fn pow(base: Int, exponent: Int, modulus: Int) -> Int {
  var total = 1
  for bit in reverse 0..exponent.bit_width() {
    total = mul(total, total, modulus)
    if (exponent >> bit) & 1 == 1 { total = mul(total, base, modulus) }
  }

  total
}

// Returns 1/a by Euclid's algorithm. The modulus has to be coprime to a.
pub fn inverse(a: Int, modulus: Int) -> Int {
  require a > 0, modulus > 0

  // Throughout, small ≡ a · factor and large ≡ a · earlier.
  var large = modulus, small = a % modulus, earlier = 0, factor = 1
  while small > 1 {
    (large, small, earlier, factor) =
      (small, large % small, factor, earlier - large / small * factor)
  }

  if factor < 0 { factor + modulus } else { factor }
}

// Returns a square root of a modulo an odd prime that doesn't divide it, or none if there isn't
// one. This is the method of Tonelli and Shanks.
pub fn square_root(a: Int, prime: Int) -> Int? {
  require 0 < a < prime

  var twos = (prime - 1).trailing_zeros(), non_square = 2
  odd = (prime - 1) >> twos

  // Throughout, root² = a · excess. Each round lowers the order of excess, which is a power of two.
  shared = pow(a, odd / 2, prime)
  var root = mul(a, shared, prime)
  var excess = mul(root, shared, prime)
  if excess == 1 { return root }
  if squarings_to_one(excess, prime) == twos { return none }

  while is_square(non_square, prime) { non_square += 1 }
  var generator = pow(non_square, odd, prime)  // Its order is 2^twos.
  while excess != 1 {
    order_twos = squarings_to_one(excess, prime)
    step = pow(generator, 1 << (twos - order_twos - 1), prime)
    generator = mul(step, step, prime)
    root = mul(root, step, prime)
    excess = mul(excess, generator, prime)
    twos = order_twos
  }

  root
}

fn is_square(a: Int, prime: Int) -> Bool { pow(a, (prime - 1) / 2, prime) == 1 }

fn squarings_to_one(a: Int, prime: Int) -> Int {
  var count = 0, power = a
  while power != 1 {
    power = mul(power, power, prime)
    count += 1
  }

  count
}
