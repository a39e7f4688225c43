// The oscillating factor of the series' k-th term, which is √(3/k) times Rademacher's A_k(n).
//
// By Selberg's formula, it's half of Σ χ(x) e^(2πi x / 12k), over the x below 12k for which
// x² ≡ 1 - 24n (mod 24k). χ(x) is 1 if x ≡ ±1 (mod 12), and otherwise -1. The Chinese remainder
// theorem splits that sum into a factor for each prime power of 12k. Each has at most one pair of
// roots ±x that don't cancel, so a few cosines do the work of a sum of k terms.
import ./cosine { Angle }
import ./modular { PrimePower }

// The weight, which is a power of two or its negative, times the product of the angles' cosines.
// The angles are between 0 and π/2, and in lowest terms.
pub data Wave { weight: Int, angles: List<Angle> }

// A wave has at most eight factors besides those for 2 and 3. Each factor has one cosine at most.
pub const max_angles = 8 + 2

// Each of those eight doubles the weight, which starts at 2.
pub type WeightBits = Int where 0 <= it <= 9

pub fn Wave.weight_bits(self) -> WeightBits { @weight.trailing_zeros() }

// No series needs 2^32 terms.
pub type Period = Int where 1 <= it < 1 << 32

// What the waves for one n have in common: a root of 1 - 24n modulo each prime, or a high power of
// 2 or 3, and a factor of each other number that's coprime to 6. Such a number m is at m / 3.
pub type Waves {
  n: Int,
  last: Period,
  root_for_two: Int,
  root_for_three: Int,
  entries: List<Entry>,
}

// 2f for a number with the prime factor f, or 2r + 1 for a prime with the root r.
type Entry = u32

// The entry of a prime with no root, and of some of its multiples.
const vanishes: Entry = 0
const unsieved: Entry = 2

// Prepares for the waves of the terms up to `last`.
pub fn Waves.up_to(n: Int, last: Period) -> Waves {
  require n >= 0

  var sievers = List<(Int, Entry)>()
  for prime in 5..=(last + 2).isqrt() {  // The last entry may be for last + 2.
    if modular.factor(prime)[0].prime < prime { continue }
    sievers.push((prime, if prime_entry(n, prime) == vanishes { vanishes } else { u32(2 * prime) }))
  }

  var entries = List.filled(last / 3 + 1, unsieved)
  entries.parallel_chunks(8192, (first, edit chunk) => sieve(n, sievers, first, edit chunk))
  Waves {
    n,
    last,
    root_for_two: lifted(n, 1, high_power(2, 4 * last)),
    root_for_three: lifted(n, 1, high_power(3, 3 * last)),
    entries,
  }
}

fn high_power(prime: Int, limit: Int) -> PrimePower {
  var power = prime
  while power * prime <= limit { power *= prime }
  PrimePower { prime, power }
}

fn sieve(n: Int, sievers: [(Int, Entry)], first: Int, edit entries: [Entry]) {
  for (prime, mark) in sievers {
    lowest = max(prime, (3 * first).ceil_div(prime))
    for residue in [1, 5] {
      start = prime * (lowest + (residue - lowest).floor_mod(6)) / 3 - first
      for at in start..entries.size by 2 * prime {
        if entries[at] != vanishes { entries[at] = mark }
      }
    }
  }

  for i, edit entry in entries {
    if entry == unsieved and first + i > 0 { entry = prime_entry(n, (3 * (first + i) + 1) | 1) }
  }
}

fn prime_entry(n: Int, prime: Int) -> Entry {
  square = discriminant(n, prime)
  root = if square == 0 { 0 } else { modular.square_root(square, prime) else return vanishes }
  u32(2 * min(root, prime - root) + 1)
}

// Returns none where a factor of the sum vanishes, as one does for most k.
pub fn Waves.get(self, k: Period) -> Wave? {
  require k <= @last

  twos = k.trailing_zeros()
  var rest = k >> twos, threes = 3
  while rest % 3 == 0 { (rest, threes) = (rest / 3, 3 * threes) }

  // Nine primes from 5 up multiply to more than 2^32.
  var factors = [(PrimePower { prime: 1, power: 1 }, 0); 8], count = 0
  while rest > 1 {
    entry = Int(@entries[rest / 3])
    if entry == vanishes { return none }

    prime = if entry % 2 == 1 { rest } else { entry / 2 }
    root = Int(@entries[prime / 3]) / 2
    var power = prime
    rest /= prime
    while rest % prime == 0 { (rest, power) = (rest / prime, power * prime) }

    // If the prime divides 1 - 24n, then modulo the prime itself the only root is 0, whose factor
    // is 1. Modulo a higher power, any roots are spread evenly around the circle.
    if root == 0 {
      if power == prime { continue }
      return none
    }

    factors[count] = (PrimePower { prime, power }, root)
    count += 1
  }

  // χ changes sign with x modulo 4 and modulo 3, so the factors for 2 and 3 are each 2i times a
  // sine. Half of their product is -2 times the sines.
  var wave = Wave { weight: -2 << count, angles: [] }
  wave.angles.reserve_exact(count + 2)
  wave.include(Angle {
    numerator: (1 << twos) - turns(k, @root_for_two, 4 << twos),
    denominator: 2 << twos,
  })

  wave.include(Angle {
    numerator: threes - 4 * turns(k, @root_for_three, threes),
    denominator: 2 * threes,
  })

  for (modulus, root) in factors[..count] {
    wave.include(Angle {
      numerator: 2 * turns(
        k,
        if modulus.power == modulus.prime { root } else { lifted(@n, root, modulus) },
        modulus.power,
      ),
      denominator: modulus.power,
    })
  }

  wave
}

// Returns which of a prime power's roots of unity its factor has.
inline fn turns(k: Period, root: Int, power: Int) -> Int {
  cofactor = 12 * k / power
  if power >= small_powers {
    return modular.mul(root % power, modular.inverse(cofactor, power), power)
  }

  root * small_inverses[power][cofactor % power] % power
}

// Most of the terms' factors are this small, so their inverses are looked up.
const small_powers = 128

const small_inverses: List<List<u8>> = List.filled_by(small_powers, power => {
  List.filled_by(power, a => if a > 0 and a.gcd(power) == 1 {
    u8(modular.inverse(a, power))
  } else {
    0
  })
})

inline fn Wave.include(edit self, angle: Angle) {
  (acute, is_negated) = cosine.reflect(angle)
  if is_negated { @weight = -@weight }
  if acute.numerator > 0 { @angles.push(acute) }
}

// Returns 1 - 24n, reduced.
fn discriminant(n: Int, modulus: Int) -> Int { (1 - 24 * (n % modulus)).floor_mod(modulus) }

// Extends a square root of 1 - 24n to a prime's power, a digit at a time. For 2 and 3, the root for
// which χ is 1 starts from 1.
fn lifted(n: Int, first_digit: Int, modulus: PrimePower) -> Int {
  prime = modulus.prime
  var root = first_digit, known = if prime == 2 { 4 } else { prime }
  while known < modulus.power {
    // A number modulo a power of two decides one more bit of its square.
    square_modulus = if prime == 2 { 4 * known } else { prime * known }
    square = discriminant(n, square_modulus)
    while modular.mul(root, root, square_modulus) != square { root += known }
    known *= prime
  }

  root
}
