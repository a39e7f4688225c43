// The oscillating factor of the series' k-th term, which is √(3/k) times Rademacher's A_k(n).
//
// By Selberg's formula, it's half of Σ χ(x) e^(2πi x / 12k), over the x below 12k for which
// x² ≡ 1 - 24n (mod 24k). χ(x) is 1 if x ≡ ±1 (mod 12), and otherwise -1. The Chinese remainder
// theorem splits that sum into a factor for each prime power of 12k. Each has at most one pair of
// roots ±x that don't cancel, so a few cosines do the work of a sum of k terms.
import ./cosine { Angle }
import ./fixed { Fixed }
import ./modular { PrimePower }

// The weight times the product of the angles' cosines.
pub data Wave { weight: Int, angles: List<Angle> }

// Returns none where a factor of the sum vanishes, as one does for most k.
pub fn Wave.of(n: Int, k: Int) -> Wave? {
  require n >= 0, k > 0

  // χ changes sign with x modulo 4 and modulo 3, so the factors for 2 and 3 are each 2i times a
  // sine. Half of their product is -2 times the sines.
  var wave = Wave { weight: -2, angles: [] }
  for modulus in modular.factor(12 * k) {
    // If the prime divides 1 - 24n, then modulo the prime itself the only root is 0, whose factor
    // is 1. Modulo a higher power, any roots are spread evenly around the circle.
    if discriminant(n, modulus.prime) == 0 {
      if modulus.power == modulus.prime { continue }
      return none
    }

    root = try root_of_discriminant(n, modulus)
    turns = modular.mul(root, modular.inverse(12 * k / modulus.power, modulus.power), modulus.power)
    angle = Angle { numerator: 2 * turns, denominator: modulus.power }
    if modulus.prime <= 3 {
      wave.angles.push(angle.complement())
    } else {
      wave.weight *= 2
      wave.angles.push(angle)
    }
  }

  wave
}

// Returns 1 - 24n, reduced.
fn discriminant(n: Int, modulus: Int) -> Int { (1 - 24 * (n % modulus)).floor_mod(modulus) }

// Finds a square root of 1 - 24n, a digit at a time. For 2 and 3, it's the one for which χ is 1.
fn root_of_discriminant(n: Int, modulus: PrimePower) -> Int? {
  prime = modulus.prime
  var root = if prime <= 3 { 1 } else { try modular.square_root(discriminant(n, prime), prime) }
  var known = if prime == 2 { 4 } else { prime }
  while known < modulus.power {
    // A number modulo a power of two decides one more bit of its square.
    square_modulus = if prime == 2 { 4 * known } else { prime * known }
    square = discriminant(n, square_modulus)
    while modular.mul(root, root, square_modulus) != square { root += known }
    known *= prime
  }

  root
}

// Returns the value to within 2^-places.
pub fn Wave.value(self, pi: Fixed, places: Size) -> Fixed {
  working = places + @weight.abs().bit_width() + (4 * @angles.size).bit_width()
  var product = Fixed.of(1)
  for angle in @angles {
    product = product.mul(cosine.cos(angle, pi, working)).at(working)
  }

  product.mul(Fixed.of(@weight))
}
