fn is_prime(n: Int) -> Bool { n > 1 and (n.isqrt() - 1).all_below(i => n % (i + 2) != 0) }

test "a number is the product of its prime powers" {
  for n in 1..3000 {
    var product = 1, last = 1
    for found in factor(n) {
      expect is_prime(found.prime) and found.prime > last
      expect found.power == n.gcd(found.prime.pow(n.bit_width() / (found.prime.bit_width() - 1)))
      product *= found.power
      last = found.prime
    }

    expect product == n
  }
}

test "every square has a root, and nothing else does" {
  for prime in 3..300 {
    if not is_prime(prime) { continue }
    squares = Set.of(List.filled_by(prime, x => x * x % prime))
    for a in 1..prime {
      found = square_root(a, prime)
      expect (found is not none) == squares.has(a)
      if found is some(root) { expect root * root % prime == a }
    }
  }
}

test "roots and inverses modulo a prime whose square overflows" (x: u32) {
  prime = 15 * (1 << 44) + 1
  a = Int(x) + 1
  root = square_root(mul(a, a, prime), prime)
  expect root == a or root == prime - a
  expect mul(a, inverse(a, prime), prime) == 1
}

test "inverses modulo a prime power" {
  expect inverse(3, 16) == 11
  expect inverse(131, 125) == 21
}
