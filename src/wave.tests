import math
import ./helpers { sure_places, to_float }
import ./pi
import ./plain { wave_value }

type Natural = Int where it >= 0
type ShortPeriod = u16 where it > 0

const short_pi = pi.compute(200)

fn float_value(n: Int, k: Int) -> F64 {
  wave = Waves.up_to(n, k).get(k) else return 0.0
  value = wave_value(wave, short_pi, 40)
  expect sure_places(value) >= 40
  to_float(value)
}

// Rademacher's definition: the sum of e^(πi (s(h, k) - 2nh/k)), where s is Dedekind's sum.
fn by_definition(n: Int, k: Int) -> F64 {
  var total = 0.0
  for h in 0..k {
    if h.gcd(k) != 1 { continue }
    var dedekind = 0.0
    for i in 1..k {
      dedekind += F64(i) / F64(k) * (F64(h * i % k) / F64(k) - 0.5)
    }

    total += (math.pi * (dedekind - F64(2 * (n % k) * h) / F64(k))).cos()
  }

  total * (3.0 / F64(k)).sqrt()
}

// Selberg's sum, with no factoring.
fn by_search(n: Int, k: Int) -> F64 {
  var total = 0.0
  for l in 0..2 * k {
    if (l * (3 * l + 1) / 2 + n % k) % k != 0 { continue }
    term = (math.pi * F64(6 * l + 1) / F64(6 * k)).cos()
    total += if l % 2 == 0 { term } else { -term }
  }

  total
}

test "each wave of a short period agrees with Rademacher's definition" {
  for k in 1..=50 {
    for n in 0..k { expect float_value(n, k).is_near(by_definition(n, k), 1e-9) }
  }
}

test "waves agree with Selberg's sum" (n: Natural, k: ShortPeriod) {
  expect float_value(n, k).is_near(by_search(n, k), 1e-9)
}

test "high prime powers, which may divide 24n - 1" {
  k = each(125, 343, 512, 729, 2 * 625, 25 * 49, 4 * 9 * 5 * 7 * 11)
  for n in 0..130 { expect float_value(n, k).is_near(by_search(n, k), 1e-9) }
  expect float_value(Int.max_value(), k).is_near(by_search(Int.max_value(), k), 1e-9)
}

test "one table serves every term up to its last, across the sieve's chunks" {
  n = each(1, 24, 1_000_000_000_000)
  waves = Waves.up_to(n, 60_000)
  for k in 1..=60_000 {
    if k > 300 and k % 499 > 1 and (k - 3 * 8192).abs() > 20 { continue }
    wave = waves.get(k) else Wave { weight: 0, angles: [] }
    expect to_float(wave_value(wave, short_pi, 40)).is_near(by_search(n, k), 1e-9)
    expect wave.angles.all(angle => cosine.fold(angle) == (angle, false) and angle.denominator > 2)
  }
}
