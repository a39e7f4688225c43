import big { Integer }
import random

const long_pi = pi.compute(cosine.working_places(90))

// How far a float is from the cosine of an angle, in units of 2^-53.
fn miss(value: F64, angle: Angle) -> F64 {
  units = Integer.from_float(value.ldexp(120).round()) else panic("it's finite")
  nearest_float(Fixed.exact(units, 120).sub(cosine.cos(angle, long_pi, 90))).ldexp(53)
}

test "each power of a root is as close as the error bound takes it to be" (turn: u64) {
  w = turn >> 8 << 8
  found = powers(w)
  for k in 0..8 {
    angle = Angle { numerator: Int((w *% u64(k)) >> 8), denominator: 1 << 55 }
    expect miss(found.real[k], angle).hypot(miss(found.imaginary[k], cosine.complement(angle)))
      < 1.5
  }
}

test "a product is the direct one, to within the error bound" {
  run: Run = each(4..8)
  levels = each(3, 4, 5)
  size = 8 * (run << levels)
  var rng = random.new(size)
  digits = List.filled_by(4 * size, _ => F64(rng.below(65_536) - 32_768))
  (a, b) = (digits[..2 * size], digits[2 * size..])

  var xs = as_points(a), ys = as_points(b)
  transform(edit ys, quarter_turn, run)
  multiply(edit xs, ys, quarter_turn, run)

  // With the imaginary parts after the real ones, x^size is i, so x^(2 · size) is -1.
  allowed = error_factor(levels) * (a.sum(x => x * x) * b.sum(x => x * x)).sqrt()
  for k in 0..2 * size by 37 {
    var exact = 0.0
    for i in 0..2 * size {
      exact += if i <= k { a[i] * b[k - i] } else { -a[i] * b[2 * size + k - i] }
    }

    found = if k < size { xs[k / 8].real[k % 8] } else { xs[(k - size) / 8].imaginary[k % 8] }
    expect (found.ldexp(-3 - levels) - exact).abs() <= allowed
  }
}

fn as_points(digits: [F64]) -> List<Points> {
  half = digits.size / 2
  List.filled_by(half / 8, j => points(k => digits[8 * j + k], k => digits[half + 8 * j + k]))
}
