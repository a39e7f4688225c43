import math
import ./helpers { encloses, holds_decimal, overlap, sure_places, to_float }
import ./pi

// Each row has an angle's numerator and denominator, and its cosine from mpmath.
const references: List<(Int, Int, Text)> = [
  (1, 7, "0.900968867902419126236102319507445051165919162131857150053562423199432420427939"),
  (-3, 4, "-0.707106781186547524400844362104849039284835937688474036588339868995366239231053"),
  (13, 6, "0.866025403784438646763723170752936183471402626905190314027903489725966508454400"),
  (499, 1000, "0.003141587485879563351933227035495935042025007662237081157850382580780110865600"),
  (1, 999983, "0.999999999995065030011905990670950882240365134749377222162440514408668641972849"),
  (70, 97, "-0.641408219631139923742783907018765512815277734342857051614648222668670283994480"),
]

type Places = Int where 0 <= it <= 600
type Denominator = u32 where it > 0

// Returns π/2 minus the angle, whose cosine is this angle's sine.
pub fn complement(angle: Angle) -> Angle {
  Angle { numerator: angle.denominator - 2 * angle.numerator, denominator: 2 * angle.denominator }
}

fn cos_of(numerator: Int, denominator: Int, places: Size) -> Fixed {
  cos(Angle { numerator, denominator }, pi.compute(working_places(places)), places)
}

test "the cosine holds the reference digits, at each precision" {
  for (numerator, denominator, digits) in references {
    for places in 0..200 {
      value = cos_of(numerator, denominator, places)
      expect holds_decimal(value, digits) and sure_places(value) >= places
    }
  }
}

test "every angle is folded to the right cosine" {
  for denominator in 1..=12 {
    for numerator in -30..=30 {
      expected = (math.pi * F64(numerator) / F64(denominator)).cos()
      expect to_float(cos_of(numerator, denominator, 50)).is_near(expected, 1e-12)
    }
  }
}

test "the squares of a cosine and a sine add up to 1" (
  numerator: i32,
  denominator: Denominator,
  places: Places,
) {
  other = complement(Angle { numerator, denominator })
  cosine = cos_of(numerator, denominator, places)
  sine = cos_of(other.numerator, other.denominator, places)
  expect encloses(cosine.mul(cosine).add(sine.mul(sine)), Fixed.of(1))
  expect overlap(cosine, cos_of(numerator, denominator, places + 100))
  expect cosine.error.is_zero() or sure_places(cosine) >= places
}

test "a series that stops early allows for the rest" {
  x = pi.compute(400).div_int(7)
  for bits in 0..120 {
    expect holds_decimal(taylor_sum(x.mul(x), bits, 200), references[0].2)
  }
}
