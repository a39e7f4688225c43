import ./fixed { Fixed }
import ./helpers { encloses, overlap, sure_places }

type Places = Int where 0 <= it <= 3000
type Denominator = u32 where it > 0

const long_pi = pi.compute(4000)

fn check_against_taylor(found: Long, angle: Angle, places: Size) {
  value = found.to_fixed()
  expect overlap(value, cosine.cos(angle, long_pi, places + 200))
  expect value.error.is_zero() or sure_places(value) >= places - 1
}

test "Newton's method agrees with Taylor's series" (
  numerator: u32,
  denominator: Denominator,
  places: Places,
) {
  (angle, _) = cosine.fold(Angle { numerator, denominator })
  check_against_taylor(cos(angle, places), angle, places)
}

test "so does each multiple of an angle, as the places fall" {
  denominator = each(4, 5, 6, 7, 18, 64, 97, 162)
  var needs = List<Need>()
  for i in 0..denominator {
    (angle, _) = cosine.fold(Angle { numerator: 11 * i + 13, denominator })
    if angle.denominator == denominator {
      needs.push(Need { angle, places: 2000 / (needs.size + 1) })
    }
  }

  found = cosines(needs)
  for need in needs {
    check_against_taylor(found.get(need.angle) else panic("it's missing"), need.angle, need.places)
  }
}

test "a multiple that's needed to fewer places is only worked out to those" {
  first = Need { angle: Angle { numerator: 1, denominator: 97 }, places: 3000 }
  later = Need { angle: Angle { numerator: each(2, 3, 30, 48), denominator: 97 }, places: 500 }
  value = cosines([later, first]).get(later.angle) else panic("it's missing")
  expect value.to_fixed().places <= later.places + 200
}

test "a long cosine of π/5 is half the golden ratio" {
  value = cos(Angle { numerator: 1, denominator: 5 }, 20_000).to_fixed()
  golden = value.scaled(1)
  expect encloses(golden.mul(golden).sub(golden), Fixed.of(1)) and golden.mid.sign() > 0
  expect sure_places(value) >= 20_000
}

// With so many places, the error is nearly all the allowance for the step's higher orders.
test "a step from a poor guess allows for what it leaves out" {
  angle = Angle { numerator: each(1, 2), denominator: each(5, 7, 97, 1001) }
  exact = cosine.cos(angle, long_pi, 1200)
  for zeros in [2 * angle.denominator.bit_width() + 3, 40, 100] {
    off = Long.of(each(-1, 1)).scaled(-zeros)
    rough = Long.from_fixed(exact.at(200)).add(off).widened(off.size())
    expect encloses(improved(rough, angle, 900).to_fixed(), exact)
  }
}
