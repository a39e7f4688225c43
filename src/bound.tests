// The claims say that a bound is never too small. These say that it's never much too large.
import big { Integer }
import ./fixed { Fixed }
import ./helpers { is_at_most }

type Count = Int where it > 0

fn Bound.exactly(self) -> Fixed { Fixed.exact(Integer.from_int(@units), unit_bits - @exponent) }

fn is_just_above(found: Fixed, exact: Fixed) -> Bool {
  is_at_most(exact, found) and is_at_most(found.sub(exact).scaled(unit_bits - 4), exact)
}

test "each operation rounds up by a few units" (a: Count, b: Count, exponent: i8) {
  (x, y) = (Bound.of(a, exponent), Bound.of(b))
  expect x.units >= 1 << (unit_bits - 1)
  expect is_just_above(x.exactly(), Fixed.of(a).scaled(exponent))
  expect is_just_above(x.add(y).exactly(), x.exactly().add(y.exactly()))
  expect is_just_above(x.add(zero).exactly(), x.exactly())
  expect is_just_above(x.mul(y).exactly(), x.exactly().mul(y.exactly()))
  expect is_just_above(x.mul_int(-b).exactly(), x.exactly().mul(Fixed.of(b)))
  expect is_just_above(x.div_int(b).exactly().mul(Fixed.of(b)), x.exactly())
}

test "0 stays 0" (n: Count) {
  expect [zero.add(zero), zero.mul(Bound.of(n)), Bound.of(n).mul_int(0), zero.div_int(n)].all(
    found => found == zero
  )
}
