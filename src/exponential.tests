import big { Nat }
import ./helpers { encloses, ends, holds_decimal, overlap, sure_bits }
import ./pi

// Each row has an argument's units and places, and its exponential from mpmath.
const references: List<(Int, Int, Text)> = [
  (1, 0, "2.718281828459045235360287471352662497757247093699959574966967627724076630353547594571"),
  (-1, 0, "0.367879441171442321595523770161460867445811131031767834507836801697461495744899803357"),
  (
    201,
    1,
    "44319559098458954160107061979564816895899481.870630649074876911854925125932971528371657",
  ),
  (
    -12345,
    10,
    "0.00000581154522737651949989800471666461067012968955641398992869402441796191509710610147",
  ),
  (1, 70, "1.000000000000000000000847032947254300339068681233086509115221548177621878173300794386"),
]

type Bits = Int where 0 <= it <= 600

test "the exponential holds the reference digits, at each precision" {
  for (units, places, digits) in references {
    for bits in 0..220 {
      power = exp(Fixed.exact(Integer.from_int(units), places), bits)
      expect holds_decimal(power, digits) and sure_bits(power) >= bits
    }
  }
}

test "the exponential of 0 is 1" { expect encloses(exp(Fixed.of(0), 100), Fixed.of(1)) }

test "adding arguments multiplies exponentials" (a: i32, b: Int, bits: Bits) {
  x = Fixed.of(a).scaled(-8)
  y = Fixed.of(b).scaled(-60)
  product = exp(x, bits + 80).mul(exp(y, bits + 80))
  expect overlap(exp(x.add(y), bits), product) and sure_bits(product) >= bits + 80
  expect sure_bits(exp(x.add(y), bits)) >= bits
}

test "the exponential allows for its argument's error" {
  x = Fixed {
    mid: Integer.from_int(each(-900, 0, 77)),
    error: Nat.from_u64(each(1, 50)),
    places: 8,
  }

  (low, high) = ends(x)
  expect encloses(exp(x, 40), exp(low, 200)) and encloses(exp(x, 40), exp(high, 200))
}

test "a long argument and its negation cancel" {
  x = pi.compute(9000).midpoint().scaled(12)
  product = exp(x, 8000).mul(exp(x.neg(), 8000))
  expect encloses(product, Fixed.of(1)) and sure_bits(product) >= 8000
}

// The argument is just below a power of two, which leaves the allowance the least room.
test "a series that stops early allows for the rest" {
  x = Fixed.of(each(-1023, 1023)).scaled(-10 - each(1, 4, 16))
  for bits in 0..80 { expect encloses(taylor_sum(x, bits, 300), exp(x, 400)) }
}
