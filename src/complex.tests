fn whole(real: Int, imaginary: Int) -> Complex {
  Complex { real: Fixed.of(real), imaginary: Fixed.of(imaginary) }
}

test "a product of whole numbers is exact" (a: i16, b: i16, c: i16, d: i16) {
  expect whole(a, b).mul(whole(c, d)) == whole(Int(a) * c - Int(b) * d, Int(a) * d + Int(b) * c)
}

test "a power is a repeated product" {
  var expected = whole(2, -3)
  for exponent in 1..40 {
    expect whole(2, -3).pow(exponent, 0) == expected
    expected = expected.mul(whole(2, -3))
  }
}
