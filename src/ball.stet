// The words that claims use for a number with an error bound. None of this is built.

pub spec fn abs(n: Int) -> Int {
  if n < 0 { -n } else { n }
}

// The number count / parts, which can be as close as you like to any real number.
pub spec data Fraction { count: Int, parts: Int }

pub spec fn Fraction.times(self, other: Fraction) -> Fraction {
  Fraction { count: @count * other.count, parts: @parts * other.parts }
}

// All the numbers that are within `radius` of `mid`.
pub spec data Ball { mid: Int, radius: Int }

pub spec fn Ball.holds(self, x: Fraction) -> Bool {
  x.parts > 0 and abs(x.count - @mid * x.parts) <= @radius * x.parts
}

pub spec fn Ball.encloses(self, inner: Ball) -> Bool {
  abs(@mid - inner.mid) + inner.radius <= @radius
}

pub spec fn Ball.times(self, other: Ball) -> Ball {
  Ball {
    mid: @mid * other.mid,
    radius: abs(@mid) * other.radius + abs(other.mid) * @radius + @radius * other.radius,
  }
}

// A ball that encloses a product of balls holds the product of any two numbers that they hold.
pub proof fn holds_product(product: Ball, a: Ball, b: Ball, x: Fraction, y: Fraction) {
  require product.encloses(a.times(b)), a.holds(x), b.holds(y)
  claim product.holds(x.times(y))

  (x_off, y_off) = (x.count - a.mid * x.parts, y.count - b.mid * y.parts)
  product_is_within(a.mid * x.parts, y_off, abs(a.mid) * x.parts, b.radius * y.parts)
  product_is_within(x_off, b.mid * y.parts, a.radius * x.parts, abs(b.mid) * y.parts)
  product_is_within(x_off, y_off, a.radius * x.parts, b.radius * y.parts)
  prove a.times(b).holds(x.times(y))
  holds_what_it_encloses(product, a.times(b), x.times(y))
}

pub proof fn holds_what_it_encloses(outer: Ball, inner: Ball, x: Fraction) {
  require outer.encloses(inner), inner.holds(x)
  claim outer.holds(x)

  product_is_within(outer.mid - inner.mid, x.parts, outer.radius - inner.radius, x.parts)
}

pub proof fn product_is_within(a: Int, b: Int, most_a: Int, most_b: Int) {
  require abs(a) <= most_a, abs(b) <= most_b
  claim abs(a * b) <= most_a * most_b

  product_grows(abs(a), abs(b), most_a, most_b)
}
