// The words that claims use for a number with an error bound. None of this is built.

pub spec fn abs(n: Int) -> Int {
  if n < 0 { -n } else { n }
}

// The number count / parts, which can be as close as you like to any real number.
pub spec data Fraction { count: Int, parts: Int }

pub spec fn Fraction.times(self, other: Fraction) -> Fraction {
  Fraction { count: @count * other.count, parts: @parts * other.parts }
}

// All the numbers that are within `radius` of `mid`.
pub spec data Ball { mid: Int, radius: Int }

pub spec fn Ball.holds(self, x: Fraction) -> Bool {
  x.parts > 0 and abs(x.count - @mid * x.parts) <= @radius * x.parts
}

pub spec fn Ball.encloses(self, inner: Ball) -> Bool {
  abs(@mid - inner.mid) + inner.radius <= @radius
}

pub spec fn Ball.overlaps(self, other: Ball) -> Bool {
  abs(@mid - other.mid) <= @radius + other.radius
}

// How far the ball reaches from 0.
pub spec fn Ball.reach(self) -> Int { abs(@mid) + @radius }

pub spec fn Ball.midpoint(self) -> Ball { Ball { mid: @mid, radius: 0 } }
pub spec fn Ball.widened(self, extra: Int) -> Ball { Ball { mid: @mid, radius: @radius + extra } }
pub spec fn Ball.neg(self) -> Ball { Ball { mid: -@mid, radius: @radius } }

pub spec fn Ball.plus(self, other: Ball) -> Ball {
  Ball { mid: @mid + other.mid, radius: @radius + other.radius }
}

pub spec fn Ball.minus(self, other: Ball) -> Ball { @plus(other.neg()) }

pub spec fn Ball.by(self, factor: Int) -> Ball {
  Ball { mid: @mid * factor, radius: @radius * abs(factor) }
}

pub spec fn Ball.times(self, other: Ball) -> Ball {
  Ball {
    mid: @mid * other.mid,
    radius: abs(@mid) * other.radius + abs(other.mid) * @radius + @radius * other.radius,
  }
}

// A ball that encloses a product of balls holds the product of any two numbers that they hold.
pub proof fn holds_product(product: Ball, a: Ball, b: Ball, x: Fraction, y: Fraction) {
  require product.encloses(a.times(b)), a.holds(x), b.holds(y)
  claim product.holds(x.times(y))

  (x_off, y_off) = (x.count - a.mid * x.parts, y.count - b.mid * y.parts)
  product_is_within(a.mid * x.parts, y_off, abs(a.mid) * x.parts, b.radius * y.parts)
  product_is_within(x_off, b.mid * y.parts, a.radius * x.parts, abs(b.mid) * y.parts)
  product_is_within(x_off, y_off, a.radius * x.parts, b.radius * y.parts)
  prove a.times(b).holds(x.times(y))
  holds_what_it_encloses(product, a.times(b), x.times(y))
}

pub proof fn encloses_in_turn(outer: Ball, middle: Ball, inner: Ball) {
  claim if outer.encloses(middle) and middle.encloses(inner) { outer.encloses(inner) }
}

pub proof fn encloses_products(a: Ball, b: Ball, inner_a: Ball, inner_b: Ball) {
  require a.encloses(inner_a), b.encloses(inner_b), inner_a.radius >= 0, inner_b.radius >= 0
  claim a.times(b).encloses(inner_a.times(inner_b))

  (a_off, b_off) = (inner_a.mid - a.mid, inner_b.mid - b.mid)
  (a_room, b_room) = (a.radius - inner_a.radius, b.radius - inner_b.radius)
  product_is_within(a.mid, b_off, abs(a.mid), b_room)
  product_is_within(b.mid, a_off, abs(b.mid), a_room)
  product_is_within(a_off, b_off, a_room, b_room)
  mul_monotonic(abs(inner_a.mid), abs(a.mid) + a_room, inner_b.radius)
  mul_monotonic(abs(inner_b.mid), abs(b.mid) + b_room, inner_a.radius)
}

pub proof fn holds_what_it_encloses(outer: Ball, inner: Ball, x: Fraction) {
  require outer.encloses(inner), inner.holds(x)
  claim outer.holds(x)

  product_is_within(outer.mid - inner.mid, x.parts, outer.radius - inner.radius, x.parts)
}

pub proof fn encloses_at_any_scale(outer: Ball, inner: Ball, factor: Int) {
  require outer.encloses(inner)
  claim outer.by(factor).encloses(inner.by(factor))

  product_is_within(outer.mid - inner.mid, factor, outer.radius - inner.radius, abs(factor))
}

pub proof fn scale_cancels(outer: Ball, inner: Ball, factor: Int) {
  require factor > 0, outer.by(factor).encloses(inner.by(factor))
  claim outer.encloses(inner)

  scaling_keeps_order(outer.mid - inner.mid, outer.radius - inner.radius, factor)
  scaling_keeps_order(inner.mid - outer.mid, outer.radius - inner.radius, factor)
}

pub proof fn product_is_within(a: Int, b: Int, most_a: Int, most_b: Int) {
  require abs(a) <= most_a, abs(b) <= most_b
  claim abs(a * b) <= most_a * most_b

  product_grows(abs(a), abs(b), most_a, most_b)
}
