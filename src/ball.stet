// The words that claims use for a number with an error bound. None of this is built.
import ./grain { one }

pub spec fn abs(n: Int) -> Int {
  if n < 0 { -n } else { n }
}

// The number count / parts, which can be as close as you like to any real number.
pub spec data Fraction { count: Int, parts: Int }

pub spec fn Fraction.times(self, other: Fraction) -> Fraction {
  Fraction { count: @count * other.count, parts: @parts * other.parts }
}

pub spec fn Fraction.plus(self, other: Fraction) -> Fraction {
  Fraction { count: @count * other.parts + other.count * @parts, parts: @parts * other.parts }
}

pub spec fn Fraction.neg(self) -> Fraction { Fraction { count: -@count, parts: @parts } }
pub spec fn Fraction.is_positive(self) -> Bool { @count > 0 and @parts > 0 }
pub spec fn Fraction.inverse(self) -> Fraction { Fraction { count: @parts, parts: @count } }

pub spec fn Fraction.in_grains(self) -> Fraction {
  Fraction { count: @count * one(), parts: @parts }
}

// All the numbers that are within `radius` of `mid`.
pub spec data Ball { mid: Int, radius: Int }

pub spec fn Ball.holds(self, x: Fraction) -> Bool {
  x.parts > 0 and abs(x.count - @mid * x.parts) <= @radius * x.parts
}

// The same, for a ball that's counted in grains.
pub spec fn Ball.has(self, x: Fraction) -> Bool { @holds(x.in_grains()) }

pub spec fn Ball.encloses(self, inner: Ball) -> Bool {
  abs(@mid - inner.mid) + inner.radius <= @radius
}

pub spec fn Ball.overlaps(self, other: Ball) -> Bool {
  abs(@mid - other.mid) <= @radius + other.radius
}

// How far the ball reaches from 0.
pub spec fn Ball.reach(self) -> Int { abs(@mid) + @radius }

pub spec fn Ball.midpoint(self) -> Ball { Ball { mid: @mid, radius: 0 } }
pub spec fn Ball.widened(self, extra: Int) -> Ball { Ball { mid: @mid, radius: @radius + extra } }
pub spec fn Ball.neg(self) -> Ball { Ball { mid: -@mid, radius: @radius } }

pub spec fn Ball.plus(self, other: Ball) -> Ball {
  Ball { mid: @mid + other.mid, radius: @radius + other.radius }
}

pub spec fn Ball.minus(self, other: Ball) -> Ball { @plus(other.neg()) }

pub spec fn Ball.by(self, factor: Int) -> Ball {
  Ball { mid: @mid * factor, radius: @radius * abs(factor) }
}

pub spec fn Ball.times(self, other: Ball) -> Ball {
  Ball {
    mid: @mid * other.mid,
    radius: abs(@mid) * other.radius + abs(other.mid) * @radius + @radius * other.radius,
  }
}

// A ball that encloses a product of balls holds the product of any two numbers that they hold.
pub proof fn holds_product(product: Ball, a: Ball, b: Ball, x: Fraction, y: Fraction) {
  require product.encloses(a.times(b)), a.holds(x), b.holds(y)
  claim product.holds(x.times(y))

  (x_off, y_off) = (x.count - a.mid * x.parts, y.count - b.mid * y.parts)
  product_is_within(a.mid * x.parts, y_off, abs(a.mid) * x.parts, b.radius * y.parts)
  product_is_within(x_off, b.mid * y.parts, a.radius * x.parts, abs(b.mid) * y.parts)
  product_is_within(x_off, y_off, a.radius * x.parts, b.radius * y.parts)
  holds_what_it_encloses(product, a.times(b), x.times(y))
}

// The same in grains, with a third number added.
pub proof fn has_product_plus(
  found: Ball,
  a: Ball,
  b: Ball,
  c: Ball,
  x: Fraction,
  y: Fraction,
  z: Fraction,
) {
  require found.by(one()).encloses(a.times(b).plus(c.by(one()))), a.has(x), b.has(y), c.has(z)
  claim found.has(x.times(y).plus(z))

  (product, added) = (x.in_grains().times(y.in_grains()), z.in_grains().in_grains())
  holds_product(a.times(b), a, b, x.in_grains(), y.in_grains())
  holds_in_grains(c, z.in_grains())
  holds_sum(a.times(b), c.by(one()), product, added)
  holds_what_it_encloses(found.by(one()), a.times(b).plus(c.by(one())), product.plus(added))
  holds_in_grains(found, x.times(y).plus(z).in_grains())
}

pub proof fn has_product(found: Ball, a: Ball, b: Ball, x: Fraction, y: Fraction) {
  require found.by(one()).encloses(a.times(b)), a.has(x), b.has(y)
  claim found.has(x.times(y))

  has_product_plus(found, a, b, Ball { mid: 0, radius: 0 }, x, y, Fraction { count: 0, parts: 1 })
}

pub proof fn has_sum(found: Ball, a: Ball, b: Ball, x: Fraction, y: Fraction) {
  require found.encloses(a.plus(b)), a.has(x), b.has(y)
  claim found.has(x.plus(y))

  holds_sum(a, b, x.in_grains(), y.in_grains())
  holds_what_it_encloses(found, a.plus(b), x.plus(y).in_grains())
}

pub proof fn has_equal(a: Ball, x: Fraction, y: Fraction) {
  require a.has(x), y.parts > 0, x.count * y.parts == y.count * x.parts
  claim a.has(y)

  off = y.count * one() - a.mid * y.parts
  scaling_keeps_order(-off, a.radius * y.parts, x.parts)
}

// Two balls that hold one number overlap.
pub proof fn share(a: Ball, b: Ball, x: Fraction) {
  require a.holds(x), b.holds(x)
  claim a.overlaps(b)
}

pub proof fn holds_sum(a: Ball, b: Ball, x: Fraction, y: Fraction) {
  require a.holds(x), b.holds(y)
  claim a.plus(b).holds(x.plus(y))

  product_is_within(x.count - a.mid * x.parts, y.parts, a.radius * x.parts, y.parts)
  product_is_within(y.count - b.mid * y.parts, x.parts, b.radius * y.parts, x.parts)
}

pub proof fn holds_in_grains(a: Ball, x: Fraction) {
  claim a.by(one()).holds(x.in_grains()) == a.holds(x)
}

pub proof fn encloses_in_turn(outer: Ball, middle: Ball, inner: Ball) {
  claim if outer.encloses(middle) and middle.encloses(inner) { outer.encloses(inner) }
}

pub proof fn encloses_products(a: Ball, b: Ball, inner_a: Ball, inner_b: Ball) {
  require a.encloses(inner_a), b.encloses(inner_b), inner_a.radius >= 0, inner_b.radius >= 0
  claim a.times(b).encloses(inner_a.times(inner_b))

  (a_off, b_off) = (inner_a.mid - a.mid, inner_b.mid - b.mid)
  (a_room, b_room) = (a.radius - inner_a.radius, b.radius - inner_b.radius)
  product_is_within(a.mid, b_off, abs(a.mid), b_room)
  product_is_within(b.mid, a_off, abs(b.mid), a_room)
  product_is_within(a_off, b_off, a_room, b_room)
  mul_monotonic(abs(inner_a.mid), abs(a.mid) + a_room, inner_b.radius)
  mul_monotonic(abs(inner_b.mid), abs(b.mid) + b_room, inner_a.radius)
}

pub proof fn holds_what_it_encloses(outer: Ball, inner: Ball, x: Fraction) {
  require outer.encloses(inner), inner.holds(x)
  claim outer.holds(x)
}

pub proof fn encloses_at_any_scale(outer: Ball, inner: Ball, factor: Int) {
  require outer.encloses(inner)
  claim outer.by(factor).encloses(inner.by(factor))
}

pub proof fn scale_cancels(outer: Ball, inner: Ball, factor: Int) {
  require factor > 0, outer.by(factor).encloses(inner.by(factor))
  claim outer.encloses(inner)
}

pub proof fn product_is_within(a: Int, b: Int, most_a: Int, most_b: Int) {
  require abs(a) <= most_a, abs(b) <= most_b
  claim abs(a * b) <= most_a * most_b
}

pub proof fn radius_grows(a: Ball, b: Ball, a_size: Int, b_size: Int) {
  require abs(a.mid) <= a_size, abs(b.mid) <= b_size, a.radius >= 0, b.radius >= 0
  claim a.times(b).radius <= a.radius * (b_size + b.radius) + b.radius * a_size
}
