part of newton

spec fn whole(n: Int) -> Fraction { Fraction { count: n, parts: 1 } }
spec fn center(a: Ball) -> Fraction { Fraction { count: a.mid, parts: one() } }

spec fn inverts(found: Ball, x: Ball) -> Bool {
  every t: Fraction {
    if t.is_positive() and x.has(t) { found.has(t.inverse()) }
  }
}

spec fn divides(found: Ball, a: Ball, x: Ball, inverse: Ball) -> Bool {
  every n: Fraction {
    every t: Fraction {
      if a.has(n) and t.is_positive() and x.has(t) and inverse.has(t.inverse()) {
        found.has(n.times(t.inverse()))
      }
    }
  }
}

spec fn expanded(x: Fraction, factor: Int) -> Fraction {
  Fraction { count: x.count * factor, parts: x.parts * factor }
}

proof fn has_reduced(a: Ball, x: Fraction, factor: Int) {
  require a.has(expanded(x, factor)), x.parts > 0
  claim a.has(x)
}

proof fn has_all_it_encloses(outer: Ball, inner: Ball) {
  require outer.encloses(inner)
  claim every x: Fraction {
    if inner.has(x) { outer.has(x) }
  }
}

proof fn has_all_products(found: Ball, a: Ball, b: Ball) {
  claim every x: Fraction {
    every y: Fraction {
      if found.by(one()).encloses(b.times(a)) and a.has(x) and b.has(y) { found.has(x.times(y)) }
    }
  } by {
    ball.has_product(found, a, b, x, y)
  }
}

// `rest` holds n minus t times the midpoint of `rough`, if that's no more than `within`.
proof fn rest_is_held(
  rest: Long,
  a: Ball,
  rough: Ball,
  x: Ball,
  within: Bound,
  n: Fraction,
  t: Fraction,
) {
  require rest.holds_difference(a, rough, x, within), a.has(n), x.has(t)
  require abs(a.mid * one() - rough.mid * x.mid)
    <= (within.value() + a.radius) * one() + abs(rough.mid) * x.radius
  claim rest.ball().has(center(rough).neg().times(t).plus(n))

  ball.has_product_plus(rest.ball(), rough.midpoint().neg(), x, a, center(rough).neg(), t, n)
}

// If a holds a product of numbers in b and c, it overlaps their product.
proof fn midpoints_are_close(a: Ball, b: Ball, c: Ball, x: Fraction, y: Fraction) {
  require a.has(x.times(y)), b.has(x), c.has(y)
  claim a.by(one()).overlaps(b.times(c))

  ball.holds_product(b.times(c), b, c, x.in_grains(), y.in_grains())
  ball.holds_in_grains(a, x.times(y).in_grains())
  ball.share(a.by(one()), b.times(c), x.times(y).in_grains().in_grains())
}

proof fn division_is_held(
  found: Ball,
  step: Ball,
  rest: Long,
  rough: Ball,
  within: Bound,
  a: Ball,
  x: Ball,
  inverse: Ball,
) {
  require found.encloses(step.plus(rough.midpoint())),
    within.value() * one() >= rough.radius * x.reach()

  spec were_right = rough.by(one()).encloses(inverse.times(a))
    and rest.holds_difference(a, rough, x, within)
    and step.by(one()).encloses(inverse.times(rest.ball()))
  claim if were_right { divides(found, a, x, inverse) }

  prove every n: Fraction {
    every t: Fraction {
      if were_right and a.has(n) and t.is_positive() and x.has(t) and inverse.has(t.inverse()) {
        found.has(n.times(t.inverse()))
      }
    }
  } by {
    q = n.times(t.inverse())
    left = center(rough).neg().times(t).plus(n)
    ball.has_product(rough, inverse, a, t.inverse(), n)
    mul_monotonic(1, q.parts, t.parts)
    midpoints_are_close(a, rough, x, q, t)
    rest_is_held(rest, a, rough, x, within, n, t)
    ball.has_sum(found, step, rough.midpoint(), t.inverse().times(left), center(rough))
    ball.has_equal(found, t.inverse().times(left).plus(center(rough)), q)
  }
}

proof fn root_is_held(direct: Ball, x: Ball, inverse: Ball) {
  claim every y: Fraction {
    if direct.by(one()).encloses(x.times(inverse)) and is_root(y, x) and inverse.has(y.inverse()) {
      direct.has(y)
    }
  } by {
    ball.has_product(direct, x, inverse, y.times(y), y.inverse())
    ball.has_equal(direct, y.times(y).times(y.inverse()), y)
  }
}

// y², minus the square of a rough root's midpoint.
spec fn gap_of(y: Fraction, rough: Ball) -> Fraction {
  center(rough).neg().times(center(rough)).plus(y.times(y))
}

proof fn gap_is_held(gap: Long, x: Ball, rough: Ball, within: Bound) {
  require within.value() * one() >= rough.times(rough).radius
  claim every y: Fraction {
    if gap.holds_difference(x, rough, rough.midpoint(), within) and is_root(y, x) and rough.has(y) {
      gap.ball().has(gap_of(y, rough))
    }
  } by {
    midpoints_are_close(x, rough, rough, y, y)
    rest_is_held(gap, x, rough, rough.midpoint(), within, y.times(y), center(rough))
  }
}

// With s for the midpoint and h = (y² - s²) / 2y, y - (s + h) is h (y - s) / (y + s).
proof fn step_is_held(
  found: Ball,
  step: Ball,
  over_root: Ball,
  rough: Ball,
  size: Int,
  relative: Int,
  leftover: Int,
  y: Fraction,
) {
  spec least = abs(rough.mid) - rough.radius

  require y.is_positive(), rough.has(y), over_root.has(gap_of(y, rough).times(y.inverse()))
  require step.by(one()).encloses(over_root.by(two_to(-1))), size >= step.reach()
  require least > 0,
    relative >= 0,
    relative * least >= rough.radius * one(),
    leftover * one() >= size * relative
  require found.encloses(step.widened(leftover).plus(rough.midpoint()))

  claim found.has(y)

  // In parts of one() · y.parts, y is `root` and s is `guess`.
  (root, guess, parts) = (y.count * one(), rough.mid * y.parts, one() * y.parts)
  mul_monotonic(1, y.count, one())
  mul_monotonic(1, y.parts, one())
  half_gap = Fraction { count: root * root - guess * guess, parts: 2 * root * parts }
  grain.shifted(-1, 1)
  halves = Fraction { count: 1, parts: 2 }
  ball.has_product(
    step,
    over_root,
    Ball { mid: two_to(-1), radius: 0 },
    gap_of(y, rough).times(y.inverse()),
    halves,
  )
  prove gap_of(y, rough).times(y.inverse()).times(halves) == expanded(half_gap, y.parts)
  has_reduced(step, half_gap, y.parts)
  ball.holds_what_it_encloses(Ball { mid: 0, radius: size }, step, half_gap.in_grains())

  // The ratio (y - s) / (y + s) is at most `relative`.
  scaling_keeps_order(rough.mid + rough.radius, 0, y.parts)
  prove rough.mid > 0 and root >= least * y.parts and guess > 0
  ratio = Fraction { count: root - guess, parts: root + guess }
  ball.product_is_within(root - guess, one(), rough.radius * y.parts, one())
  mul_monotonic(rough.radius * one(), relative * least, y.parts)

  rest = Ball { mid: 0, radius: leftover }
  ball.has_product(
    rest,
    Ball { mid: 0, radius: size },
    Ball { mid: 0, radius: relative },
    half_gap,
    ratio,
  )
  ball.has_sum(step.widened(leftover), step, rest, half_gap, half_gap.times(ratio))
  has_whole_step(step.widened(leftover), root, guess, parts)
  difference = Fraction { count: root - guess, parts }
  ball.has_sum(found, step.widened(leftover), rough.midpoint(), difference, center(rough))
  ball.has_equal(found, difference.plus(center(rough)), y)
}

proof fn has_whole_step(a: Ball, root: Int, guess: Int, parts: Int) {
  spec half_gap = Fraction { count: root * root - guess * guess, parts: 2 * root * parts }
  spec step = half_gap.plus(half_gap.times(Fraction { count: root - guess, parts: root + guess }))

  require parts > 0, a.has(step)

  claim a.has(Fraction { count: root - guess, parts })

  ball.has_equal(a, step, Fraction { count: root - guess, parts })
}

// 1 - u is at most `most`, if `miss` is 1 minus a ball that has u.
proof fn miss_is_small(miss: Ball, back: Ball, most: Int, u: Fraction) {
  require miss.encloses(Ball { mid: one(), radius: 0 }.minus(back)),
    most >= miss.reach(),
    back.has(u)
  require most <= two_to(-1)
  claim abs(u.parts - u.count) * one() <= most * u.parts and 2 * u.count >= u.parts

  ball.holds_what_it_encloses(Ball { mid: one(), radius: most }, back, u.in_grains())
}

proof fn guess_is_near_reciprocal(
  found: Ball,
  guess: Ball,
  raised: Ball,
  back: Ball,
  miss: Ball,
  x: Ball,
  most: Int,
) {
  require guess.radius == 0, guess.mid > 0, found.mid == guess.mid, raised == guess
  require miss.encloses(Ball { mid: one(), radius: 0 }.minus(back)),
    miss.reach() <= most <= two_to(-1),
    most >= 0
  require found.radius * one() >= 2 * guess.mid * most
  claim every t: Fraction {
    if back.by(one()).encloses(x.times(raised)) and t.is_positive() and x.has(t) {
      found.has(t.inverse())
    }
  } by {
    u = t.times(center(guess))
    ball.has_product(back, x, raised, t, center(guess))
    miss_is_small(miss, back, most, u)
    mul_monotonic(2 * guess.mid * most, found.radius * one(), t.count)
    scaling_keeps_order(abs(u.parts - u.count), found.radius * t.count, one())
  }
}

proof fn guess_is_near_root(
  found: Ball,
  guess: Ball,
  raised: Ball,
  back: Ball,
  miss: Ball,
  x: Ball,
  most: Int,
) {
  require guess.radius == 0, guess.mid > 0, found.mid == guess.mid
  require miss.encloses(Ball { mid: one(), radius: 0 }.minus(back)),
    miss.reach() <= most <= two_to(-1),
    most >= 0
  require found.radius * one() >= guess.mid * most
  claim every y: Fraction {
    if raised.by(one()).encloses(guess.times(guess))
        and back.by(one()).encloses(x.times(raised))
        and is_root(y, x) {
      found.has(y.inverse())
    }
  } by {
    u = y.times(center(guess))
    ball.has_product(raised, guess, guess, center(guess), center(guess))
    ball.has_product(back, x, raised, y.times(y), center(guess).times(center(guess)))
    miss_is_small(miss, back, most, u.times(u))
    root_misses_by_less(u.count, u.parts, most)
    mul_monotonic(guess.mid * most, found.radius * one(), y.count)
    scaling_keeps_order(abs(u.parts - u.count), found.radius * y.count, one())
  }
}

// If u² is at least 1/2, then |1 - u| / u is at most |1 - u²|.
proof fn root_misses_by_less(count: Int, parts: Int, most: Int) {
  require count > 0, parts > 0, most >= 0, 2 * count * count >= parts * parts
  require abs(parts * parts - count * count) * one() <= most * parts * parts
  claim abs(parts - count) * one() <= most * count

  mul_monotonic(1, count, count)

  // 1 - u² is (1 - u)(1 + u).
  prove abs(parts * parts - count * count) == abs(parts - count) * (parts + count)
}
