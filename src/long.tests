import random
import sim
import ./helpers { encloses, ends, sample_limbs, sure_bits }

// Any number of up to `most` limbs, which may be exact, or have an error of any size.
fn any_long(most: Int) -> Long {
  digits = sample_limbs(Sim.below(most + 1), Sim.below(8), Sim.below(1000))
  exponent = Sim.below(9) - 4 - sim.one_of([0, digits.size])
  spread = sim.one_of([3, 130, 64 * digits.size + 70])
  error = Bound.of(Sim.below(3), 64 * exponent + Sim.below(2 * spread) - spread)
  Long.trimmed(Sim.below(2) == 0, digits, exponent, error).scaled(Sim.below(64))
}

// The same bounds exactly, which `to_fixed` would round outward.
fn Long.exactly(self) -> Fixed {
  mid = @midpoint().to_fixed()
  if @error.is_zero() { return mid }
  mid.add(Fixed {
    mid: Integer.from_int(0),
    error: Nat.from_u64(u64(@error.units)),
    places: bound.unit_bits - @error.exponent,
  })
}

fn holds_products(found: Long, a: Long, b: Long) -> Bool {
  (a_low, a_high) = ends(a.exactly())
  (b_low, b_high) = ends(b.exactly())
  [a_low.mul(b_low), a_low.mul(b_high), a_high.mul(b_low), a_high.mul(b_high)].all(
    x => encloses(found.exactly(), x)
  )
}

test "converting, shortening and scaling keep the true value" (bits: u8, exponent: i16) {
  x = any_long(6)
  expect encloses(x.to_fixed(), x.exactly())
  expect encloses(Long.from_fixed(x.exactly()).exactly(), x.exactly())
  expect encloses(x.shortened(bits).exactly(), x.exactly())
  expect encloses(x.scaled(exponent).exactly(), x.exactly().scaled(exponent))
  expect encloses(Long.of(0).widened(x.size()).exactly(), x.exactly())
}

test "sums and differences hold the exact ones" (most: u8) {
  (a, b) = (any_long(most % 8), any_long(most / 8))
  expect encloses(a.add(b).exactly(), a.exactly().add(b.exactly()))
  expect encloses(a.sub(b).exactly(), a.exactly().sub(b.exactly()))
  expect a.midpoint().sub(b.midpoint()).error.is_zero()
}

test "multiplying and dividing by a word hold the exact results" (n: Int, bits: u8) {
  x = any_long(5)
  expect encloses(x.mul_int(n).exactly(), x.exactly().mul(Fixed.of(n)))
  if n > 0 {
    expect encloses(x.div_int(n, bits).exactly().mul(Fixed.of(n)), x.exactly())
    expect sure_bits(Long.of(7).div_int(n, bits).exactly()) >= bits
  }
}

test "products hold the exact ones, to the bits that were asked for" (most: u8) {
  (a, b) = (any_long(most), any_long(most))
  bits = Sim.below(140 * Int(most) + 1)
  expect holds_products(a.mul(b, bits), a, b)
  expect holds_products(a.squared(bits), a, a)
  expect holds_products(Multiplier.of(a, bits, Sim.below(3 * bits + 1)).mul(b, bits), a, b)

  rounded = a.midpoint().mul(b.midpoint(), bits)
  expect rounded.error.is_zero() or sure_bits(rounded.exactly()) >= bits - 2
}

test "a difference from a product is right, though the product wraps around" (most: u8) {
  (a, b) = (any_long(most).midpoint(), any_long(most).midpoint())
  gap = any_long(sim.one_of([0, 1, Int(most)])).scaled(64 * (a.exponent + b.exponent))
  target = a.mul(b, 1 << 20).add(gap)
  expected = target.exactly().sub(a.exactly().mul(b.exactly()))
  within = gap.size().scaled(1)
  bits = Sim.below(150 * Int(most) + 1)
  expect encloses(target.less_product(a, b, within, bits).exactly(), expected)
  expect encloses(
    target.less_multiple(Multiplier.of(a, 9000, 9000), b, within, bits).exactly(),
    expected,
  )

  square = a.squared(1 << 20).add(gap)
  expect encloses(
    square.less_square(a, within, bits).exactly(),
    square.exactly().sub(a.exactly().mul(a.exactly())),
  )
}

test "a square holds the exact one, if its leading limbs come from a rough square" (extra: u8) {
  x = Long.trimmed(
    Sim.below(2) == 0,
    sample_limbs(200 + Int(extra), Sim.below(6), 1),
    -100,
    bound.zero,
  )
  a = x.widened(sim.one_of([bound.zero, unit(Sim.below(50) - 100)]))
  rough = a.squared(Sim.below(12_000))
  nudge = Long.of(Sim.below(3) - 1).scaled(rough.error.exponent)
  bits = 8000 + Sim.below(24_000)
  found = a.squared_near(rough.add(nudge).widened(nudge.size()), bits)
  expect holds_products(found, a, a)
  expect found.error.is_zero() or found.sure_bits() >= min(bits, a.sure_bits()) - 4
}

// The claims on products suppose this, so they'd say nothing if it were false.
fn any_window(seed: u32, left: u8, right: u8) -> Window {
  tested claim product.were_right()

  var rng = random.new(seed)
  a = sample_limbs(1 + Int(left), rng.below(8), seed)
  b = if right % 2 == 0 { copy a } else { sample_limbs(right, rng.below(8), 7) }
  shape = Shape.fitting(max(a.size, b.size) + 1 + rng.below(b.size + 2), a.size, b.size)
  size = shape.limbs()
  from = [0, rng.below(size), (a.size + b.size - size + 1).clamp(0, size - 1)][rng.below(3)]
  to = [size, from + 1 + rng.below(size - from)][rng.below(2)]
  window(a, if a == b { :same_as_other } else { :untransformed }, b, shape, from, to)
}

test "the transforms' windows are as right as the claims suppose" (seed: u32, left: u8, right: u8) {
  expect not any_window(seed, left, right).limbs.is_empty()
}
