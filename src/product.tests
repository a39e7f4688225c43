import sim
import ./fixed { Fixed }
import ./helpers { sample_limbs }
import ./long { Long }
import ./newton

fn residue(window: Window, shape: Shape) -> Nat {
  modulus = Nat.from_u64(1).shl(64 * shape.limbs()).add(Nat.from_u64(1)).to_integer()
  value = Nat.from_limbs(window.limbs).to_integer().sub_int(window.carry)
  (value.div_rem_floor(modulus) else panic("the modulus isn't 0")).remainder.magnitude
}

fn check_products(shape: Shape, a: [u64], b: [u64]) {
  size = shape.limbs()
  expect residue(Factor.of(a, shape).times(a, b, 0, size), shape)
    == residue(plain_window(a, b, shape, 0, size), shape)
  expect residue(square(a, shape, 0, size), shape)
    == residue(plain_window(a, a, shape, 0, size), shape)
}

test "each shape's products are the library's" {
  shape = Shape { run: each(4..8), levels: each(3..8), digit_bits: each(3, 14, 15) }
  size = shape.limbs() - 1
  for kind in 0..5 {
    check_products(shape, sample_limbs(size, kind, 1), sample_limbs(size / 2, 4 - kind, 2))
  }
}

test "so are those of a shape that's cut into pieces" {
  shape = Shape { run: each(4, 7), levels: grid_levels, digit_bits: 15 }
  kind = each(0, 3, 4)
  check_products(shape, sample_limbs(shape.limbs() - 1, kind, 1), sample_limbs(9000, kind, 2))
}

// From about p(10^15) up, the longest products have digits of under 14 bits, with code of their
// own.
test "and those of one with shorter digits" {
  shape = Shape { run: each(5, 6), levels: grid_levels + 1, digit_bits: each(12, 13, 14) }
  check_products(shape, sample_limbs(shape.limbs() - 1, 4, 1), sample_limbs(9000, 4, 2))
}

fn check_window(a: [u64], b: [u64], from: Size, to: Size) {
  shape = Shape.fitting(a.size + b.size + 1, a.size, b.size)
  expect shape.limbs() > a.size + b.size
  found = Nat.from_limbs(Factor.of(a, shape).times(a, b, from, to).limbs)
  exact = Nat.from_limbs(a).mul(Nat.from_limbs(b)).shr(64 * from)
  gap = found.add(Nat.from_u64(1).shl(64 * (a.size + b.size + 2))).checked_sub(exact)
    else panic("it was raised")
  expect gap.add(Nat.from_u64(1)).low_bits(64 * (to - from)).compare(Nat.from_u64(2)) <= 0
}

test "a window is within 1 of the product's limbs" (left: u8, right: u8, seed: u32) {
  size = 3 * Int(left) + Int(right) + 1
  from = Sim.below(size)
  check_window(
    sample_limbs(3 * Int(left), Sim.below(8), seed),
    sample_limbs(right, Sim.below(8), 7),
    from,
    from + 1 + Sim.below(size - from),
  )
}

test "a window of a long product may start at either side of a piece's end" {
  check_window(
    sample_limbs(16_000, 4, 1),
    sample_limbs(14_000, each(0, 4), 2),
    each(239, 240, 241, 15_360),
    30_001,
  )
}

test "digits that are too large for the floats get the library's product" {
  // Each digit is ±2^14, in a pattern whose squares add up to three times the usual.
  shape = Shape.fitting(120_001, 60_000, 60_000)
  var pattern = Nat.from_u64(1 << 14), bits = 15
  while bits < 64 * 60_000 { (pattern, bits) = (pattern.shl(bits).add(pattern), 2 * bits) }
  limbs = pattern.low_limbs(60_000)
  (_, norm) = digit_rows(limbs, shape)
  expect shape.digit_bits == 15 and not shape.is_exact(norm, norm)
  exact = Nat.from_limbs(limbs).pow(2)
  expect Nat.from_limbs(square(limbs, shape, 0, 120_000).limbs) == exact
  expect Nat.from_limbs(Factor.of(limbs, shape).times(limbs, limbs, 0, 120_000).limbs) == exact
}

// This has random limbs, which the floats should always be able to multiply.
fn ordinary_number(size: Size) -> Long {
  Long.from_fixed(Fixed.exact(Nat.from_limbs(sample_limbs(size, 4, size)).to_integer()))
}

fn ordinary_reciprocal() -> Long {
  tested claim plain_window never called

  newton.inverse_root(ordinary_number(106_000), 1, 64 * 106_000)
}

test "a reciprocal as long as those for p(5 · 10^13) doesn't need the library's products" {
  expect ordinary_reciprocal().is_positive()
}

type Operation = square | quotient | inverse_root | square_root | cube_root
type LongSize = Int where 65_000 <= it <= 130_000

fn on_ordinary_number(operation: Operation, size: LongSize) -> Long {
  tested claim plain_window never called

  (x, bits) = (ordinary_number(size), 64 * size)
  match operation {
    :square => x.squared(bits)
    :quotient => newton.quotient(ordinary_number(size - 1), x, 2 * bits)
    :inverse_root => newton.inverse_root(x, 1, bits)
    :square_root => newton.Roots.of(x, bits).direct
    :cube_root => newton.root(x, 3, bits)
  }
}

// Digits first have to be shortened at about these sizes.
test "nor does any other operation on ordinary numbers" {
  set_time_limit(120s)
  expect on_ordinary_number(each(Operation.all), each(65_000, 80_000, 100_000, 125_000))
    .is_positive()
}
