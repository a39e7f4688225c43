// Products of long numbers. Their claims suppose `product.were_right()`, which is only tested.
part of long

// Whether the bounds hold a product of two numbers of grains.
pub spec fn Long.holds_product(self, product: Ball) -> Bool { @ball().by(one()).encloses(product) }

// Returns the product to at least `bits` bits, or as many as the factors' own errors allow.
pub fn Long.mul(self, other: Long, bits: Int) -> Long {
  claim if product.were_right() { result.holds_product(@ball().times(other.ball())) }

  @times(@view(bits), :untransformed, other, other.view(bits), bits)
}

pub fn Long.squared(self, bits: Int) -> Long {
  claim if product.were_right() { result.holds_product(@ball().times(@ball())) }

  a = @view(bits)
  @times(a, :same_as_other, self, a, bits)
}

// What's known about a product's first factor that saves a transform.
type Shortcut = untransformed | same_as_other | transformed(read Factor)

// Multiplies by way of `a` and `b`, which are the leading limbs of the two factors.
fn Long.times(self, a: View, shortcut: Shortcut, other: Long, b: View, bits: Int) -> Long {
  proved require a.leads(self), b.leads(other), shortcut.suits(a.limbs, b.limbs)
  claim if product.were_right() { result.holds_product(@ball().times(other.ball())) }

  var error = bound.product_error(@mid_size(), a.error, other.mid_size(), b.error)
  proof ball.encloses_products(a.ball(), b.ball(), @ball(), other.ball())
  proof ball.radius_grows(a.ball(), b.ball(), @mid_size().value(), other.mid_size().value())
  if a.limbs.is_empty() or b.limbs.is_empty() {
    proof product_of_midpoints(a, b)
    return Long.trimmed(false, [], 0, error)
  }

  from = max((bit_length(a.limbs) + bit_length(b.limbs) - max(bits, 0) - 5) >> 6, 0)
  exponent = a.exponent + b.exponent
  spec carried = error.value()
  if from > 0 {
    error = error.add(bound.power_of_two(64 * (exponent + from) + 1))
  }

  digits = leading_product(a.limbs, shortcut, b.limbs, from)
  proof product_is_held(a, b, limbs_value(digits), from, carried, error)
  found = Long.trimmed(a.negative != b.negative, digits, exponent + from, error)
  proof ball.encloses_in_turn(
    found.ball().by(one()),
    a.ball().times(b.ball()),
    @ball().times(other.ball()),
  )
  found
}

// Returns the product's limbs from `from` up, to within 2.
fn leading_product(a: [u64], shortcut: Shortcut, b: [u64], from: Size) -> List<u64> {
  proved require from < a.size + b.size, shortcut.suits(a, b)
  claim if product.were_right() { is_near_product(limbs_value(result), a, b, from) }

  if is_short(a.size, b.size, from) {
    // Starting two limbs lower loses less than a unit.
    skipped = max(from - 2, 0)
    var digits = limbs.mul_from(a, b, skipped)
    proof two_spare_limbs(digits, a, b, from)
    digits.remove_range(0, from - skipped)
    return digits
  }

  // The extra limb shows whether a product of nearly 0 has wrapped around.
  end = a.size + b.size + 1
  shape = shortcut.shape(end, a.size, b.size)
  found = window(a, shortcut, b, shape, from, end)
  proof extra_limb_shows_wrap(found, a, b, shape.limbs(), from)
  if found.limbs.last() == limbs.all_bits { [] } else { take found.limbs }
}

// Whether long multiplication is quicker than transforms.
fn is_short(a: Size, b: Size, from: Size) -> Bool {
  min(a, b) <= 12 or (a < 100 and b < 100 and a * b - from * from / 2 < 1200)
}

spec fn Shortcut.suits(self, a: [u64], b: [u64]) -> Bool { self is not :same_as_other or a == b }

// Returns a shape of at least `size` limbs.
fn Shortcut.shape(self, size: Size, a_size: Size, b_size: Size) -> Shape {
  claim result.limbs() >= size

  if self is :transformed(factor) and factor.shape.limbs() >= size { return factor.shape }
  Shape.fitting(size, a_size, b_size)
}

fn window(a: [u64], shortcut: Shortcut, b: [u64], shape: Shape, from: Size, to: Size) -> Window {
  proved require shortcut.suits(a, b)
  claim if product.were_right() { result.is_right(a, b, shape.limbs(), from, to) }

  match shortcut {
    :transformed(factor) if factor.shape == shape => factor.times(a, b, from, to)
    :same_as_other => product.square(a, shape, from, to)
    else => Factor.of(a, shape).times(a, b, from, to)
  }
}

// A number that's a factor of several products, and so is transformed only once.
pub type Multiplier { pub readonly value: Long, factor: Factor? }

// Prepares for factors of about `other_bits` bits, in products or differences of `result_bits` bits
// before they're rounded. Larger ones are still right, but take longer.
pub fn Multiplier.of(take value: Long, other_bits: Int, result_bits: Int) -> Multiplier {
  claim result.value == old value

  (own, other) = (value.limbs.size, other_bits / 64 + 3)
  if is_short(own, other, min(own, other)) { return Multiplier { value, factor: none } }

  // A difference wraps around, so its other factor can be as long as the result.
  longest = max(other, result_bits / 64 + 3)
  shape = Shape.fitting(max(result_bits / 64 + 7, own + 1), own, longest)
  factor = Factor.of(value.limbs, shape)
  Multiplier { value, factor }
}

fn Multiplier.shortcut(self) -> Shortcut {
  if @factor is some(factor) { :transformed(factor) } else { :untransformed }
}

pub fn Multiplier.mul(self, other: Long, bits: Int) -> Long {
  claim if product.were_right() { result.holds_product(@value.ball().times(other.ball())) }

  @value.times(@value.whole(), @shortcut(), other, other.view(bits), bits)
}
