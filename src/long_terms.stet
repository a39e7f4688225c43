// The earlier terms, which are long and few. They're evaluated in families, by the largest prime p
// of k. A family takes the p-th root of e^C once, and gets each later e^(C/k) as a low root of an
// earlier one. Cosines are shared too, among the terms whose angles have one denominator.
import parallel
import ./chebyshev { Need }
import ./cosine { Angle }
import ./growth { Growth }
import ./long { Long }
import ./modular
import ./newton
import ./plan { Plan, Subtotal, split, stretch_of }
import ./wave { Wave, Waves }

// A term's work is done with this many bits more than it's allotted, and those of its weight.
const spare_bits = 10

// A term's e^(C/k) has this many more again, since a child's is taken from it, and the child's
// weight may have up to 8 more bits.
const spare_root_bits = 8

// The terms whose largest prime is the same, in order. Term 1 is a family of its own.
pub data Family { prime: Int, terms: List<Term>, has_own_cosines: Bool }

// `parent` is k without its smallest prime. A wave vanishes if its parent's does, so the parent of
// a term that's here is here too. `bits` is what it's allotted.
pub data Term { k: Int, parent: Int, wave: Wave, bits: Size }

fn Term.working_bits(self) -> Size {
  claim @bits <= result <= @bits + 19

  @bits + spare_bits + @wave.weight_bits()
}

// Returns the families of the terms up to `last`, by increasing prime.
pub fn families(last: Int, waves: Waves, plan: Plan) -> List<Family> {
  var by_prime = Map<Int, List<Term>>()
  for k in 1..=last {
    wave = waves.get(k) else continue
    factors = modular.factor(k)
    parent = k / (factors.first()?.prime else 1)
    by_prime.get_or_insert(factors.last()?.prime else 1, [])
      .push(Term { k, parent, wave, bits: plan.term_bits(k) })
  }

  // Only its own family can be divisible by a large prime.
  by_prime.map((prime, terms) => Family {
    prime,
    terms,
    has_own_cosines: prime > max(last / prime, 3),
  })
}

// The constants have to be as precise as the root that the family's first term takes of them.
pub fn Family.bits(self) -> Size { @terms[0].working_bits() + spare_root_bits }

fn Family.owns(self, angle: Angle) -> Bool { @has_own_cosines and angle.denominator == @prime }

pub type Cosines = Map<Angle, Long>

// One of these terms has the angle, and is allotted that many bits, apart from the spare ones.
spec fn asks_for(terms: [Term], need: Need) -> Bool {
  any term in terms {
    term.wave.angles.has(need.angle) and 0 <= need.places - term.bits <= 19
  }
}

// Returns the cosines that several families may need.
pub fn shared_cosines(families: [Family]) -> Cosines {
  claim before work_out_cosines(groups) {
    every needs in groups {
      every need in needs {
        any family in families { asks_for(family.terms, need) }
      }
    }
  }

  var by_denominator = Map<Int, List<Need>>()
  for family in families {
    for term in family.terms {
      for angle in term.wave.angles {
        if family.owns(angle) { continue }
        by_denominator.get_or_insert(angle.denominator, [])
          .push(Need { angle, places: term.working_bits() })
      }
    }
  }

  work_out_cosines(by_denominator.values())
}

// Each group's angles have one denominator.
fn work_out_cosines(groups: [List<Need>]) -> Cosines {
  var all = Cosines()
  for found in take parallel.map(groups, needs => chebyshev.cosines(needs)) {
    for angle, value in take found { all[angle] = value }
  }

  all
}

// Returns what the families add to each stretch.
pub fn sum(families: [Family], growth: Growth, cosines: Cosines, plan: Plan) -> List<Subtotal> {
  first = families.first() else return []
  exp_c = growth.exp_half_c.squared(first.bits())

  // Later families are cheaper, so their batches are longer.
  batches = split(0, families.size - 1, start => start + start / 16)
  parts = parallel.map(batches, ((start, end)) => {
    var subtotals = List<Subtotal>()
    for family in families[start..=end] {
      family.add_to(edit subtotals, exp_c, growth, cosines, plan)
    }

    subtotals
  })

  var total = List<Subtotal>()
  for part in reverse parts {
    for stretch, subtotal in part { add_to_stretch(edit total, stretch, subtotal, plan) }
  }

  total
}

fn add_to_stretch(edit subtotals: List<Subtotal>, stretch: Int, more: Subtotal, plan: Plan) {
  subtotals.grow_to(stretch + 1, plan.nothing())
  subtotals[stretch].add(more)
}

fn Family.add_to(
  self,
  edit subtotals: List<Subtotal>,
  exp_c: Long,
  growth: Growth,
  shared: Cosines,
  plan: Plan,
) {
  claim before chebyshev.cosines(needs) {
    every need in needs { asks_for(@terms, need) }
  }

  own = chebyshev.cosines(@terms.filter_map(term => {
    Need {
      angle: try term.wave.angles.first_where(angle => @owns(angle)),
      places: term.working_bits(),
    }
  }))

  var parents = Map<Int, Long>()
  for term in @terms {
    root = match term.k {
      1 => none
      2 => some(growth.exp_half_c.shortened(term.working_bits()))
      _ if term.parent == 1 => some(term.root_of(exp_c))
      else => some(term.root_of(parents.get(term.parent) else panic("a parent comes first")))
    }

    subtotal = term.subtotal(root else exp_c, growth.inverse_c, own, shared, plan)
    add_to_stretch(edit subtotals, stretch_of(term.k), subtotal, plan)
    if root is some(growing) and 2 * term.k <= @terms[@terms.size - 1].k {
      parents[term.k] = growing
    }
  }
}

fn Term.subtotal(
  self,
  growing: Long,
  inverse_c: Long,
  own: Cosines,
  shared: Cosines,
  plan: Plan,
) -> Subtotal {
  require @k >= 1, @bits == plan.term_bits(@k)

  // The tally has the bits that the term's products are worked out to, apart from the spare ones.
  claim result.evaluated == 1 and result.bits_spent == plan.allotted(@k)
  claim Term.product called
  claim before Term.product(term, _, _) { term.bits == plan.allotted(@k) }
  claim never uses Long.mul except [Term.product, newton.quotient]

  var value = @size(growing, inverse_c)
  for angle in @wave.angles {
    cosine = own.get(angle) else shared.get(angle) else panic("every cosine was computed")
    value = @product(value, cosine)
  }

  sum = value.mul_int(@wave.weight).to_fixed().at(plan.places)
  Subtotal { sum, evaluated: 1, bits_spent: @bits }
}

fn Term.product(self, a: Long, b: Long) -> Long {
  claim before Long.mul(_, _, bits) { 0 <= bits - @bits <= 19 }

  a.mul(b, @working_bits())
}

// Returns e^(C/k) from its parent's.
fn Term.root_of(self, parent: Long) -> Long {
  claim before newton.root(_, _, bits) { 0 <= bits - @bits <= 27 }

  newton.root(parent, @k / @parent, @working_bits() + spare_root_bits)
}

// Returns 2 cosh x - 2 sinh x / x, which is e^x (1 - 1/x) + e^-x (1 + 1/x), where x = C/k.
fn Term.size(self, growing: Long, inverse_c: Long) -> Long {
  claim before Long.shortened(_, bits) { 0 <= bits - @bits <= 19 }
  claim before newton.quotient(_, _, bits) {
    if growing.size().exponent >= 0 { bits - @bits <= 23 }
  }

  minus_inverse_x = inverse_c.shortened(@working_bits()).mul_int(-@k)
  shrinking_bits = @working_bits() - 2 * growing.size().exponent + 4
  if shrinking_bits <= 0 {
    rest = growing.inverse_size().mul(minus_inverse_x.size().add(Long.of(1).size()))
    return @product(growing, minus_inverse_x.add(Long.of(1))).widened(rest)
  }

  shrinking = newton.quotient(Long.of(1).sub(minus_inverse_x), growing, shrinking_bits)
  @product(growing, minus_inverse_x.add(Long.of(1))).add(shrinking)
}
