// How precise each of the series' terms has to be, and what the terms add up to.
import big { Integer }
import ./fixed { Fixed }

// Fewer bits than this would be no faster.
const min_term_bits = 16

// The terms are added up before the factor 2 / (24n - 1) is applied, and each is rounded down to
// `places` places. e^C has at most `growth_bits` bits before the point.
pub data Plan { growth_bits: Size, places: Int } where -128 <= places <= 1 << 57

// Plans for terms that have about `guard_bits` places once they're divided by 24n - 1.
pub fn Plan.new(n: Int, radicand: Integer, guard_bits: Size) -> Plan {
  require n >= 1

  Plan {
    growth_bits: ((n.isqrt() + 1) * 3_700_657).ceil_div(1_000_000),  // π √(2/3) / ln 2, rounded up
    places: guard_bits + 2 - radicand.magnitude.bit_length(),
  }
}

// The bits that the report gives for term k.
pub spec fn Plan.allotted(self, k: Int) -> Int {
  max(@growth_bits.ceil_div(max(k, 1)) + @places + 4, 16)
}

// The k-th term is about the k-th root of the first, so it has a k-th of the bits before the point.
pub fn Plan.term_bits(self, k: Int) -> Int {
  require k >= 1
  claim result == @allotted(k)

  max(@growth_bits.ceil_div(k) + @places + 4, min_term_bits)
}

// A later term never takes more bits than an earlier one.
pub proof fn precision_falls(plan: Plan, earlier: Int, later: Int) {
  require 1 <= earlier <= later <= Int.max_value()
  claim plan.term_bits(later) <= plan.term_bits(earlier)
  claim plan.allotted(later) <= plan.allotted(earlier)
}

// A term that's at most an eighth further on takes nearly as many.
pub proof fn precision_falls_slowly(plan: Plan, earlier: Int, later: Int) {
  require 1 <= earlier <= later
  claim if 8 * later <= 9 * earlier { plan.allotted(earlier) <= plan.allotted(later) * 9 / 8 + 17 }

  if 8 * later <= 9 * earlier {
    (more, fewer) = (plan.growth_bits.ceil_div(earlier), plan.growth_bits.ceil_div(later))
    prove 8 * (more - 1) < 9 * fewer
  }
}

// What some terms add up to, and the precision that they took. A term that vanishes takes none.
pub data Subtotal { sum: Fixed, evaluated: Int = 0, bits_spent: Int = 0 }

pub fn Plan.nothing(self) -> Subtotal {
  Subtotal { sum: Fixed.exact(Integer.from_int(0), @places) }
}

pub fn Subtotal.add(edit self, other: Subtotal) {
  if other.evaluated == 0 { return }
  @sum = @sum.add(other.sum)
  @evaluated += other.evaluated
  @bits_spent += other.bits_spent
}

// Cuts a range of terms into pieces. `last_of` says where a piece that starts at some term ends.
pub fn split(first: Int, last: Int, last_of: fn(Int) -> Int) -> List<(Int, Int)> {
  claim every piece in result { piece.0 <= last and piece.1 == min(last_of(piece.0), last) }

  var pieces = List<(Int, Int)>(), start = first
  while start <= last {
    end = min(last_of(start), last)
    pieces.push((start, end))
    start = end + 1
  }

  pieces
}

// The report adds up term 1, terms 2 to 10, terms 11 to 100 and so on.
pub fn stretches(terms: Int) -> List<(Int, Int)> {
  split(1, terms, first => max(10 * (first - 1), 1))
}

// Which of those a term is in.
pub fn stretch_of(k: Int) -> Int {
  if k <= 1 { 0 } else { (k - 1).ilog10() + 1 }
}
