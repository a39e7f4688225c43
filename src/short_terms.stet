// The later terms, which are short and many. They're evaluated 32 at a time, each in its own lane,
// by Taylor's series of a halved argument.
//
// With x = C/k = j ln 2 + y, a term is
//
//   2^j · wave · (e^y (1 - k/C) + 4^-j e^-y (1 + k/C))
import big { Integer }
import parallel
import ./bound { Bound }
import ./fixed { Fixed }
import ./grain { one }
import ./growth
import ./lanes { Constant, Lanes, Total, digit_bits, row }
import ./ln_two
import ./pi
import ./plan { Plan, Subtotal, precision_falls, precision_falls_slowly, split }
import ./roots
import ./wave { Wave, Waves, WeightBits, max_angles }

// Longer terms are quicker one at a time. This was found by timing.
pub const max_bits = 1500

// No series needs more terms than this, which keeps the angles within what `lanes.ratio` allows.
const max_term = 600_000_000

// 1 + k/C is below 2 to this power. It's largest for the millionth term of p(2).
const max_factor_bits = 19

// What the short terms share. C is `doublings` times ln 2, plus `leftover`.
pub type Constants {
  doublings: Int,
  leftover: Fixed,
  ln_two: Fixed,
  pi: Fixed,
  inverse_c: Fixed,
  inverse_factorials: List<Constant>,
  cosine_coefficients: List<Constant>,
  common_cosines: List<Constant>,  // The products of none, either or both of cos π/4 and cos π/6.
}

// Prepares for terms of up to `bits` bits. The radicand is 24n - 1.
pub fn Constants.new(radicand: Integer, bits: Size) -> Constants {
  require bits <= max_bits

  // The extra 10 + 16 bits cover a band's 6 for the largest weight, and its max_factor_bits for
  // k/C. Multiples of these constants have up to 35 bits more.
  longest = Method.new(bits + 10, 16)
  size = longest.size + 2
  working = digit_bits * size + 64

  long_pi = pi.compute(working)
  c = growth.compute_c(radicand, long_pi, working)
  long_ln_two = ln_two.compute(working)
  quotient = c.at(80).mid.div_rem_floor(long_ln_two.at(80).mid) else panic("ln 2 isn't 0")
  doublings = quotient.quotient.to_int() else panic("C is below 2^34")

  // No method has more digits, or an argument above 1/2.
  terms = longest.series_terms(1) + 1
  var inverse_factorials = List<Fixed>(), latest = Fixed.of(1).at(working)
  while inverse_factorials.size < terms {
    inverse_factorials.push(latest)
    latest = latest.div_int(inverse_factorials.size)
  }

  Constants {
    doublings,
    leftover: c.sub(long_ln_two.mul(Fixed.of(doublings))),
    ln_two: long_ln_two,
    pi: long_pi,
    inverse_c: roots.reciprocal(c, working),
    inverse_factorials: inverse_factorials.map(x => Constant.of(x, size)),
    cosine_coefficients: List.filled_by(inverse_factorials.size / 2, j => {
      Constant.of(
        if j % 2 == 0 { inverse_factorials[2 * j] } else { inverse_factorials[2 * j].neg() },
        size,
      )
    }),
    common_cosines: [16, 8, 12, 6].map(
      n => Constant.of(roots.square_root(Fixed.of(n), working).scaled(-2), size)
    ),
  }
}

// How many digits a band's numbers have, and how often their arguments are halved.
type Method { size: Size, exp_halvings: Int, cos_halvings: Int }

spec fn Method.places(self) -> Int { digit_bits * (@size - 1) }

// Chooses a method that should get a term, without its weight or 2^j, to within 2^-(bits + 1), if
// 1 + k/C is at most F = 2^factor_bits. The lanes keep their own error bound, so a mistake here can
// only make that wider.
//
// Count errors in units of the last digit, and let ρ be one operation's. A series of N terms is off
// by at most (N + 3) ρ, with its argument's error and the terms that are left out. Each squaring
// then doubles the error of an exponential, and each doubling of an angle multiplies a cosine's by
// 4. So each is within E = 2 · 4^cos_halvings (N + 4) ρ, and (N + 4) ρ is below 8 (size + 4)². A
// term has at most ten cosines, and its other factor is at most 3F, so it's within 64 F E.
fn Method.new(bits: Size, factor_bits: Int) -> Method {
  require bits <= max_bits + 10, 0 <= factor_bits <= max_factor_bits

  // At the most bits, `spare` has 12 + 34 + 14 besides the factor's, and whole digits add up to 27.
  claim bits <= result.places() <= bits + factor_bits + 87

  cos_halvings = max((bits / 4).isqrt() - 2, 2)
  spare = 12 + factor_bits + 2 * cos_halvings + 2 * (bits / 16 + 8).bit_width()
  Method {
    size: (bits + spare).ceil_div(digit_bits) + 1,
    exp_halvings: 3 * cos_halvings / 2,
    cos_halvings,
  }
}

// How many terms of e^x leave out less than half a unit, if x is at most 2^-zeros.
fn Method.series_terms(self, zeros: Int) -> Int {
  var terms = 0, skipped_bits = 0
  while skipped_bits < digit_bits * (@size - 1) + 2 {
    terms += 1
    skipped_bits += zeros + terms.bit_width() - 1
  }

  terms
}

// Adds up the terms from `first` to `last`, in bands of neighbors that need about the same bits.
pub fn sum(first: Int, last: Int, waves: Waves, plan: Plan, constants: Constants) -> Subtotal {
  require last <= max_term

  bands = split(first, last, start => band_end(start, plan))
  var total = plan.nothing()
  for part in reverse parallel.map(
    bands,
    ((start, end)) => constants.sum_band(start, end, waves, plan),
  ) {
    total.add(part)
  }

  total
}

// All of a band's terms are worked out to the bits of its first. That may be twice a later one's
// early on, where lanes would otherwise be idle, but the bulk of the terms get little extra. From
// term 768 on, an eighth of the first's number is at least `least_band_reach`, so a band goes no
// further than that eighth, and `precision_falls_slowly` gives the tighter limit.
spec fn can_share_bits(plan: Plan, first: Int, later: Int) -> Bool {
  plan.allotted(first) <= 2 * plan.allotted(later)
    and if first >= 768 { plan.allotted(first) <= plan.allotted(later) * 9 / 8 + 17 }
}

// Early on, a band can reach this far past its first term. Many terms vanish, so it takes a few
// batches' worth to keep the lanes busy.
const least_band_reach = 3 * lanes.count

// This is a choice, which no bound rests on. It's far enough that preparing a band costs little,
// and near enough that its list of terms stays small, and that the cores have many bands to share.
const most_band_reach = 128 * lanes.count

// A band has enough terms to fill a few batches, if they have at least half of its first's bits.
fn band_end(start: Int, plan: Plan) -> Int {
  require 1 <= start <= max_term
  claim every k in start..=result { can_share_bits(plan, start, k) } by {
    precision_falls(plan, k, result)
    precision_falls_slowly(plan, start, k)
  }

  claim result >= start

  most = (start / 8).clamp(least_band_reach, most_band_reach)
  start + most.partition_point(i => 2 * plan.term_bits(start + i + 1) >= plan.term_bits(start))
}

// A wave's cosines of π/4 and π/6 have been taken out, and `common` says which it had.
type Term { k: Int, wave: Wave, common: Int }

fn Term.new(k: Int, take wave: Wave) -> Term {
  var common = 0
  wave.angles.retain(angle => {
    found = Int(angle.denominator == 4) + 2 * Int(angle.denominator == 6)
    common += found
    found == 0
  })

  Term { k, wave, common }
}

fn Constants.sum_band(self, first: Int, last: Int, waves: Waves, plan: Plan) -> Subtotal {
  proved require can_share_bits(plan, first, last)
  claim before Band.values(band, batch) { band.suits(batch, plan) }

  // Terms with as many cosines go side by side, so that few lanes are idle.
  var by_cosines = List.filled(max_angles + 1, List<Term>())
  for k in first..=last {
    term = Term.new(k, waves.get(k) else continue)
    by_cosines[term.wave.angles.size].push(term)
  }

  var terms = List<Term>()
  for group in take by_cosines { terms.append(group) }
  @sum_terms(terms, first, last, plan)
}

// A band's lanes have at most this many places more than its first term is allotted. That's 6
// for the largest weight, and then what `Method.new` adds: 19 for k/C, and 87 of its own.
const most_spare_bits = 112

fn Constants.sum_terms(self, terms: [Term], first: Int, last: Int, plan: Plan) -> Subtotal {
  require 1 <= first, every term in terms { first <= term.k <= last }
  require plan.term_bits(first) <= max_bits, 0 < @doublings < plan.growth_bits
  proved require plan.allotted(first) <= 2 * plan.allotted(last)

  // The tally is of the terms that were worked out, and each of those had the bits that it says.
  claim result.evaluated == terms.size
    and result.bits_spent == terms.sum(term => plan.allotted(term.k))
  claim before Total.add(_, values, _, _, _) {
    values.places() <= plan.allotted(first) + most_spare_bits
      and every term in terms { values.places() >= plan.allotted(term.k) }
  }

  claim before Band.values(band, batch) { band.suits(batch, plan) }

  // As many values are added as there are terms, and the sum's error is the one that the total
  // worked out.
  claim Total.add.calls.size == terms.size
  claim any Total.value(_) returned total {
    result.sum.in_units() == total.in_units() and result.sum.places == plan.places
  }

  var weight_bits: WeightBits = 0
  for term in terms { weight_bits = max(weight_bits, term.wave.weight_bits()) }

  // This should make each term right to a quarter of a unit, before it's rounded down.
  bits = max(plan.term_bits(first), @doublings / first + plan.places + weight_bits + 2)
  factor_bits = (2 * last).ceil_div(@doublings).bit_width()
  if factor_bits > max_factor_bits { panic("the series went on for far too long") }

  prove @doublings / first < plan.growth_bits.ceil_div(first)
  prove every term in terms {
    plan.allotted(last) <= plan.allotted(term.k) <= plan.allotted(first)
  } by {
    precision_falls(plan, first, term.k)
    precision_falls(plan, term.k, last)
  }

  band = Band.new(self, Method.new(bits, factor_bits), 2 * (@doublings / last) > bits + factor_bits)
  var total = Total()
  for batch in terms.chunks(lanes.count) {
    invariant Total.add.calls.size + _rest.remaining().sum(later => later.size) == terms.size

    values = band.values(batch)
    spec earlier = Total.add.calls.size
    for lane, term in batch {
      invariant Total.add.calls.size == earlier + lane

      exponent = @doublings / term.k + plan.places + term.wave.weight_bits()
      total.add(values, lane, term.wave.weight < 0, exponent)
    }
  }

  Subtotal {
    sum: total.value().scaled(-plan.places),
    evaluated: terms.size,
    bits_spent: terms.sum(term => plan.term_bits(term.k)),
  }
}

// What a band's terms share: the constants, halved for one method. `only_grows` says that the
// terms' second parts are too small to matter.
type Band {
  constants: read Constants,
  method: Method,
  only_grows: Bool,
  leftover: Constant,
  ln_two: Constant,
  pi: Constant,
  inverse_c: Constant,
  exp_terms: Int,
  cos_terms: Int,
  exp_later: Bound,
  cos_later: Bound,
}
  claim @ln_two.places() == @method.places()
  claim @inverse_c.places() == @method.places() + 2 * digit_bits

// No term is worked out to fewer bits than it's allotted, or to more than twice those plus 200.
// Its k/C has the most.
spec fn Band.suits(self, batch: [Term], plan: Plan) -> Bool {
  every term in batch {
    plan.allotted(term.k) <= @method.places() <= @inverse_c.places()
      and @inverse_c.places() <= 2 * plan.allotted(term.k) + 200
  }
}

fn Band.new(constants: Constants, method: Method, only_grows: Bool) -> Band {
  claim result.method == method

  exp_terms = method.series_terms(method.exp_halvings)
  cos_terms = method.series_terms(method.cos_halvings - 1).ceil_div(2)
  Band {
    constants,
    method,
    only_grows,
    leftover: Constant.of(constants.leftover.scaled(-method.exp_halvings), method.size),
    ln_two: Constant.of(constants.ln_two.scaled(-method.exp_halvings), method.size),
    pi: Constant.of(constants.pi.scaled(-method.cos_halvings), method.size),
    inverse_c: Constant.of(constants.inverse_c, method.size + 2),
    exp_terms,
    cos_terms,
    exp_later: inverse_factorial(exp_terms),
    cos_later: inverse_factorial(2 * cos_terms),
  }
}

spec fn factorial(n: Int) -> Int {
  decreases n
  claim result >= 1

  if n <= 1 { 1 } else { n * factorial(n - 1) }
}

fn inverse_factorial(n: Size) -> Bound {
  claim result.value() * factorial(n) >= one()

  var found = bound.power_of_two(0)
  for done in 0..n {
    invariant found.value() * factorial(done) >= one()

    found = found.div_int(done + 1)
  }

  found
}

// Returns each term without its weight or 2^j. Any spare lanes repeat the last term.
fn Band.values(self, batch: [Term]) -> Lanes {
  claim result.places() == @method.places()

  ks = row(lane => batch[min(lane, batch.size - 1)].k)
  (doublings, size) = (@constants.doublings, @method.size)
  y = lanes.ratio(row(lane => doublings % ks[lane]), @ln_two, @leftover, ks)
  var value = @exp(y).mul(@one_plus_over_c(row(lane => -ks[lane])))
  rising = @one_plus_over_c(ks)
  if @only_grows {
    value = value.widened(@shrinking_size(y, rising, ks.max() else 1))
  } else {
    scale = lanes.powers_of_half(row(lane => 2 * (doublings / ks[lane])), size)
    value = value.add(@exp(y.neg()).mul(rising).mul(scale))
  }

  common = row(lane => batch[min(lane, batch.size - 1)].common)
  value = value.mul(lanes.chosen(@constants.common_cosines, common, size))
  for slot in 0..batch[batch.size - 1].wave.angles.size {
    var numerators = [0; lanes.count], denominators = [1; lanes.count]
    for lane, term in batch {
      angle = term.wave.angles.get(slot) else continue
      (numerators[lane], denominators[lane]) = (angle.numerator, angle.denominator)
    }

    value = value.mul(@cos(lanes.ratio(numerators, @pi, lanes.nothing, denominators)))
  }

  value
}

// Bounds 4^-j e^-y (1 + k/C), for any k up to `last`. As |y| <= 1, e^-y is below 3.
fn Band.shrinking_size(self, halved: Lanes, rising: Lanes, last: Int) -> Bound {
  require halved.reach().exponent <= -@method.exp_halvings

  rising.reach().mul_int(3).scaled(-2 * (@constants.doublings / last))
}

// The constant has two more digits, which make up for multiplying its error.
fn Band.one_plus_over_c(self, ks: lanes.Row) -> Lanes {
  lanes.multiple(ks, @inverse_c, lanes.unity, @method.size)
}

fn Band.exp(self, halved: Lanes) -> Lanes {
  claim result.places() == halved.places()

  coefficients = @constants.inverse_factorials[..@exp_terms]
  var value = halved.series(coefficients, @exp_later, @method.exp_halvings)
  for _ in 0..@method.exp_halvings { value = value.square() }

  value
}

// An angle is at most π/2 before it's halved.
fn Band.cos(self, halved: Lanes) -> Lanes {
  coefficients = @constants.cosine_coefficients[..@cos_terms]
  var value = halved.square().series(coefficients, @cos_later, 2 * (@method.cos_halvings - 1))
  for _ in 0..@method.cos_halvings { value = value.square(is_cosine: true) }
  value
}
