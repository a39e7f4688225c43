import ./helpers { holds_decimal, overlap, sure_places }
import ./plain { radicand_of }

type Number = Int where 1 <= it <= 100_000
type Terms = Int where 1 <= it <= 300

// From mpmath, by differentiating Rademacher's own form of the terms, with Dedekind sums.
const stretches_of_200: List<Text> = [
  "3972998993185.89575787183352473671750796217784844227806304736830",
  "36202.11419210126020668510862681933593071571503726722720",
  "-0.01046950374683053523780029443590169925899515612001",
]

test "the stretches hold the true sums, at each precision" {
  guard_bits = each(0, 1, 7, 30, 100)
  for index, stretch in sum_stretches(200, 60, guard_bits) {
    expect holds_decimal(stretch.subtotal.sum, stretches_of_200[index])
    expect sure_places(stretch.subtotal.sum) >= guard_bits - 8
  }
}

test "a rough sum agrees with a precise one" (n: Number, terms: Terms, guard_bits: u8) {
  precise = sum_stretches(n, terms, Int(guard_bits) + 60)
  for index, rough in sum_stretches(n, terms, guard_bits) {
    expect overlap(rough.subtotal.sum, precise[index].subtotal.sum)
  }
}

test "every term is in one stretch, and the bits fall as the terms go on" (
  n: Number,
  terms: Terms,
) {
  waves = Waves.up_to(n, terms)
  var next = 1, most_bits = Int.max_value()
  for stretch in sum_stretches(n, terms, 20) {
    evaluated = List
      .filled_by(terms, i => i + 1)
      .count(k => stretch.first <= k <= stretch.last and waves.get(k) is not none)
    expect stretch.first == next and stretch.subtotal.evaluated == evaluated
    expect most_bits >= stretch.first_bits >= stretch.last_bits
    expect evaluated * stretch.last_bits
      <= stretch.subtotal.bits_spent
      <= evaluated * stretch.first_bits
    (next, most_bits) = (stretch.last + 1, stretch.last_bits)
  }

  expect next == terms + 1
}

// p(1,000,000) has 3,678 bits.
test "the k-th term takes about a k-th of the count's bits" {
  stretches = sum_stretches(1_000_000, 1000, 20)
  expect stretches.map(stretch => stretch.last) == [1, 10, 100, 1000]
  for stretch in stretches { expect 0 <= stretch.last_bits - 3678 / stretch.last <= 32 }
}

// The first number has long terms as well as short ones.
test "the tally is the allotted bits of each term that doesn't vanish" {
  (n, terms, guard_bits) = (each(20_000_000, 5000), 1200, each(0, 25))
  (plan, waves) = (Plan.new(n, radicand_of(n), guard_bits), Waves.up_to(n, terms))
  for stretch in sum_stretches(n, terms, guard_bits) {
    var spent = 0
    for k in stretch.first..=stretch.last {
      if waves.get(k) is not none { spent += plan.term_bits(k) }
    }

    expect stretch.subtotal.bits_spent == spent
  }
}
