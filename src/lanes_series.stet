// Power series in the lanes.
part of lanes

// A power series, cut off after any number of terms.
pub spec data Series { coefficients: [Fraction] }

// Adds up the terms from `first` on, over x^first.
pub spec fn Series.sum(self, x: Fraction, first: Int) -> Fraction {
  decreases @coefficients.size - first

  if 0 <= first < @coefficients.size {
    x.times(@sum(x, first + 1)).plus(@coefficients[first])
  } else {
    Fraction { count: 0, parts: 1 }
  }
}

pub spec fn Series.matches(self, first: [Constant], later: Bound) -> Bool {
  first.size <= @coefficients.size
    and (every j in 0..first.size { first[j].ball().has(@coefficients[j]) })
    and every j in first.size..@coefficients.size {
      Ball { mid: 0, radius: later.value() }.has(@coefficients[j])
    }
}

// Returns the sum of a power series, for an x of at most 1/2. The coefficients start from the
// constant one, and none of those that aren't given is larger than `later`. The inner steps of
// Horner's rule have fewer digits, which costs little if x is at most 2^-zeros.
pub fn Lanes.series(self, coefficients: [Constant], later: Bound, zeros: Int) -> Lanes {
  require coefficients.size > 0, @digits.size > 0
  claim result.places() == @places()

  // However many more terms there are, the bounds hold their sum, and so they hold its limit too.
  claim every k in 0..count { holds_sums(result.ball(k), @ball(k), coefficients, later, 0) }

  reach = @reach()
  if reach.exponent >= 0 { panic("a series' argument wasn't halved enough") }

  var total = Lanes { digits: [], error: later.add(later), size: bound.zero }
  prove every k in 0..count {
    holds_sums(total.ball(k), @ball(k), coefficients, later, coefficients.size)
  } by {
    grain.ordered(reach.exponent, -1)
    holds_later_terms(total.ball(k), @ball(k), coefficients, later)
  }

  for j in reverse 0..coefficients.size {
    invariant every k in 0..count { holds_sums(total.ball(k), @ball(k), coefficients, later, j) }
    invariant j > 0 or total.places() == @places()

    spec inner = total
    total = @mul_add(total, coefficients[j], max(@digits.size - zeros * j / digit_bits, 1))
    prove every k in 0..count { holds_sums(total.ball(k), @ball(k), coefficients, later, j) } by {
      holds_one_more_term(total.ball(k), inner.ball(k), @ball(k), coefficients, later, j)
    }
  }

  total
}

pub spec fn holds_sums(
  found: Ball,
  argument: Ball,
  first: [Constant],
  later: Bound,
  from: Int,
) -> Bool {
  opaque

  every x: Fraction {
    every series: Series {
      if argument.has(x) and series.matches(first, later) { found.has(series.sum(x, from)) }
    }
  }
}
