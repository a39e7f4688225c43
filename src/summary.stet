// What a table's rows add up to, and the closing lines that say so.
import big { Nat }
import ./numeral { Divisor }

// How many of the counts a divisor divides, and the first number whose count it doesn't.
data Tally { divisor: Divisor, multiples: Int = 0, first_failure: Int? = none }

pub type Summary { tallies: List<Tally>, rows: Int = 0, bits_spent: Int = 0 }

pub fn Summary.new(divisors: [Divisor]) -> Summary {
  Summary { tallies: divisors.map(divisor => Tally { divisor }) }
}

// Adds the row for n, whose count has these remainders by the divisors.
pub fn Summary.add(edit self, n: Int, remainders: [Nat], bits_spent: Int) {
  require remainders.size == @tallies.size

  @rows += 1
  @bits_spent += bits_spent
  for at, edit tally in @tallies {
    if remainders[at].is_zero() {
      tally.multiples += 1
    } else if tally.first_failure is none {
      tally.first_failure = n
    }
  }
}

pub fn Summary.text(self) -> Text {
  var out = ""
  for tally in @tallies { out.add(tally.line(@rows)) }
  out + "Precision spent: {@bits_spent.with_commas()} bits.\n"
}

fn Tally.line(self, rows: Int) -> Text {
  failure = if @first_failure is some(n) { ", and first fails at p({n})" } else { "" }
  "{@divisor.decimal()} divides {@multiples.with_commas()} of {rows.with_commas()}{failure}.\n"
}
