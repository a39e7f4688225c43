// What a table's rows add up to, and the closing lines that say so.
import big { Nat }
import ./numeral { Divisor }

// A row, as the claims see it.
pub spec data Entry { number: Int, count: Int, terms: Int, had_too_few: Bool, bits_spent: Int }

spec fn Entry.is_multiple_of(self, divisor: Divisor) -> Bool {
  @count % max(divisor.value(), 1) == 0
}

pub spec fn closing_lines(entries: [Entry], divisors: [Divisor], asked_terms: Int?) -> [u8] {
  divisor_lines(entries, divisors)
    + shortfall_line(entries, asked_terms)
    + "Precision spent: "
    + decimal_with_commas(entries.sum(entry => entry.bits_spent))
    + " bits.\n"
}

spec fn divisor_lines(entries: [Entry], divisors: [Divisor]) -> [u8] {
  divisor = divisors.last() else return []
  divisor_lines(entries, divisors[..divisors.size - 1]) + divisor_line(entries, divisor)
}

spec fn divisor_line(entries: [Entry], divisor: Divisor) -> [u8] {
  start = signed_decimal(divisor.value())
    + " divides "
    + decimal_with_commas(entries.count(entry => entry.is_multiple_of(divisor)))
    + " of "
    + decimal_with_commas(entries.size)
  failure =
    entries.first_where(entry => not entry.is_multiple_of(divisor)) else return start + ".\n"
  start + ", and first fails at p(" + signed_decimal(failure.number) + ").\n"
}

spec fn shortfall_line(entries: [Entry], asked_terms: Int?) -> [u8] {
  terms = asked_terms else return []
  first = entries.first_where(entry => entry.had_too_few) else return []
  decimal_with_commas(terms)
    + (if terms == 1 { " term was" } else { " terms were" })
    + " too few for "
    + decimal_with_commas(entries.count(entry => entry.had_too_few))
    + " of "
    + decimal_with_commas(entries.size)
    + ", first for p("
    + signed_decimal(first.number)
    + ").\n"
}

pub spec fn are_remainders(remainders: [Nat], count: Int, divisors: [Divisor]) -> Bool {
  remainders.size == divisors.size
    and every at, divisor in divisors { remainders[at].value() == count % max(divisor.value(), 1) }
}

// How many of the counts a divisor divides, and the first number whose count it doesn't.
data Tally { divisor: Divisor, multiples: Int = 0, first_failure: Int? = none }

spec fn Tally.is_true_of(self, entries: [Entry]) -> Bool {
  @multiples == entries.count(entry => entry.is_multiple_of(@divisor))
    and match entries.first_where(entry => not entry.is_multiple_of(@divisor)) {
      some(failure) => @first_failure is some(n) and n == failure.number
      none => @first_failure is none
    }
}

// How many of the rows had too few terms, and the first number that did.
data Shortfalls { rows: Int = 0, first: Int? = none }

spec fn Shortfalls.is_true_of(self, entries: [Entry]) -> Bool {
  @rows == entries.count(entry => entry.had_too_few)
    and match entries.first_where(entry => entry.had_too_few) {
      some(first) => @first is some(n) and n == first.number
      none => @first is none
    }
}

pub type Summary {
  tallies: List<Tally>,
  shortfalls: Shortfalls = Shortfalls {},
  rows: Int = 0,
  bits_spent: Int = 0,
  pub readonly entries: ProofOnly<List<Entry>> = proof_only([]),
}
  claim @rows == @entries.size and @bits_spent == @entries.sum(entry => entry.bits_spent)
  claim every tally in @tallies { tally.is_true_of(@entries) }
  claim @shortfalls.is_true_of(@entries)

pub spec fn Summary.divisors(self) -> [Divisor] { @tallies.map(tally => tally.divisor) }

pub fn Summary.new(divisors: [Divisor]) -> Summary {
  claim result.divisors() == divisors and result.entries.is_empty()

  Summary { tallies: divisors.map(divisor => Tally { divisor }) }
}

// Adds the row for n, whose count has these remainders by the divisors.
pub fn Summary.add(
  edit self,
  n: Int,
  remainders: [Nat],
  had_too_few: Bool,
  bits_spent: Int,
  entry: ProofOnly<Entry>,
) {
  proved require entry.number == n
    and entry.had_too_few == had_too_few
    and entry.bits_spent == bits_spent
  proved require are_remainders(remainders, entry.count, @divisors())
  claim @entries == old @entries + [entry] and @divisors() == old @divisors()

  @entries = proof_only(@entries + [entry])
  @rows += 1
  @bits_spent += bits_spent
  if had_too_few {
    @shortfalls.rows += 1
    if @shortfalls.first is none { @shortfalls.first = n }
  }

  for at, edit tally in @tallies {
    if remainders[at].is_zero() {
      tally.multiples += 1
    } else if tally.first_failure is none {
      tally.first_failure = n
    }
  }
}

pub fn Summary.text(self, asked_terms: Int?) -> Text {
  claim result == closing_lines(@entries, @divisors(), asked_terms)

  var out = ""
  for at, tally in @tallies {
    invariant out == divisor_lines(@entries, @divisors()[..at])

    out.add(tally.line(@rows))
  }

  out.add(@shortfalls.line(asked_terms, @rows))
  out + "Precision spent: {@bits_spent.with_commas()} bits.\n"
}

fn Tally.line(self, rows: Int) -> Text {
  failure = if @first_failure is some(n) { ", and first fails at p({n})" } else { "" }
  "{@divisor.decimal()} divides {@multiples.with_commas()} of {rows.with_commas()}{failure}.\n"
}

// There's no line if the terms were enough for every row.
fn Shortfalls.line(self, asked_terms: Int?, all_rows: Int) -> Text {
  (some(terms), some(n)) = (asked_terms, @first) else return ""
  subject = terms.with_noun("term was", "terms were")
  "{subject} too few for {@rows.with_commas()} of {all_rows.with_commas()}, first for p({n}).\n"
}
