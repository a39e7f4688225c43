// What a table's rows add up to, and the closing lines that say so.
import big { Nat }
import ./numeral { Divisor }

// What a table finds for one number. The count itself isn't kept, but only its remainders.
pub data Row {
  number: Int,
  count: ProofOnly<Nat>,
  remainders: List<Nat>,
  terms: Int,
  had_too_few: Bool,
  bits_spent: Int,
}

// A row, as the claims see it.
pub spec data Entry { number: Int, count: Int, terms: Int, had_too_few: Bool, bits_spent: Int }

pub spec fn Row.entry(self) -> Entry {
  Entry {
    number: @number,
    count: @count.value(),
    terms: @terms,
    had_too_few: @had_too_few,
    bits_spent: @bits_spent,
  }
}

spec fn Entry.is_multiple_of(self, divisor: Divisor) -> Bool {
  @count % max(divisor.value(), 1) == 0
}

pub spec fn closing_lines(entries: [Entry], divisors: [Divisor], asked_terms: Int?) -> [u8] {
  divisor_lines(entries, divisors)
    + too_few_line(entries, asked_terms)
    + "Precision spent: "
    + decimal_with_commas(entries.sum(entry => entry.bits_spent))
    + " bits.\n"
}

spec fn divisor_lines(entries: [Entry], divisors: [Divisor]) -> [u8] {
  divisor = divisors.last() else return []
  divisor_lines(entries, divisors[..divisors.size - 1]) + divisor_line(entries, divisor)
}

spec fn divisor_line(entries: [Entry], divisor: Divisor) -> [u8] {
  start = signed_decimal(divisor.value())
    + " divides "
    + decimal_with_commas(entries.count(entry => entry.is_multiple_of(divisor)))
    + " of "
    + decimal_with_commas(entries.size)
  failure =
    entries.first_where(entry => not entry.is_multiple_of(divisor)) else return start + ".\n"
  start + ", and first fails at p(" + signed_decimal(failure.number) + ").\n"
}

spec fn too_few_line(entries: [Entry], asked_terms: Int?) -> [u8] {
  terms = asked_terms else return []
  first = entries.first_where(entry => entry.had_too_few) else return []
  decimal_with_commas(terms)
    + (if terms == 1 { " term was" } else { " terms were" })
    + " too few for "
    + decimal_with_commas(entries.count(entry => entry.had_too_few))
    + " of "
    + decimal_with_commas(entries.size)
    + ", first for p("
    + signed_decimal(first.number)
    + ").\n"
}

pub spec fn are_remainders(remainders: [Nat], count: Int, divisors: [Divisor]) -> Bool {
  remainders.size == divisors.size
    and every at, divisor in divisors { remainders[at].value() == count % max(divisor.value(), 1) }
}

// How many of the rows are of some kind, and the number of the first that is.
data Tally { rows: Int = 0, first: Int? = none }

spec fn Tally.is_true_of(self, entries: [Entry], is_of_kind: fn(Entry) -> Bool) -> Bool {
  @rows == entries.count(is_of_kind) and match entries.first_where(is_of_kind) {
    some(first) => @first is some(n) and n == first.number
    none => @first is none
  }
}

fn Tally.add(edit self, n: Int) {
  @rows += 1
  if @first is none { @first = n }
}

// `failures` has a tally for each divisor, of the counts that it doesn't divide.
pub type Summary {
  pub readonly divisors: List<Divisor>,
  failures: List<Tally>,
  too_few_terms: Tally = Tally {},
  rows: Int = 0,
  bits_spent: Int = 0,
  pub readonly entries: ProofOnly<List<Entry>> = proof_only([]),
}
  claim @rows == @entries.size and @bits_spent == @entries.sum(entry => entry.bits_spent)
  claim @failures.size == @divisors.size and every at, divisor in @divisors {
    @failures[at].is_true_of(@entries, entry => not entry.is_multiple_of(divisor))
  }

  claim @too_few_terms.is_true_of(@entries, entry => entry.had_too_few)

pub fn Summary.new(divisors: [Divisor]) -> Summary {
  claim result.divisors == divisors and result.entries.is_empty()

  Summary { divisors: copy divisors, failures: List.filled(divisors.size, Tally {}) }
}

pub fn Summary.add(edit self, row: Row) {
  proved require are_remainders(row.remainders, row.count.value(), @divisors)
  claim @entries == old @entries + [row.entry()] and @divisors == old @divisors

  @entries = proof_only(@entries + [row.entry()])
  @rows += 1
  @bits_spent += row.bits_spent
  if row.had_too_few { @too_few_terms.add(row.number) }

  for at, edit tally in @failures {
    if not row.remainders[at].is_zero() { tally.add(row.number) }
  }
}

pub fn Summary.text(self, asked_terms: Int?) -> Text {
  claim result == closing_lines(@entries, @divisors, asked_terms)

  var out = ""
  for at, divisor in @divisors {
    invariant out == divisor_lines(@entries, @divisors[..at])

    out.add(divisor_text(divisor, @failures[at], @rows))
  }

  out.add(too_few_text(asked_terms, @too_few_terms, @rows))
  out + "Precision spent: {@bits_spent.with_commas()} bits.\n"
}

fn divisor_text(divisor: Divisor, failures: Tally, rows: Int) -> Text {
  multiples = rows - failures.rows
  failure = if failures.first is some(n) { ", and first fails at p({n})" } else { "" }
  "{divisor.decimal()} divides {multiples.with_commas()} of {rows.with_commas()}{failure}.\n"
}

// There's no line if the terms were enough for every row.
fn too_few_text(asked_terms: Int?, too_few: Tally, rows: Int) -> Text {
  (some(terms), some(n)) = (asked_terms, too_few.first) else return ""
  subject = terms.with_noun("term was", "terms were")
  "{subject} too few for {too_few.rows.with_commas()} of {rows.with_commas()}, first for p({n}).\n"
}
