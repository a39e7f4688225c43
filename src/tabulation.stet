// Prints a table of counts, a row at a time.
import big { Nat }
import io
import parallel
import ./decimal
import ./form { Form }
import ./numeral { Divisor }
import ./partitions { Count, FirstGuardBits, Terms }
import ./range { Range }
import ./summary { Entry, Row, Summary, are_remainders, closing_lines }

pub data Table {
  range: Range,
  guard_bits: FirstGuardBits?,
  terms: Terms?,
  divisors: List<Divisor>,
  form: Form,
}

// A table is written in pieces: its header, each row, and its closing lines.
spec fn Table.pieces(self) -> Int {
  match @form {
    :full => @range.size() + 2
    :counts | :remainders => @range.size()
    :summary => 1
  }
}

spec fn Table.is_piece(self, text: [u8], at: Int) -> Bool {
  match @form {
    :full if at == 0 => @is_header(text)
    :full if at <= @range.size() => @is_row(text, @range.number(at - 1))
    :full => @is_closing(text, "\n")
    :counts | :remainders => @is_row(text, @range.number(at))
    :summary => @is_closing(text, "")
  }
}

spec fn Table.is_header(self, text: [u8]) -> Bool {
  start = if @terms is none { "n\tdigits\tbits" } else { "n\tdigits\tterms\tbits" }
  text == start.bytes + headings(@divisors) + "\tp(n)\n"
}

spec fn headings(divisors: [Divisor]) -> [u8] {
  divisor = divisors.last() else return []
  headings(divisors[..divisors.size - 1]) + "\tmod " + signed_decimal(divisor.value())
}

// The entry has what a run on n alone would find.
spec fn Table.is_entry(self, entry: Entry, n: Int) -> Bool {
  0 <= n <= Int.max_value()
    and entry.number == n
    and entry.count == partitions.count(n, @guard_bits, @terms).value.value()
    and entry.bits_spent == partitions.count(n, @guard_bits, @terms).bits_spent()
    and has_terms_of(entry, partitions.count(n, @guard_bits, @terms))
}

// The terms are those of the sum that was accepted, and were too few if others were given up first.
spec fn has_terms_of(entry: Entry, count: Count) -> Bool {
  settled = count.trials.last() else return entry.terms == 0 and not entry.had_too_few
  entry.terms == settled.terms and entry.had_too_few == (count.trials.size > 1)
}

spec fn Table.is_row(self, text: [u8], n: Int) -> Bool {
  any entry: Entry { @is_entry(entry, n) and @shows(text, entry) }
}

spec fn Table.shows(self, text: [u8], entry: Entry) -> Bool {
  number = signed_decimal(entry.number)
  terms = if @terms is none { [] } else { "\t".bytes + signed_decimal(entry.terms) }
  remainders = remainder_fields(entry.count, @divisors)
  match @form {
    :full => any digits: Text {
      numeral.agrees(digits, entry.count, @divisors)
        and text
          == number
            + "\t"
            + signed_decimal(digits.size)
            + terms
            + "\t"
            + signed_decimal(entry.bits_spent)
            + remainders
            + "\t"
            + digits
            + "\n"
    }
    :counts => any digits: Text {
      numeral.agrees(digits, entry.count, []) and text == number + "\t" + digits + "\n"
    }
    :remainders => text == number + remainders + "\n"
    :summary => false
  }
}

spec fn remainder_fields(count: Int, divisors: [Divisor]) -> [u8] {
  divisor = divisors.last() else return []
  remainder_fields(count, divisors[..divisors.size - 1])
    + "\t"
    + signed_decimal(count % max(divisor.value(), 1))
}

// An `any` over a plain list would leave out the longest ranges.
spec data Rows { entries: List<Entry> }

spec fn Table.is_closing(self, text: [u8], gap: [u8]) -> Bool {
  any rows: Rows {
    rows.entries.size == @range.size()
      and @are_entries(rows.entries)
      and text == gap + closing_lines(rows.entries, @divisors, @terms)
  }
}

spec fn Table.are_entries(self, entries: [Entry]) -> Bool {
  every at, entry in entries { @is_entry(entry, @range.number(at)) }
}

// Nothing is buffered, so the rows so far stand if the command is stopped.
pub fn Table.print(self) fails io.Error {
  // However far it gets, it has written the table's first pieces, in order, and nothing else.
  claim before io.write_stdout(text) {
    io.write_stdout.calls.size < @pieces()
      and @is_piece(text, io.write_stdout.calls.size)
      and io.write_stdout never failed
  }

  // It only stops short, or fails, if a write fails.
  claim succeeds == (io.write_stdout never failed)
  claim if succeeds { io.write_stdout.calls.size == @pieces() }

  if @form is :full { io.write_stdout(@header()) }

  var summary = Summary(@divisors), done = 0
  spec before_rows = io.write_stdout.calls.size
  while done <= @range.last_index() {
    invariant 0 <= done <= @range.size() and summary.entries.size == done
    invariant @are_entries(summary.entries) and summary.divisors == @divisors
    invariant io.write_stdout.calls.size == before_rows + if @form is :summary { 0 } else { done }

    spec start = done
    for at, (row, line) in @batch(done) {
      invariant done == start + at and summary.entries.size == done
      invariant io.write_stdout.calls.size == before_rows + if @form is :summary { 0 } else { done }

      if line is some(text) { io.write_stdout(text) }
      summary.add(row)
      done += 1
    }
  }

  match @form {
    :full => io.write_stdout("\n{summary.text(@terms)}")
    :summary => io.write_stdout(summary.text(@terms))
    :counts | :remainders => {}
  }
}

fn Table.header(self) -> Text {
  claim @is_header(result)

  var out = "n\tdigits"
  if @terms is not none { out.add("\tterms") }
  out.add("\tbits")
  for divisor in @divisors { out.add("\tmod {divisor.decimal()}") }
  out + "\tp(n)\n"
}

// Numbers up to here take too little time to share out their own terms well, so the cores take a
// row each. A larger one is worked on alone, so that it doesn't hold up earlier rows or share
// memory. So is any number, if it's asked for many terms.
const largest_batched = 1_000_000
const most_batched_terms = 10_000
const max_batch_size = 32

fn batch_size(range: Range, start: Int, terms: Terms?) -> Int {
  if terms is some(asked) and asked > most_batched_terms { return 1 }

  size = min(range.last_index() - start, max_batch_size - 1) + 1
  if range.at(start + (size - 1)) <= largest_batched { size } else { 1 }
}

// Works out the row at this index, and perhaps some of the next.
fn Table.batch(self, start: Int) -> List<(Row, Text?)> {
  require 0 <= start <= @range.last_index()
  claim 1 <= result.size <= @range.size() - start
  claim every at, found in result { @suits(found, @range.number(start + at)) }

  parallel.filled_by(batch_size(@range, start, @terms), i => @row(@range.at(start + i)))
}

spec fn Table.suits(self, found: (Row, Text?), n: Int) -> Bool {
  (row, line) = found
  @is_entry(row.entry(), n)
    and are_remainders(row.remainders, row.count.value(), @divisors)
    and if line is some(text) { @shows(text, row.entry()) } else { @form is :summary }
}

// Returns the row for n, and its line if the form has one.
fn Table.row(self, n: Int) -> (Row, Text?) {
  claim @suits(result, n)

  count = partitions.count(n, @guard_bits, @terms)
  value = count.value.magnitude
  row = Row {
    number: n,
    count: proof_only(value),
    remainders: @divisors.map(divisor => numeral.remainder(value, divisor)),
    terms: count.terms(),
    had_too_few: count.had_too_few(),
    bits_spent: count.bits_spent(),
  }

  proof same_fields(row.remainders, value.value(), @divisors)
  line: Text? = match @form {
    :full => {
      digits = decimal.text(value, @divisors)
      terms = if @terms is none { "" } else { "\t{row.terms}" }
      "{n}\t{digits.size}{terms}\t{row.bits_spent}{fields(row.remainders)}\t{digits}\n"
    }
    :counts => "{n}\t{decimal.text(value)}\n"
    :remainders => "{n}{fields(row.remainders)}\n"
    :summary => none
  }

  (row, line)
}

spec fn fields_of(numbers: [Nat]) -> [u8] {
  number = numbers.last() else return []
  fields_of(numbers[..numbers.size - 1]) + "\t" + signed_decimal(number.value())
}

fn fields(numbers: [Nat]) -> Text {
  claim result == fields_of(numbers)

  var out = ""
  for number in numbers { out.add("\t{number.decimal()}") }
  out
}

proof fn same_fields(remainders: [Nat], count: Int, divisors: [Divisor]) {
  require are_remainders(remainders, count, divisors)
  claim fields_of(remainders) == remainder_fields(count, divisors)

  last = divisors.size - 1
  if last >= 0 { same_fields(remainders[..last], count, divisors[..last]) }
}
