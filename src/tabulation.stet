// Prints a table of counts, a row at a time.
import big { Nat }
import io
import parallel
import ./decimal
import ./numeral { Divisor }
import ./partitions
import ./range { Range }
import ./summary { Summary }

// A `full` table has a header, rows and closing lines. `counts` and `remainders` have only shorter
// rows, and a `summary` has only the closing lines.
pub type Form = full | counts | remainders | summary

pub data Table { range: Range, guard_bits: Size?, divisors: List<Divisor>, form: Form }

// Nothing is buffered, so the rows so far stand if the command is stopped.
pub fn Table.print(self) fails io.Error {
  if @form is :full { io.write_stdout(header(@divisors)) }

  var summary = Summary(@divisors), done = 0
  while done <= @range.last_index() {
    for row in @batch(done) {
      if row.line is some(line) { io.write_stdout(line) }
      summary.add(row.number, row.remainders, row.bits_spent)
      done += 1
    }
  }

  match @form {
    :full => io.write_stdout("\n{summary.text()}")
    :summary => io.write_stdout(summary.text())
    :counts | :remainders => {}
  }
}

fn header(divisors: [Divisor]) -> Text {
  var out = "n\tdigits\tbits"
  for divisor in divisors { out.add("\tmod {divisor.decimal()}") }
  out + "\tp(n)\n"
}

// Numbers up to here take too little time to share out their own terms well, so the cores take a
// row each. A larger one is worked on alone, so that it doesn't hold up earlier rows or share
// memory.
const largest_batched = 1_000_000
const max_batch_size = 32

fn batch_size(range: Range, start: Int) -> Int {
  size = min(range.last_index() - start, max_batch_size - 1) + 1
  if range.at(start + (size - 1)) <= largest_batched { size } else { 1 }
}

// Works out the row at this index, and perhaps some of the next.
fn Table.batch(self, start: Int) -> List<Row> {
  parallel.filled_by(batch_size(@range, start), i => @row(@range.at(start + i)))
}

// What one number adds to the closing lines, and its own line if the form has one.
data Row { number: Int, remainders: List<Nat>, bits_spent: Int, line: Text? }

fn Table.row(self, n: Int) -> Row {
  count = partitions.count(n, @guard_bits)
  if count.value.sign() <= 0 { panic("every number has a partition") }

  value = count.value.magnitude
  remainders = @divisors.map(divisor => numeral.remainder(value, divisor))
  bits_spent = count.bits_spent()
  line: Text? = match @form {
    :full => {
      digits = decimal.text(value, @divisors)
      "{n}\t{digits.size}\t{bits_spent}{fields(remainders)}\t{digits}\n"
    }
    :counts => "{n}\t{decimal.text(value)}\n"
    :remainders => "{n}{fields(remainders)}\n"
    :summary => none
  }

  Row { number: n, remainders, bits_spent, line }
}

fn fields(numbers: [Nat]) -> Text {
  var out = ""
  for number in numbers { out.add("\t{number.decimal()}") }
  out
}
