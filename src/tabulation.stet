// Prints a table of counts, a row at a time.
import big { Nat }
import io
import ./decimal
import ./numeral { Divisor }
import ./partitions
import ./range { Range }
import ./summary { Summary }

// A `full` table has a header, rows and closing lines. `counts` and `remainders` have only shorter
// rows, and a `summary` has only the closing lines.
pub type Form = full | counts | remainders | summary

pub data Table { range: Range, guard_bits: Size?, divisors: List<Divisor>, form: Form }

// Nothing is buffered, so the rows so far stand if the command is stopped.
pub fn Table.print(self) fails io.Error {
  if @form is :full { io.write_stdout(header(@divisors)) }

  var summary = Summary(@divisors)
  for index in 0..=@range.last_index() {
    row = @row(@range.at(index))
    if row.line is some(line) { io.write_stdout(line) }
    summary.add(row.number, row.remainders, row.bits_spent)
  }

  match @form {
    :full => io.write_stdout("\n{summary.text()}")
    :summary => io.write_stdout(summary.text())
    :counts | :remainders => {}
  }
}

fn header(divisors: [Divisor]) -> Text {
  var out = "n\tdigits\tbits"
  for divisor in divisors { out.add("\tmod {divisor.decimal()}") }
  out + "\tp(n)\n"
}

// What one number adds to the closing lines, and its own line if the form has one.
data Row { number: Int, remainders: List<Nat>, bits_spent: Int, line: Text? }

fn Table.row(self, n: Int) -> Row {
  count = partitions.count(n, @guard_bits)
  if count.value.sign() <= 0 { panic("every number has a partition") }

  value = count.value.magnitude
  remainders = @divisors.map(divisor => numeral.remainder(value, divisor))
  bits_spent = count.bits_spent()
  line: Text? = match @form {
    :full => {
      digits = decimal.text(value, @divisors)
      "{n}\t{digits.size}\t{bits_spent}{fields(remainders)}\t{digits}\n"
    }
    :counts => "{n}\t{decimal.text(value)}\n"
    :remainders => "{n}{fields(remainders)}\n"
    :summary => none
  }

  Row { number: n, remainders, bits_spent, line }
}

fn fields(numbers: [Nat]) -> Text {
  var out = ""
  for number in numbers { out.add("\t{number.decimal()}") }
  out
}
