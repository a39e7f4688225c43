// Prints a table of counts, a row at a time.
import big { Nat }
import io
import ./decimal
import ./numeral { Divisor }
import ./partitions
import ./range { Range }

// A `full` table has a header. The others have only rows, with the count or with its remainders.
pub type Form = full | counts | remainders

pub data Table { range: Range, guard_bits: Size?, divisors: List<Divisor>, form: Form }

// Nothing is buffered, so the rows so far stand if the command is stopped.
pub fn Table.print(self) fails io.Error {
  if @form is :full { io.write_stdout(header(@divisors)) }

  for index in 0..=@range.last_index() { io.write_stdout(@row(@range.at(index))) }
}

fn header(divisors: [Divisor]) -> Text {
  var out = "n\tdigits\tbits"
  for divisor in divisors { out.add("\tmod {divisor.decimal()}") }
  out + "\tp(n)\n"
}

fn Table.row(self, n: Int) -> Text {
  count = partitions.count(n, @guard_bits)
  if count.value.sign() <= 0 { panic("every number has a partition") }

  value = count.value.magnitude
  remainders = @divisors.map(divisor => numeral.remainder(value, divisor))
  match @form {
    :full => {
      digits = decimal.text(value, @divisors)
      "{n}\t{digits.size}\t{count.bits_spent()}{fields(remainders)}\t{digits}\n"
    }
    :counts => "{n}\t{decimal.text(value)}\n"
    :remainders => "{n}{fields(remainders)}\n"
  }
}

fn fields(numbers: [Nat]) -> Text {
  var out = ""
  for number in numbers { out.add("\t{number.decimal()}") }
  out
}
