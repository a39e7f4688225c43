// What a user is told before a run that may take a lot of time or memory.
import io
import ./partitions { FirstGuardBits, Number }

// One is due above 10^16, and one above 10^13 if there are over 1,000 guard bits.
pub spec fn number_due(n: Int, guard_bits: FirstGuardBits?) -> Int {
  for_size = if n > 10_000_000_000_000_000 { 1 } else { 0 }
  for_guard_bits = if n > 10_000_000_000_000 and (guard_bits else 0) > 1000 { 1 } else { 0 }
  for_size + for_guard_bits
}

// This line is due after `at` others. The one with the figure comes first.
pub spec fn is_due(line: Str, at: Int, n: Number, guard_bits: FirstGuardBits?) -> Bool {
  at < number_due(n, guard_bits)
    and if at == 0 and n > 10_000_000_000_000_000 {
      line == "partitions: this may take minutes or longer, and about {gigabytes(n)} GB of memory"
    } else {
      line
        == "partitions: with so many guard bits, this may take minutes or longer, and several times the usual memory"
    }
}

pub fn print(n: Number, guard_bits: FirstGuardBits?) {
  for line in lines(n, guard_bits) { io.print_error(line) }
}

const largest_unwarned = 10_000_000_000_000_000
const most_usual_guard_bits = 1000
const largest_unwarned_with_many_bits = 10_000_000_000_000

fn lines(n: Number, guard_bits: FirstGuardBits?) -> List<Text> {
  var due = List<Text>()
  if n > largest_unwarned {
    due.push("partitions: this may take minutes or longer, and about {gigabytes(n)} GB of memory")
  }

  if guard_bits is some(bits)
      and bits > most_usual_guard_bits
      and n > largest_unwarned_with_many_bits {
    due.push(
      "partitions: with so many guard bits, this may take minutes or longer, and several times the usual memory"
    )
  }

  due
}

// Memory grows as the square root of the number. With a margin, this number takes 1 GB.
const one_gigabyte_number = 1_600_000_000_000_000

fn gigabytes(n: Number) -> Int {
  // It's 2.5 √(n / 10^16), rounded up. Here both sides are doubled and squared.
  claim result >= 0 and 4 * result * result * 10_000_000_000_000_000 >= 25 * n
  claim result == 0 or 4 * (result - 1) * (result - 1) * 10_000_000_000_000_000 < 25 * n

  square = n.ceil_div(one_gigabyte_number)
  root = square.isqrt()
  if root * root == square { root } else { root + 1 }
}
