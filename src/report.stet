// What the command prints.
import big { Integer, Nat }
import parallel
import unicode
import ./decimal
import ./fixed { Fixed }
import ./partitions { Attempt, Count, Evaluation }

pub type Divisor = Nat where not it.is_zero(), "can't be 0"

pub fn text(n: Int, count: Count, divisors: [Divisor]) -> Text {
  (digits, details) = parallel.both_complete(
    () => decimal.text(count.value.magnitude),
    () => details_text(n, count, divisors),
  )
  var out = digits
  size = out.size
  out.insert(0, "p({n}) = ")
  out.add("\nIt has {size.with_noun("digit")}.\n{details}")
  out
}

fn details_text(n: Int, count: Count, divisors: [Divisor]) -> Text {
  var out = if count.is_recounted { "Direct counting by recurrence agrees.\n\n" } else { "\n" }
  for divisor in divisors {
    out.add("p({n}) mod {divisor} = {remainder(count.value, divisor)}\n")
  }

  out.add("\n")
  out.add(match count.evaluation {
    some(evaluation) => precision_text(evaluation, count.value)
    none => "The series wasn't needed, so no precision was spent.\n"
  })

  out
}

fn remainder(value: Integer, divisor: Divisor) -> Integer {
  claim result.value() == value.value().floor_mod(divisor.value())

  division = value.div_rem_floor(divisor.to_integer()) else panic("a divisor isn't 0")
  division.remainder
}

fn precision_text(evaluation: Evaluation, value: Integer) -> Text {
  var out = stretch_table(evaluation.accepted, value) + "\n"
  out.add(
    "The tail after {evaluation.terms.with_noun("term")} is {below(evaluation.tail_bound)}.\n"
  )
  for attempt in evaluation.rejected {
    out.add("{rounding_text(attempt)}, which leaves several integers.\n")
  }

  out.add("{rounding_text(evaluation.accepted)}, which leaves one integer.\n")

  spent = evaluation.rejected.sum(bits_spent) + bits_spent(evaluation.accepted)
  attempts = (evaluation.rejected.size + 1).with_noun("attempt")
  out.add("Precision spent: {spent.with_noun("bit")}, in {attempts}.\n")
  out
}

fn stretch_table(attempt: Attempt, value: Integer) -> Text {
  var rows: List<List<Text>> = [["terms", "evaluated", "bits each", "bits spent", "remainder"]]
  var rest = Fixed.exact(value)
  for stretch in attempt.stretches {
    rest = rest.sub(stretch.subtotal.sum)
    rows.push([
      span(stretch.first, stretch.last),
      stretch.subtotal.evaluated.with_commas(),
      span(stretch.first_bits, stretch.last_bits),
      stretch.subtotal.bits_spent.with_commas(),
      below(rest),
    ])
  }

  unicode.format_table(rows, [:left, :right, :right, :right, :left])
}

fn rounding_text(attempt: Attempt) -> Text {
  rounding = attempt.sum.error_bound()
  "With {attempt.guard_bits.with_noun("guard bit")}, rounding is {below(rounding)}"
}

fn bits_spent(attempt: Attempt) -> Int {
  attempt.stretches.sum(stretch => stretch.subtotal.bits_spent)
}

fn below(x: Fixed) -> Text { "under 2^{x.magnitude()}" }

fn span(from: Int, to: Int) -> Text {
  if from == to { from.with_commas() } else { "{from.with_commas()} to {to.with_commas()}" }
}
