// What the command prints for one number.
import big { Integer, Nat }
import parallel
import unicode
import ./decimal
import ./fixed { Fixed }
import ./form { Form }
import ./numeral { Divisor, number_of }
import ./partitions { Attempt, Count, Trial }

pub spec fn shows(output: [u8], n: Int, count: Count, divisors: [Divisor], form: Form) -> Bool {
  match form {
    :full => any digits: Text { shows_digits(output, digits, n, count, divisors) }
    :counts => numeral.agrees(output, count.value.value(), [])
    :remainders => output == bare_lines(count.value.value(), divisors)
    :summary => false
  }
}

// A full report starts with digits that agree with the count, and then has their remainders.
spec fn shows_digits(
  report: [u8],
  digits: Text,
  n: Int,
  count: Count,
  divisors: [Divisor],
) -> Bool {
  first = "p({n}) = {digits}\nIt has {digits.size.with_noun("digit")}.\n{recount_text(count)}\n"
  numeral.agrees(digits, count.value.value(), divisors)
    and (first.bytes + remainder_lines(n, number_of(digits), divisors)).is_prefix_of(report)
}

spec fn remainder_lines(n: Int, value: Int, divisors: [Divisor]) -> [u8] {
  divisor = divisors.last() else return []
  remainder_lines(n, value, divisors[..divisors.size - 1])
    + "p({n}) mod "
    + signed_decimal(divisor.value())
    + " = "
    + signed_decimal(value % max(divisor.value(), 1))
    + "\n"
}

// Just the remainders, one on each line, with no line break after the last.
spec fn bare_lines(value: Int, divisors: [Divisor]) -> [u8] {
  divisor = divisors.last() else return []
  digits = signed_decimal(value % max(divisor.value(), 1))
  if divisors.size == 1 { return digits }
  bare_lines(value, divisors[..divisors.size - 1]) + "\n" + digits
}

proof fn same_lines(n: Int, a: Int, b: Int, divisors: [Divisor]) {
  require every divisor in divisors {
    divisor.value() > 0 and a % divisor.value() == b % divisor.value()
  }

  claim remainder_lines(n, a, divisors) == remainder_lines(n, b, divisors)

  if divisors.size > 0 { same_lines(n, a, b, divisors[..divisors.size - 1]) }
}

pub fn text(n: Int, count: Count, divisors: [Divisor], form: Form) -> Text {
  require not count.value.negative
  claim shows(result, n, count, divisors, form)

  match form {
    :full => full_text(n, count, divisors)
    :counts => decimal.text(count.value.magnitude)
    :remainders => bare_remainders(count.value.magnitude, divisors)
    :summary => panic("only a table has a summary")
  }
}

fn full_text(n: Int, count: Count, divisors: [Divisor]) -> Text {
  require not count.value.negative
  claim shows(result, n, count, divisors, :full)

  (digits, (remainders, precision)) = parallel.both_complete(
    () => decimal.text(count.value.magnitude, divisors),
    () => (remainders_text(n, count.value.magnitude, divisors), precision_text(count)),
  )
  spec shown = digits
  var out = digits
  size = out.size
  out.insert(0, "p({n}) = ")
  out.add("\nIt has {size.with_noun("digit")}.\n{recount_text(count)}\n")
  out.add(remainders)
  out.add("\n{precision}")

  proof same_lines(n, number_of(shown), count.value.value(), divisors)
  out
}

fn recount_text(count: Count) -> Str {
  if count.is_recounted { "Direct counting by recurrence agrees.\n" } else { "" }
}

fn remainders_text(n: Int, value: Nat, divisors: [Divisor]) -> Text {
  claim result == remainder_lines(n, value.value(), divisors)

  var out = ""
  for divisor in divisors {
    out.add("p({n}) mod {divisor.decimal()} = {numeral.remainder(value, divisor).decimal()}\n")
  }

  out
}

fn bare_remainders(value: Nat, divisors: [Divisor]) -> Text {
  claim result == bare_lines(value.value(), divisors)

  var out = ""
  for at, divisor in divisors {
    if at > 0 { out.add("\n") }
    out.add(numeral.remainder(value, divisor).decimal())
  }

  out
}

fn precision_text(count: Count) -> Text {
  settled = count.trials.last() else return "The series wasn't needed, so no precision was spent."
  accepted = settled.attempts[settled.attempts.size - 1]
  attempts = count.attempt_count().with_noun("attempt")
  "{stretch_table(accepted, count.value)}\n"
    + count.trials.map(trial_text).join("\n")
    + "Precision spent: {count.bits_spent().with_noun("bit")}, in {attempts}."
}

fn trial_text(trial: Trial) -> Text {
  (terms, tail) = (trial.terms.with_noun("term"), below(trial.tail_bound))
  if trial.is_settled {
    return "The tail after {terms} is {tail}.\n{attempts_text(trial)}"
  }

  "With only {terms}, as you asked, the tail is {tail}.\n"
    + attempts_text(trial)
    + "That tail is too wide to settle the count, so more terms were summed.\n"
}

fn attempts_text(trial: Trial) -> Text {
  var out = ""
  for at, attempt in trial.attempts {
    is_accepted = trial.is_settled and at == trial.attempts.size - 1
    left = if is_accepted { "one integer" } else { "several integers" }
    out.add("{rounding_text(attempt)}, which leaves {left}.\n")
  }

  out
}

fn stretch_table(attempt: Attempt, value: Integer) -> Text {
  var rows: List<List<Text>> = [["terms", "evaluated", "bits each", "bits spent", "remainder"]]
  var rest = Fixed.exact(value)
  for stretch in attempt.stretches {
    rest = rest.sub(stretch.subtotal.sum)
    rows.push([
      span(stretch.first, stretch.last),
      stretch.subtotal.evaluated.with_commas(),
      span(stretch.first_bits, stretch.last_bits),
      stretch.subtotal.bits_spent.with_commas(),
      below(rest),
    ])
  }

  unicode.format_table(rows, [:left, :right, :right, :right, :left])
}

fn rounding_text(attempt: Attempt) -> Text {
  rounding = attempt.sum.error_bound()
  "With {attempt.guard_bits.with_noun("guard bit")}, rounding is {below(rounding)}"
}

fn below(x: Fixed) -> Text { "under 2^{x.magnitude()}" }

fn span(from: Int, to: Int) -> Text {
  if from == to { from.with_commas() } else { "{from.with_commas()} to {to.with_commas()}" }
}
