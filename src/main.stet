import big { Nat }
import cli
import io
import ./form { Form }
import ./numeral { Divisor }
import ./partitions { FirstGuardBits, Number, Terms }
import ./range { Range }
import ./report
import ./tabulation { Table }
import ./warnings

type Step = Int where it >= 1, "must be 1 or more"

// A divisor on the command line. A Nat's own refusal would invite 0, and leave out the limit.
data GivenDivisor { divisor: Divisor }

GivenDivisor is Shown {
  fn text(self) -> Text { @divisor.decimal() }
}

GivenDivisor is FromText {
  misfit = "must be a whole number, 1 or more, of up to 5,000 digits"

  fn read(text: Str) -> GivenDivisor? {
    GivenDivisor { divisor: try Divisor.of(try Nat.parse_decimal(text, max_digits: 5000)) }
  }
}

// Counts the ways to write N as a sum of positive integers, ignoring their order.
data Options {
  number: Number,
  divisors: List<GivenDivisor>,  // print the remainder by M, in place of those by 5, 7 and 11
  guard_bits: FirstGuardBits?,   // round terms to this many binary places at the first attempt

  // sum the series' first K terms, from 1 to 1,000,000, in place of the command's own choice, for N
  // or for every row of a table; if they're too few to settle a count, it goes on with its own
  terms: Terms?,

  // print only the count, or with --mod only the remainders, one on each line in the order given
  quiet: Bool,

  // print a table of the numbers from N up to LAST; with --quiet, only its rows, each with the
  // number and its count, or with --mod its remainders
  last: Number?,
  step: Step?,  // with --to, tabulate only N, N + S, N + 2S and so on

  // with --to, print only the closing lines: how many of the counts each divisor divides, where it
  // first fails, how often --terms gave too few, and the precision spent
  summary: Bool,
}
  where (last else number) >= number, "--to can't be below N",
    step is none or last is not none, "--step needs --to",
    not summary or last is not none, "--summary needs --to",
    not (summary and quiet), "--summary can't be used with --quiet"

Options is cli.Cli {
  number as "N",
  divisors as "-m --mod M",
  guard_bits as "-g --guard-bits BITS",
  terms as "--terms K",
  quiet as "-q --quiet",
  last as "--to LAST",
  step as "--step S"
}

const ramanujan_divisors: List<Divisor> = [Nat.from_u64(5), Nat.from_u64(7), Nat.from_u64(11)]

fn Options.selected_divisors(self) -> List<Divisor> {
  claim if not @divisors.is_empty() { result == @divisors.map(given => given.divisor) }

  if @divisors.is_empty() { ramanujan_divisors } else { @divisors.map(given => given.divisor) }
}

spec fn Options.asks_for_form(self, form: Form) -> Bool {
  match form {
    :full => not @quiet and not @summary
    :counts => @quiet and @divisors.is_empty()
    :remainders => @quiet and not @divisors.is_empty()
    :summary => @summary
  }
}

fn Options.form(self) -> Form {
  claim @asks_for_form(result)

  if @summary { return :summary }
  if not @quiet { :full } else if @divisors.is_empty() { :counts } else { :remainders }
}

fn main() -> u8 {
  options = cli.read<Options>("partitions") catch e { return cli.report(e) }
  if options.last is some(last) {
    print_table(options, last) catch e { return report_lost_output(e) }
  } else {
    print_count(options)
  }

  0
}

// These are the codes that the runtime exits with if a single count can't be printed.
fn report_lost_output(error: io.Error) -> u8 {
  if error.reason is :closed { return 141 }

  io.print_error("partitions: {error.unquoted()}")
  101
}

spec fn Options.asks_for_table(self, asked: Table, last: Int) -> Bool {
  asked.range.first == @number
    and asked.range.last == last
    and asked.range.step == (@step else 1)
    and asked.guard_bits == @guard_bits
    and asked.terms == @terms
    and asked.divisors == @selected_divisors()
    and @asks_for_form(asked.form)
}

fn print_table(options: Options, last: Number) fails io.Error {
  // It prints the table that was asked for.
  claim Table.print.calls.size == 1 and succeeds == (Table.print never failed)
  claim before Table.print(printed) { options.asks_for_table(printed, last) }

  // The table gets the warnings of its largest number, first.
  spec largest = last - (last - options.number) % (options.step else 1)
  claim before Table.print(_) {
    io.print_error.calls.size == warnings.number_due(largest, options.guard_bits)
  }

  claim before io.print_error(line) {
    Table.print never called
      and warnings.is_due(line, io.print_error.calls.size, largest, options.guard_bits)
  }

  range = Range { first: options.number, last, step: options.step else 1 }
  warnings.print(range.largest(), options.guard_bits)

  Table {
    range,
    guard_bits: options.guard_bits,
    terms: options.terms,
    divisors: options.selected_divisors(),
    form: options.form(),
  }.print()
}

fn print_count(options: Options) {
  // What's printed shows the count that was accepted for this number.
  claim Console.print.calls.size == 1
  claim before Console.print(output) {
    any partitions.count(n, guard_bits, terms) returned count {
      n == options.number
        and guard_bits == options.guard_bits
        and terms == options.terms
        and report.shows(output, n, count, options.selected_divisors(), options.form())
    }
  }

  // The work only starts after each warning that's due has been given once, and there are no
  // others.
  claim before partitions.count(n, _, _) {
    io.print_error.calls.size == warnings.number_due(n, options.guard_bits)
  }

  claim before io.print_error(line) {
    partitions.count never called
      and warnings.is_due(line, io.print_error.calls.size, options.number, options.guard_bits)
  }

  warnings.print(options.number, options.guard_bits)
  count = partitions.count(options.number, options.guard_bits, options.terms)
  Console.print(report.text(options.number, count, options.selected_divisors(), options.form()))
}
