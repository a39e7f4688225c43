import big { Nat }
import cli
import ./decimal
import ./partitions
import ./report { Divisor }

type Number = Int where it >= 0, "can't be negative"

// Counts the ways to write N as a sum of positive integers, ignoring their order.
data Options {
  number: Number,
  divisors: List<Divisor>,  // print the remainder by M, in place of those by 5, 7 and 11
  guard_bits: u16?,         // round terms to this many binary places at the first attempt
  quiet: Bool,              // print only the count
}

Options is cli.Cli {
  number as "N",
  divisors as "-m --mod M",
  guard_bits as "-g --guard-bits BITS",
  quiet as "-q --quiet"
}

const ramanujan_divisors: List<Divisor> = [Nat.from_u64(5), Nat.from_u64(7), Nat.from_u64(11)]

fn main() -> u8 {
  options = cli.read<Options>("partitions") catch e { return cli.report(e) }
  count = partitions.count(options.number, options.guard_bits.map(bits => Size(bits)))
  if options.quiet {
    Console.print(decimal.text(count.value.magnitude))
  } else {
    divisors = if options.divisors.is_empty() { ramanujan_divisors } else { options.divisors }
    Console.print(report.text(options.number, count, divisors).trim_end())
  }

  0
}
