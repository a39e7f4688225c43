// The command line: its help, and what it refuses.
import random
import sim
import server/scenarios { CommandResult, run_command }

// Lets a test of any module run the real main, on a simulated machine.
pub fn with_tool(scene: fn()) { scenarios.run(main, autostart: false, scene) }

test "the help explains the options" with scenarios {
  with_tool(() => {
    help = run_command("--help").stdout
    expect help.contains(
      "print only the count, or with --mod only the remainders, one on each line in the order given"
    )

    unwrapped = help.words().list().join(" ")
    for phrase in [
      "--terms K sum the series' first K terms, from 1 to 1,000,000",
      "if they're too few to settle a count, it goes on with its own",
      "--to LAST print a table of the numbers from N up to LAST",
      "--step S with --to, tabulate only N, N + S, N + 2S and so on",
      "--summary with --to, print only the closing lines",
    ] {
      expect unwrapped.contains(phrase)
    }
  })
}

fn refused_with(message: Str) -> CommandResult {
  CommandResult { exit_code: 2, stderr: "partitions: {message} (see --help)\n" }
}

const divisor_rule = "--mod must be a whole number, 1 or more, of up to 5,000 digits"
const terms_rule = "--terms: must be from 1 to 1,000,000"

// Each has a command line and its message.
const refusals: List<(Text, Text)> = [
  ("", "too few arguments for N: expected 1"),
  ("-3", "N: can't be negative"),
  ("1.5", "N has to be an integer"),
  ("9223372036854775808", "N is out of range"),

  ("5 --mod 0", divisor_rule),
  ("5 --mod {"9".repeat(5001)}", divisor_rule),

  ("200 --terms", "--terms needs a value after it: K"),
  ("200 --terms 0", terms_rule),
  ("1 --terms -1", terms_rule),
  ("200 --to 300 --terms 1000001", terms_rule),
  ("200 --terms 9223372036854775808", "--terms is out of range"),
  ("200 --terms 1.5", "--terms has to be an integer"),

  ("10 --to 9", "--to can't be below N"),
  ("0 --to -1", "--to: can't be negative"),
  ("0 --to 1e3", "--to has to be an integer"),
  ("0 --to 9223372036854775808", "--to is out of range"),
  ("0 --to 5 --step 0", "--step: must be 1 or more"),
  ("5 --to 5 --step -1", "--step: must be 1 or more"),
  ("0 --to 5 --step 1.5", "--step has to be an integer"),
  ("0 --to 5 --step 9223372036854775808", "--step is out of range"),
  ("5 --step 1", "--step needs --to"),
  ("5 --step 2", "--step needs --to"),
  ("5 --summary", "--summary needs --to"),
  ("0 --to 5 --summary --quiet", "--summary can't be used with --quiet"),

  // These would get a warning, if they weren't refused.
  ("1000000000000000000 --quiet --mod 0", divisor_rule),
  ("100000000000000 --guard-bits 65535 --mod 0", divisor_rule),
  ("1000000000000000000 --terms 0", terms_rule),
  ("20000000000000001 --to 20000000000000000", "--to can't be below N"),
]

test "a bad command line is refused with the reason, and nothing else" with scenarios {
  with_tool(() => {
    for (arguments, message) in refusals { expect run_command(arguments) == refused_with(message) }
  })
}

test "a divisor is refused just when it breaks the rule that the refusal states" (seed: u32)
    with scenarios {
  var rng = random.new(seed), digits = ""
  radix = sim.one_of([1, 2, 10, 10])
  for _ in 0..sim.one_of([1, 4, 20, 4999, 5000, 5001, 12_000]) { digits.add_int(rng.below(radix)) }
  given = sim.one_of([digits, digits, digits, "-{digits}", "{digits}.5", "1,{digits}"])

  with_tool(() => {
    outcome = run_command("100 --mod={given}")
    if Nat.parse_decimal(given, 5000) is some(divisor) and not divisor.is_zero() {
      remainder = 190_569_292 % (divisor.to_u64() else u64.max_value())
      expect outcome.stdout.contains("\n\np(100) mod {divisor} = {remainder}\n\n")
    } else {
      expect outcome == refused_with(divisor_rule)
    }
  })
}
