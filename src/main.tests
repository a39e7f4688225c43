// These tests run the real main on a simulated machine.
import random
import sim
import server/scenarios { CommandResult, run_command }

fn with_tool(scene: fn()) { scenarios.run(main, autostart: false, scene) }

test "it prints the count, its remainders and the precision spent" with scenarios {
  with_tool(() => {
    expect run_command("200") == CommandResult {
      stdout: """
        p(200) = 3972999029388
        It has 13 digits.
        Direct counting by recurrence agrees.

        p(200) mod 5 = 3
        p(200) mod 7 = 4
        p(200) mod 11 = 4

        terms     evaluated  bits each  bits spent  remainder
        1                 1         62          62  under 2^16
        2 to 10           8   34 to 16         161  under 2^-6
        11 to 28          9         16         144  under 2^-7

        The tail after 28 terms is under 2^-2.
        With 13 guard bits, rounding is under 2^-8, which leaves one integer.
        Precision spent: 367 bits, in 1 attempt.

        """,
    }
  })
}

test "it reports each attempt that left several integers" with scenarios {
  with_tool(() => {
    expect run_command("200 --guard-bits 0") == CommandResult {
      stdout: """
        p(200) = 3972999029388
        It has 13 digits.
        Direct counting by recurrence agrees.

        p(200) mod 5 = 3
        p(200) mod 7 = 4
        p(200) mod 11 = 4

        terms     evaluated  bits each  bits spent  remainder
        1                 1         61          61  under 2^16
        2 to 10           8   33 to 16         157  under 2^-6
        11 to 28          9         16         144  under 2^-6

        The tail after 28 terms is under 2^-2.
        With 0 guard bits, rounding is under 2^5, which leaves several integers.
        With 4 guard bits, rounding is under 2^1, which leaves several integers.
        With 12 guard bits, rounding is under 2^-7, which leaves one integer.
        Precision spent: 1,022 bits, in 3 attempts.

        """,
    }
  })
}

test "above 1,000 there's no recount, and a divisor can be 1 or longer than a word" with scenarios {
  with_tool(() => {
    expect run_command("1001 --mod 13 --mod 1 --mod 100000000000000000000") == CommandResult {
      stdout: """
        p(1001) = 25032297938763929621013218349796
        It has 32 digits.

        p(1001) mod 13 = 4
        p(1001) mod 1 = 0
        p(1001) mod 100000000000000000000 = 63929621013218349796

        terms     evaluated  bits each  bits spent  remainder
        1                 1        124         124  under 2^46
        2 to 10           7   65 to 17         231  under 2^0
        11 to 35         18         16         288  under 2^-8

        The tail after 35 terms is under 2^-2.
        With 14 guard bits, rounding is under 2^-8, which leaves one integer.
        Precision spent: 643 bits, in 1 attempt.

        """,
    }
  })
}

const count_of_a_million = """
  147168498635822339863100476060989594348403048443914212533461274735166611741891861827633014
  887398359755584201537413060028809592938734712823227032784957800193278439607206422865904871
  302017097184076102567647986084690814282935670692978599129051989944549067221999782345287498
  297402228822985013676756629478188749468787900382469998819772920063206866873599666227381679
  826621348241720844663102742800191813219817718064651123454259502672842445259229678119344813
  999466473010574256435915479498918148528535137055139947671998169145902201559910195960141747
  407571543075002218489581520933901248173446944831932328015066538404299405417958775176129491
  624814247999880293650719525707448504757166277176390339144249511382329819526300833648982604
  583771220245530499638214460102853183200451904659196830278753741811848600061201685259354274
  198021504626724547323732184583342751252422746539913017407694128084740083154221799928607110
  833630331629828910244464969680539541679187548001085263677402202312846764691977502234856252
  074774184334365780153413070476197553037516970799928704028567784161934747236817177215404666
  4303121315630003467104673818
  """.replace("\n", "")

test "a long count is printed whole, and the other numbers have commas" with scenarios {
  with_tool(() => {
    expect run_command("1000000") == CommandResult {
      stdout: """
        p(1000000) = {count_of_a_million}
        It has 1,108 digits.

        p(1000000) mod 5 = 3
        p(1000000) mod 7 = 1
        p(1000000) mod 11 = 7

        terms       evaluated     bits each  bits spent  remainder
        1                   1         3,703       3,703  under 2^1828
        2 to 10             8  1,851 to 369       6,605  under 2^284
        11 to 100          49     335 to 36       4,596  under 2^14
        101 to 446        156      35 to 16       2,869  under 2^-8

        The tail after 446 terms is under 2^-2.
        With 17 guard bits, rounding is under 2^-8, which leaves one integer.
        Precision spent: 17,773 bits, in 1 attempt.

        """,
    }
  })
}

test "the user can select the remainders, or leave only the count" with scenarios {
  with_tool(() => {
    expect run_command("1000 -m 1 --mod 100000000000000000000").stdout.contains(
      "\n\np(1000) mod 1 = 0\np(1000) mod 100000000000000000000 = 32622473692149727991\n\n"
    )
    expect run_command("-q 100") == CommandResult { stdout: "190569292\n" }
  })
}

test "it says when the series or the recurrence wasn't used" with scenarios {
  with_tool(() => {
    expect run_command("0").stdout.starts_with("p(0) = 1\nIt has 1 digit.\n")
    expect run_command("1").stdout
      .ends_with("The series wasn't needed, so no precision was spent.\n")
    expect run_command("1000").stdout.contains("recurrence agrees")
    expect not run_command("1001").stdout.contains("recurrence")
  })
}

test "the help explains the options" with scenarios {
  with_tool(() => {
    help = run_command("--help").stdout
    expect help.contains(
      "print only the count, or with --mod only the remainders, one on each line in the order given"
    )

    unwrapped = help.words().list().join(" ")
    for phrase in [
      "--terms K sum the series' first K terms, from 1 to 1,000,000",
      "if they're too few to settle a count, it goes on with its own",
      "--to LAST print a table of the numbers from N up to LAST",
      "--step S with --to, tabulate only N, N + S, N + 2S and so on",
      "--summary with --to, print only the closing lines",
    ] {
      expect unwrapped.contains(phrase)
    }
  })
}

fn refused_with(message: Str) -> CommandResult {
  CommandResult { exit_code: 2, stderr: "partitions: {message} (see --help)\n" }
}

const divisor_rule = "--mod must be a whole number, 1 or more, of up to 5,000 digits"
const terms_rule = "--terms: must be from 1 to 1,000,000"

// Each has a command line and its message.
const refusals: List<(Text, Text)> = [
  ("", "too few arguments for N: expected 1"),
  ("-3", "N: can't be negative"),
  ("1.5", "N has to be an integer"),
  ("9223372036854775808", "N is out of range"),

  ("5 --mod 0", divisor_rule),
  ("5 --mod {"9".repeat(5001)}", divisor_rule),

  ("200 --terms", "--terms needs a value after it: K"),
  ("200 --terms 0", terms_rule),
  ("1 --terms -1", terms_rule),
  ("200 --to 300 --terms 1000001", terms_rule),
  ("200 --terms 9223372036854775808", "--terms is out of range"),
  ("200 --terms 1.5", "--terms has to be an integer"),

  ("10 --to 9", "--to can't be below N"),
  ("0 --to -1", "--to: can't be negative"),
  ("0 --to 1e3", "--to has to be an integer"),
  ("0 --to 9223372036854775808", "--to is out of range"),
  ("0 --to 5 --step 0", "--step: must be 1 or more"),
  ("5 --to 5 --step -1", "--step: must be 1 or more"),
  ("0 --to 5 --step 1.5", "--step has to be an integer"),
  ("0 --to 5 --step 9223372036854775808", "--step is out of range"),
  ("5 --step 1", "--step needs --to"),
  ("5 --step 2", "--step needs --to"),
  ("5 --summary", "--summary needs --to"),
  ("0 --to 5 --summary --quiet", "--summary can't be used with --quiet"),

  // These would get a warning, if they weren't refused.
  ("1000000000000000000 --quiet --mod 0", divisor_rule),
  ("100000000000000 --guard-bits 65535 --mod 0", divisor_rule),
  ("1000000000000000000 --terms 0", terms_rule),
  ("20000000000000001 --to 20000000000000000", "--to can't be below N"),
]

test "a bad command line is refused with the reason, and nothing else" with scenarios {
  with_tool(() => {
    for (arguments, message) in refusals { expect run_command(arguments) == refused_with(message) }
  })
}

test "a divisor is refused just when it breaks the rule that the refusal states" (seed: u32)
    with scenarios {
  var rng = random.new(seed), digits = ""
  radix = sim.one_of([1, 2, 10, 10])
  for _ in 0..sim.one_of([1, 4, 20, 4999, 5000, 5001, 12_000]) { digits.add_int(rng.below(radix)) }
  given = sim.one_of([digits, digits, digits, "-{digits}", "{digits}.5", "1,{digits}"])

  with_tool(() => {
    outcome = run_command("100 --mod={given}")
    if Nat.parse_decimal(given, 5000) is some(divisor) and not divisor.is_zero() {
      remainder = 190_569_292 % (divisor.to_u64() else u64.max_value())
      expect outcome.stdout.contains("\n\np(100) mod {divisor} = {remainder}\n\n")
    } else {
      expect outcome == refused_with(divisor_rule)
    }
  })
}

test "with --quiet, --mod prints only the remainders, one on each line" with scenarios {
  with_tool(() => {
    expect run_command("200 --quiet --mod 7") == CommandResult { stdout: "4\n" }
    expect run_command("1000 -q -m 1000 -m 13 -m 1 -m 13 -m 100000000000000000000")
      == CommandResult { stdout: "991\n2\n0\n2\n32622473692149727991\n" }
    expect run_command("0 --mod 2 --quiet") == CommandResult { stdout: "1\n" }
    expect run_command("200 --quiet") == CommandResult { stdout: "3972999029388\n" }
    expect run_command("1000000 --quiet --mod 1000000007 --guard-bits 0")
      == CommandResult { stdout: "419139981\n" }
  })
}

type Modest = Int where 0 <= it <= 100_000
type Modulus = u64 where it > 0
type Moduli = List<Modulus> where 1 <= it.size <= 5

test "a quiet run gives the same remainders as the full report" (n: Modest, moduli: Moduli)
    with scenarios {
  arguments = "{n} {moduli.map(modulus => "-m {modulus}").join(" ")}"
  with_tool(() => {
    var remainders = ""
    for line in run_command(arguments).stdout.lines() {
      if line.words().list() is [_, "mod", _, "=", remainder] { remainders.add("{remainder}\n") }
    }

    expect remainders.count("\n") == moduli.size
    expect run_command("{arguments} --quiet") == CommandResult { stdout: remainders }
  })
}

test "--terms sets the report's rows, its tail and its precision" with scenarios {
  with_tool(() => {
    expect run_command("200 --terms 28") == run_command("200")
    expect run_command("200 --terms 100").stdout.ends_with("""
      p(200) mod 11 = 4

      terms      evaluated  bits each  bits spent  remainder
      1                  1         64          64  under 2^16
      2 to 10            8   36 to 16         171  under 2^-6
      11 to 100         43         16         688  under 2^-8

      The tail after 100 terms is under 2^-2.
      With 15 guard bits, rounding is under 2^-8, which leaves one integer.
      Precision spent: 923 bits, in 1 attempt.

      """)
  })
}

test "fewer terms than usual are used if they leave one integer" with scenarios {
  with_tool(() => {
    expect run_command("200 --terms 10").stdout.ends_with("""
      terms    evaluated  bits each  bits spent  remainder
      1                1         61          61  under 2^16
      2 to 10          8   33 to 16         157  under 2^-6

      The tail after 10 terms is under 2^0.
      With 12 guard bits, rounding is under 2^-7, which leaves one integer.
      Precision spent: 218 bits, in 1 attempt.

      """)
  })
}

// The five terms take 60 + 32 + 23 + 18 + 16 = 149 bits, on top of the usual 367.
test "with too few terms, the report says so, and still has the count" with scenarios {
  with_tool(() => {
    expect run_command("200 --terms 5") == CommandResult {
      stdout: """
        p(200) = 3972999029388
        It has 13 digits.
        Direct counting by recurrence agrees.

        p(200) mod 5 = 3
        p(200) mod 7 = 4
        p(200) mod 11 = 4

        terms     evaluated  bits each  bits spent  remainder
        1                 1         62          62  under 2^16
        2 to 10           8   34 to 16         161  under 2^-6
        11 to 28          9         16         144  under 2^-7

        With only 5 terms, as you asked, the tail is under 2^3.
        With 11 guard bits, rounding is under 2^-7, which leaves several integers.
        That tail is too wide to settle the count, so more terms were summed.

        The tail after 28 terms is under 2^-2.
        With 13 guard bits, rounding is under 2^-8, which leaves one integer.
        Precision spent: 516 bits, in 2 attempts.

        """,
    }
  })
}

test "a tail just below 1 is only given up once the precision has been raised" with scenarios {
  with_tool(() => {
    expect run_command("205 --terms 8 --guard-bits 0 --mod 1000") == CommandResult {
      stdout: """
        p(205) = 6085253859260
        It has 13 digits.
        Direct counting by recurrence agrees.

        p(205) mod 1000 = 260

        terms     evaluated  bits each  bits spent  remainder
        1                 1         61          61  under 2^16
        2 to 10           9   33 to 16         173  under 2^-7
        11 to 28         14         16         224  under 2^-6

        With only 8 terms, as you asked, the tail is under 2^0.
        With 0 guard bits, rounding is under 2^4, which leaves several integers.
        With 4 guard bits, rounding is under 2^0, which leaves several integers.
        With 12 guard bits, rounding is under 2^-8, which leaves several integers.
        With 28 guard bits, rounding is under 2^-24, which leaves several integers.
        With 60 guard bits, rounding is under 2^-56, which leaves several integers.
        With 124 guard bits, rounding is under 2^-120, which leaves several integers.
        That tail is too wide to settle the count, so more terms were summed.

        The tail after 28 terms is under 2^-2.
        With 0 guard bits, rounding is under 2^6, which leaves several integers.
        With 4 guard bits, rounding is under 2^2, which leaves several integers.
        With 12 guard bits, rounding is under 2^-6, which leaves one integer.
        Precision spent: 3,842 bits, in 9 attempts.

        """,
    }
  })
}

test "--terms works with the other options, and 0 and 1 still skip the series" with scenarios {
  with_tool(() => {
    expect run_command("1000000 --terms 5000 --quiet --mod 1000000007")
      == CommandResult { stdout: "419139981\n" }
    expect run_command("1000000 --terms 1 -q -m 1000000007")
      == CommandResult { stdout: "419139981\n" }
    expect run_command("200 --terms 28 -g 0") == run_command("200 -g 0")
    expect run_command("0 --terms 1000000") == run_command("0")
    expect run_command("1 --terms 50") == CommandResult {
      stdout: """
        p(1) = 1
        It has 1 digit.
        Direct counting by recurrence agrees.

        p(1) mod 5 = 1
        p(1) mod 7 = 1
        p(1) mod 11 = 1

        The series wasn't needed, so no precision was spent.

        """,
    }
  })
}

// A run that succeeds and prints this, with a tab in place of each "|".
fn table_of(text: Str) -> CommandResult { CommandResult { stdout: text.replace("|", "\t") + "\n" } }

test "a table has a header, a row for each number in its range, and closing lines" with scenarios {
  with_tool(() => {
    expect run_command("4 --to 15 --step 5 --mod 5 --mod 3") == table_of("""
      n|digits|bits|mod 5|mod 3|p(n)
      4|1|346|0|2|5
      9|2|349|0|0|30
      14|3|363|0|0|135

      5 divides 3 of 3.
      3 divides 2 of 3, and first fails at p(4).
      Precision spent: 1,058 bits.
      """)
  })
}

test "a table's divisors are 5, 7 and 11, and 0 and 1 take no bits" with scenarios {
  with_tool(() => {
    expect run_command("0 --to 6") == table_of("""
      n|digits|bits|mod 5|mod 7|mod 11|p(n)
      0|1|0|1|1|1|1
      1|1|0|1|1|1|1
      2|1|278|2|2|2|2
      3|1|292|3|3|3|3
      4|1|346|0|5|5|5
      5|1|346|2|0|7|7
      6|2|344|1|4|0|11

      5 divides 1 of 7, and first fails at p(0).
      7 divides 1 of 7, and first fails at p(0).
      11 divides 1 of 7, and first fails at p(0).
      Precision spent: 1,606 bits.
      """)
  })
}

test "every row starts with the given guard bits, and a divisor can be repeated" with scenarios {
  with_tool(() => {
    expect run_command("200 --to 1200 --step 500 --guard-bits 0 --mod 1000 --mod 1 --mod 1000")
      == table_of("""
        n|digits|bits|mod 1000|mod 1|mod 1000|p(n)
        200|13|1022|388|0|388|3972999029388
        700|26|1748|659|0|659|60378285202834474611028659
        1200|35|1863|657|0|657|46240102378152881298913555099661657

        1000 divides 0 of 3, and first fails at p(200).
        1 divides 3 of 3.
        1000 divides 0 of 3, and first fails at p(200).
        Precision spent: 4,633 bits.
        """)
  })
}

test "--terms applies to every row" with scenarios {
  with_tool(() => {
    expect run_command("200 --to 200 --terms 100") == table_of("""
      n|digits|terms|bits|mod 5|mod 7|mod 11|p(n)
      200|13|100|923|3|4|4|3972999029388

      5 divides 0 of 1, and first fails at p(200).
      7 divides 0 of 1, and first fails at p(200).
      11 divides 0 of 1, and first fails at p(200).
      Precision spent: 923 bits.
      """)
    expect run_command("1000 --to 2000 --step 500 --terms 300 --guard-bits 24 --mod 13")
      == table_of("""
        n|digits|terms|bits|mod 13|p(n)
        1000|32|300|3871|2|24061467864032622473692149727991
        1500|40|300|3463|1|1329461690763193888825263136701886891117
        2000|46|300|4106|3|4720819175619413888601432406799959512200344166

        13 divides 0 of 3, and first fails at p(1000).
        Precision spent: 11,440 bits.
        """)
    expect run_command("0 --to 14 --terms 64 --mod 5 --summary") == table_of("""
      5 divides 4 of 15, and first fails at p(0).
      Precision spent: 8,443 bits.
      """)
  })
}

test "a table shows the terms that were summed, and says when there were too few" with scenarios {
  with_tool(() => {
    expect run_command("200 --to 200 --terms 5") == table_of("""
      n|digits|terms|bits|mod 5|mod 7|mod 11|p(n)
      200|13|28|516|3|4|4|3972999029388

      5 divides 0 of 1, and first fails at p(200).
      7 divides 0 of 1, and first fails at p(200).
      11 divides 0 of 1, and first fails at p(200).
      5 terms were too few for 1 of 1, first for p(200).
      Precision spent: 516 bits.
      """)
    expect run_command("200 --to 205 --terms 8 --mod 5") == table_of("""
      n|digits|terms|bits|mod 5|p(n)
      200|13|8|186|3|3972999029388
      201|13|8|185|2|4328363658647
      202|13|28|2361|3|4714566886083
      203|13|8|202|3|5134205287973
      204|13|8|186|0|5590088317495
      205|13|28|2655|0|6085253859260

      5 divides 2 of 6, and first fails at p(200).
      8 terms were too few for 2 of 6, first for p(202).
      Precision spent: 5,775 bits.
      """)
  })
}

test "0 and 1 sum no terms, and one term is never too few for them" with scenarios {
  with_tool(() => {
    expect run_command("0 --to 3 --terms 1 --mod 2") == table_of("""
      n|digits|terms|bits|mod 2|p(n)
      0|1|0|0|1|1
      1|1|0|0|1|1
      2|1|29|295|0|2
      3|1|28|308|1|3

      2 divides 1 of 4, and first fails at p(0).
      1 term was too few for 2 of 4, first for p(2).
      Precision spent: 603 bits.
      """)
  })
}

test "a summary says when the terms were too few, and a quiet table doesn't" with scenarios {
  with_tool(() => {
    expect run_command("195 --to 210 --terms 8 --summary") == table_of("""
      5 divides 8 of 16, and first fails at p(195).
      7 divides 2 of 16, and first fails at p(195).
      11 divides 4 of 16, and first fails at p(197).
      8 terms were too few for 6 of 16, first for p(202).
      Precision spent: 16,942 bits.
      """)
    expect run_command("200 --to 202 --terms 5 --quiet") == table_of("""
      200|3972999029388
      201|4328363658647
      202|4714566886083
      """)
  })
}

test "the line on too few terms has commas, except in the number that it names" with scenarios {
  set_time_limit(120s)
  with_tool(() => {
    expect run_command("1000 --to 2100 --terms 3 --mod 13 --summary") == table_of("""
      13 divides 95 of 1,101, and first fails at p(1000).
      3 terms were too few for 1,101 of 1,101, first for p(1000).
      Precision spent: 1,111,064 bits.
      """)
    expect run_command("100000000 --to 100000000 --terms 1000 --summary").stdout
      .contains("\n1,000 terms were too few for 1 of 1, first for p(100000000).\n")
  })
}

test "a quiet table has only rows, with the count or with its remainders" with scenarios {
  with_tool(() => {
    expect run_command("999 --to 1002 --quiet") == table_of("""
      999|23127843459154899464880444632250
      1000|24061467864032622473692149727991
      1001|25032297938763929621013218349796
      1002|26041797385576000582369625213281
      """)
    expect run_command("1000004 --to 100000000 --step 33000000 -q -m 5 -m 1000000007")
      == table_of("""
        1000004|0|231507862
        34000004|0|351491422
        67000004|0|156133094
        """)
    expect run_command("100 --to 100 -q") == table_of("100|190569292")
  })
}

test "a summary has only the closing lines, with commas in the tallies" with scenarios {
  set_time_limit(120s)
  with_tool(() => {
    expect run_command("19 --to 11000 --step 10 --summary --mod 5 --mod 35 --mod 2") == table_of("""
      5 divides 1,099 of 1,099.
      35 divides 316 of 1,099, and first fails at p(29).
      2 divides 571 of 1,099, and first fails at p(29).
      Precision spent: 1,406,114 bits.
      """)
  })
}

test "a range of one number is still a table" with scenarios {
  with_tool(() => {
    expect run_command("5 --to 9223372036854775807 --step 9223372036854775807 --summary")
      == table_of("""
        5 divides 0 of 1, and first fails at p(5).
        7 divides 1 of 1.
        11 divides 0 of 1, and first fails at p(5).
        Precision spent: 346 bits.
        """)
    expect run_command("0 --to 0 --mod 1000") == table_of("""
      n|digits|bits|mod 1000|p(n)
      0|1|0|1|1

      1000 divides 0 of 1, and first fails at p(0).
      Precision spent: 0 bits.
      """)
  })
}

// What a run on one number reports.
data Report {
  number: Int,
  count: Text = "",
  digits: Text = "",
  terms: Text = "0",
  terms_given_up: Text? = none,
  bits: Int = 0,
  remainders: List<Text> = [],
}

fn run_alone(number: Int, options: Str) -> Report {
  var found = Report { number }
  for line in run_command("{number} {options}").stdout.lines() {
    match line.replace(",", "").words().list() {
      [_, "=", count] => found.count = count
      ["It", "has", digits, _] => found.digits = digits
      [_, "mod", _, "=", remainder] => found.remainders.push(remainder)
      ["With", "only", terms, ..] => found.terms_given_up = terms
      ["The", "tail", "after", terms, ..] => found.terms = terms
      ["Precision", "spent:", bits, ..] => found.bits = bits.to_int() else panic("not a number")
      else => {}
    }
  }

  found
}

fn closing_lines(reports: [Report], moduli: [Int]) -> Text {
  var lines = List<Text>()
  for at, modulus in moduli {
    failures = reports.filter(each => each.remainders[at] != "0")
    end = if failures.first() is some(first) {
      ", and first fails at p({first.number})"
    } else {
      ""
    }

    lines.push("{modulus} divides {reports.size - failures.size} of {reports.size}{end}.")
  }

  given_up = reports.filter(each => each.terms_given_up is not none)
  if given_up.first() is some(first) and first.terms_given_up is some(terms) {
    subject = if terms == "1" { "1 term was" } else { "{terms} terms were" }
    lines.push(
      "{subject} too few for {given_up.size} of {reports.size}, first for p({first.number})."
    )
  }

  lines.push("Precision spent: {reports.sum(each => each.bits).with_commas()} bits.")
  lines.join("\n")
}

test "each form of table gives what its numbers give one by one" (seed: u32) with scenarios {
  set_time_limit(120s)
  var rng = random.new(seed)
  first = sim.one_of([0, 0, 4, 195, 985, 999_985]) + 5 * rng.below(3)
  step = sim.one_of([1, 2, 5, 35])
  last = first + rng.below(step * sim.one_of([1, 3, 3, 6, 6, 45]))
  moduli = List.filled_by(1 + rng.below(4), _ => sim.one_of([1, 2, 5, 7, 1_000_000_007]))
  guard_bits = sim.one_of(["", "-g 0", "-g 5", "-g 200"])

  // 8 terms are too few for just some of the numbers near 200, and 16 for some near 1,000.
  terms =
    sim.one_of(["", "", "", "--terms 1", "--terms 2", "--terms 8", "--terms 16", "--terms 500"])
  options = "{guard_bits} {terms} {moduli.map(modulus => "-m {modulus}").join(" ")}"
  range = "{first} --to {last} --step {step}"

  with_tool(() => {
    var reports = List<Report>()
    for n in first..=last by step { reports.push(run_alone(n, options)) }

    work_headings = if terms.is_empty() { "bits" } else { "terms|bits" }
    header = "n|digits|{work_headings}|{moduli.map(modulus => "mod {modulus}").join("|")}|p(n)"
    rows = reports.map(r => {
      work = if terms.is_empty() { "{r.bits}" } else { "{r.terms}|{r.bits}" }
      "{r.number}|{r.digits}|{work}|{r.remainders.join("|")}|{r.count}"
    })

    closing = closing_lines(reports, moduli)
    expect run_command("{range} {options}") == table_of("{header}\n{rows.join("\n")}\n\n{closing}")
    expect run_command("{range} {options} --summary") == table_of(closing)
    expect run_command("{range} {options} --quiet")
      == table_of(reports.map(r => "{r.number}|{r.remainders.join("|")}").join("\n"))
    expect run_command("{range} {guard_bits} {terms} --quiet")
      == table_of(reports.map(r => "{r.number}|{r.count}").join("\n"))
  })
}
