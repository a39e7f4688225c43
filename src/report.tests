// What the command prints for one number.
import server/scenarios { CommandResult, run_command }
import ./main { with_tool }

test "it prints the count, its remainders and the precision spent" with scenarios {
  with_tool(() => {
    expect run_command("200") == CommandResult {
      stdout: """
        p(200) = 3972999029388
        It has 13 digits.
        Direct counting by recurrence agrees.

        p(200) mod 5 = 3
        p(200) mod 7 = 4
        p(200) mod 11 = 4

        terms     evaluated  bits each  bits spent  remainder
        1                 1         62          62  under 2^16
        2 to 10           8   34 to 16         161  under 2^-6
        11 to 28          9         16         144  under 2^-7

        The tail after 28 terms is under 2^-2.
        With 13 guard bits, rounding is under 2^-8, which leaves one integer.
        Precision spent: 367 bits, in 1 attempt.

        """,
    }
  })
}

test "it reports each attempt that left several integers" with scenarios {
  with_tool(() => {
    expect run_command("200 --guard-bits 0") == CommandResult {
      stdout: """
        p(200) = 3972999029388
        It has 13 digits.
        Direct counting by recurrence agrees.

        p(200) mod 5 = 3
        p(200) mod 7 = 4
        p(200) mod 11 = 4

        terms     evaluated  bits each  bits spent  remainder
        1                 1         61          61  under 2^16
        2 to 10           8   33 to 16         157  under 2^-6
        11 to 28          9         16         144  under 2^-6

        The tail after 28 terms is under 2^-2.
        With 0 guard bits, rounding is under 2^5, which leaves several integers.
        With 4 guard bits, rounding is under 2^1, which leaves several integers.
        With 12 guard bits, rounding is under 2^-7, which leaves one integer.
        Precision spent: 1,022 bits, in 3 attempts.

        """,
    }
  })
}

test "above 1,000 there's no recount, and a divisor can be 1 or longer than a word" with scenarios {
  with_tool(() => {
    expect run_command("1001 --mod 13 --mod 1 --mod 100000000000000000000") == CommandResult {
      stdout: """
        p(1001) = 25032297938763929621013218349796
        It has 32 digits.

        p(1001) mod 13 = 4
        p(1001) mod 1 = 0
        p(1001) mod 100000000000000000000 = 63929621013218349796

        terms     evaluated  bits each  bits spent  remainder
        1                 1        124         124  under 2^46
        2 to 10           7   65 to 17         231  under 2^0
        11 to 35         18         16         288  under 2^-8

        The tail after 35 terms is under 2^-2.
        With 14 guard bits, rounding is under 2^-8, which leaves one integer.
        Precision spent: 643 bits, in 1 attempt.

        """,
    }
  })
}

const count_of_a_million = """
  147168498635822339863100476060989594348403048443914212533461274735166611741891861827633014
  887398359755584201537413060028809592938734712823227032784957800193278439607206422865904871
  302017097184076102567647986084690814282935670692978599129051989944549067221999782345287498
  297402228822985013676756629478188749468787900382469998819772920063206866873599666227381679
  826621348241720844663102742800191813219817718064651123454259502672842445259229678119344813
  999466473010574256435915479498918148528535137055139947671998169145902201559910195960141747
  407571543075002218489581520933901248173446944831932328015066538404299405417958775176129491
  624814247999880293650719525707448504757166277176390339144249511382329819526300833648982604
  583771220245530499638214460102853183200451904659196830278753741811848600061201685259354274
  198021504626724547323732184583342751252422746539913017407694128084740083154221799928607110
  833630331629828910244464969680539541679187548001085263677402202312846764691977502234856252
  074774184334365780153413070476197553037516970799928704028567784161934747236817177215404666
  4303121315630003467104673818
  """.replace("\n", "")

test "a long count is printed whole, and the other numbers have commas" with scenarios {
  with_tool(() => {
    expect run_command("1000000") == CommandResult {
      stdout: """
        p(1000000) = {count_of_a_million}
        It has 1,108 digits.

        p(1000000) mod 5 = 3
        p(1000000) mod 7 = 1
        p(1000000) mod 11 = 7

        terms       evaluated     bits each  bits spent  remainder
        1                   1         3,703       3,703  under 2^1828
        2 to 10             8  1,851 to 369       6,605  under 2^284
        11 to 100          49     335 to 36       4,596  under 2^14
        101 to 446        156      35 to 16       2,869  under 2^-8

        The tail after 446 terms is under 2^-2.
        With 17 guard bits, rounding is under 2^-8, which leaves one integer.
        Precision spent: 17,773 bits, in 1 attempt.

        """,
    }
  })
}

test "the user can select the remainders, or leave only the count" with scenarios {
  with_tool(() => {
    expect run_command("1000 -m 1 --mod 100000000000000000000").stdout.contains(
      "\n\np(1000) mod 1 = 0\np(1000) mod 100000000000000000000 = 32622473692149727991\n\n"
    )
    expect run_command("-q 100") == CommandResult { stdout: "190569292\n" }
  })
}

test "it says when the series or the recurrence wasn't used" with scenarios {
  with_tool(() => {
    expect run_command("0").stdout.starts_with("p(0) = 1\nIt has 1 digit.\n")
    expect run_command("1").stdout
      .ends_with("The series wasn't needed, so no precision was spent.\n")
    expect run_command("1000").stdout.contains("recurrence agrees")
    expect not run_command("1001").stdout.contains("recurrence")
  })
}

test "with --quiet, --mod prints only the remainders, one on each line" with scenarios {
  with_tool(() => {
    expect run_command("200 --quiet --mod 7") == CommandResult { stdout: "4\n" }
    expect run_command("1000 -q -m 1000 -m 13 -m 1 -m 13 -m 100000000000000000000")
      == CommandResult { stdout: "991\n2\n0\n2\n32622473692149727991\n" }
    expect run_command("0 --mod 2 --quiet") == CommandResult { stdout: "1\n" }
    expect run_command("200 --quiet") == CommandResult { stdout: "3972999029388\n" }
    expect run_command("1000000 --quiet --mod 1000000007 --guard-bits 0")
      == CommandResult { stdout: "419139981\n" }
  })
}

type Modest = Int where 0 <= it <= 100_000
type Modulus = u64 where it > 0
type Moduli = List<Modulus> where 1 <= it.size <= 5

test "a quiet run gives the same remainders as the full report" (n: Modest, moduli: Moduli)
    with scenarios {
  arguments = "{n} {moduli.map(modulus => "-m {modulus}").join(" ")}"
  with_tool(() => {
    var remainders = ""
    for line in run_command(arguments).stdout.lines() {
      if line.words().list() is [_, "mod", _, "=", remainder] { remainders.add("{remainder}\n") }
    }

    expect remainders.count("\n") == moduli.size
    expect run_command("{arguments} --quiet") == CommandResult { stdout: remainders }
  })
}

test "--terms sets the report's rows, its tail and its precision" with scenarios {
  with_tool(() => {
    expect run_command("200 --terms 28") == run_command("200")
    expect run_command("200 --terms 100").stdout.ends_with("""
      p(200) mod 11 = 4

      terms      evaluated  bits each  bits spent  remainder
      1                  1         64          64  under 2^16
      2 to 10            8   36 to 16         171  under 2^-6
      11 to 100         43         16         688  under 2^-8

      The tail after 100 terms is under 2^-2.
      With 15 guard bits, rounding is under 2^-8, which leaves one integer.
      Precision spent: 923 bits, in 1 attempt.

      """)
  })
}

test "fewer terms than usual are used if they leave one integer" with scenarios {
  with_tool(() => {
    expect run_command("200 --terms 10").stdout.ends_with("""
      terms    evaluated  bits each  bits spent  remainder
      1                1         61          61  under 2^16
      2 to 10          8   33 to 16         157  under 2^-6

      The tail after 10 terms is under 2^0.
      With 12 guard bits, rounding is under 2^-7, which leaves one integer.
      Precision spent: 218 bits, in 1 attempt.

      """)
  })
}

// The five terms take 60 + 32 + 23 + 18 + 16 = 149 bits, on top of the usual 367.
test "with too few terms, the report says so, and still has the count" with scenarios {
  with_tool(() => {
    expect run_command("200 --terms 5") == CommandResult {
      stdout: """
        p(200) = 3972999029388
        It has 13 digits.
        Direct counting by recurrence agrees.

        p(200) mod 5 = 3
        p(200) mod 7 = 4
        p(200) mod 11 = 4

        terms     evaluated  bits each  bits spent  remainder
        1                 1         62          62  under 2^16
        2 to 10           8   34 to 16         161  under 2^-6
        11 to 28          9         16         144  under 2^-7

        With only 5 terms, as you asked, the tail is under 2^3.
        With 11 guard bits, rounding is under 2^-7, which leaves several integers.
        That tail is too wide to settle the count, so more terms were summed.

        The tail after 28 terms is under 2^-2.
        With 13 guard bits, rounding is under 2^-8, which leaves one integer.
        Precision spent: 516 bits, in 2 attempts.

        """,
    }
  })
}

test "a tail just below 1 is only given up once the precision has been raised" with scenarios {
  with_tool(() => {
    expect run_command("205 --terms 8 --guard-bits 0 --mod 1000") == CommandResult {
      stdout: """
        p(205) = 6085253859260
        It has 13 digits.
        Direct counting by recurrence agrees.

        p(205) mod 1000 = 260

        terms     evaluated  bits each  bits spent  remainder
        1                 1         61          61  under 2^16
        2 to 10           9   33 to 16         173  under 2^-7
        11 to 28         14         16         224  under 2^-6

        With only 8 terms, as you asked, the tail is under 2^0.
        With 0 guard bits, rounding is under 2^4, which leaves several integers.
        With 4 guard bits, rounding is under 2^0, which leaves several integers.
        With 12 guard bits, rounding is under 2^-8, which leaves several integers.
        With 28 guard bits, rounding is under 2^-24, which leaves several integers.
        With 60 guard bits, rounding is under 2^-56, which leaves several integers.
        With 124 guard bits, rounding is under 2^-120, which leaves several integers.
        That tail is too wide to settle the count, so more terms were summed.

        The tail after 28 terms is under 2^-2.
        With 0 guard bits, rounding is under 2^6, which leaves several integers.
        With 4 guard bits, rounding is under 2^2, which leaves several integers.
        With 12 guard bits, rounding is under 2^-6, which leaves one integer.
        Precision spent: 3,842 bits, in 9 attempts.

        """,
    }
  })
}

test "--terms works with the other options, and 0 and 1 still skip the series" with scenarios {
  with_tool(() => {
    expect run_command("1000000 --terms 5000 --quiet --mod 1000000007")
      == CommandResult { stdout: "419139981\n" }
    expect run_command("1000000 --terms 1 -q -m 1000000007")
      == CommandResult { stdout: "419139981\n" }
    expect run_command("200 --terms 28 -g 0") == run_command("200 -g 0")
    expect run_command("0 --terms 1000000") == run_command("0")
    expect run_command("1 --terms 50") == CommandResult {
      stdout: """
        p(1) = 1
        It has 1 digit.
        Direct counting by recurrence agrees.

        p(1) mod 5 = 1
        p(1) mod 7 = 1
        p(1) mod 11 = 1

        The series wasn't needed, so no precision was spent.

        """,
    }
  })
}
