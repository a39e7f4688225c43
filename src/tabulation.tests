import server/scenarios { CommandResult, run_command }
import ./main { with_tool }

// A run that succeeds and prints this, with a tab in place of each "|".
pub fn table_of(text: Str) -> CommandResult {
  CommandResult { stdout: text.replace("|", "\t") + "\n" }
}

test "a table has a header, a row for each number in its range, and closing lines" with scenarios {
  with_tool(() => {
    expect run_command("4 --to 15 --step 5 --mod 5 --mod 3") == table_of("""
      n|digits|bits|mod 5|mod 3|p(n)
      4|1|346|0|2|5
      9|2|349|0|0|30
      14|3|363|0|0|135

      5 divides 3 of 3.
      3 divides 2 of 3, and first fails at p(4).
      Precision spent: 1,058 bits.
      """)
  })
}

test "a table's divisors are 5, 7 and 11, and 0 and 1 take no bits" with scenarios {
  with_tool(() => {
    expect run_command("0 --to 6") == table_of("""
      n|digits|bits|mod 5|mod 7|mod 11|p(n)
      0|1|0|1|1|1|1
      1|1|0|1|1|1|1
      2|1|278|2|2|2|2
      3|1|292|3|3|3|3
      4|1|346|0|5|5|5
      5|1|346|2|0|7|7
      6|2|344|1|4|0|11

      5 divides 1 of 7, and first fails at p(0).
      7 divides 1 of 7, and first fails at p(0).
      11 divides 1 of 7, and first fails at p(0).
      Precision spent: 1,606 bits.
      """)
  })
}

test "every row starts with the given guard bits, and a divisor can be repeated" with scenarios {
  with_tool(() => {
    expect run_command("200 --to 1200 --step 500 --guard-bits 0 --mod 1000 --mod 1 --mod 1000")
      == table_of("""
        n|digits|bits|mod 1000|mod 1|mod 1000|p(n)
        200|13|1022|388|0|388|3972999029388
        700|26|1748|659|0|659|60378285202834474611028659
        1200|35|1863|657|0|657|46240102378152881298913555099661657

        1000 divides 0 of 3, and first fails at p(200).
        1 divides 3 of 3.
        1000 divides 0 of 3, and first fails at p(200).
        Precision spent: 4,633 bits.
        """)
  })
}

test "a quiet table has only rows, with the count or with its remainders" with scenarios {
  with_tool(() => {
    expect run_command("999 --to 1002 --quiet") == table_of("""
      999|23127843459154899464880444632250
      1000|24061467864032622473692149727991
      1001|25032297938763929621013218349796
      1002|26041797385576000582369625213281
      """)
    expect run_command("1000004 --to 100000000 --step 33000000 -q -m 5 -m 1000000007")
      == table_of("""
        1000004|0|231507862
        34000004|0|351491422
        67000004|0|156133094
        """)
    expect run_command("100 --to 100 -q") == table_of("100|190569292")
  })
}

test "a range of one number is still a table" with scenarios {
  with_tool(() => {
    expect run_command("5 --to 9223372036854775807 --step 9223372036854775807 --summary")
      == table_of("""
        5 divides 0 of 1, and first fails at p(5).
        7 divides 1 of 1.
        11 divides 0 of 1, and first fails at p(5).
        Precision spent: 346 bits.
        """)
    expect run_command("0 --to 0 --mod 1000") == table_of("""
      n|digits|bits|mod 1000|p(n)
      0|1|0|1|1

      1000 divides 0 of 1, and first fails at p(0).
      Precision spent: 0 bits.
      """)
  })
}

test "--terms applies to every row" with scenarios {
  with_tool(() => {
    expect run_command("200 --to 200 --terms 100") == table_of("""
      n|digits|terms|bits|mod 5|mod 7|mod 11|p(n)
      200|13|100|923|3|4|4|3972999029388

      5 divides 0 of 1, and first fails at p(200).
      7 divides 0 of 1, and first fails at p(200).
      11 divides 0 of 1, and first fails at p(200).
      Precision spent: 923 bits.
      """)
    expect run_command("1000 --to 2000 --step 500 --terms 300 --guard-bits 24 --mod 13")
      == table_of("""
        n|digits|terms|bits|mod 13|p(n)
        1000|32|300|3871|2|24061467864032622473692149727991
        1500|40|300|3463|1|1329461690763193888825263136701886891117
        2000|46|300|4106|3|4720819175619413888601432406799959512200344166

        13 divides 0 of 3, and first fails at p(1000).
        Precision spent: 11,440 bits.
        """)
    expect run_command("0 --to 14 --terms 64 --mod 5 --summary") == table_of("""
      5 divides 4 of 15, and first fails at p(0).
      Precision spent: 8,443 bits.
      """)
  })
}

test "a table shows the terms that were summed, and says when there were too few" with scenarios {
  with_tool(() => {
    expect run_command("200 --to 200 --terms 5") == table_of("""
      n|digits|terms|bits|mod 5|mod 7|mod 11|p(n)
      200|13|28|516|3|4|4|3972999029388

      5 divides 0 of 1, and first fails at p(200).
      7 divides 0 of 1, and first fails at p(200).
      11 divides 0 of 1, and first fails at p(200).
      5 terms were too few for 1 of 1, first for p(200).
      Precision spent: 516 bits.
      """)
    expect run_command("200 --to 205 --terms 8 --mod 5") == table_of("""
      n|digits|terms|bits|mod 5|p(n)
      200|13|8|186|3|3972999029388
      201|13|8|185|2|4328363658647
      202|13|28|2361|3|4714566886083
      203|13|8|202|3|5134205287973
      204|13|8|186|0|5590088317495
      205|13|28|2655|0|6085253859260

      5 divides 2 of 6, and first fails at p(200).
      8 terms were too few for 2 of 6, first for p(202).
      Precision spent: 5,775 bits.
      """)
  })
}

test "0 and 1 sum no terms, and one term is never too few for them" with scenarios {
  with_tool(() => {
    expect run_command("0 --to 3 --terms 1 --mod 2") == table_of("""
      n|digits|terms|bits|mod 2|p(n)
      0|1|0|0|1|1
      1|1|0|0|1|1
      2|1|29|295|0|2
      3|1|28|308|1|3

      2 divides 1 of 4, and first fails at p(0).
      1 term was too few for 2 of 4, first for p(2).
      Precision spent: 603 bits.
      """)
  })
}

test "a summary says when the terms were too few, and a quiet table doesn't" with scenarios {
  with_tool(() => {
    expect run_command("195 --to 210 --terms 8 --summary") == table_of("""
      5 divides 8 of 16, and first fails at p(195).
      7 divides 2 of 16, and first fails at p(195).
      11 divides 4 of 16, and first fails at p(197).
      8 terms were too few for 6 of 16, first for p(202).
      Precision spent: 16,942 bits.
      """)
    expect run_command("200 --to 202 --terms 5 --quiet") == table_of("""
      200|3972999029388
      201|4328363658647
      202|4714566886083
      """)
  })
}

const top = Int.max_value()

test "small numbers are worked on in batches, which stop at the end of the range" {
  expect batch_size(Range { first: 0, last: top, step: 1 }, 0, none) == 32
  expect batch_size(Range { first: 0, last: 40, step: 1 }, 32, none) == 9
  expect batch_size(Range { first: 0, last: 40, step: 1 }, 40, none) == 1
}

test "a batch never has a large number beside another" {
  expect batch_size(Range { first: 999_969, last: top, step: 1 }, 0, none) == 32
  expect batch_size(Range { first: 999_969, last: top, step: 1 }, 1, none) == 1
  expect batch_size(Range { first: 0, last: top, step: top }, each(0, 1), none) == 1
  expect batch_size(Range { first: 0, last: top, step: 1 }, each(top - 5, top), none) == 1
}

test "a row with many terms is worked on alone" {
  small = Range { first: 0, last: 100, step: 1 }
  expect batch_size(small, 0, each(1, 10_000)) == 32
  expect batch_size(small, 0, each(10_001, 1_000_000)) == 1
}
