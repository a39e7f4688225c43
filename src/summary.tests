// The closing lines of long tables. Those of short ones are tested with their rows.
import server/scenarios { run_command }
import ./main { with_tool }
import ./tabulation { table_of }

test "a summary has only the closing lines, with commas in the tallies" with scenarios {
  set_time_limit(120s)
  with_tool(() => {
    expect run_command("19 --to 11000 --step 10 --summary --mod 5 --mod 35 --mod 2") == table_of("""
      5 divides 1,099 of 1,099.
      35 divides 316 of 1,099, and first fails at p(29).
      2 divides 571 of 1,099, and first fails at p(29).
      Precision spent: 1,406,114 bits.
      """)
  })
}

test "the line on too few terms has commas, except in the number that it names" with scenarios {
  set_time_limit(120s)
  with_tool(() => {
    expect run_command("1000 --to 2100 --terms 3 --mod 13 --summary") == table_of("""
      13 divides 95 of 1,101, and first fails at p(1000).
      3 terms were too few for 1,101 of 1,101, first for p(1000).
      Precision spent: 1,111,064 bits.
      """)
    expect run_command("100000000 --to 100000000 --terms 1000 --summary").stdout
      .contains("\n1,000 terms were too few for 1 of 1, first for p(100000000).\n")
  })
}
