fn warning_of(gigabytes: Int) -> Text {
  "partitions: this may take minutes or longer, and about {gigabytes} GB of memory"
}

const guard_warning = "partitions: with so many guard bits, this may take minutes or longer, and several times the usual memory"

fn usual_warnings(n: Number) -> List<Text> { lines(n, none) }

test usual_warnings {
  0                         => []
  10_000_000_000_000_000    => []
  10_000_000_000_000_001    => [warning_of(3)]
  22_000_000_000_000_000    => [warning_of(4)]  // This took 3.1 GB.
  40_000_000_000_000_000    => [warning_of(5)]
  40_000_000_000_000_001    => [warning_of(6)]
  100_000_000_000_000_000   => [warning_of(8)]  // This took 6.8 GB.
  999_999_999_999_999_999   => [warning_of(25)]
  1_000_000_000_000_000_000 => [warning_of(25)]
  1_000_000_000_000_000_001 => [warning_of(26)]
  Int.max_value()           => [warning_of(76)]
}

test "over 1,000 guard bits get a warning above 10^13, after the one with the figure" {
  many = each(u16(1001), u16(65_535))
  expect lines(each(0, 10_000_000_000_000), many) == []
  expect lines(each(10_000_000_000_001, 10_000_000_000_000_000), many) == [guard_warning]
  expect lines(10_000_000_000_000_001, many) == [warning_of(3), guard_warning]
}

test "up to 1,000 guard bits change no warning" {
  n = each(0, 10_000_000_000_001, Int.max_value())
  expect lines(n, each(u16(0), u16(1000))) == usual_warnings(n)
}
