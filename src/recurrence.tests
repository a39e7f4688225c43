// Counts the sums themselves, by allowing one more size of part at a time.
fn counts_by_parts(n: Size) -> List<Int> {
  var ways = List.filled(n + 1, 0)
  ways[0] = 1
  for size in 1..=n {
    for total in size..=n { ways[total] += ways[total - size] }
  }

  ways
}

test "the recurrence agrees with counting by parts" {
  expect counts_up_to(400) == counts_by_parts(400).map(ways => Integer.from_int(ways))
}

test "the recurrence gives the published values" {
  counts = counts_up_to(1000)
  expect counts[..8].map(count => count.decimal()).join(" ") == "1 1 2 3 5 7 11 15"
  expect counts[200].decimal() == "3972999029388"
  expect counts[1000].decimal() == "24061467864032622473692149727991"
}
