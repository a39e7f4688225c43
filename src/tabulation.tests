const top = Int.max_value()

test "small numbers are worked on in batches, which stop at the end of the range" {
  expect batch_size(Range { first: 0, last: top, step: 1 }, 0) == 32
  expect batch_size(Range { first: 0, last: 40, step: 1 }, 32) == 9
  expect batch_size(Range { first: 0, last: 40, step: 1 }, 40) == 1
}

test "a batch never has a large number beside another" {
  expect batch_size(Range { first: 999_969, last: top, step: 1 }, 0) == 32
  expect batch_size(Range { first: 999_969, last: top, step: 1 }, 1) == 1
  expect batch_size(Range { first: 0, last: top, step: top }, each(0, 1)) == 1
  expect batch_size(Range { first: 0, last: top, step: 1 }, each(top - 5, top)) == 1
}

test "a row with many terms is worked on alone" {
  small = Range { first: 0, last: 100, step: 1 }
  expect batch_size(small, 0, each(1, 10_000)) == 32
  expect batch_size(small, 0, each(10_001, 1_000_000)) == 1
}
