const top = Int.max_value()

fn numbers(first: Int, last: Int, step: Int) -> List<Int> {
  range = Range { first, last, step }
  List.filled_by(range.last_index() + 1, index => range.at(index))
}

test "a range steps up for as long as it's at most its last number" {
  expect numbers(4, 15, 5) == [4, 9, 14]
  expect numbers(4, 14, 5) == [4, 9, 14]
  expect numbers(4, 13, 5) == [4, 9]
  expect numbers(7, 7, each(1, 2, top)) == [7]
}

test "a range can reach the largest number without overflowing" {
  expect numbers(5, top, top) == [5]
  expect numbers(0, top, top) == [0, top]
  expect numbers(top - 2, top, 1) == [top - 2, top - 1, top]
  expect Range { first: 0, last: top, step: 1 }.largest() == top
  expect Range { first: 0, last: top, step: 2 }.largest() == top - 1
}
