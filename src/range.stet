// The numbers that a table has rows for.

// `first`, `first + step` and so on, for as long as those are at most `last`.
pub data Range { first: Int, last: Int, step: Int } where 0 <= first <= last and step >= 1

pub spec fn Range.has(self, n: Int) -> Bool { @first <= n <= @last and (n - @first) % @step == 0 }
pub spec fn Range.size(self) -> Int { (@last - @first) / @step + 1 }
pub spec fn Range.number(self, index: Int) -> Int { @first + index * @step }

// The indexes below the size give each of the range's numbers, in rising order, and no others.
pub proof fn indexes_cover_range(range: Range, index: Int, n: Int) {
  claim range.has(range.number(index)) == (0 <= index < range.size())
  claim range.number(index) < range.number(index + 1)
  claim if range.has(n) { range.number((n - range.first) / range.step) == n }
}

// This is one less than the number of rows, which can be too large for an Int.
pub fn Range.last_index(self) -> Int { (@last - @first) / @step }

pub fn Range.at(self, index: Int) -> Int {
  require 0 <= index <= @last_index()
  claim result == @number(index)
  claim never panics

  @first + index * @step
}

pub fn Range.largest(self) -> Int {
  claim @has(result) and result + @step > @last

  @at(@last_index())
}
