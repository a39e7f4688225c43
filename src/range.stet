// The numbers that a table has rows for.

// `first`, `first + step` and so on, for as long as those are at most `last`.
pub data Range { first: Int, last: Int, step: Int } where 0 <= first <= last and step >= 1

// This is one less than the number of rows, which can be too large for an Int.
pub fn Range.last_index(self) -> Int { (@last - @first) / @step }

pub fn Range.at(self, index: Int) -> Int {
  require 0 <= index <= @last_index()

  @first + index * @step
}

pub fn Range.largest(self) -> Int { @at(@last_index()) }
