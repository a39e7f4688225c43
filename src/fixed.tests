fn number(mid: Int, error: u64, places: Int) -> Fixed {
  Fixed { mid: Integer.from_int(mid), error: Nat.from_u64(error), places }
}

test "adding places is exact, and dropping them is paid for in the error" {
  expect number(-5, 1, 2).at(4) == number(-20, 4, 4)
  expect number(-21, 9, 4).at(2) == number(-6, 4, 2)
  expect number(1000, 0, 0).shortened(4) == number(15, 2, -6)
  expect number(7, 1, 0).shortened(4) == number(7, 1, 0)
}

test "sums and products are exact" {
  expect number(3, 1, 1).add(number(5, 2, 3)) == number(17, 6, 3)
  expect number(5, 2, 3).sub(number(3, 1, 1)) == number(-7, 6, 3)
  expect number(-10, 1, 1).mul(number(20, 2, 3)) == number(-200, 42, 4)
  expect Fixed.of(3).scaled(-2).mul(Fixed.power_of_two(5)) == number(3, 0, -3)
}

test "dividing shrinks the error" { expect number(-100, 30, 5).div_int(7) == number(-15, 6, 5) }

test "widening adds the whole size of the extra error" {
  expect number(100, 1, 4).widened(number(-2, 1, 2)) == number(100, 13, 4)
  expect number(100, 1, 4).widened(Fixed.power_of_two(-50)) == number(100, 3, 4)
}

test "the magnitude counts the error" {
  expect number(-15, 0, 2).magnitude() == 2
  expect number(-15, 1, 2).magnitude() == 3
}

test "the candidates are the integers inside the bounds, including their ends" {
  for mid in -20..=20 {
    for error in 0..=9 {
      inside = List.filled_by(21, i => i - 10).filter(n => (4 * n - mid).abs() <= error)
      expected: Candidates = match inside {
        [] => :no_integer
        [n] => :only(Integer.from_int(n))
        else => :several
      }

      expect number(mid, u64(error), 2).candidates() == expected
    }
  }
}
