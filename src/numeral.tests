import sim
import ./helpers { sample_limbs }

fn any_value(size: u8, seed: u32) -> Nat { Nat.from_limbs(sample_limbs(size, Sim.below(8), seed)) }

fn any_divisors(seed: u32) -> List<Divisor> {
  List.filled_by(
    Sim.below(4),
    i => any_value(u8(Sim.below(20)), seed ^ u32(i)).add(Nat.from_u64(1)),
  )
}

test "a number's own digits pass" (size: u8, seed: u32) {
  value = any_value(size, seed)
  expect check(value.decimal(), value, any_divisors(seed))
}

test "a digit that's wrong, lost or added doesn't" (size: u8, seed: u32) {
  value = any_value(size, seed)
  var digits = copy value.decimal().bytes
  at = Sim.below(digits.size)
  match Sim.below(4) {
    0 => digits[at] = '0' + (digits[at] - '0' + 1 + u8(Sim.below(9))) % 10
    1 => digits[at] = sim.one_of([' ', '/', ':', '-'])
    2 => _ = digits.remove(at)
    else => digits.insert(at, '0')
  }

  expect not check(digits, value, any_divisors(seed))
}

test "a mistake that the prime misses is caught if it changes a remainder" {
  value = Nat.from_u64(10).pow(500)
  digits = value.add(Nat.from_u64(check_prime)).decimal()
  expect check(digits, value, [])
  expect not check(digits, value, [Nat.from_u64(1), Nat.from_u64(7)])
}
