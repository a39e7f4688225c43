import sim
import ./helpers { sample_limbs }

test "the digits are the library's" (size: u16, seed: u32) {
  value = Nat.from_limbs(sample_limbs(size % 1500, Sim.below(8), seed)).shr(Sim.below(64))
  expect text(value) == value.decimal()
}

test "so are long runs of 0s and 9s, wherever they start and end" (seed: u32) {
  ten = Nat.from_u64(10)
  lead = Nat.from_limbs(sample_limbs(1 + Sim.below(200), sim.one_of([1, 4]), seed))
  round = lead.mul(ten.pow(2300 + Sim.below(9000)))
  step = ten.pow(sim.one_of([0, Sim.below(2300)]))
  for value in [round, round.add(step), round.checked_sub(step) else panic("it's larger")] {
    expect text(value) == value.decimal()
  }
}

test "and those of a number that's long enough for several cores" {
  value = Nat.from_limbs(sample_limbs(5000, 4, 1))
  expect text(value) == value.decimal()
  expect text(Nat.from_u64(10).pow(70_400)) == "1" + "0".repeat(70_400)
}
