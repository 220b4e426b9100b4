fn nat(number: Int) -> Nat { Nat.from_u64(u64(number)) }

expect quotient(nat(7), nat(2)) == nat(3)
expect divide_exactly(nat(8), nat(2)) == nat(4)

test "no lesser number is a multiple of both" {
  (a, b) = (each(1..=12), each(1..=12))
  least = List.filled_by(b, at => a * (at + 1)).filter(multiple => multiple % b == 0)[0]
  expect least_common_multiple(nat(a), nat(b)) == nat(least)
}
