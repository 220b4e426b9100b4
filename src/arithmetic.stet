// Division of natural numbers of any size, for callers that know that the divisor isn't 0.

import big { Nat }

// Rounds down.
pub fn quotient(number: Nat, divisor: Nat) -> Nat {
  number.div_rem(divisor)?.quotient else panic("the divisor isn't 0")
}

pub fn divide_exactly(number: Nat, divisor: Nat) -> Nat {
  claim result.value() * divisor.value() == number.value() and divisor.value() > 0

  division = number.div_rem(divisor) else panic("the divisor isn't 0")
  if not division.remainder.is_zero() { panic("the divisor is a factor of the number") }
  division.quotient
}

// This divides `b`, so it's quicker if that's the shorter of the two.
pub fn least_common_multiple(a: Nat, b: Nat) -> Nat { a.mul(divide_exactly(b, b.gcd(a))) }
