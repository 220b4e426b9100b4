expect "{Fraction(2, 6)} {Fraction(0, 7)} {Fraction(8, 4)} {Fraction(5)}" == "1/3 0 2 5"
expect Fraction(-1, 3) fails :negative
expect Fraction(1, -3) fails :negative
expect Fraction(1, 0) fails :zero_denominator

test "a fraction is kept in lowest terms" {
  for denominator in 1..=40 {
    for numerator in 0..=40 {
      fraction = Fraction(numerator, denominator)
      common = numerator.gcd(denominator)
      expect fraction.numerator.to_u64() == u64(numerator / common)
      expect fraction.denominator.to_u64() == u64(denominator / common)
    }
  }
}

test "a common factor of any size makes no difference" (above: u64, below: u64, factor: u64) {
  if below == 0 { return }
  (numerator, denominator) = (Nat.from_u64(above).pow(3), Nat.from_u64(below).pow(2))
  common = Nat.from_u64(factor).pow(4).add(Nat.from_u64(1))
  expect Fraction.from_big(numerator.mul(common), denominator.mul(common))
    == Fraction.from_big(numerator, denominator)
}

expect Fraction.parse("2") == Fraction(2)
expect Fraction.parse("3/9") == Fraction(1, 3)
expect Fraction.parse("0.333") == Fraction(333, 1000)
expect Fraction.parse("12.50") == Fraction(25, 2)
expect Fraction.parse(".5") == Fraction(1, 2)
expect Fraction.parse("1/0") fails :zero_denominator

test "text that isn't a fraction is refused" {
  text = each("", ".", "/", "1/", "/2", "-1", "1/-2", "1/2/3", "1.2.3", "0.5/2", "1 1/2", "1e3")
  expect Fraction.parse(text) fails :malformed(_)
}

test "a fraction reads back from its text" (numerator: u64, denominator: u64) {
  if denominator == 0 { return }
  fraction = Fraction.from_big(Nat.from_u64(numerator).pow(3), Nat.from_u64(denominator).pow(2))
  expect Fraction.parse("{fraction}") == fraction
}

test "a fraction may have any number of digits" {
  text = "1/" + "7".repeat(6000)
  expect "{Fraction.parse(text)}" == text
}
