import lottery { Fraction, FractionError }

expect Fraction.parse("5.") == Fraction(5)
expect Fraction.parse("007/014") == Fraction(1, 2)
expect Fraction.parse("0/5") == Fraction(0)

test "a refusal says what's wrong with the text" {
  (text, message) = each(
    ("50%", `"50%" isn't written like 2, 1/3 or 0.25`),
    ("1/0", "a fraction's denominator can't be 0"),
  )

  expect Fraction.parse(text) fails FractionError(refusal) and "{refusal}" == message
}
