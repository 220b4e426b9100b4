// Exact fractions of any size, for shares and chances.

import big { Nat }
import ./arithmetic { divide_exactly }
import ./spec/fit_spec { is_at_most }
import ./spec/table_spec { has_value, is_measured, units_in, written_terms }

// A fraction that's 0 or more. It's kept in lowest terms, so `==` compares values.
pub type Fraction { pub readonly numerator: Nat, pub readonly denominator: Nat }
  where not denominator.is_zero()

pub Fraction is Equal

pub Fraction is Shown {
  fn text(self) -> Text {
    if @denominator == Nat.from_u64(1) { "{@numerator}" } else { "{@numerator}/{@denominator}" }
  }
}

pub type FractionError = negative | zero_denominator | malformed(Text)

pub FractionError is Shown {
  fn text(self) -> Text {
    match self {
      :negative => "a fraction's numerator and denominator can't be negative"
      :zero_denominator => "a fraction's denominator can't be 0"
      :malformed(text) => "\"{text}\" isn't written like 2, 1/3 or 0.25"
    }
  }
}

pub fn Fraction.new(numerator: Int, denominator: Int = 1) -> Fraction fails FractionError {
  claim succeeds == (numerator >= 0 and denominator > 0)
  claim if succeeds { has_value(result, numerator, denominator) }

  if numerator < 0 or denominator < 0 { fail :negative }
  Fraction.from_big(Nat.from_u64(u64(numerator)), Nat.from_u64(u64(denominator)))
}

pub fn Fraction.from_big(numerator: Nat, denominator: Nat) -> Fraction fails FractionError {
  claim succeeds == (denominator.value() > 0)
  claim if succeeds { has_value(result, numerator.value(), denominator.value()) }

  if denominator.is_zero() { fail :zero_denominator }
  reduced(numerator, denominator)
}

// Reads "2", "1/3" or "0.25". A decimal is taken exactly as it's written, so "0.333" isn't a third.
pub fn Fraction.parse(text: Str) -> Fraction fails FractionError {
  claim succeeds == (written_terms(text) is some((_, below)) and below > 0)
  claim if succeeds {
    written_terms(text) is some((above, below)) and has_value(result, above, below)
  }

  (numerator, denominator) = parse_terms(text) else fail :malformed(text)
  Fraction.from_big(numerator, denominator)
}

fn parse_terms(text: Str) -> (Nat, Nat)? {
  claim (result is none) == (written_terms(text) is none)
  claim if result is some((above, below)) { written_terms(text) == (above.value(), below.value()) }

  if text.cut('/') is (above, some(below)) { return (try digits(above), try digits(below)) }
  if text.cut('.') is (whole, some(places)) {
    return (try digits(whole + places), Nat.from_u64(10).pow(places.size))
  }

  (try digits(text), Nat.from_u64(1))
}

fn digits(text: Str) -> Nat? { Nat.parse_decimal(text, max_digits: text.size) }

pub fn reduced(numerator: Nat, denominator: Nat) -> Fraction {
  require not denominator.is_zero()
  claim has_value(result, numerator.value(), denominator.value())

  common = numerator.gcd(denominator)
  Fraction {
    numerator: divide_exactly(numerator, common),
    denominator: divide_exactly(denominator, common),
  }
}

pub fn exceeds(a: Fraction, b: Fraction) -> Bool {
  claim result == not is_at_most(a, b)

  a.numerator.mul(b.denominator).compare(b.numerator.mul(a.denominator)) > 0
}

internal fn Fraction.is_whole(self) -> Bool { @denominator.to_u64() == 1 }

// Returns the fraction's numerator over a multiple of its denominator.
internal fn Fraction.numerator_over(self, denominator: Nat) -> Nat {
  claim is_measured(self, denominator.value())
  claim result.value() == units_in(self, denominator.value())

  @numerator.mul(divide_exactly(denominator, @denominator))
}
