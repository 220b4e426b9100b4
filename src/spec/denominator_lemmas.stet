// Shows that the choice of a common denominator makes no difference. Nothing here is compiled.

import ../share { Part, Share }
import ./fit_spec { change, rise, units_of }
import ./refusal_spec { is_common_denominator }
import ./table_spec { promised, promised_in }

pub spec fn measures(one: Int, fitted: [Share], given: [Share]) -> Bool {
  is_common_denominator(one, fitted) and is_common_denominator(one, given)
}

pub proof fn order_is_kept(
  at: Int,
  pivot: Int,
  fitted: [Share],
  given: [Share],
  one: Int,
  other: Int,
) {
  require measures(one, fitted, given), measures(other, fitted, given)

  spec (moved, size) = (rise(fitted, given, at, one), change(fitted, given, pivot, one))
  spec (scaled, scaled_size) = (rise(fitted, given, at, other), change(fitted, given, pivot, other))
  claim (moved <= size) == (scaled <= scaled_size) and (moved >= size) == (scaled >= scaled_size)
  claim (moved <= -size) == (scaled <= -scaled_size)
    and (moved >= -size) == (scaled >= -scaled_size)

  // Both changes are scaled by the same factor.
  rise_is_in_proportion(pivot, fitted, given, one, other)
  rise_is_in_proportion(at, fitted, given, one, other)
  compare_alike(moved, size, scaled, scaled_size, one, other)
  compare_alike(moved, -size, scaled, -scaled_size, one, other)
}

pub proof fn compare_alike(a: Int, b: Int, scaled_a: Int, scaled_b: Int, one: Int, other: Int) {
  require one > 0, other > 0, scaled_a * one == a * other, scaled_b * one == b * other
  claim (a < b) == (scaled_a < scaled_b) and (a > b) == (scaled_a > scaled_b)
}

pub proof fn rise_is_in_proportion(at: Int, fitted: [Share], given: [Share], one: Int, other: Int) {
  require measures(one, fitted, given), measures(other, fitted, given)
  claim rise(fitted, given, at, other) * one == rise(fitted, given, at, one) * other
}

pub proof fn units_are_in_proportion(at: Int, shares: [Share], one: Int, other: Int) {
  require is_common_denominator(one, shares), is_common_denominator(other, shares)
  claim units_of(shares, at, other) * one == units_of(shares, at, one) * other
}

pub proof fn total_is_in_proportion(parts: [Part], shares: [Share], one: Int, other: Int) {
  require is_common_denominator(one, shares), is_common_denominator(other, shares)
  decreases parts.size
  claim promised_in(shares, parts, other) * one == promised_in(shares, parts, one) * other

  if parts.last() is some(last) {
    total_is_in_proportion(parts[..parts.size - 1], shares, one, other)
    part_is_in_proportion(last, shares, one, other)
  }
}

proof fn part_is_in_proportion(part: Part, shares: [Share], one: Int, other: Int) {
  require is_common_denominator(one, shares), is_common_denominator(other, shares)
  decreases shares.size
  claim promised(shares, part, other) * one == promised(shares, part, one) * other

  if shares.last() is some(last) {
    part_is_in_proportion(part, shares[..shares.size - 1], one, other)
  }
}
