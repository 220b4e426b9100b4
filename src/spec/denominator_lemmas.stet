// Shows that the choice of a common denominator makes no difference. Nothing here is compiled.

import ../share { Part, Share }
import ./fit_spec { change, rise, units_of }
import ./refusal_spec { is_common_denominator }
import ./table_spec { promised, promised_in }

pub spec fn measures(denominator: Int, fitted: [Share], given: [Share]) -> Bool {
  is_common_denominator(denominator, fitted) and is_common_denominator(denominator, given)
}

pub proof fn order_is_kept(
  at: Int,
  pivot: Int,
  fitted: [Share],
  given: [Share],
  denominator: Int,
  other: Int,
) {
  require measures(denominator, fitted, given), measures(other, fitted, given)

  spec (moved, size) =
    (rise(fitted, given, at, denominator), change(fitted, given, pivot, denominator))
  spec (scaled, scaled_size) = (rise(fitted, given, at, other), change(fitted, given, pivot, other))
  claim (moved <= size) == (scaled <= scaled_size) and (moved >= size) == (scaled >= scaled_size)
  claim (moved <= -size) == (scaled <= -scaled_size)
    and (moved >= -size) == (scaled >= -scaled_size)

  // Both changes are scaled by the same factor.
  rise_is_in_proportion(pivot, fitted, given, denominator, other)
  rise_is_in_proportion(at, fitted, given, denominator, other)
  compare_alike(moved, size, scaled, scaled_size, denominator, other)
  compare_alike(moved, -size, scaled, -scaled_size, denominator, other)
}

pub proof fn compare_alike(
  a: Int,
  b: Int,
  scaled_a: Int,
  scaled_b: Int,
  denominator: Int,
  other: Int,
) {
  require denominator > 0,
    other > 0,
    scaled_a * denominator == a * other,
    scaled_b * denominator == b * other
  claim (a < b) == (scaled_a < scaled_b) and (a > b) == (scaled_a > scaled_b)
}

pub proof fn rise_is_in_proportion(
  at: Int,
  fitted: [Share],
  given: [Share],
  denominator: Int,
  other: Int,
) {
  require measures(denominator, fitted, given), measures(other, fitted, given)
  claim rise(fitted, given, at, other) * denominator == rise(fitted, given, at, denominator) * other
}

pub proof fn units_are_in_proportion(at: Int, shares: [Share], denominator: Int, other: Int) {
  require is_common_denominator(denominator, shares), is_common_denominator(other, shares)
  claim units_of(shares, at, other) * denominator == units_of(shares, at, denominator) * other
}

pub proof fn total_is_in_proportion(parts: [Part], shares: [Share], denominator: Int, other: Int) {
  require is_common_denominator(denominator, shares), is_common_denominator(other, shares)
  decreases parts.size
  claim promised_in(shares, parts, other) * denominator
    == promised_in(shares, parts, denominator) * other

  if parts.last() is some(last) {
    total_is_in_proportion(parts[..parts.size - 1], shares, denominator, other)
    part_is_in_proportion(last, shares, denominator, other)
  }
}

proof fn part_is_in_proportion(part: Part, shares: [Share], denominator: Int, other: Int) {
  require is_common_denominator(denominator, shares), is_common_denominator(other, shares)
  decreases shares.size
  claim promised(shares, part, other) * denominator == promised(shares, part, denominator) * other

  if shares.last() is some(last) {
    part_is_in_proportion(part, shares[..shares.size - 1], denominator, other)
  }
}
