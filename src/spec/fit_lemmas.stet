// Lemmas for the laws about fits in proved.stet. Nothing here is compiled.

import big { Nat }
import ../assignment { Award }
import ../quota { Quota }
import ../share { Share }
import ./denominator_lemmas { compare_alike }
import ./fit_spec {
  ceiling, change, enlarges_a_change, floor, is_fit, is_most_even, is_rival, is_settled, stays_near,
  units_of,
}
import ./refusal_spec { is_common_denominator }
import ./table_spec { awarded, is_rounded, promised, units_in }

// If two fits that are both the most even differed, each would have a larger change than the other,
// without end.
pub proof fn most_even_fits_agree(
  at: Int,
  a: List<Share>,
  b: List<Share>,
  given: [Share],
  quotas: [Quota],
  one: Nat,
) {
  require is_fit(a, given, quotas, one.value()), is_most_even(a, given, quotas)
  require is_fit(b, given, quotas, one.value()), is_most_even(b, given, quotas)
  require is_common_denominator(one.value(), given), 0 <= at < given.size

  spec unit = one.value()

  decreases range_list(0, given.size)
      .sum(each => change(a, given, each, unit) + change(b, given, each, unit))
    - change(a, given, at, unit)

  claim units_of(a, at, unit) == units_of(b, at, unit)

  if units_of(a, at, unit) != units_of(b, at, unit) {
    prove is_settled(at, a, given, quotas) and is_rival(b, a, given, quotas, unit)
    prove every other in 0..given.size {
      not change(a, given, at, unit)
        <= change(a, given, other, unit)
        < change(b, given, other, unit)
    } by {
      if change(a, given, at, unit)
          <= change(a, given, other, unit)
          < change(b, given, other, unit) {
        most_even_fits_agree(other, b, a, given, quotas, one)
      }
    }
  }
}

pub proof fn awards_stay_near(
  awards: [Award],
  claimant: Int,
  item: Int,
  fitted: [Share],
  given: [Share],
  denominator: Int,
) {
  spec count = awarded(awards, :cell(claimant, item))

  require any one: Nat { stays_near(fitted, given, one.value()) }
  require is_common_denominator(denominator, fitted)
  require is_rounded(count, promised(fitted, :cell(claimant, item), denominator), denominator)

  claim lowest(given, claimant, item) <= count <= highest(given, claimant, item)

  prove every one: Nat {
    if stays_near(fitted, given, one.value()) {
      lowest(given, claimant, item) * denominator
        <= promised(fitted, :cell(claimant, item), denominator)
        <= highest(given, claimant, item) * denominator
    }
  } by {
    promise_stays_near(claimant, item, fitted, given, one.value(), denominator)
  }
}

proof fn promise_stays_near(
  claimant: Int,
  item: Int,
  fitted: [Share],
  given: [Share],
  one: Int,
  denominator: Int,
) {
  require stays_near(fitted, given, one), is_common_denominator(denominator, fitted)
  decreases given.size
  claim lowest(given, claimant, item) * denominator
    <= promised(fitted, :cell(claimant, item), denominator)
    <= highest(given, claimant, item) * denominator

  if given.last() is some(last) {
    spec rest = given.size - 1
    promise_stays_near(claimant, item, fitted[..rest], given[..rest], one, denominator)
    spec (units, scaled) =
      (units_in(fitted[rest].amount, one), units_in(fitted[rest].amount, denominator))
    spec (low, high) = (floor(last.amount), ceiling(last.amount))
    compare_alike(units, low * one, scaled, low * denominator, one, denominator)
    compare_alike(units, high * one, scaled, high * denominator, one, denominator)
  }
}

// The cell's share rounded down, which is 0 if it isn't listed.
pub spec fn lowest(shares: [Share], claimant: Int, item: Int) -> Int {
  shares.sum(share => if share.claimant == claimant and share.item == item {
    floor(share.amount)
  } else {
    0
  })
}

// The cell's share rounded up, which is 0 if it isn't listed.
pub spec fn highest(shares: [Share], claimant: Int, item: Int) -> Int {
  shares.sum(share => if share.claimant == claimant and share.item == item {
    ceiling(share.amount)
  } else {
    0
  })
}
