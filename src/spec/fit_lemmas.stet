// Lemmas for the laws about fits in proved.stet. Nothing here is compiled.

import big { Nat }
import ../assignment { Award }
import ../quota { Quota }
import ../share { Share }
import ./denominator_lemmas { compare_alike }
import ./fit_spec {
  ceiling, change, enlarges_a_change, floor, is_fit, is_most_even, is_rival, is_settled, stays_near,
  units_of,
}
import ./refusal_spec { is_common_denominator }
import ./table_spec { awarded, is_rounded, promised, units_in }

// If two fits that are both the most even differed, each would have a larger change than the other,
// without end.
pub proof fn most_even_fits_agree(
  at: Int,
  a: List<Share>,
  b: List<Share>,
  given: [Share],
  quotas: [Quota],
  common: Nat,
) {
  require is_fit(a, given, quotas, common.value()), is_most_even(a, given, quotas)
  require is_fit(b, given, quotas, common.value()), is_most_even(b, given, quotas)
  require is_common_denominator(common.value(), given), 0 <= at < given.size

  spec denominator = common.value()

  decreases range_list(0, given.size)
      .sum(each => change(a, given, each, denominator) + change(b, given, each, denominator))
    - change(a, given, at, denominator)

  claim units_of(a, at, denominator) == units_of(b, at, denominator)

  if units_of(a, at, denominator) != units_of(b, at, denominator) {
    prove is_settled(at, a, given, quotas) and is_rival(b, a, given, quotas, denominator)
    prove every other in 0..given.size {
      not change(a, given, at, denominator)
        <= change(a, given, other, denominator)
        < change(b, given, other, denominator)
    } by {
      if change(a, given, at, denominator)
          <= change(a, given, other, denominator)
          < change(b, given, other, denominator) {
        most_even_fits_agree(other, b, a, given, quotas, common)
      }
    }
  }
}

pub proof fn awards_stay_near(
  awards: [Award],
  claimant: Int,
  item: Int,
  fitted: [Share],
  given: [Share],
  denominator: Int,
) {
  spec count = awarded(awards, :cell(claimant, item))

  require any other: Nat { stays_near(fitted, given, other.value()) }
  require is_common_denominator(denominator, fitted)
  require is_rounded(count, promised(fitted, :cell(claimant, item), denominator), denominator)

  claim lowest(given, claimant, item) <= count <= highest(given, claimant, item)

  prove every other: Nat {
    if stays_near(fitted, given, other.value()) {
      lowest(given, claimant, item) * denominator
        <= promised(fitted, :cell(claimant, item), denominator)
        <= highest(given, claimant, item) * denominator
    }
  } by {
    promise_stays_near(claimant, item, fitted, given, other.value(), denominator)
  }
}

proof fn promise_stays_near(
  claimant: Int,
  item: Int,
  fitted: [Share],
  given: [Share],
  other: Int,
  denominator: Int,
) {
  require stays_near(fitted, given, other), is_common_denominator(denominator, fitted)
  decreases given.size
  claim lowest(given, claimant, item) * denominator
    <= promised(fitted, :cell(claimant, item), denominator)
    <= highest(given, claimant, item) * denominator

  if given.last() is some(last) {
    spec rest = given.size - 1
    promise_stays_near(claimant, item, fitted[..rest], given[..rest], other, denominator)
    spec (units, scaled) =
      (units_in(fitted[rest].amount, other), units_in(fitted[rest].amount, denominator))
    spec (low, high) = (floor(last.amount), ceiling(last.amount))
    compare_alike(units, low * other, scaled, low * denominator, other, denominator)
    compare_alike(units, high * other, scaled, high * denominator, other, denominator)
  }
}

// The cell's share rounded down, which is 0 if it isn't listed.
pub spec fn lowest(shares: [Share], claimant: Int, item: Int) -> Int {
  shares.sum(share => if share.claimant == claimant and share.item == item {
    floor(share.amount)
  } else {
    0
  })
}

// The cell's share rounded up, which is 0 if it isn't listed.
pub spec fn highest(shares: [Share], claimant: Int, item: Int) -> Int {
  shares.sum(share => if share.claimant == claimant and share.item == item {
    ceiling(share.amount)
  } else {
    0
  })
}
