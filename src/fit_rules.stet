// What a fit is, in the terms that the claims use. Nothing here is compiled.
//
// A fit lists the same cells as the given shares, in the same order. Amounts are counted in units
// of `1 / one`.

import big { Nat }
import ./fraction { Fraction }
import ./quota { Quota }
import ./reasons { is_common_denominator, promised_to }
import ./rules { is_measured, units_in }
import ./share { Share }

pub spec fn is_fit(fitted: [Share], given: [Share], quotas: [Quota], one: Int) -> Bool {
  stays_near(fitted, given, one) and every quota in quotas { keeps(quota, fitted, one) }
}

pub spec fn keeps(quota: Quota, shares: [Share], one: Int) -> Bool {
  total = promised_to(quota, shares, one)
  quota.at_least * one <= total and if quota.at_most is some(most) { total <= most * one }
}

// Each share is between the whole numbers on either side of the given one, so a whole one stays.
pub spec fn stays_near(fitted: [Share], given: [Share], one: Int) -> Bool {
  fitted.size == given.size and is_common_denominator(one, fitted) and every at, share in given {
    fitted[at].claimant == share.claimant
      and fitted[at].item == share.item
      and floor(share.amount) * one <= units_in(fitted[at].amount, one)
      and units_in(fitted[at].amount, one) <= ceiling(share.amount) * one
  }
}

pub spec fn floor(amount: Fraction) -> Int {
  amount.numerator.value() / max(amount.denominator.value(), 1)
}

pub spec fn ceiling(amount: Fraction) -> Int {
  floor(amount)
    + if amount.numerator.value() % max(amount.denominator.value(), 1) > 0 { 1 } else { 0 }
}

pub spec fn units_of(shares: [Share], at: Int, one: Int) -> Int {
  if 0 <= at < shares.size { units_in(shares[at].amount, one) } else { 0 }
}

pub spec fn change(fitted: [Share], given: [Share], at: Int, one: Int) -> Int {
  rise = units_of(fitted, at, one) - units_of(given, at, one)
  max(rise, -rise)
}

pub spec fn is_largest_change(
  largest: Fraction,
  fitted: [Share],
  given: [Share],
  one: Int,
) -> Bool {
  units = units_in(largest, one)
  is_common_denominator(one, given)
    and is_measured(largest, one)
    and (every at in 0..given.size { change(fitted, given, at, one) <= units })
    and (units == 0 or any at in 0..given.size { change(fitted, given, at, one) == units })
}

pub spec fn is_fit_within(
  largest: Fraction,
  fitted: [Share],
  given: [Share],
  quotas: [Quota],
) -> Bool {
  any one: Nat {
    is_fit(fitted, given, quotas, one.value())
      and is_largest_change(largest, fitted, given, one.value())
  }
}

pub spec fn has_no_fit(given: [Share], quotas: [Quota]) -> Bool {
  every shares: List<Share> {
    every one: Nat { not is_fit(shares, given, quotas, one.value()) }
  }
}

// No fit keeps the quotas at these positions, even if it needn't keep the others.
pub spec fn is_conflict(named: [Int], given: [Share], quotas: [Quota]) -> Bool {
  (every at in named { 0 <= at < quotas.size }) and has_no_fit(given, named.map(at => quotas[at]))
}

pub spec fn is_at_most(a: Fraction, b: Fraction) -> Bool {
  a.numerator.value() * b.denominator.value() <= b.numerator.value() * a.denominator.value()
}
