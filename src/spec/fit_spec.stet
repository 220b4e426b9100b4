// What a fit is, in the terms that the claims use. Nothing here is compiled.
//
// A fit lists the same cells as the given shares, in the same order. Amounts are counted in units
// of `1 / denominator`.

import big { Nat }
import ../fraction { Fraction }
import ../quota { Quota }
import ../refusal { FitRefusal, Refusal }
import ../share { Share }
import ../validation { Shape }
import ./refusal_spec {
  applies, is_breach, is_breached, is_common_denominator, is_quota_flaw, is_share_flaw, promised_to,
}
import ./table_spec { are_nested, is_measured, units_in }

pub spec fn is_fit(fitted: [Share], given: [Share], quotas: [Quota], denominator: Int) -> Bool {
  stays_near(fitted, given, denominator)
    and every quota in quotas { keeps(quota, fitted, denominator) }
}

pub spec fn keeps(quota: Quota, shares: [Share], denominator: Int) -> Bool {
  total = promised_to(quota, shares, denominator)
  quota.at_least * denominator <= total
    and if quota.at_most is some(most) { total <= most * denominator }
}

// Each share is between the whole numbers on either side of the given one, so a whole one stays.
pub spec fn stays_near(fitted: [Share], given: [Share], denominator: Int) -> Bool {
  fitted.size == given.size
    and is_common_denominator(denominator, fitted)
    and every at, share in given {
      fitted[at].claimant == share.claimant
        and fitted[at].item == share.item
        and floor(share.amount) * denominator <= units_in(fitted[at].amount, denominator)
        and units_in(fitted[at].amount, denominator) <= ceiling(share.amount) * denominator
    }
}

pub spec fn floor(amount: Fraction) -> Int {
  amount.numerator.value() / max(amount.denominator.value(), 1)
}

pub spec fn ceiling(amount: Fraction) -> Int {
  floor(amount)
    + if amount.numerator.value() % max(amount.denominator.value(), 1) > 0 { 1 } else { 0 }
}

pub spec fn units_of(shares: [Share], at: Int, denominator: Int) -> Int {
  if 0 <= at < shares.size { units_in(shares[at].amount, denominator) } else { 0 }
}

pub spec fn rise(fitted: [Share], given: [Share], at: Int, denominator: Int) -> Int {
  units_of(fitted, at, denominator) - units_of(given, at, denominator)
}

pub spec fn change(fitted: [Share], given: [Share], at: Int, denominator: Int) -> Int {
  max(rise(fitted, given, at, denominator), -rise(fitted, given, at, denominator))
}

pub spec fn is_largest_change(
  largest: Fraction,
  fitted: [Share],
  given: [Share],
  denominator: Int,
) -> Bool {
  units = units_in(largest, denominator)
  is_common_denominator(denominator, given)
    and is_measured(largest, denominator)
    and (every at in 0..given.size { change(fitted, given, at, denominator) <= units })
    and (units == 0 or any at in 0..given.size { change(fitted, given, at, denominator) == units })
}

// Any fit that differs from this one in some share makes a change larger that was already at least
// as large as that share's. Take the share with the largest change among those that differ, and it
// follows that the other fit is less even.
pub spec fn is_most_even(fitted: [Share], given: [Share], quotas: [Quota]) -> Bool {
  every at in 0..given.size { is_settled(at, fitted, given, quotas) }
}

pub spec fn is_settled(at: Int, fitted: [Share], given: [Share], quotas: [Quota]) -> Bool {
  every rival: List<Share> {
    every denominator: Nat {
      if is_rival(rival, fitted, given, quotas, denominator.value()) {
        units_of(rival, at, denominator.value()) == units_of(fitted, at, denominator.value())
          or enlarges_a_change(rival, fitted, given, at, denominator.value())
      }
    }
  }
}

pub spec fn is_rival(
  rival: [Share],
  fitted: [Share],
  given: [Share],
  quotas: [Quota],
  denominator: Int,
) -> Bool {
  is_fit(rival, given, quotas, denominator)
    and is_common_denominator(denominator, fitted)
    and is_common_denominator(denominator, given)
}

// The rival makes a change larger that's at least as large as the one at this position.
pub spec fn enlarges_a_change(
  rival: [Share],
  fitted: [Share],
  given: [Share],
  at: Int,
  denominator: Int,
) -> Bool {
  any other in 0..given.size {
    change(fitted, given, at, denominator) <= change(fitted, given, other, denominator)
      and change(fitted, given, other, denominator) < change(rival, given, other, denominator)
  }
}

pub spec fn is_best_fit(
  largest: Fraction,
  fitted: [Share],
  given: [Share],
  quotas: [Quota],
) -> Bool {
  is_most_even(fitted, given, quotas) and any denominator: Nat {
    is_fit(fitted, given, quotas, denominator.value())
      and is_largest_change(largest, fitted, given, denominator.value())
  }
}

pub spec fn has_no_fit(given: [Share], quotas: [Quota]) -> Bool {
  every shares: List<Share> {
    every denominator: Nat { not is_fit(shares, given, quotas, denominator.value()) }
  }
}

// No fit keeps the quotas at these positions, even if it needn't keep the others.
pub spec fn is_conflict(named: [Int], given: [Share], quotas: [Quota]) -> Bool {
  (every at in named { 0 <= at < quotas.size }) and has_no_fit(given, named.map(at => quotas[at]))
}

// What this refusal says is true of the shares.
pub spec fn misfit_applies(
  refusal: FitRefusal,
  given: [Share],
  quotas: [Quota],
  tolerance: Fraction,
) -> Bool {
  match refusal {
    :no_fit(named) => is_conflict(named, given, quotas)
    :over_tolerance(needed) => not is_at_most(needed, tolerance)
      and any fitted: List<Share> { is_best_fit(needed, fitted, given, quotas) }
  }
}

// The refusal is true of the given shares, or else it's that the best fit is too large.
pub spec fn flaw_applies(refusal: Refusal, shape: Shape, given: [Share], quotas: [Quota]) -> Bool {
  is_flaw(refusal, shape, given, quotas)
    or (refusal is :too_large and any fitted: List<Share> {
      is_breached(refusal, fitted, quotas)
        and any largest: Fraction { is_best_fit(largest, fitted, given, quotas) }
    })
}

// It's a reason to refuse an ordinary table, and isn't that the shares break a limit.
pub spec fn is_flaw(refusal: Refusal, shape: Shape, given: [Share], quotas: [Quota]) -> Bool {
  refusal is not :under_quota(_) | :over_quota(_) and applies(refusal, shape, given, quotas)
}

// There's no such reason.
pub spec fn is_flawless(shape: Shape, given: [Share], quotas: [Quota]) -> Bool {
  are_nested(quotas)
    and (every refusal: Refusal {
      not is_share_flaw(refusal, shape, given) and not is_quota_flaw(refusal, shape, quotas)
    })
    and any denominator: Nat {
      is_common_denominator(denominator.value(), given)
        and not is_breach(:too_large, given, quotas, denominator.value())
    }
}

pub spec fn is_at_most(a: Fraction, b: Fraction) -> Bool {
  a.numerator.value() * b.denominator.value() <= b.numerator.value() * a.denominator.value()
}
