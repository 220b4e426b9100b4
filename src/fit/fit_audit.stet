// Checks a fit against the given shares and quotas, without the network that produced it.
//
// Amounts are counted in units of `1 / denominator`, which has to be common to all the shares.

import big { Integer, Nat }
import ../fraction { Fraction, reduced }
import ../promises { sum_over, tally }
import ../quota { Quota }
import ../share { Share }
import ../spec/fit_spec {
  ceiling, change, floor, has_no_fit, is_fit, is_largest_change, keeps, stays_near, units_of,
}
import ../spec/refusal_spec { is_common_denominator, promised_to }
import ../spec/table_spec { is_measured, units_in }
import ./weights { Pulls, a_gap_rules_out_fits, are_limited, highest_sum, lowest_sum }

// Whether every limit is kept, and each share is between the whole numbers around the given one.
pub fn is_valid(fitted: [Share], given: [Share], quotas: [Quota], denominator: Nat) -> Bool {
  claim if result { is_fit(fitted, given, quotas, denominator.value()) }

  if denominator.is_zero() or fitted.size != given.size { return false }
  for at, share in given {
    invariant stays_near(fitted[..at], given[..at], denominator.value())

    (low, high) = wholes_around(share.amount, denominator)
    units = fitted[at].amount.numerator_over(denominator)
    if fitted[at].claimant != share.claimant or fitted[at].item != share.item { return false }
    if units.compare(low) < 0 or units.compare(high) > 0 { return false }
  }

  for at, total in totals_of(fitted, quotas, denominator) {
    if compare(total, quotas[at].at_least, denominator) < 0 { return false }
    if quotas[at].at_most is some(most) and compare(total, most, denominator) > 0 { return false }
  }

  true
}

pub fn largest_change(fitted: [Share], given: [Share], denominator: Nat) -> Fraction {
  require fitted.size == given.size, not denominator.is_zero()
  claim is_largest_change(result, fitted, given, denominator.value())

  var largest = Nat.zero()
  for at, rise in rises_of(fitted, given, denominator) {
    invariant every done in 0..at {
      change(fitted, given, done, denominator.value()) <= largest.value()
    }

    invariant largest.value() == 0 or any done in 0..at {
      change(fitted, given, done, denominator.value()) == largest.value()
    }

    if rise.magnitude.compare(largest) > 0 { largest = rise.magnitude }
  }

  reduced(largest, denominator)
}

// Whether the weights show that there's no fit. The limits put a top on the weighted sum of the
// totals, and the whole numbers around the shares put a bottom on it, which has to be higher.
pub fn rules_out_fits(weights: [Int], given: [Share], quotas: [Quota]) -> Bool {
  require weights.size == quotas.size
  claim if result { has_no_fit(given, quotas) }

  var top = Integer.from_int(0), bottom = Integer.from_int(0)
  for index, quota in quotas {
    invariant are_limited(weights, quotas[..index])
    invariant top.value() == highest_sum(weights, quotas[..index])

    limit = if weights[index] > 0 { quota.at_most else return false } else { quota.at_least }
    top = top.add(Integer.from_int(limit).mul_int(weights[index]))
  }

  pulls = Pulls(weights, quotas)
  for at, share in given {
    invariant bottom.value() == lowest_sum(weights, quotas, given[..at])

    (low, high) = wholes_around(share.amount, Nat.from_u64(1))
    pull = pulls.on(share)
    bottom = bottom.add((if pull > 0 { low } else { high }).to_integer().mul_int(pull))
  }

  if top.compare(bottom) >= 0 { return false }
  proof a_gap_rules_out_fits(weights, given, quotas)
  true
}

// Returns how far each share has risen, which is negative if it's fallen.
pub fn rises_of(fitted: [Share], given: [Share], denominator: Nat) -> List<Integer> {
  require fitted.size == given.size
  claim every share in given { is_measured(share.amount, denominator.value()) }
  claim result.size == given.size and every at, rise in result {
    rise.value()
      == units_of(fitted, at, denominator.value()) - units_of(given, at, denominator.value())
  }

  var rises = List<Integer>()
  for at, share in given {
    before = share.amount.numerator_over(denominator).to_integer()
    rises.push(fitted[at].amount.numerator_over(denominator).to_integer().sub(before))
  }

  rises
}

// Returns the whole numbers on either side of the amount, in units.
pub fn wholes_around(amount: Fraction, denominator: Nat) -> (Nat, Nat) {
  claim result.0.value() == floor(amount) * denominator.value()
  claim result.1.value() == ceiling(amount) * denominator.value()

  division = amount.numerator.div_rem(amount.denominator) else panic("a denominator isn't 0")
  low = division.quotient.mul(denominator)
  (low, if division.remainder.is_zero() { low } else { low.add(denominator) })
}

pub fn totals_of(shares: [Share], quotas: [Quota], denominator: Nat) -> List<Integer> {
  claim result.size == quotas.size and every at, total in result {
    total.value() == promised_to(quotas[at], shares, denominator.value())
  }

  sums = tally(shares, denominator)
  var totals = List<Integer>()
  for quota in quotas {
    units = sum_over(quota.group.parts(), sums)
    prove units.value() == promised_to(quota, shares, denominator.value())
    totals.push(units.to_integer())
  }

  totals
}

pub fn compare(total: Integer, limit: Int, denominator: Nat) -> Int {
  claim (result < 0) == (total.value() < limit * denominator.value())
  claim (result > 0) == (total.value() > limit * denominator.value())

  total.compare(denominator.to_integer().mul_int(limit))
}
