// Checks that no other fit is as even, from weights for the quotas that it needn't trust.
//
// Say that each quota with a positive weight is full, and each with a negative one is at its least.
// Then no other fit has a higher weighted sum. Say too that each share with a pull can't move
// against it, without passing a whole number or making a large change larger. Then no other fit has
// a lower sum either, unless it does one of those. So the shares with a pull can't move at all.

part evenness_proof

import big { Integer, Nat }
import ./fit_audit { compare, rises_of, span, totals_of }
import ./fit_rules {
  ceiling, change, enlarges_a_change, floor, is_most_even, is_rival, is_settled, keeps, rise,
  stays_near, units_of,
}
import ./proportion {
  compare_alike, measures, order_is_kept, rise_is_in_proportion, total_is_in_proportion,
  units_are_in_proportion,
}
import ./quota { Quota }
import ./reasons { is_common_denominator, promised_to }
import ./rules { is_measured, parts_in }
import ./share { Share }
import ./weights { Pulls, pull, pulled, pulled_shares, sums_agree, weighted_totals }

// Whether an amount has reached each end of its range.
data Ends { is_lowest: Bool, is_highest: Bool }

// Where a fit stands, in units of `1 / one`.
data Standing {
  rises: List<Integer>,
  shares: List<Ends>,
  totals: List<Ends>,
  // The positions of the shares that aren't whole, since most of a large table's may be 0.
  movable: List<Size>,
}

// `weights_for` is given the size of a change, and should settle the shares whose change is that.
pub fn is_shown(
  fitted: [Share],
  given: [Share],
  quotas: [Quota],
  one: Nat,
  weights_for: pure fn(Nat) -> List<Int>,
) -> Bool {
  require fitted.size == given.size
  claim if result and stays_near(fitted, given, one.value()) { is_most_even(fitted, given, quotas) }

  standing = Standing.of(fitted, given, quotas, one)
  var is_done = standing.rises.map(each => each.is_zero()), order = copy standing.movable
  proof unchanged_shares_are_settled(fitted, given, quotas, one.value())

  // The weights for one size often settle smaller changes too.
  order.sort_with((a, b) => standing.rises[a].magnitude.compare(standing.rises[b].magnitude) > 0)
  for pivot in order {
    invariant if stays_near(fitted, given, one.value()) {
      every at in 0..given.size {
        if is_done[at] { is_settled(at, fitted, given, quotas) }
      }
    }

    if is_done[pivot] { continue }
    weights = weights_for(standing.rises[pivot].magnitude)
    held = standing.held_by(weights, pivot, given, quotas) else return false
    proof held_shares_are_settled(
      held,
      weights,
      pivot,
      standing,
      fitted,
      given,
      quotas,
      one.value(),
    )
    for at in held { is_done[at] = true }
  }

  is_done.all(each => each)
}

fn Standing.of(fitted: [Share], given: [Share], quotas: [Quota], one: Nat) -> Standing {
  require fitted.size == given.size
  claim result.describes(fitted, given, quotas, one.value())

  var shares = List<Ends>(), totals = List<Ends>()
  for at, share in given {
    invariant shares.size == at
    invariant every done, ends in shares { ends.are_of_share(done, fitted, given, one.value()) }

    (low, high) = span(share.amount, one)
    units = fitted[at].amount.numerator_over(one)
    shares.push(Ends { is_lowest: units.compare(low) == 0, is_highest: units.compare(high) == 0 })
  }

  for index, total in totals_of(fitted, quotas, one) {
    invariant totals.size == index
    invariant every done, ends in totals { ends.are_of_total(quotas[done], fitted, one.value()) }

    totals.push(Ends {
      is_lowest: compare(total, quotas[index].at_least, one) == 0,
      is_highest: quotas[index].at_most is some(most) and compare(total, most, one) == 0,
    })
  }

  positions = List<Size>.filled_by(given.size, at => at)
  movable = positions.filter(at => not (shares[at].is_lowest and shares[at].is_highest))
  Standing { rises: rises_of(fitted, given, one), shares, totals, movable }
}

// Returns the shares that have a pull, and a change no larger than the pivot's. Returns none if the
// weights don't show that those can't move.
fn Standing.held_by(
  self,
  weights: [Int],
  pivot: Size,
  given: [Share],
  quotas: [Quota],
) -> List<Size>? {
  claim if result is some(held) { @is_held(held, weights, pivot, given, quotas) }

  if weights.size != quotas.size { return none }
  for index, weight in weights {
    if not @totals[index].stops(weight) { return none }
  }

  pulls = Pulls(weights, quotas)
  size = @rises[pivot].magnitude
  var held = List<Size>()
  for at in @movable {
    force = pulls.on(given[at])
    if force == 0 { continue }
    order = @rises[at].magnitude.compare(size)
    is_stretched = order >= 0 and @rises[at].negative == (force > 0)
    if not is_stretched and not @shares[at].stops(-force) { return none }
    if order <= 0 { held.push(at) }
  }

  held
}

// Whether the amount has reached the end that's in this direction, if there is one.
fn Ends.stops(self, direction: Int) -> Bool {
  (direction <= 0 or @is_highest) and (direction >= 0 or @is_lowest)
}

// The claims above are written in these terms.

spec fn Ends.are_of_share(self, at: Int, fitted: [Share], given: [Share], one: Int) -> Bool {
  0 <= at < given.size
    and @is_lowest == (units_of(fitted, at, one) == floor(given[at].amount) * one)
    and @is_highest == (units_of(fitted, at, one) == ceiling(given[at].amount) * one)
}

spec fn Ends.are_of_total(self, quota: Quota, fitted: [Share], one: Int) -> Bool {
  total = promised_to(quota, fitted, one)
  @is_lowest == (total == quota.at_least * one)
    and @is_highest == (quota.at_most is some(most) and total == most * one)
}

spec fn Standing.describes(
  self,
  fitted: [Share],
  given: [Share],
  quotas: [Quota],
  one: Int,
) -> Bool {
  @rises.size == given.size
    and @shares.size == given.size
    and @totals.size == quotas.size
    and (every share in given { is_measured(share.amount, one) })
    and (every at, each in @rises { each.value() == rise(fitted, given, at, one) })
    and (every at, ends in @shares { ends.are_of_share(at, fitted, given, one) })
    and (every index, ends in @totals { ends.are_of_total(quotas[index], fitted, one) })
    and every at, ends in @shares { (ends.is_lowest and ends.is_highest) or @movable.has(at) }
}

spec fn Standing.is_held(
  self,
  held: [Size],
  weights: [Int],
  pivot: Int,
  given: [Share],
  quotas: [Quota],
) -> Bool {
  weights.size == quotas.size
    and weights.size <= @totals.size
    and (every index, weight in weights { @totals[index].stops(weight) })
    and (every at in @movable { @resists(at, weights, pivot, given, quotas) })
    and every at in held { @is_pulled(at, weights, pivot, given, quotas) }
}

spec fn Standing.resists(
  self,
  at: Int,
  weights: [Int],
  pivot: Int,
  given: [Share],
  quotas: [Quota],
) -> Bool {
  force = pull_at(at, weights, given, quotas)
  size = max(@rise_at(pivot), -@rise_at(pivot))
  (force <= 0 or @shares.get(at)?.is_lowest == true or @rise_at(at) <= -size)
    and (force >= 0 or @shares.get(at)?.is_highest == true or @rise_at(at) >= size)
}

spec fn Standing.is_pulled(
  self,
  at: Int,
  weights: [Int],
  pivot: Int,
  given: [Share],
  quotas: [Quota],
) -> Bool {
  size = max(@rise_at(pivot), -@rise_at(pivot))
  pull_at(at, weights, given, quotas) != 0 and -size <= @rise_at(at) <= size
}

spec fn Standing.rise_at(self, at: Int) -> Int {
  if 0 <= at < @rises.size { @rises[at].value() } else { 0 }
}

spec fn pull_at(at: Int, weights: [Int], given: [Share], quotas: [Quota]) -> Int {
  if 0 <= at < given.size { pull(weights, quotas, given[at].claimant, given[at].item) } else { 0 }
}
