// Checks that no other fit is as even, from weights for the quotas that it needn't trust.
//
// Say that each quota with a positive weight is full, and each with a negative one is at its least.
// Then no other fit has a higher weighted sum. Say too that each share with a pull can't move
// against it, without passing a whole number or making a large change larger. Then no other fit has
// a lower sum either, unless it does one of those. So the shares with a pull can't move at all.
//
// That holds for any few of the quotas too, since every other fit has to keep those. So the check
// takes a few at a time, and looks at just the shares that they cover.

part evenness_proof

import big { Integer, Nat }
import ../quota { Quota }
import ../share { Part, Share }
import ../spec/denominator_lemmas {
  compare_alike, measures, order_is_kept, rise_is_in_proportion, total_is_in_proportion,
  units_are_in_proportion,
}
import ../spec/fit_spec {
  ceiling, change, enlarges_a_change, floor, is_most_even, is_rival, is_settled, keeps, rise,
  stays_near, units_of,
}
import ../spec/refusal_spec { is_common_denominator, promised_to }
import ../spec/table_spec { covers, is_measured, parts_in }
import ./fit_audit { compare, rises_of, totals_of, wholes_around }
import ./weights {
  Pulls, only_covered_cells_are_pulled, pull, pulled, pulled_shares, sums_agree, weighted_totals,
}

// Whether an amount has reached each end of its range.
data Ends { is_lowest: Bool, is_highest: Bool }

// Where a fit stands, in units of `1 / denominator`.
data Standing {
  rises: List<Integer>,
  shares: List<Ends>,
  totals: List<Ends>,
  // For each part that a quota lists, the positions of its shares that aren't whole.
  movable: Map<Part, List<Size>>,
}

// Some of the quotas, and the positions of the shares in them that aren't whole.
data Scope { quotas: List<Quota>, totals: List<Ends>, movable: List<Size> }

// Each of `scopes` lists the positions of some quotas. `weights_for` is given the position of a
// scope and the size of a change. It should weigh that scope's quotas, so as to settle the shares
// in them whose change is that.
pub fn is_shown(
  fitted: [Share],
  given: [Share],
  quotas: [Quota],
  denominator: Nat,
  scopes: [List<Size>],
  weights_for: pure fn(Size, Nat) -> List<Int>,
) -> Bool {
  require fitted.size == given.size
  claim if result and stays_near(fitted, given, denominator.value()) {
    is_most_even(fitted, given, quotas)
  }

  standing = Standing.of(fitted, given, quotas, denominator)
  var is_done = standing.rises.map(each => each.is_zero())
  proof unchanged_shares_are_settled(fitted, given, quotas, denominator.value())

  for index, positions in scopes {
    invariant is_done.size == given.size
      and are_settled(is_done, fitted, given, quotas, denominator.value())

    scope = standing.scope(positions, given, quotas)

    // The weights for one size often settle smaller changes too.
    var order = copy scope.movable
    order.sort_with((a, b) => standing.rises[a].magnitude.compare(standing.rises[b].magnitude) > 0)
    for pivot in order {
      if is_done[pivot] { continue }
      weights = weights_for(index, standing.rises[pivot].magnitude)
      held = standing.held_by(weights, pivot, given, scope) else return false
      proof held_shares_are_settled(
        held,
        weights,
        pivot,
        standing,
        scope,
        fitted,
        given,
        quotas,
        denominator.value(),
      )
      for at in held { is_done[at] = true }
    }
  }

  is_done.all(each => each)
}

fn Standing.of(fitted: [Share], given: [Share], quotas: [Quota], denominator: Nat) -> Standing {
  require fitted.size == given.size
  claim result.describes(fitted, given, quotas, denominator.value())

  var shares = List<Ends>(), totals = List<Ends>()
  for at, share in given {
    invariant shares.size == at
    invariant every done, ends in shares {
      ends.are_of_share(done, fitted, given, denominator.value())
    }

    (low, high) = wholes_around(share.amount, denominator)
    units = fitted[at].amount.numerator_over(denominator)
    shares.push(Ends { is_lowest: units.compare(low) == 0, is_highest: units.compare(high) == 0 })
  }

  for index, total in totals_of(fitted, quotas, denominator) {
    invariant totals.size == index
    invariant every done, ends in totals {
      ends.are_of_total(quotas[done], fitted, denominator.value())
    }

    totals.push(Ends {
      is_lowest: compare(total, quotas[index].at_least, denominator) == 0,
      is_highest: quotas[index].at_most is some(most) and compare(total, most, denominator) == 0,
    })
  }

  movable = movable_by_part(shares, given, quotas)
  Standing { rises: rises_of(fitted, given, denominator), shares, totals, movable }
}

fn movable_by_part(shares: [Ends], given: [Share], quotas: [Quota]) -> Map<Part, List<Size>> {
  require shares.size == given.size
  claim lists_movable(result, shares, given)

  var movable = Map<Part, List<Size>>()
  for quota in quotas {
    for part in quota.group.parts() { movable[part] = [] }
  }

  for at, Share { claimant, item, .. } in given {
    invariant lists_movable(movable, shares, given[..at])

    if shares[at].is_stuck() { continue }
    add_position(edit movable, :cell(claimant, item), at)
    add_position(edit movable, :row(claimant), at)
    add_position(edit movable, :column(item), at)
  }

  movable
}

fn add_position(edit movable: Map<Part, List<Size>>, part: Part, at: Size) {
  if edit movable.get(part) is some(positions) { positions.push(at) }
}

fn Standing.scope(self, positions: [Size], given: [Share], quotas: [Quota]) -> Scope {
  claim if lists_movable(@movable, @shares, given) and @totals.size == quotas.size {
    @has_scope(result, given, quotas)
  }

  var movable = Set<Size>()
  for done, index in positions {
    invariant every earlier in positions[..done] {
      earlier < quotas.size and @is_gathered(movable, parts_in(quotas[earlier].group))
    }

    @gather(edit movable, quotas[index].group.parts())
  }

  Scope {
    quotas: positions.map(index => quotas[index]),
    totals: positions.map(index => @totals[index]),
    movable: movable.keys(),
  }
}

fn Standing.gather(self, edit found: Set<Size>, parts: [Part]) {
  claim @is_gathered(found, parts)
  claim every at in old found { found.has(at) }

  for part in parts {
    found.extend(@movable.get(part) else panic("each quota's parts are listed"))
  }
}

// Returns the shares that have a pull, and a change no larger than the pivot's. Returns none if the
// weights don't show that those can't move.
fn Standing.held_by(
  self,
  weights: [Int],
  pivot: Size,
  given: [Share],
  scope: Scope,
) -> List<Size>? {
  claim if result is some(held) { @is_held(held, weights, pivot, given, scope) }

  if weights.size != scope.quotas.size { return none }
  for index, weight in weights {
    if not scope.totals[index].stops(weight) { return none }
  }

  pulls = Pulls(weights, scope.quotas)
  size = @rises[pivot].magnitude
  var held = List<Size>()
  for at in scope.movable {
    force = pulls.on(given[at])
    if force == 0 { continue }
    order = @rises[at].magnitude.compare(size)
    is_stretched = order >= 0 and @rises[at].negative == (force > 0)
    if not is_stretched and not @shares[at].stops(-force) { return none }
    if order <= 0 { held.push(at) }
  }

  held
}

// Whether the amount has reached the end that's in this direction, if there is one.
fn Ends.stops(self, direction: Int) -> Bool {
  (direction <= 0 or @is_highest) and (direction >= 0 or @is_lowest)
}

// A whole share is at both ends of its range.
fn Ends.is_stuck(self) -> Bool { @is_lowest and @is_highest }

// The claims above are written in these terms.

spec fn are_settled(
  is_done: [Bool],
  fitted: [Share],
  given: [Share],
  quotas: [Quota],
  denominator: Int,
) -> Bool {
  if stays_near(fitted, given, denominator) {
    every at in 0..is_done.size {
      if is_done[at] { is_settled(at, fitted, given, quotas) }
    }
  }
}

spec fn lists_movable(movable: Map<Part, List<Size>>, shares: [Ends], given: [Share]) -> Bool {
  given.size <= shares.size and every part: Part {
    if movable.get(part) is some(positions) { has_movable(positions, part, shares, given) }
  }
}

// Each share in this part is stuck, or else its position is listed.
spec fn has_movable(positions: [Size], part: Part, shares: [Ends], given: [Share]) -> Bool {
  given.size <= shares.size and every at, share in given {
    if covers(part, share.claimant, share.item) { shares[at].is_stuck() or positions.has(at) }
  }
}

spec fn Ends.are_of_share(
  self,
  at: Int,
  fitted: [Share],
  given: [Share],
  denominator: Int,
) -> Bool {
  0 <= at < given.size
    and @is_lowest == (units_of(fitted, at, denominator) == floor(given[at].amount) * denominator)
    and @is_highest
      == (units_of(fitted, at, denominator) == ceiling(given[at].amount) * denominator)
}

spec fn Ends.are_of_total(self, quota: Quota, fitted: [Share], denominator: Int) -> Bool {
  total = promised_to(quota, fitted, denominator)
  @is_lowest == (total == quota.at_least * denominator)
    and @is_highest == (quota.at_most is some(most) and total == most * denominator)
}

spec fn Standing.describes(
  self,
  fitted: [Share],
  given: [Share],
  quotas: [Quota],
  denominator: Int,
) -> Bool {
  @rises.size == given.size
    and @shares.size == given.size
    and @totals.size == quotas.size
    and (every share in given { is_measured(share.amount, denominator) })
    and (every at, each in @rises { each.value() == rise(fitted, given, at, denominator) })
    and (every at, ends in @shares { ends.are_of_share(at, fitted, given, denominator) })
    and (every index, ends in @totals { ends.are_of_total(quotas[index], fitted, denominator) })
    and lists_movable(@movable, @shares, given)
}

spec fn Standing.is_gathered(self, found: Set<Size>, parts: [Part]) -> Bool {
  every part in parts {
    @movable.get(part) is some(positions) and every at in positions { found.has(at) }
  }
}

spec fn Standing.has_scope(self, scope: Scope, given: [Share], quotas: [Quota]) -> Bool {
  scope.totals.size == scope.quotas.size
    and @totals.size == quotas.size
    and (every at, quota in scope.quotas {
      any index in 0..quotas.size {
        quota == quotas[index] and scope.totals[at] == @totals[index]
      }
    })
    and every quota in scope.quotas {
      every part in parts_in(quota.group) { has_movable(scope.movable, part, @shares, given) }
    }
}

spec fn Standing.is_held(
  self,
  held: [Size],
  weights: [Int],
  pivot: Int,
  given: [Share],
  scope: Scope,
) -> Bool {
  weights.size == scope.quotas.size
    and weights.size <= scope.totals.size
    and (every index, weight in weights { scope.totals[index].stops(weight) })
    and (every at in scope.movable { @resists(at, weights, pivot, given, scope.quotas) })
    and every at in held { @is_pulled(at, weights, pivot, given, scope.quotas) }
}

spec fn Standing.resists(
  self,
  at: Int,
  weights: [Int],
  pivot: Int,
  given: [Share],
  quotas: [Quota],
) -> Bool {
  force = pull_at(at, weights, given, quotas)
  size = max(@rise_at(pivot), -@rise_at(pivot))
  (force <= 0 or @shares.get(at)?.is_lowest == true or @rise_at(at) <= -size)
    and (force >= 0 or @shares.get(at)?.is_highest == true or @rise_at(at) >= size)
}

spec fn Standing.is_pulled(
  self,
  at: Int,
  weights: [Int],
  pivot: Int,
  given: [Share],
  quotas: [Quota],
) -> Bool {
  size = max(@rise_at(pivot), -@rise_at(pivot))
  pull_at(at, weights, given, quotas) != 0 and -size <= @rise_at(at) <= size
}

spec fn Standing.rise_at(self, at: Int) -> Int {
  if 0 <= at < @rises.size { @rises[at].value() } else { 0 }
}

spec fn pull_at(at: Int, weights: [Int], given: [Share], quotas: [Quota]) -> Int {
  if 0 <= at < given.size { pull(weights, quotas, given[at].claimant, given[at].item) } else { 0 }
}
