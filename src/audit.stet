// Checks results against a table's promises, without the network that produced them.

import big { Nat }
import ./assignment { Award, Outcome }
import ./promises { GroupTotal, Promises, Total }
import ./rules { awarded, is_rounding, keeps_limits }
import ./share { Part }

// Whether every cell, row, column and group gets its total rounded up or down.
pub fn keeps_totals(awards: [Award], promises: Promises) -> Bool {
  spec denominator = promises.denominator.value()
  claim result == is_rounding(awards, promises.shares, promises.quotas, denominator)
  claim if result { keeps_limits(awards, promises.quotas) }

  counts = tally(awards)
  keeps_parts(counts, promises.parts) and keeps_groups(counts, promises.groups)
}

fn tally(awards: [Award]) -> Map<Part, Int> {
  claim every part: Part { (result.get(part) else 0) == awarded(awards, part) }

  var counts = Map<Part, Int>()
  for at, award in awards {
    invariant every part: Part { (counts.get(part) else 0) == awarded(awards[..at], part) }

    counts.get_or_insert(:cell(award.claimant, award.item), 0) += award.count
    counts.get_or_insert(:row(award.claimant), 0) += award.count
    counts.get_or_insert(:column(award.item), 0) += award.count
  }

  counts
}

// Most cells of a large table get nothing, so they aren't looked up unless they're owed a unit.
fn keeps_parts(counts: Map<Part, Int>, totals: Map<Part, Total>) -> Bool {
  claim result == every part: Part { is_near(counts.get(part) else 0, totals.get(part)) }

  counts.all((part, count) => if totals.get(part) is some(total) {
    rounds_to(total, count)
  } else {
    count == 0
  }) and totals.all((part, total) => total.whole == 0 or counts.has(part))
}

fn keeps_groups(counts: Map<Part, Int>, groups: [GroupTotal]) -> Bool {
  claim result == every group in groups {
    is_near(group.parts.sum(part => counts.get(part) else 0), group.total)
  }

  groups.all(group => rounds_to(group.total, group.parts.sum(part => counts.get(part) else 0)))
}

fn rounds_to(total: Total, count: Int) -> Bool {
  count == total.whole or (count - 1 == total.whole and not total.remainder.is_zero())
}

spec fn is_near(count: Int, entry: Total?) -> Bool {
  total = entry else return count == 0
  count == total.whole or (count == total.whole + 1 and total.remainder.value() > 0)
}

// Whether the chances are positive and add up to 1, and each cell's mean is its share.
pub fn averages_to_shares(outcomes: [Outcome], promises: Promises) -> Bool {
  var weights = Nat.zero(), means = Map<Part, Nat>()
  for outcome in outcomes {
    weight = outcome.chance.numerator_over(promises.denominator)
    if weight.is_zero() { return false }
    weights = weights.add(weight)
    add_weighted(edit means, outcome.assignment.awards, weight)
  }

  weights == promises.denominator
    and means.all((part, _) => promises.parts.has(part))
    and promises.parts.all((part, total) => {
      part is not :cell(_, _) or means.get(part) == total.units(promises.denominator)
    })
}

fn add_weighted(edit sums: Map<Part, Nat>, awards: [Award], weight: Nat) {
  for award in awards {
    edit sum = sums.get_or_insert(:cell(award.claimant, award.item), Nat.zero())
    sum = sum.add(weight.mul(Nat.from_u64(u64(award.count))))
  }
}
