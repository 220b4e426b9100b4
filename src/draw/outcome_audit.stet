// Checks results against a table's promises, without the network that produced them.

import big { Nat }
import ../assignment { Award, Outcome }
import ../promises { GroupTotal, Promises, Total, add_units, units_at }
import ../share { Part }
import ../spec/table_spec {
  awarded, awarded_in, has_weight, is_lottery_for, is_rounded, is_rounding, keeps_limits, mean,
  parts_in, promised, promised_in, total_weight,
}

// Whether every cell, row, column and group gets its total rounded up or down.
pub fn keeps_totals(awards: [Award], promises: Promises) -> Bool {
  spec denominator = promises.denominator.value()
  claim result == is_rounding(awards, promises.shares, promises.quotas, denominator)
  claim if result { keeps_limits(awards, promises.quotas) }

  counts = tally(awards)

  // These two steps keep the proof quick.
  prove every part: Part {
    is_near(counts.get(part) else 0, promises.parts.get(part)) == is_rounded(
      awarded(awards, part),
      promised(promises.shares, part, denominator),
      denominator,
    )
  }

  prove every at, quota in promises.quotas {
    (group, parts) = (promises.groups[at], parts_in(quota.group))
    is_near(group.parts.sum(part => counts.get(part) else 0), group.total) == is_rounded(
      awarded_in(awards, parts),
      promised_in(promises.shares, parts, denominator),
      denominator,
    )
  }

  keeps_parts(counts, promises.parts) and keeps_groups(counts, promises.groups)
}

fn tally(awards: [Award]) -> Map<Part, Int> {
  claim every part: Part { (result.get(part) else 0) == awarded(awards, part) }

  var counts = Map<Part, Int>()
  for at, award in awards {
    invariant every part: Part { (counts.get(part) else 0) == awarded(awards[..at], part) }

    counts.get_or_insert(:cell(award.claimant, award.item), 0) += award.count
    counts.get_or_insert(:row(award.claimant), 0) += award.count
    counts.get_or_insert(:column(award.item), 0) += award.count
  }

  counts
}

// Most cells of a large table get nothing, so they aren't looked up unless they're owed a unit.
fn keeps_parts(counts: Map<Part, Int>, totals: Map<Part, Total>) -> Bool {
  claim result == every part: Part { is_near(counts.get(part) else 0, totals.get(part)) }

  counts.all((part, count) => if totals.get(part) is some(total) {
    rounds_to(total, count)
  } else {
    count == 0
  }) and totals.all((part, total) => total.whole == 0 or counts.has(part))
}

fn keeps_groups(counts: Map<Part, Int>, groups: [GroupTotal]) -> Bool {
  claim result == every group in groups {
    is_near(group.parts.sum(part => counts.get(part) else 0), group.total)
  }

  groups.all(group => rounds_to(group.total, group.parts.sum(part => counts.get(part) else 0)))
}

fn rounds_to(total: Total, count: Int) -> Bool {
  count == total.whole or (count - 1 == total.whole and not total.remainder.is_zero())
}

spec fn is_near(count: Int, entry: Total?) -> Bool {
  total = entry else return count == 0
  count == total.whole or (count == total.whole + 1 and total.remainder.value() > 0)
}

// Whether the chances are positive and add up to 1, and each cell's mean is its share.
pub fn averages_to_shares(outcomes: [Outcome], promises: Promises) -> Bool {
  spec denominator = promises.denominator.value()
  claim if result { is_lottery_for(outcomes, promises.shares, denominator) }

  var weights = Nat.zero(), means = Map<Part, Nat>()
  for at, outcome in outcomes {
    invariant every done in outcomes[..at] { has_weight(done, denominator) }
    invariant weights.value() == total_weight(outcomes[..at], denominator)
    invariant every part: Part {
      if part is :cell(_, _) {
        units_at(means, part) == mean(outcomes[..at], part, denominator)
      }
    }

    weight = outcome.chance.numerator_over(promises.denominator)
    if weight.is_zero() { return false }
    weights = weights.add(weight)
    add_weighted(edit means, outcome.assignment.awards, weight)
  }

  weights.compare(promises.denominator) == 0 and matches_cells(means, promises)
}

fn add_weighted(edit sums: Map<Part, Nat>, awards: [Award], weight: Nat) {
  claim has_added(old sums, sums, awards, weight.value())

  for award in awards {
    units = weight.mul(Nat.from_u64(u64(award.count)))
    add_units(edit sums, :cell(award.claimant, award.item), units)
  }
}

spec fn has_added(
  before: Map<Part, Nat>,
  after: Map<Part, Nat>,
  awards: [Award],
  weight: Int,
) -> Bool {
  every part: Part {
    if part is :cell(_, _) {
      units_at(after, part) == units_at(before, part) + weight * awarded(awards, part)
    }
  }
}

fn matches_cells(means: Map<Part, Nat>, promises: Promises) -> Bool {
  spec denominator = promises.denominator.value()
  claim if result {
    every part: Part {
      if part is :cell(_, _) {
        units_at(means, part) == promised(promises.shares, part, denominator)
      }
    }
  }

  means.all((part, _) => promises.parts.has(part)) and promises.parts.all((part, total) => {
    if part is not :cell(_, _) { return true }
    means.get(part) is some(units) and units.compare(total.units(promises.denominator)) == 0
  })
}
