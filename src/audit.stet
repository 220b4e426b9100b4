// Checks results against a table's promises, without the network that produced them.

import big { Nat }
import ./assignment { Award, Outcome }
import ./promises { Promises, Total }
import ./share { Part, parts_at }

// Whether every cell, row, column and group gets its total rounded up or down.
pub fn keeps_totals(awards: [Award], promises: Promises) -> Bool {
  counts = tally(awards)

  // Most cells of a large table get nothing, so they aren't looked up unless they're owed a unit.
  counts.all((part, count) => promises.parts.get(part) is some(total) and rounds_to(total, count))
    and promises.parts.all((part, total) => total.whole == 0 or counts.has(part))
    and promises.groups.all(group => rounds_to(group.total, count_over(group.parts, counts)))
}

fn rounds_to(total: Total, count: Int) -> Bool {
  count == total.whole
    or (count > total.whole and count - 1 == total.whole and not total.remainder.is_zero())
}

fn tally(awards: [Award]) -> Map<Part, Int> {
  var counts = Map<Part, Int>()
  for award in awards {
    for part in parts_at(award.claimant, award.item) {
      counts.get_or_insert(part, 0) += award.count
    }
  }

  counts
}

fn count_over(parts: [Part], counts: Map<Part, Int>) -> Int {
  parts.sum(part => counts.get(part) else 0)
}

// Whether the chances are positive and add up to 1, and each cell's mean is its share.
pub fn averages_to_shares(outcomes: [Outcome], promises: Promises) -> Bool {
  var weights = Nat.zero(), means = Map<Part, Nat>()
  for outcome in outcomes {
    weight = outcome.chance.numerator_over(promises.denominator)
    if weight.is_zero() { return false }
    weights = weights.add(weight)
    add_weighted(edit means, outcome.assignment.awards, weight)
  }

  weights == promises.denominator
    and means.all((part, _) => promises.parts.has(part))
    and promises.parts.all((part, total) => {
      part is not :cell(_, _) or means.get(part) == total.units(promises.denominator)
    })
}

fn add_weighted(edit sums: Map<Part, Nat>, awards: [Award], weight: Nat) {
  for award in awards {
    edit sum = sums.get_or_insert(:cell(award.claimant, award.item), Nat.zero())
    sum = sum.add(weight.mul(Nat.from_u64(u64(award.count))))
  }
}
