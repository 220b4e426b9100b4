// The spec's rules, in the terms that the claims use. Nothing here is compiled.
//
// Claims have no fractions, so amounts are counted in units of `1 / denominator`.

import big
import ../assignment { Award, Outcome }
import ../fraction { Fraction }
import ../quota { Group, Quota }
import ../share { Part, Share }

pub spec fn covers(part: Part, claimant: Int, item: Int) -> Bool {
  match part {
    :cell(row, column) => row == claimant and column == item
    :row(row) => row == claimant
    :column(column) => column == item
  }
}

pub spec fn has_value(fraction: Fraction, numerator: Int, denominator: Int) -> Bool {
  denominator > 0
    and fraction.numerator.value() * denominator == numerator * fraction.denominator.value()
}

// The numerator and the denominator of a text that's written like "1/3", "0.25" or "2".
pub spec fn written_terms(text: [u8]) -> (Int, Int)? {
  if text.find('/') is some(at) {
    (try written_number(text[..at]), try written_number(text[at + 1..]))
  } else if text.find('.') is some(at) {
    (try written_number(text[..at] + text[at + 1..]), big.power(10, text.size - at - 1))
  } else {
    (try written_number(text), 1)
  }
}

spec fn written_number(text: [u8]) -> Int? {
  if text.size > 0 and every digit in text { '0' <= digit <= '9' } {
    value_of_digits(text, 10)
  } else {
    none
  }
}

// Whether the fraction is a whole number of units, so that `units_in` loses nothing.
pub spec fn is_measured(fraction: Fraction, denominator: Int) -> Bool {
  units_in(fraction, denominator) * fraction.denominator.value()
    == fraction.numerator.value() * denominator
}

pub spec fn units_in(fraction: Fraction, denominator: Int) -> Int {
  fraction.numerator.value() * denominator / max(fraction.denominator.value(), 1)
}

pub spec fn promised(shares: [Share], part: Part, denominator: Int) -> Int {
  shares.sum(share => {
    if covers(part, share.claimant, share.item) { units_in(share.amount, denominator) } else { 0 }
  })
}

pub spec fn awarded(awards: [Award], part: Part) -> Int {
  awards.sum(award => if covers(part, award.claimant, award.item) { award.count } else { 0 })
}

pub spec fn promised_in(shares: [Share], parts: [Part], denominator: Int) -> Int {
  parts.sum(part => promised(shares, part, denominator))
}

pub spec fn awarded_in(awards: [Award], parts: [Part]) -> Int {
  parts.sum(part => awarded(awards, part))
}

pub spec fn comes_before(claimant: Int, item: Int, next_claimant: Int, next_item: Int) -> Bool {
  claimant < next_claimant or (claimant == next_claimant and item < next_item)
}

// The shares are in order of claimant and then item, so no cell has two.
pub spec fn are_in_order(shares: [Share]) -> Bool {
  every at, share in shares {
    every earlier in shares[..at] {
      comes_before(earlier.claimant, earlier.item, share.claimant, share.item)
    }
  }
}

// There's one share for each cell of the rows, with that cell's amount, and there are no others.
pub spec fn lists_cells(shares: [Share], rows: [List<Fraction>]) -> Bool {
  are_in_order(shares)
    and (every share in shares {
      rows.get(share.claimant) is some(row) and row.get(share.item) == share.amount
    })
    and every claimant, row in rows {
      every item in 0..row.size {
        any share in shares { share.claimant == claimant and share.item == item }
      }
    }
}

// The awards are in that order too, and each has a count of at least 1.
pub spec fn are_well_formed(awards: [Award]) -> Bool {
  every at, award in awards {
    award.count >= 1 and every earlier in awards[..at] {
      comes_before(earlier.claimant, earlier.item, award.claimant, award.item)
    }
  }
}

// A whole number that's less than 1 away from an amount is that amount rounded up or down.
pub spec fn is_rounded(count: Int, units: Int, denominator: Int) -> Bool {
  units - denominator < count * denominator < units + denominator
}

// Every cell, row, column and quota group gets its promised total rounded up or down.
pub spec fn is_rounding(
  awards: [Award],
  shares: [Share],
  quotas: [Quota],
  denominator: Int,
) -> Bool {
  (every part: Part {
    is_rounded(awarded(awards, part), promised(shares, part, denominator), denominator)
  })
    and every quota in quotas {
      parts = parts_in(quota.group)
      is_rounded(awarded_in(awards, parts), promised_in(shares, parts, denominator), denominator)
    }
}

pub spec fn keeps_limits(awards: [Award], quotas: [Quota]) -> Bool {
  every quota in quotas { is_within(awarded_in(awards, parts_in(quota.group)), quota) }
}

pub spec fn is_within(count: Int, quota: Quota) -> Bool {
  quota.at_least <= count and if quota.at_most is some(most) { count <= most }
}

// The chances are positive and add up to 1, and each cell's mean is exactly its share.
pub spec fn is_lottery_for(outcomes: [Outcome], shares: [Share], denominator: Int) -> Bool {
  (every outcome in outcomes { has_weight(outcome, denominator) })
    and total_weight(outcomes, denominator) == denominator
    and every part: Part {
      if part is :cell(_, _) {
        mean(outcomes, part, denominator) == promised(shares, part, denominator)
      }
    }
}

pub spec fn has_weight(outcome: Outcome, denominator: Int) -> Bool {
  is_measured(outcome.chance, denominator) and units_in(outcome.chance, denominator) > 0
}

pub spec fn total_weight(outcomes: [Outcome], denominator: Int) -> Int {
  outcomes.sum(outcome => units_in(outcome.chance, denominator))
}

pub spec fn mean(outcomes: [Outcome], part: Part, denominator: Int) -> Int {
  outcomes.sum(outcome => {
    units_in(outcome.chance, denominator) * awarded(outcome.assignment.awards, part)
  })
}

// Whether two groups on the same side overlap without nesting. A group within one row or column
// never does that with a group of whole ones, and has no parts in common with it.
pub spec fn clash(a: Group, b: Group) -> Bool {
  is_on_claimants_side(a) == is_on_claimants_side(b)
    and (any part in parts_in(a) { parts_in(b).has(part) })
    and (any part in parts_in(a) { not parts_in(b).has(part) })
    and (any part in parts_in(b) { not parts_in(a).has(part) })
}

pub spec fn is_on_claimants_side(group: Group) -> Bool { group is :claimants(_) | :items_for(_, _) }

pub spec fn are_nested(quotas: [Quota]) -> Bool {
  every a in quotas {
    every b in quotas { not clash(a.group, b.group) }
  }
}

pub spec fn clash_at(quotas: [Quota], first: Int, second: Int) -> Bool {
  0 <= first < second < quotas.size and clash(quotas[first].group, quotas[second].group)
}

pub spec fn parts_in(group: Group) -> [Part] {
  match group {
    :claimants(rows) => rows.map(row => Part.row(row))
    :items(columns) => columns.map(column => Part.column(column))
    :items_for(row, columns) => columns.map(column => Part.cell(row, column))
    :claimants_for(column, rows) => rows.map(row => Part.cell(row, column))
  }
}
