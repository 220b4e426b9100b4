// The exact totals that a table promises.

import big { Nat }
import ./arithmetic { least_common_multiple }
import ./quota { Quota }
import ./refusal { Refusal }
import ./share { Part, Share }
import ./spec/refusal_spec {
  breaks_quota, is_breach, is_breached, is_common_denominator, is_too_large, promised_to,
}
import ./spec/table_spec {
  are_in_order, comes_before, covers, is_measured, is_within, parts_in, promised, promised_in,
}

// Stands for `whole + remainder / denominator`, where the denominator is the table's.
pub data Total { whole: Int, remainder: Nat } where whole >= 0

pub data GroupTotal { parts: List<Part>, total: Total }

pub type Promises {
  // The shares' least common denominator.
  pub readonly denominator: Nat,
  // A part that's left out is promised nothing.
  pub readonly parts: Map<Part, Total>,
  // One for each quota.
  pub readonly groups: List<GroupTotal>,
  pub readonly shares: ProofOnly<List<Share>>,
  pub readonly quotas: ProofOnly<List<Quota>>,
}
  claim @denominator.value() > 0
  claim every share in @shares { is_measured(share.amount, @denominator.value()) }
  claim are_part_totals(@parts, @shares, @denominator.value())
  claim if are_in_order(@shares) { has_cells_in_order(@parts.keys()) }
  claim are_group_totals(@groups, @quotas, @shares, @denominator.value())

pub fn Promises.of(shares: [Share], quotas: [Quota]) -> Promises fails Refusal {
  claim if succeeds { result.shares == shares and result.quotas == quotas }
  claim if succeeds {
    every refusal: Refusal {
      not is_breach(refusal, shares, quotas, result.denominator.value())
    }
  }

  claim if fails Refusal(refusal) { is_breached(refusal, shares, quotas) }

  denominator = common_denominator(shares)
  sums = tally(shares, denominator)
  parts = part_totals(sums, denominator)
  var groups = List<GroupTotal>()
  for index, quota in quotas {
    invariant are_group_totals(groups, quotas[..index], shares, denominator.value())

    members = quota.group.parts()
    units = sum_over(members, sums)
    prove units.value() == promised_to(quota, shares, denominator.value())
    groups.push(GroupTotal {
      parts: members,
      total: Total.within(quota, index, units, denominator),
    })
  }

  Promises { denominator, parts, groups, shares: proof_only(shares), quotas: proof_only(quotas) }
}

// The same for shares that are still to be fitted, which needn't keep their limits.
pub fn Promises.ignoring_limits(shares: [Share], quotas: [Quota]) -> Promises fails Refusal {
  claim if succeeds {
    is_common_denominator(result.denominator.value(), shares)
      and not is_breach(:too_large, shares, quotas, result.denominator.value())
  }

  claim if fails Refusal(refusal) {
    refusal is :too_large and is_breached(refusal, shares, quotas)
  }

  Promises.of(shares, quotas.map(quota => Quota { group: quota.group })) catch refusal {
    if refusal is not :too_large { panic("a quota that has no limits can't be broken") }
    fail refusal
  }
}

fn common_denominator(shares: [Share]) -> Nat {
  var denominator = Nat.from_u64(1)
  for share in shares {
    denominator = least_common_multiple(denominator, share.amount.denominator)
  }

  if denominator.is_zero() { panic("a common denominator isn't 0") }
  denominator
}

// Adds up each part's shares, in units of `1 / denominator`.
pub fn tally(shares: [Share], denominator: Nat) -> Map<Part, Nat> {
  claim every share in shares { is_measured(share.amount, denominator.value()) }
  claim every part: Part {
    units_at(result, part) == promised(shares, part, denominator.value())
  }

  claim if are_in_order(shares) { has_cells_in_order(result.keys()) }

  var sums = Map<Part, Nat>()
  for at, share in shares {
    invariant if are_in_order(shares) and at < shares.size {
      every part in sums.keys() { may_precede(part, shares[at].claimant, shares[at].item) }
    }

    invariant every done in shares[..at] { is_measured(done.amount, denominator.value()) }
    invariant every part: Part {
      units_at(sums, part) == promised(shares[..at], part, denominator.value())
    }

    units = share.amount.numerator_over(denominator)

    // A share of 0 gets no entries, so that listing it or not makes no difference to a draw.
    if units.is_zero() { continue }
    add_units(edit sums, :cell(share.claimant, share.item), units)
    add_units(edit sums, :row(share.claimant), units)
    add_units(edit sums, :column(share.item), units)
  }

  sums
}

pub fn add_units(edit sums: Map<Part, Nat>, part: Part, units: Nat) {
  claim every other: Part {
    units_at(sums, other)
      == units_at(old sums, other) + if other == part { units.value() } else { 0 }
  }

  claim sums.keys() == (old sums).keys() + if (old sums).has(part) { [] } else { [part] }

  edit sum = sums.get_or_insert(part, Nat.zero())
  sum = sum.add(units)
}

fn part_totals(sums: Map<Part, Nat>, denominator: Nat) -> Map<Part, Total> fails Refusal {
  claim fails == any part: Part { is_too_large(units_at(sums, part), denominator.value()) }
  claim succeeds or fails Refusal.too_large
  claim if succeeds {
    every part: Part {
      is_total_of(result.get(part), units_at(sums, part), denominator.value())
    }
  }

  claim if succeeds { result.keys() == sums.keys() }

  var totals = Map<Part, Total>()
  for part, units in sums { totals[part] = Total.of(units, denominator) }
  totals
}

pub fn sum_over(parts: [Part], sums: Map<Part, Nat>) -> Nat {
  claim result.value() == parts.sum(part => units_at(sums, part))

  var sum = Nat.zero()
  for part in parts {
    if sums.get(part) is some(units) { sum = sum.add(units) }
  }

  sum
}

pub fn Total.units(self, denominator: Nat) -> Nat {
  claim result.value() == @whole * denominator.value() + @remainder.value()

  Nat.from_u64(u64(@whole)).mul(denominator).add(@remainder)
}

fn Total.ceiling(self) -> Int { @whole + Int(not @remainder.is_zero()) }

// Makes the total of the quota that's at this position, unless it breaks a limit.
fn Total.within(quota: Quota, index: Int, units: Nat, denominator: Nat) -> Total fails Refusal {
  spec amount = units.value()
  claim if succeeds { is_total_of(result, amount, denominator.value()) }
  claim if succeeds {
    is_within(result.whole, quota)
      and (result.remainder.value() == 0 or is_within(result.whole + 1, quota))
  }

  claim if succeeds {
    every refusal: Refusal {
      not breaks_quota(refusal, index, quota, amount, denominator.value())
    }
  }

  claim if fails Refusal(refusal) {
    breaks_quota(refusal, index, quota, amount, denominator.value())
  }

  total = Total.of(units, denominator)
  if total.whole < quota.at_least { fail :under_quota(index) }
  if quota.at_most is some(most) and total.ceiling() > most { fail :over_quota(index) }
  total
}

fn Total.of(units: Nat, denominator: Nat) -> Total fails Refusal {
  claim fails == is_too_large(units.value(), denominator.value())
  claim succeeds or fails Refusal.too_large
  claim if succeeds { is_total_of(result, units.value(), denominator.value()) }

  division = units.div_rem(denominator) else panic("a denominator isn't 0")
  whole = division.quotient.to_integer().to_int() else fail :too_large
  if whole == Int.max_value() and not division.remainder.is_zero() { fail :too_large }
  Total { whole, remainder: division.remainder }
}

// The claims above are written in these terms.

pub spec fn units_at(sums: Map<Part, Nat>, part: Part) -> Int {
  if sums.get(part) is some(units) { units.value() } else { 0 }
}

pub spec fn has_cells_in_order(parts: [Part]) -> Bool {
  every at, part in parts {
    if part is :cell(claimant, item) {
      every earlier in parts[..at] { may_precede(earlier, claimant, item) }
    }
  }
}

pub spec fn may_precede(part: Part, claimant: Int, item: Int) -> Bool {
  if part is :cell(row, column) { comes_before(row, column, claimant, item) }
}

pub spec fn is_total_of(entry: Total?, units: Int, denominator: Int) -> Bool {
  total = entry else return units == 0
  total.whole >= 0
    and total.remainder.value() < denominator
    and total.whole * denominator + total.remainder.value() == units
}

pub spec fn are_part_totals(totals: Map<Part, Total>, shares: [Share], denominator: Int) -> Bool {
  every part: Part {
    is_total_of(totals.get(part), promised(shares, part, denominator), denominator)
  }
}

pub spec fn are_group_totals(
  groups: [GroupTotal],
  quotas: [Quota],
  shares: [Share],
  denominator: Int,
) -> Bool {
  groups.size == quotas.size and every at, group in groups {
    group.parts == parts_in(quotas[at].group)
      and is_total_of(group.total, promised_in(shares, group.parts, denominator), denominator)
      and is_within(group.total.whole, quotas[at])
      and (group.total.remainder.value() == 0 or is_within(group.total.whole + 1, quotas[at]))
  }
}
