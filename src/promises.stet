// The exact totals that a table promises.

import big { Nat }
import ./quota { Quota }
import ./refusal { Refusal }
import ./share { Part, Share, parts_at }

// Stands for `whole + remainder / denominator`, where the denominator is the table's.
pub data Total { whole: Int, remainder: Nat }

pub data GroupTotal { parts: List<Part>, total: Total }

pub data Promises {
  // The shares' least common denominator.
  denominator: Nat,
  // A part that's left out is promised nothing.
  parts: Map<Part, Total>,
  // One for each quota.
  groups: List<GroupTotal>,
}

pub fn Promises.of(shares: [Share], quotas: [Quota]) -> Promises fails Refusal {
  var denominator = Nat.from_u64(1)
  for share in shares { denominator = share.amount.common_denominator(denominator) }

  sums = tally(shares, denominator)
  var parts = Map<Part, Total>(), groups = List<GroupTotal>()
  for part, units in sums { parts[part] = Total.of(units, denominator) }
  for index, quota in quotas {
    members = quota.group.parts()
    total = Total.of(sum_over(members, sums), denominator)
    if total.whole < quota.at_least { fail :under_quota(index) }
    if quota.at_most is some(most) and total.ceiling() > most { fail :over_quota(index) }
    groups.push(GroupTotal { parts: members, total })
  }

  Promises { denominator, parts, groups }
}

// Adds up each part's shares, in units of `1 / denominator`.
fn tally(shares: [Share], denominator: Nat) -> Map<Part, Nat> {
  var sums = Map<Part, Nat>()
  for share in shares {
    units = share.amount.numerator_over(denominator)
    for part in parts_at(share.claimant, share.item) {
      edit sum = sums.get_or_insert(part, Nat.zero())
      sum = sum.add(units)
    }
  }

  sums
}

fn sum_over(parts: [Part], sums: Map<Part, Nat>) -> Nat {
  var sum = Nat.zero()
  for part in parts {
    if sums.get(part) is some(units) { sum = sum.add(units) }
  }

  sum
}

pub fn Total.units(self, denominator: Nat) -> Nat {
  Nat.from_u64(u64(@whole)).mul(denominator).add(@remainder)
}

fn Total.ceiling(self) -> Int { @whole + Int(not @remainder.is_zero()) }

fn Total.of(units: Nat, denominator: Nat) -> Total fails Refusal {
  division = units.div_rem(denominator) else panic("a denominator isn't 0")
  whole = division.quotient.to_integer().to_int() else fail :too_large
  if whole == Int.max_value() and not division.remainder.is_zero() { fail :too_large }
  Total { whole, remainder: division.remainder }
}
