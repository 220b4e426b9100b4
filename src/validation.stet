// Refuses shares and groups that don't describe a table.

import ./groups { Groups }
import ./quota { Quota }
import ./refusal { Refusal }
import ./share { Part, Share, is_sorted }
import ./spec/refusal_spec { is_quota_flaw, is_share_flaw, is_unknown }
import ./spec/table_spec { are_in_order, are_nested, clash_at }

pub data Shape { claimant_count: Size, item_count: Size }

// Makes the checks that a table and a fit both begin with, and returns how the groups nest. The
// shares have to be sorted. That isn't a `proved require`, since every program that imports this
// would have to prove it.
pub fn Shape.check(self, shares: [Share], quotas: [Quota]) -> Groups fails Refusal {
  claim if succeeds and is_sorted(shares) {
    are_in_order(shares) and are_nested(quotas) and every refusal: Refusal {
      not is_share_flaw(refusal, self, shares) and not is_quota_flaw(refusal, self, quotas)
    }
  }

  claim if fails Refusal(refusal) {
    is_share_flaw(refusal, self, shares)
      or is_quota_flaw(refusal, self, quotas)
      or (refusal is :overlapping_quotas(first, second) and clash_at(quotas, first, second))
  }

  @check_shares(shares)
  @check_quotas(quotas)
  Groups.of(quotas)
}

fn Shape.check_shares(self, shares: [Share]) fails Refusal {
  claim if succeeds and is_sorted(shares) { are_in_order(shares) }
  claim if succeeds and is_sorted(shares) {
    every refusal: Refusal { not is_share_flaw(refusal, self, shares) }
  }

  claim if fails Refusal(refusal) { is_share_flaw(refusal, self, shares) }

  for at, Share { claimant, item, .. } in shares {
    @check_part(:cell(claimant, item))
    if at > 0 and shares[at - 1].claimant == claimant and shares[at - 1].item == item {
      fail :repeated_share(claimant, item)
    }
  }
}

fn Shape.check_quotas(self, quotas: [Quota]) fails Refusal {
  claim if succeeds {
    every refusal: Refusal { not is_quota_flaw(refusal, self, quotas) }
  }

  claim if fails Refusal(refusal) { is_quota_flaw(refusal, self, quotas) }

  for index, quota in quotas {
    if quota.group is :items_for(claimant, _) { @check_part(:row(claimant)) }
    if quota.group is :claimants_for(item, _) { @check_part(:column(item)) }

    parts = quota.group.parts()
    for part in parts { @check_part(part) }

    // A repeat may be a slip for another member, or be meant to count double, which it can't.
    if Set.of(parts).size < parts.size { fail :repeated_member(index) }
  }
}

fn Shape.check_part(self, part: Part) fails Refusal {
  claim if succeeds {
    every refusal: Refusal { not is_unknown(refusal, self, part) }
  }

  claim if fails Refusal(refusal) { is_unknown(refusal, self, part) }

  if part is :row(claimant) | :cell(claimant, _) and not 0 <= claimant < @claimant_count {
    fail :unknown_claimant(claimant)
  }

  if part is :column(item) | :cell(_, item) and not 0 <= item < @item_count {
    fail :unknown_item(item)
  }
}
