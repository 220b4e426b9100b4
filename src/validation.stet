// Refuses shares and groups that don't describe a table.

import ./nesting { Nesting, Overlap, nest }
import ./quota { Quota, Side }
import ./refusal { Refusal }
import ./share { Part, Share }

pub data Shape { claimant_count: Size, item_count: Size }

// The shares have to be in order of claimant and then item.
pub fn Shape.check_shares(self, shares: [Share]) fails Refusal {
  for at, Share { claimant, item, .. } in shares {
    @check_part(:cell(claimant, item))
    if at > 0 and shares[at - 1].claimant == claimant and shares[at - 1].item == item {
      fail :repeated_share(claimant, item)
    }
  }
}

pub fn Shape.check_quotas(self, quotas: [Quota]) fails Refusal {
  for index, quota in quotas {
    if quota.group is :items_for(claimant, _) { @check_part(:row(claimant)) }
    if quota.group is :claimants_for(item, _) { @check_part(:column(item)) }

    parts = quota.group.parts()
    for part in parts { @check_part(part) }

    // A repeat may be a slip for another member, or be meant to count double, which it can't.
    if Set.of(parts).size < parts.size { fail :repeated_member(index) }
  }
}

fn Shape.check_part(self, part: Part) fails Refusal {
  if part is :row(claimant) | :cell(claimant, _) and not 0 <= claimant < @claimant_count {
    fail :unknown_claimant(claimant)
  }

  if part is :column(item) | :cell(_, item) and not 0 <= item < @item_count {
    fail :unknown_item(item)
  }
}

// Parts are paired with their side, since groups on opposite sides may overlap freely. Groups of
// whole rows needn't be compared with those within a row, which they either contain or miss.
pub fn nest_groups(quotas: [Quota]) -> Nesting<(Side, Part)> fails Refusal {
  nest(quotas.map(quota => members_of(quota))) catch Overlap { first, second } {
    fail :overlapping_quotas(first, second)
  }
}

fn members_of(quota: Quota) -> Set<(Side, Part)> {
  Set.of(quota.group.parts().map(part => (quota.group.side(), part)))
}
