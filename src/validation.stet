// Refuses shares and groups that don't describe a table.

import ./nesting { Nesting, Overlap, crosses, nest }
import ./quota { Group, Quota, Side }
import ./refusal { Refusal }
import ./share { Part, Share }
import ./spec/refusal_spec { is_quota_flaw, is_share_flaw, is_unknown }
import ./spec/table_spec {
  are_in_order, are_nested, clash, clash_at, is_on_claimants_side, parts_in,
}

pub data Shape { claimant_count: Size, item_count: Size }

// The shares have to be in order of claimant and then item.
pub fn Shape.check_shares(self, shares: [Share]) fails Refusal {
  // The order isn't a `proved require`, since every program that imports this would have to prove
  // it.
  spec is_sorted = every at in 1..shares.size {
    (shares[at - 1].claimant, shares[at - 1].item) <= (shares[at].claimant, shares[at].item)
  }

  claim if succeeds and is_sorted { are_in_order(shares) }
  claim if succeeds and is_sorted {
    every refusal: Refusal { not is_share_flaw(refusal, self, shares) }
  }

  claim if fails Refusal(refusal) { is_share_flaw(refusal, self, shares) }

  for at, Share { claimant, item, .. } in shares {
    @check_part(:cell(claimant, item))
    if at > 0 and shares[at - 1].claimant == claimant and shares[at - 1].item == item {
      fail :repeated_share(claimant, item)
    }
  }
}

pub fn Shape.check_quotas(self, quotas: [Quota]) fails Refusal {
  claim if succeeds {
    every refusal: Refusal { not is_quota_flaw(refusal, self, quotas) }
  }

  claim if fails Refusal(refusal) { is_quota_flaw(refusal, self, quotas) }

  for index, quota in quotas {
    if quota.group is :items_for(claimant, _) { @check_part(:row(claimant)) }
    if quota.group is :claimants_for(item, _) { @check_part(:column(item)) }

    parts = quota.group.parts()
    for part in parts { @check_part(part) }

    // A repeat may be a slip for another member, or be meant to count double, which it can't.
    if Set.of(parts).size < parts.size { fail :repeated_member(index) }
  }
}

fn Shape.check_part(self, part: Part) fails Refusal {
  claim if succeeds {
    every refusal: Refusal { not is_unknown(refusal, self, part) }
  }

  claim if fails Refusal(refusal) { is_unknown(refusal, self, part) }

  if part is :row(claimant) | :cell(claimant, _) and not 0 <= claimant < @claimant_count {
    fail :unknown_claimant(claimant)
  }

  if part is :column(item) | :cell(_, item) and not 0 <= item < @item_count {
    fail :unknown_item(item)
  }
}

// Parts are paired with their side, since groups on opposite sides may overlap freely. Groups of
// whole rows needn't be compared with those within a row, which they either contain or miss.
pub fn nest_groups(quotas: [Quota]) -> Nesting<(Side, Part)> fails Refusal {
  claim if succeeds { are_nested(quotas) }
  claim if fails Refusal(refusal) {
    refusal is :overlapping_quotas(first, second) and clash_at(quotas, first, second)
  }

  sets = quotas.map(quota => members_of(quota.group))
  prove every a in 0..quotas.size {
    every b in 0..quotas.size {
      crosses(sets[a], sets[b]) == clash(quotas[a].group, quotas[b].group)
    }
  } by {
    crossing_is_clashing(quotas[a].group, quotas[b].group, sets[a], sets[b])
  }

  nest(sets) catch Overlap { first, second } { fail :overlapping_quotas(first, second) }
}

fn members_of(group: Group) -> Set<(Side, Part)> {
  claim are_members(result, group)

  Set.of(group.parts().map(part => (group.side(), part)))
}

spec fn are_members(set: Set<(Side, Part)>, group: Group) -> Bool {
  side: Side = if is_on_claimants_side(group) { :claimants } else { :items }
  (every member in set { member.0 == side and parts_in(group).has(member.1) })
    and every part in parts_in(group) { set.has((side, part)) }
}

proof fn crossing_is_clashing(
  a: Group,
  b: Group,
  in_a: Set<(Side, Part)>,
  in_b: Set<(Side, Part)>,
) {
  require are_members(in_a, a), are_members(in_b, b)
  claim crosses(in_a, in_b) == clash(a, b)
}
