// How a table's rows, columns and quota groups lie inside each other.
//
// Each side is a tree. Going out from a cell on the claimants' side, there are the groups within
// its row, the row itself, the groups of whole rows, and last the hub. The items' side is the same,
// with columns. A table's network and a fit's are both made of these two trees.

import ./nesting { Nesting, Overlap, crosses, nest }
import ./quota { Group, Quota, Side }
import ./refusal { Refusal }
import ./share { Part }
import ./spec/table_spec { are_nested, clash, clash_at, is_on_claimants_side, parts_in }

// A group is named by its quota's position.
pub type Node = hub | row(Int) | column(Int) | group(Size)

pub type Groups { nesting: Nesting<(Side, Part)> }

// Parts are paired with their side, since groups on opposite sides may overlap freely. Groups of
// whole rows needn't be compared with those within a row, which they either contain or miss.
pub fn Groups.of(quotas: [Quota]) -> Groups fails Refusal {
  claim if succeeds { are_nested(quotas) }
  claim if fails Refusal(refusal) {
    refusal is :overlapping_quotas(first, second) and clash_at(quotas, first, second)
  }

  sets = quotas.map(quota => members_of(quota.group))
  prove every a in 0..quotas.size {
    every b in 0..quotas.size {
      crosses(sets[a], sets[b]) == clash(quotas[a].group, quotas[b].group)
    }
  } by {
    crossing_is_clashing(quotas[a].group, quotas[b].group, sets[a], sets[b])
  }

  nesting = nest(sets) catch Overlap { first, second } { fail :overlapping_quotas(first, second) }
  Groups { nesting }
}

// Returns the node that's just outside this part, on one side.
pub fn Groups.around_part(self, side: Side, part: Part) -> Node {
  if @nesting.holders.get((side, part)) is some(index) { return :group(index) }
  :cell(claimant, item) = part else return :hub
  if side is :claimants { :row(claimant) } else { :column(item) }
}

// Returns the node that's just outside the group of the quota at this position.
pub fn Groups.around_group(self, index: Size, group: Group) -> Node {
  if @nesting.parents[index] is some(parent) { return :group(parent) }
  match group {
    :claimants(_) | :items(_) => :hub
    :items_for(claimant, _) => :row(claimant)
    :claimants_for(item, _) => :column(item)
  }
}

// Returns the innermost quota at this node or around it, or none if there's only the hub.
pub fn Groups.quota_at(self, node: Node) -> Size? {
  match node {
    :hub => none
    :group(index) => index
    :row(claimant) => @nesting.holders.get((:claimants, :row(claimant)))
    :column(item) => @nesting.holders.get((:items, :column(item)))
  }
}

fn members_of(group: Group) -> Set<(Side, Part)> {
  claim are_members(result, group)

  Set.of(group.parts().map(part => (group.side(), part)))
}

spec fn are_members(set: Set<(Side, Part)>, group: Group) -> Bool {
  side: Side = if is_on_claimants_side(group) { :claimants } else { :items }
  (every member in set { member.0 == side and parts_in(group).has(member.1) })
    and every part in parts_in(group) { set.has((side, part)) }
}

proof fn crossing_is_clashing(
  a: Group,
  b: Group,
  in_a: Set<(Side, Part)>,
  in_b: Set<(Side, Part)>,
) {
  require are_members(in_a, a), are_members(in_b, b)
  claim crosses(in_a, in_b) == clash(a, b)
}
