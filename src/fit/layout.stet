// Lays a fit out as a network, around which the changes to the shares flow.
//
// It has a hub and a node for each quota. Changes go from the hub down through the claimants'
// groups, across the shares, and up through the items' groups back to the hub. So the link between
// a group and the one around it carries the change to that group's total. A row or a column that
// has no quota needs no node, since its total is free.
//
// A quota's node is named by the quota's position, and none stands for the hub.

import big { Integer }
import graph { Graph }
import ../groups { Groups }
import ../promises { Promises }
import ../quota { Quota, Side }
import ../share { Part, Share }
import ./flow { Bounds }

// Links a quota to the node around it.
pub data QuotaLink { side: Side, outer: Size?, bounds: Bounds }

// Links the innermost nodes around the share at this position, on the claimants' side and then on
// the items'.
pub data ShareLink { share: Size, from: Size?, to: Size?, bounds: Bounds }

pub type Layout {
  // There's one for each quota.
  pub readonly quota_links: List<QuotaLink>,
  // A whole share can't change, so it has none.
  pub readonly share_links: List<ShareLink>,
  // The quotas, with each after the one around it.
  pub readonly outermost_first: List<Size>,
  // The two ends of each link that doesn't touch the hub.
  pub readonly joins: List<(Size, Size)>,
}

// The bounds are in units of `1 / promises.denominator`.
pub fn Layout.of(shares: [Share], quotas: [Quota], promises: Promises, groups: Groups) -> Layout {
  Layout(link_quotas(quotas, promises, groups), link_shares(shares, promises, groups))
}

pub fn Layout.new(take quota_links: List<QuotaLink>, take share_links: List<ShareLink>) -> Layout {
  var joins = List<(Size, Size)>(), steps_out = List<(Int, Int)>()
  for quota, link in quota_links {
    outer = link.outer else continue
    joins.push((quota, outer))
    steps_out.push((quota, outer))
  }

  for link in share_links {
    if link.from is some(from) and link.to is some(to) { joins.push((from, to)) }
  }

  forest = Graph.from_edges(quota_links.size, steps_out) else panic("each step is between quotas")
  order = forest.reverse_toposort() catch _ { panic("no quota is inside itself") }
  Layout { quota_links, share_links, outermost_first: order.map(quota => Size(quota)), joins }
}

fn link_quotas(quotas: [Quota], promises: Promises, groups: Groups) -> List<QuotaLink> {
  denominator = promises.denominator.to_integer()
  List.filled_by(quotas.size, index => {
    Quota { group, at_least, at_most } = quotas[index]
    total = promises.groups[index].total.units(promises.denominator).to_integer()

    // No total can fall below 0, so that's no limit.
    bounds = Bounds {
      least: if at_least > 0 { some(denominator.mul_int(at_least).sub(total)) } else { none },
      most: at_most.map(most => denominator.mul_int(most).sub(total)),
    }

    outer = groups.quota_at(groups.around_group(index, group))
    QuotaLink { side: group.side(), outer, bounds }
  })
}

fn link_shares(shares: [Share], promises: Promises, groups: Groups) -> List<ShareLink> {
  denominator = promises.denominator.to_integer()
  var links = List<ShareLink>()
  for share, Share { claimant, item, amount } in shares {
    if amount.is_whole() { continue }
    cell = Part.cell(claimant, item)
    least = promises.parts[cell].remainder.to_integer().neg()
    links.push(ShareLink {
      share,
      from: groups.quota_at(groups.around_part(:claimants, cell)),
      to: groups.quota_at(groups.around_part(:items, cell)),
      bounds: Bounds { most: least.add(denominator), least },
    })
  }

  links
}

// Returns how far each quota is from its nearer limit, which is negative if it misses that limit.
// It's none if the quota has no limit.
pub fn Layout.rooms(self) -> List<Integer?> {
  @quota_links.map(link => lesser(link.bounds.most, link.bounds.least.map(least => least.neg())))
}

// Returns the least of these rooms that each quota or one around it has.
pub fn Layout.least_rooms(self, rooms: [Integer?]) -> List<Integer?> {
  var least = List<Integer?>.filled(rooms.size, none)
  for quota in @outermost_first {
    outer = @quota_links[quota].outer
    least[quota] = if outer is some(at) { lesser(rooms[quota], least[at]) } else { rooms[quota] }
  }

  least
}

fn lesser(a: Integer?, b: Integer?) -> Integer? {
  if a is some(first) and b is some(second) and second.compare(first) < 0 { b } else { a else b }
}
