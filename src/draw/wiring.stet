// Lays a table out as a network, with an edge for each total that it promises.
//
// Amounts flow from a hub down through the claimants' side, from each group to those inside it,
// across the cells, and up through the items' side back to the hub. So a node is in balance just
// when its total is the sum of its cells. A cycle through the hub is a path between two outermost
// totals that aren't whole.

import ../groups { Groups, Node }
import ../promises { GroupTotal, Promises }
import ../quota { Group, Quota }
import ../share { Part }
import ./network { Network }

// The edges are in the order of `promises.parts`, and then of the quotas.
pub fn network_for(promises: Promises, quotas: [Quota], groups: Groups) -> Network {
  claim carries(result, promises, promises.parts.size)

  var network = Network.new(promises.denominator), numbers = Map<Node, Size>()
  for part, total in promises.parts {
    invariant network.slacks.size + _rest.size() == promises.parts.size
    invariant carries(network, promises, network.slacks.size)

    (from, to) = ends_of_part(part, groups)
    network.add_edge(number_of(edit numbers, from), number_of(edit numbers, to), total.remainder)
  }

  for index, GroupTotal { total, .. } in promises.groups {
    (from, to) = ends_of_group(index, quotas[index].group, groups)
    network.add_edge(number_of(edit numbers, from), number_of(edit numbers, to), total.remainder)
  }

  network
}

fn ends_of_part(part: Part, groups: Groups) -> (Node, Node) {
  match part {
    :row(claimant) => (groups.around_part(:claimants, part), :row(claimant))
    :cell(_, _) => (groups.around_part(:claimants, part), groups.around_part(:items, part))
    :column(item) => (:column(item), groups.around_part(:items, part))
  }
}

fn ends_of_group(index: Size, group: Group, groups: Groups) -> (Node, Node) {
  outer = groups.around_group(index, group)
  if group.side() is :claimants { (outer, :group(index)) } else { (:group(index), outer) }
}

fn number_of(edit numbers: Map<Node, Size>, node: Node) -> Size {
  next = numbers.size
  numbers.get_or_insert(node, next)
}

// This many of the network's first edges carry the remainders of the parts, in their order.
pub spec fn carries(network: Network, promises: Promises, count: Int) -> Bool {
  network.denominator == promises.denominator
    and count <= min(network.slacks.size, promises.parts.size)
    and every edge in 0..count {
      network.slacks[edge].down == promises.parts.values()[edge].remainder
    }
}
