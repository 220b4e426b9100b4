// Lays a table out as a network, with an edge for each total that it promises.
//
// Amounts flow from a hub to the rows, through the cells to the columns, and back to the hub. So a
// node is in balance just when its total is the sum of its cells. A cycle through the hub is a path
// between two totals that aren't whole.

import ./network { Network }
import ./promises { Promises }
import ./share { Part }

type Node = hub | row(Int) | column(Int)

// The edges are in the order of `promises.parts`.
pub fn network_for(promises: Promises) -> Network {
  var network = Network.new(promises.denominator), numbers = Map<Node, Size>()
  for part, total in promises.parts {
    (from, to) = ends_of(part)
    network.add_edge(number_of(edit numbers, from), number_of(edit numbers, to), total.remainder)
  }

  network
}

fn ends_of(part: Part) -> (Node, Node) {
  match part {
    :row(claimant) => (:hub, :row(claimant))
    :cell(claimant, item) => (:row(claimant), :column(item))
    :column(item) => (:column(item), :hub)
  }
}

fn number_of(edit numbers: Map<Node, Size>, node: Node) -> Size {
  next = numbers.size
  numbers.get_or_insert(node, next)
}
