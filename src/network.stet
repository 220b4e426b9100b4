// A network whose edges carry fractional amounts, with as much leaving each node as enters it.
//
// Only what an edge carries beyond a whole number matters for rounding, so that's all it records.
// Amounts are counted in units of `1 / denominator`.

import big { Nat }

// How far an edge's amount is from the whole numbers below and above it.
pub data Slack { down: Nat, up: Nat }

pub fn Slack.is_whole(self) -> Bool { @down.is_zero() or @up.is_zero() }

// One way to cross an edge. Going with the edge raises its amount, and going against it lowers it,
// so a shift around a cycle of arcs keeps every node in balance.
pub data Arc { edge: Size, to: Size, raises: Bool }

pub type Network {
  pub readonly denominator: Nat,
  pub readonly slacks: List<Slack>,
  // The arcs that leave each node. An edge that's whole from the start has none.
  pub readonly exits: List<List<Arc>>,
}

pub fn Network.new(take denominator: Nat) -> Network {
  Network { denominator, slacks: [], exits: [] }
}

// Adds an edge that carries `remainder` units more than a whole number. Edges are numbered in the
// order that they're added.
pub fn Network.add_edge(edit self, from: Size, to: Size, take remainder: Nat) {
  up = @denominator.checked_sub(remainder) else panic("a remainder is less than its denominator")
  slack = Slack { down: remainder, up }
  if not slack.is_whole() {
    @exits.grow_to(max(from, to) + 1, List<Arc>())
    @exits[from].push(Arc { edge: @slacks.size, to, raises: true })
    @exits[to].push(Arc { edge: @slacks.size, to: from, raises: false })
  }

  @slacks.push(slack)
}
