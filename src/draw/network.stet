// A network whose edges carry fractional amounts, with as much leaving each node as enters it.
//
// Only what an edge carries beyond a whole number matters for rounding, so that's all it records.
// Amounts are counted in units of `1 / denominator`.

import big { Nat }
import ../arc { Arc }

// How far an edge's amount is from the whole numbers below and above it.
pub data Slack { down: Nat, up: Nat }

pub fn Slack.is_whole(self) -> Bool { @down.is_zero() or @up.is_zero() }

pub type Network {
  pub readonly denominator: Nat,
  pub readonly slacks: List<Slack>,
  // The arcs that leave each node. An edge that's whole from the start has none.
  pub readonly exits: List<List<Arc>>,
  // The nodes that each edge goes from and to.
  pub readonly ends: ProofOnly<List<(Size, Size)>>,
}
  claim every slack in @slacks { slack.span() == @denominator.value() }
  claim are_exits(@exits, @ends)
  claim reaches_fractions(@exits, @ends, @slacks, 0)

pub fn Network.new(take denominator: Nat) -> Network {
  Network { denominator, slacks: [], exits: [], ends: proof_only([]) }
}

// Adds an edge that carries `remainder` units more than a whole number. Edges are numbered in the
// order that they're added.
pub fn Network.add_edge(edit self, from: Size, to: Size, take remainder: Nat) {
  claim @denominator == old @denominator
  claim @slacks.size == (old @slacks).size + 1 and @slacks[..@slacks.size - 1] == old @slacks
  claim @slacks[@slacks.size - 1].down == remainder

  up = @denominator.checked_sub(remainder) else panic("a remainder is less than its denominator")
  slack = Slack { down: remainder, up }
  if not slack.is_whole() {
    @exits.grow_to(max(from, to) + 1, List<Arc>())
    @exits[from].push(Arc { edge: @slacks.size, to, raises: true })
    @exits[to].push(Arc { edge: @slacks.size, to: from, raises: false })
  }

  @slacks.push(slack)
  @ends = proof_only(@ends + [(from, to)])
}

// The claims are written in these terms.

pub spec fn Slack.span(self) -> Int { @down.value() + @up.value() }

pub spec fn Slack.is_fractional(self) -> Bool { @down.value() > 0 and @up.value() > 0 }

pub spec fn are_exits(exits: [List<Arc>], ends: [(Size, Size)]) -> Bool {
  every node, arcs in exits {
    every arc in arcs { arc.leaves(node, ends) }
  }
}

// Each fractional edge is among the exits of its first node, which isn't before `start`.
pub spec fn reaches_fractions(
  exits: [List<Arc>],
  ends: [(Size, Size)],
  slacks: [Slack],
  start: Int,
) -> Bool {
  ends.size == slacks.size and every edge, slack in slacks {
    if slack.is_fractional() {
      start <= ends[edge].0 < exits.size and has_edge(exits[ends[edge].0], edge)
    }
  }
}

pub spec fn has_edge(arcs: [Arc], edge: Int) -> Bool {
  any arc in arcs { arc.edge == edge }
}

pub spec fn are_fractional(arcs: [Arc], slacks: [Slack]) -> Bool {
  every arc in arcs { arc.edge < slacks.size and slacks[arc.edge].is_fractional() }
}

pub spec fn repeats_no_edge(arcs: [Arc]) -> Bool {
  every at, arc in arcs {
    every earlier in 0..at { arcs[earlier].edge != arc.edge }
  }
}
