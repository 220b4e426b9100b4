// Rounds every edge of a network up or down, and keeps each node in balance.
//
// A balanced node can't have just one fractional edge, so a walk along such edges can always go on
// until it closes a cycle. Each shift around a cycle makes an edge whole for good.

import ./coin { Coin }
import ./network { Arc, Network, Slack }
import ./shift { shift_fairly }

// Returns, for each edge, whether it's rounded up. If `toss` honors each coin's bias, then an
// edge's chance of that is the fraction that it carried.
pub fn round<E>(network: Network, toss: fn(Coin) -> Bool fails E) -> List<Bool> fails E {
  var slacks = copy network.slacks
  var walk = Walk { exits: network.exits, reached_after: List.filled(network.exits.size, none) }
  for start in 0..network.exits.size {
    while walk.close_cycle(start, slacks) is some(first) {
      shift_fairly(edit slacks, walk.path[first..], toss)
      walk.back_up_to(first)
    }
  }

  slacks.map(slack => slack.up.is_zero())
}

// A walk along fractional edges. The part that leads to a cycle is kept, to find the next one.
type Walk {
  // Arcs are dropped from here once their edges are found to be whole.
  exits: List<List<Arc>>,
  path: List<Arc> = [],
  // For each node that the path leaves, how many arcs come before that.
  reached_after: List<Size?>,
}

// Extends the path until it meets itself, and returns where in it the cycle begins. Returns none if
// every edge at the start is whole.
fn Walk.close_cycle(edit self, start: Size, slacks: [Slack]) -> Size? {
  loop {
    node = @path.last()?.to else start
    if @reached_after[node] is some(first) { return first }
    arc = next_exit(edit @exits[node], @path.last()?.edge, slacks) else {
      if not @path.is_empty() { panic("a balanced node never has just one fractional edge") }
      return none
    }

    @reached_after[node] = @path.size
    @path.push(arc)
  }
}

// Drops the cycle that begins at this position. Its arcs lead to just the nodes that it leaves.
fn Walk.back_up_to(edit self, first: Size) {
  for arc in @path[first..] { @reached_after[arc.to] = none }
  @path.truncate(first)
}

// Returns an arc of a fractional edge, other than the edge that the walk came by.
fn next_exit(edit exits: List<Arc>, came_by: Size?, slacks: [Slack]) -> Arc? {
  for at in reverse 0..exits.size {
    arc = exits[at]
    if slacks[arc.edge].is_whole() {
      _ = exits.swap_remove(at)
    } else if came_by != arc.edge {
      return arc
    }
  }

  none
}
