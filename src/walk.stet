// Finds cycles of fractional edges.

import ./network { Arc, Network, Slack }

// A walk along fractional edges. The part that leads to a cycle is kept, to find the next one.
pub type Walk {
  // Arcs are dropped from here once their edges are found to be whole.
  exits: List<List<Arc>>,
  // Every edge is whole at the nodes before this one.
  start: Size = 0,
  pub readonly path: List<Arc> = [],
  // For each node that the path leaves, how many arcs come before that.
  reached_after: List<Size?>,
}

pub fn Walk.new(network: Network) -> Walk {
  Walk { exits: network.exits, reached_after: List.filled(network.exits.size, none) }
}

// Returns where in the path the next cycle begins, or none if every edge is whole.
pub fn Walk.find_cycle(edit self, slacks: [Slack]) -> Size? {
  while @start < @exits.size {
    if @close_cycle(slacks) is some(first) { return first }
    @start += 1
  }

  none
}

// Extends the path until it meets itself, and returns where in it the cycle begins. Returns none if
// every edge at the start is whole.
fn Walk.close_cycle(edit self, slacks: [Slack]) -> Size? {
  loop {
    node = @path.last()?.to else @start
    if @reached_after[node] is some(first) { return first }
    arc = next_exit(edit @exits[node], @path.last()?.edge, slacks) else {
      if not @path.is_empty() { panic("a balanced node never has just one fractional edge") }
      return none
    }

    @reached_after[node] = @path.size
    @path.push(arc)
  }
}

// Drops the cycle that begins at this position. Its arcs lead to just the nodes that it leaves.
pub fn Walk.back_up_to(edit self, first: Size) {
  for arc in @path[first..] { @reached_after[arc.to] = none }
  @path.truncate(first)
}

// Returns an arc of a fractional edge, other than the edge that the walk came by.
fn next_exit(edit exits: List<Arc>, came_by: Size?, slacks: [Slack]) -> Arc? {
  for at in reverse 0..exits.size {
    arc = exits[at]
    if slacks[arc.edge].is_whole() {
      _ = exits.swap_remove(at)
    } else if came_by != arc.edge {
      return arc
    }
  }

  none
}
