// Finds cycles of fractional edges.

import ../arc { Arc }
import ./network {
  Network, Slack, are_exits, are_fractional, has_edge, reaches_fractions, repeats_no_edge,
}

// A walk along fractional edges. The part that leads to a cycle is kept, to find the next one.
pub type Walk {
  // Arcs are dropped from here once their edges are found to be whole.
  exits: List<List<Arc>>,
  // Every edge is whole at the nodes before this one.
  start: Size = 0,
  pub readonly path: List<Arc> = [],
  // For each node that the path leaves, how many arcs come before that.
  reached_after: List<Size?>,
  ends: ProofOnly<List<(Size, Size)>>,
}
  claim are_exits(@exits, @ends)
  claim is_path(@path, @start, @ends)
  claim marks_path(@reached_after, @path, @start)
  claim repeats_no_edge(@path)

pub fn Walk.new(network: Network) -> Walk {
  claim result.is_on(network.slacks)

  Walk {
    exits: network.exits,
    reached_after: List.filled(network.exits.size, none),
    ends: network.ends,
  }
}

// Returns where in the path the next cycle begins, or none if every edge is whole.
pub fn Walk.find_cycle(edit self, slacks: [Slack]) -> Size? {
  proved require @is_on(slacks)
  claim @is_on(slacks)
  claim if result is some(first) { @closes_at(first) }
  claim if result is none {
    every slack in slacks { not slack.is_fractional() }
  }

  while @start < @exits.size {
    if @close_cycle(slacks) is some(first) { return first }
    @start += 1
  }

  none
}

// Extends the path until it meets itself, and returns where in it the cycle begins. Returns none if
// every edge at the start is whole.
fn Walk.close_cycle(edit self, slacks: [Slack]) -> Size? {
  proved require @is_on(slacks)
  claim @is_on(slacks)
  claim if result is some(first) { @closes_at(first) }
  claim if result is none {
    @path.is_empty() and reaches_fractions(@exits, @ends, slacks, @start + 1)
  }

  loop {
    invariant @is_on(slacks)
    invariant are_exits(@exits, @ends),
      is_path(@path, @start, @ends),
      marks_path(@reached_after, @path, @start),
      repeats_no_edge(@path)

    node = @path.last()?.to else @start
    if @reached_after[node] is some(first) { return first }
    arc = next_exit(edit @exits[node], @path.last()?.edge, slacks) else {
      if not @path.is_empty() { panic("a balanced node never has just one fractional edge") }
      return none
    }

    @reached_after[node] = @path.size
    @path.push(arc)
  }
}

// Drops the cycle that begins at this position. Its arcs lead to just the nodes that it leaves.
pub fn Walk.back_up_to(edit self, first: Size) {
  proved require @closes_at(first)
  claim @path == (old @path)[..first]
  claim every slacks: List<Slack> {
    if (old self).reaches(slacks) { @reaches(slacks) }
  }

  spec marks = @reached_after
  for done, arc in @path[first..] {
    invariant every node, mark in marks {
      is_dropped = mark is some(at)
        and (first < at <= first + done or (at == first and first + done == @path.size))
      @reached_after[node] == if is_dropped { none } else { mark }
    }

    @reached_after[arc.to] = none
  }

  @path.truncate(first)
}

// Returns an arc of a fractional edge, other than the edge that the walk came by.
fn next_exit(edit exits: List<Arc>, came_by: Size?, slacks: [Slack]) -> Arc? {
  claim every arc in exits { (old exits).has(arc) }
  claim every arc in old exits {
    if are_fractional([arc], slacks) { exits.has(arc) }
  }

  claim if result is some(arc) {
    exits.has(arc) and are_fractional([arc], slacks) and came_by != arc.edge
  }

  claim if result is none {
    every arc in exits { came_by == arc.edge }
  }

  for at in reverse 0..exits.size {
    arc = exits[at]
    if slacks[arc.edge].is_whole() {
      _ = exits.swap_remove(at)
    } else if came_by != arc.edge {
      return arc
    }
  }

  none
}

// The claims above are written in these terms.

// The walk can still find every fractional edge.
pub spec fn Walk.reaches(self, slacks: [Slack]) -> Bool {
  reaches_fractions(@exits, @ends, slacks, @start)
}

// And its path has no other edges.
pub spec fn Walk.is_on(self, slacks: [Slack]) -> Bool {
  @reaches(slacks) and are_fractional(@path, slacks)
}

pub spec fn Walk.closes_at(self, first: Int) -> Bool {
  0 <= first < @path.size
    and node_after(@path, @start, first) == node_after(@path, @start, @path.size)
}

spec fn node_after(path: [Arc], start: Int, steps: Int) -> Int {
  if 0 < steps <= path.size { path[steps - 1].to } else { start }
}

spec fn is_path(path: [Arc], start: Int, ends: [(Size, Size)]) -> Bool {
  every at, arc in path { arc.leaves(node_after(path, start, at), ends) }
}

// Just the nodes that the path leaves are marked, so it leaves none of them twice.
spec fn marks_path(marks: [Size?], path: [Arc], start: Int) -> Bool {
  (every at in 0..path.size {
    node = node_after(path, start, at)
    0 <= node < marks.size and marks[node] is some(mark) and mark == at
  })
    and every node, mark in marks {
      if mark is some(at) { at < path.size and node_after(path, start, at) == node }
    }
}
