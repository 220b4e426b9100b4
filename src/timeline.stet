// Splits a network's amounts into a short weighted list of balanced roundings.
//
// Picture a clock that runs from 0 to the denominator. Each edge has to spend as long rounded up as
// its remainder, and the rest of the time rounded down. A rounding is kept until some edge has used
// up its time on one side. That edge then flips for good, along with a cycle of edges that still
// have time on their other side. There's always such a cycle, because the average of the time
// that's left is balanced too, and differs from the present rounding in just those edges.
//
// Each change fixes an edge that the fixed ones didn't yet determine. So there are no more changes
// than the network has independent cycles.

import big { Nat }
import ./network { Arc, Network }
import ./rounding

// Calls `visit` with each rounding and its weight. The weights add up to the denominator.
pub fn split(network: Network, visit: fn([Bool], Nat)) {
  var timeline = Timeline.new(network)
  loop {
    next = timeline.next_deadline()
    visit(timeline.is_up, minus(next, timeline.now))
    if next == timeline.end { return }
    timeline.advance_to(next)
  }
}

type Timeline {
  now: Nat,
  end: Nat,
  is_up: List<Bool>,
  // When each edge has to flip. If that's the end, the edge is fixed.
  deadlines: List<Nat>,
  is_fixed: List<Bool>,
  // The arcs of edges that weren't fixed when the clock last stopped.
  exits: List<List<Arc>>,
  // For each node that a search has reached, the node before it and the edge between them.
  reached_by: List<(Size, Size)?>,
}

fn Timeline.new(network: Network) -> Timeline {
  is_up = rounding.round_by_heads(network)  // Any rounding will do to start with.
  Timeline {
    now: Nat.zero(),
    end: network.denominator,
    deadlines: List.filled_by(is_up.size, edge => {
      if is_up[edge] { network.slacks[edge].down } else { network.slacks[edge].up }
    }),
    is_fixed: network.slacks.map(slack => slack.is_whole()),
    is_up,
    exits: network.exits,
    reached_by: List.filled(network.exits.size, none),
  }
}

fn Timeline.next_deadline(self) -> Nat {
  var next = copy @end
  for deadline in @deadlines {
    if deadline.compare(next) < 0 { next = deadline }
  }

  next
}

// Moves the clock on, and flips every edge that's then due.
fn Timeline.advance_to(edit self, take moment: Nat) {
  @now = moment
  for node in 0..@exits.size {
    for at in 0..@exits[node].size {
      arc = @exits[node][at]
      if @can_cross(arc) and @deadlines[arc.edge] == @now {
        for edge in @find_path(arc.to, node) { @flip(edge) }
        @flip(arc.edge)
      }
    }
  }

  for edit arcs in @exits { arcs.retain(arc => not @is_fixed[arc.edge]) }
}

// Whether crossing this arc would flip its edge to a side on which it still has time.
fn Timeline.can_cross(self, arc: Arc) -> Bool {
  arc.raises != @is_up[arc.edge] and not @is_fixed[arc.edge]
}

// The edge's time on its other side is what lay between its deadline and the end.
fn Timeline.flip(edit self, edge: Size) {
  @is_up[edge] = not @is_up[edge]
  @deadlines[edge] = @now.add(minus(@end, @deadlines[edge]))
  @is_fixed[edge] = @deadlines[edge] == @end
}

// Returns the edges of a path whose arcs can all be crossed. It goes on from the newest node,
// because in a dense table a breadth-first search would scan every cell before its third step.
fn Timeline.find_path(edit self, start: Size, goal: Size) -> List<Size> {
  var open: List<Size> = [start], reached = List<Size>()
  while @reached_by[goal] is none {
    node = open.pop() else panic("an edge that's due lies on a cycle that can flip")
    for arc in @exits[node] {
      if @can_cross(arc) and arc.to != start and @reached_by[arc.to] is none {
        @reached_by[arc.to] = (node, arc.edge)
        reached.push(arc.to)
        open.push(arc.to)
      }
    }
  }

  var edges = List<Size>(), at = goal
  while @reached_by[at] is some((before, edge)) {
    edges.push(edge)
    at = before
  }

  for node in reached { @reached_by[node] = none }
  edges
}

fn minus(later: Nat, earlier: Nat) -> Nat {
  later.checked_sub(earlier) else panic("a deadline lies between now and the end")
}
