// Splits a network's amounts into a short weighted list of balanced roundings.
//
// Picture a clock that runs from 0 to the denominator. Each edge has to spend as long rounded up as
// its remainder, and the rest of the time rounded down. A rounding is kept until some edge has used
// up its time on one side. The edges that are due then flip for good, and the balance is restored
// by flipping paths of edges that still have time on their other side. There are always such paths,
// because the average of the time that's left is balanced too, and differs from the present
// rounding in just those edges.
//
// Each change fixes an edge that the fixed ones didn't yet determine. So there are no more changes
// than the network has independent cycles.

import big { Nat }
import ../arc { Arc }
import ../paths { Paths }
import ./network { Network }
import ./rounding

// Calls `visit` with each rounding and its weight. The weights add up to the denominator.
pub fn split(network: Network, visit: fn([Bool], Nat)) {
  var timeline = Timeline.new(network)
  loop {
    next = timeline.next_deadline()
    visit(timeline.is_up, minus(next, timeline.now))
    if next == timeline.end { return }
    timeline.advance_to(next)
  }
}

type Timeline {
  now: Nat,
  end: Nat,
  is_up: List<Bool>,
  // When each edge has to flip. If that's the end, the edge is fixed.
  deadlines: List<Nat>,
  is_fixed: List<Bool>,
  // The arcs of edges that weren't fixed when the clock last stopped.
  exits: List<List<Arc>>,
}

fn Timeline.new(network: Network) -> Timeline {
  is_up = rounding.round_by_heads(network)  // Any rounding will do to start with.
  Timeline {
    now: Nat.zero(),
    end: network.denominator,
    deadlines: List.filled_by(is_up.size, edge => {
      if is_up[edge] { network.slacks[edge].down } else { network.slacks[edge].up }
    }),
    is_fixed: network.slacks.map(slack => slack.is_whole()),
    is_up,
    exits: network.exits,
  }
}

fn Timeline.next_deadline(self) -> Nat {
  var next = copy @end
  for deadline in @deadlines {
    if deadline.compare(next) < 0 { next = deadline }
  }

  next
}

// Moves the clock on, and flips every edge that's then due.
fn Timeline.advance_to(edit self, take moment: Nat) {
  @now = moment

  // How much more enters each node than leaves it.
  var surplus = List.filled(@exits.size, 0)
  for node in 0..@exits.size {
    for at in 0..@exits[node].size {
      arc = @exits[node][at]
      if @can_cross(arc) and @deadlines[arc.edge] == @now {
        @flip(arc.edge)
        surplus[node] -= 1
        surplus[arc.to] += 1
      }
    }
  }

  for edit arcs in @exits { arcs.retain(arc => not @is_fixed[arc.edge]) }
  while surplus.any(units => units > 0) { @flip_paths(edit surplus) }
}

// Whether crossing this arc would flip its edge to a side on which it still has time.
fn Timeline.can_cross(self, arc: Arc) -> Bool {
  arc.raises != @is_up[arc.edge] and not @is_fixed[arc.edge]
}

// The edge's time on its other side is what lay between its deadline and the end.
fn Timeline.flip(edit self, edge: Size) {
  @is_up[edge] = not @is_up[edge]
  @deadlines[edge] = @now.add(minus(@end, @deadlines[edge]))
  @is_fixed[edge] = @deadlines[edge] == @end
}

// Passes units from each surplus to its nearest shortage, until those paths are used up. Much of a
// table can be due at once, so the paths share one search.
fn Timeline.flip_paths(edit self, edit surplus: [Int]) {
  // An edge that isn't fixed can be crossed in just one direction.
  var paths = Paths(@exits, node => surplus[node], arc => not @can_cross(arc))
  if paths.stranded > 0 { panic("a surplus can reach a shortage") }

  for start in 0..@exits.size {
    while surplus[start] > 0 {
      end = paths.find(start, @exits, node => surplus[node] < 0, arc => @can_cross(arc)) else break
      for arc in paths.latest { @flip(arc.edge) }
      surplus[start] -= 1
      surplus[end] += 1
    }
  }
}

fn minus(later: Nat, earlier: Nat) -> Nat {
  later.checked_sub(earlier) else panic("a deadline lies between now and the end")
}
