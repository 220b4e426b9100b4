// Balances a network whose links have bounds, or finds the nodes that keep it from balancing.
//
// Some links also have to keep within a cap, up or down. That's an argument and not part of their
// bounds, since a search tries many caps.

import big { Integer, Nat }
import graph { Graph }
import ../arc { Arc }
import ../paths { Paths }

// A bound of none is no bound.
pub data Bounds { least: Integer? = none, most: Integer? = none }

pub data Link { from: Size, to: Size, bounds: Bounds, is_capped: Bool }

pub type Flow {
  pub readonly links: List<Link>,
  pub readonly amounts: List<Integer>,
  // The arcs that leave each node. A link that's been fixed has none.
  exits: List<List<Arc>>,
  // How much more enters each node than leaves it.
  surpluses: List<Integer>,
}

// Some nodes that have a surplus between them, and no room to pass it on.
pub data Jam {
  is_inside: List<Bool>,
  surplus: Nat,
  // How many links would take more of the surplus out, if the cap were higher.
  capped_exits: Size,
}

// Each link starts as near to 0 as its bounds allow. A capped link's bounds have to allow 0.
pub fn Flow.new(node_count: Size, take links: List<Link>) -> Flow {
  var exits = List.filled(node_count, List<Arc>())
  for edge, Link { from, to, .. } in links {
    exits[from].push(Arc { edge, to, raises: true })
    exits[to].push(Arc { edge, to: from, raises: false })
  }

  zero = Integer.from_int(0)
  amounts = List.filled(links.size, zero)
  var flow = Flow { links, amounts, exits, surpluses: List.filled(node_count, zero) }
  for edge in 0..flow.links.size { flow.keep_bounds(edge) }
  flow
}

pub fn Flow.set_bounds(edit self, edge: Size, take bounds: Bounds) {
  @links[edge].bounds = bounds
  @keep_bounds(edge)
}

fn Flow.keep_bounds(edit self, edge: Size) {
  Bounds { least, most } = @links[edge].bounds
  if least is some(bound) and @amounts[edge].compare(bound) < 0 {
    @raise(edge, bound.sub(@amounts[edge]))
  } else if most is some(bound) and @amounts[edge].compare(bound) > 0 {
    @raise(edge, bound.sub(@amounts[edge]))
  }
}

// Brings each capped link back within the cap, unless it's been fixed.
pub fn Flow.keep_cap(edit self, cap: Nat) {
  for node in 0..@exits.size {
    for at in 0..@exits[node].size {
      edge = @exits[node][at].edge
      if @links[edge].is_capped and @amounts[edge].magnitude.compare(cap) > 0 {
        end = Integer.from_sign_and_magnitude(@amounts[edge].negative, copy cap)
        @raise(edge, end.sub(@amounts[edge]))
      }
    }
  }
}

// Counts everything in units that are `factor` times as fine.
pub fn Flow.refine(edit self, factor: Integer) {
  for edit amount in @amounts { amount = amount.mul(factor) }
  for edit surplus in @surpluses { surplus = surplus.mul(factor) }
  for edit link in @links {
    link.bounds = Bounds {
      least: link.bounds.least.map(least => least.mul(factor)),
      most: link.bounds.most.map(most => most.mul(factor)),
    }
  }
}

// Fixes each link that can't move without some link passing a bound or the cap.
pub fn Flow.fix_forced(edit self, cap: Nat) {
  ranks = @ranks(cap)
  for node in 0..@exits.size { @exits[node].retain(arc => ranks[arc.to] == ranks[node]) }
}

// Ranks the nodes so that there's never room to pass an amount to a higher rank. Two nodes have the
// same rank just when each can pass an amount to the other.
pub fn Flow.ranks(self, cap: Nat) -> List<u32> {
  var steps = List<(Int, Int)>()
  for edge, Link { from, to, .. } in @links {
    if @has_room(edge, true, cap) { steps.push((from, to)) }
    if @has_room(edge, false, cap) { steps.push((to, from)) }
  }

  room = Graph.from_edges(@exits.size, steps) else panic("each link is between two of the nodes")
  room.strongly_connected_components().labels
}

fn Flow.raise(edit self, edge: Size, change: Integer) {
  (from, to) = (@links[edge].from, @links[edge].to)
  @amounts[edge] = @amounts[edge].add(change)
  @surpluses[from] = @surpluses[from].sub(change)
  @surpluses[to] = @surpluses[to].add(change)
}

// Moves each surplus to the nodes that are short. Returns none if that balances every node. No
// capped link may be past the cap to begin with.
//
// It's Dinic's method. The graph package has that too, but only for amounts of 32 bits.
pub fn Flow.balance(edit self, cap: Nat) -> Jam? {
  loop {
    var paths = @paths_to_shortages(cap)
    if paths.nearest_first.is_empty() { return none }
    starts = paths.nearest_first.filter(node => @surpluses[node].sign() > 0)
    if starts.is_empty() { return @jam(cap) }
    for start in starts { @drain(start, edit paths, cap) }
  }
}

fn Flow.paths_to_shortages(self, cap: Nat) -> Paths {
  Paths(@exits, node => @surpluses[node].sign(), arc => @has_room(arc.edge, not arc.raises, cap))
}

// Sends this node's surplus to shortages, until it's gone or these paths are used up.
fn Flow.drain(edit self, start: Size, edit paths: Paths, cap: Nat) {
  while @surpluses[start].sign() > 0 {
    end = paths.find(
      start,
      @exits,
      node => @surpluses[node].negative,
      arc => @has_room(arc.edge, arc.raises, cap),
    ) else return

    @send(start, end, paths.latest, cap)
  }
}

// Sends as much as the surplus, the shortage and the path between them allow.
fn Flow.send(edit self, from: Size, to: Size, path: [Arc], cap: Nat) {
  var most = @surpluses[to].abs()
  if @surpluses[from].compare(most) < 0 { most = @surpluses[from] }
  for Arc { edge, raises, .. } in path {
    room = (@end(edge, raises, cap) else continue).sub(@amounts[edge])
    if room.magnitude.compare(most.magnitude) < 0 { most = room.abs() }
  }

  for Arc { edge, raises, .. } in path {
    @amounts[edge] = if raises { @amounts[edge].add(most) } else { @amounts[edge].sub(most) }
  }

  @surpluses[from] = @surpluses[from].sub(most)
  @surpluses[to] = @surpluses[to].add(most)
}

// Returns how high or low the link's amount may go.
fn Flow.end(self, edge: Size, raises: Bool, cap: Nat) -> Integer? {
  Link { bounds, is_capped, .. } = @links[edge]
  bound = if raises { bounds.most } else { bounds.least }
  if not is_capped or (bound is some(end) and end.magnitude.compare(cap) <= 0) { return bound }
  Integer.from_sign_and_magnitude(not raises, cap)
}

fn Flow.has_room(self, edge: Size, raises: Bool, cap: Nat) -> Bool {
  amount = @amounts[edge]
  is_growing = amount.is_zero() or amount.negative != raises
  is_at_cap = @links[edge].is_capped and is_growing and amount.magnitude.compare(cap) >= 0
  not is_at_cap and not @is_at_bound(edge, raises)
}

fn Flow.is_at_bound(self, edge: Size, raises: Bool) -> Bool {
  bounds = @links[edge].bounds
  if raises {
    bounds.most is some(most) and most == @amounts[edge]
  } else {
    bounds.least is some(least) and least == @amounts[edge]
  }
}

// Gathers all the nodes that the surpluses can reach.
fn Flow.jam(self, cap: Nat) -> Jam {
  var is_inside = @surpluses.map(surplus => surplus.sign() > 0), surplus = Nat.zero(), done = 0
  var nodes = List<Size>.filled_by(is_inside.size, node => node).filter(node => is_inside[node])
  for node in nodes { surplus = surplus.add(@surpluses[node].magnitude) }
  while done < nodes.size {
    for arc in @exits[nodes[done]] {
      if not is_inside[arc.to] and @has_room(arc.edge, arc.raises, cap) {
        nodes.push(arc.to)
        is_inside[arc.to] = true
      }
    }

    done += 1
  }

  capped_exits = nodes.sum(node => {
    @exits[node].count(arc => not is_inside[arc.to] and not @is_at_bound(arc.edge, arc.raises))
  })

  Jam { is_inside, surplus, capped_exits }
}
