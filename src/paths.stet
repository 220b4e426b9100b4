// Finds paths from the nodes that have a surplus to those that are short.
//
// It's one round of Dinic's method, in which all the paths share one search. draw/timeline.stet
// flips the edges along each path, and fit/flow.stet sends an amount along it.

import ./arc { Arc }

pub type Paths {
  // The nodes that can reach a shortage, with the nearest first, as far as the last surplus.
  pub readonly nearest_first: List<Size>,
  // How many nodes have a surplus, and can't reach a shortage.
  pub readonly stranded: Int,
  // The path that was found last.
  pub readonly latest: List<Arc>,
  // How many arcs each node has to cross to reach a shortage. It's none once that's a dead end.
  distances: List<Size?>,
  // How many exits of each node are known to be of no use.
  tried: List<Size>,
}

// Searches backward from the shortages. A node's sign is positive if it has a surplus, and negative
// if it's short. `can_come_back` says whether there's room to cross an arc the other way.
pub fn Paths.new(
  exits: [List<Arc>],
  sign_at: fn(Size) -> Int,
  can_come_back: fn(Arc) -> Bool,
) -> Paths {
  var order = List<Size>(), distances = List<Size?>.filled(exits.size, none), stranded = 0, done = 0
  for node in 0..exits.size {
    sign = sign_at(node)
    if sign > 0 { stranded += 1 }
    if sign >= 0 { continue }
    order.push(node)
    distances[node] = 0
  }

  while done < order.size and stranded > 0 {
    node = order[done]
    distance = distances[node] else panic("a listed node has a distance")
    for arc in exits[node] {
      if distances[arc.to] is none and can_come_back(arc) {
        order.push(arc.to)
        distances[arc.to] = distance + 1
        if sign_at(arc.to) > 0 { stranded -= 1 }
      }
    }

    done += 1
  }

  Paths { nearest_first: order, stranded, latest: [], distances, tried: List.filled(exits.size, 0) }
}

// Finds a path to a shortage that gets one step nearer with each arc, and returns where it ends.
// Returns none if this round has no more of them from `start`.
pub fn Paths.find(
  edit self,
  start: Size,
  exits: [List<Arc>],
  is_short: fn(Size) -> Bool,
  can_cross: fn(Arc) -> Bool,
) -> Size? {
  @latest.clear()
  loop {
    node = @latest.last()?.to else start
    if is_short(node) { return node }
    if exits[node].get(@tried[node]) is some(arc) {
      is_nearer = @distances[arc.to] is some(distance) and @distances[node] == distance + 1
      if is_nearer and can_cross(arc) { @latest.push(arc) } else { @tried[node] += 1 }
    } else {
      @distances[node] = none
      _ = try @latest.pop()
    }
  }
}
