// Finds out which bounds keep a network from balancing.

import big { Nat }
import ./flow { Bounds, Flow, Jam, Link }

// Frees the links that aren't capped, in order, unless that would let the flow balance. Returns
// those that it kept, in order. The flow can't balance with their bounds, but it could without any
// one of them.
//
// The flow must be unable to balance, though it could if all those links were free.
pub fn narrow(edit flow: Flow, cap: Nat) -> List<Size> {
  var jam = flow.balance(cap) else panic("the flow can't balance"), kept = List<Size>()

  // Each try takes a pass over the network, and there may be far more faults than will be kept. So
  // a batch doubles once the flow has stayed jammed twice running, and is halved when it doesn't.
  var next = 0, batch_size = 1, streak = 0
  loop {
    batch = free_suspects(edit flow, jam, next, batch_size)
    (last, _) = batch.last() else return kept
    if flow.balance(cap) is some(remaining) {
      jam = remaining
      next = last + 1
      streak += 1
      if streak > 1 { batch_size *= 2 }
      continue
    }

    streak = 0
    batch_size = batch.size.ceil_div(2)
    if batch.size == 1 {
      kept.push(last)
      next = last + 1
    }

    for (edge, bounds) in batch { flow.set_bounds(edge, bounds) }
  }
}

// Frees the links that aren't capped, from `start` on, until it has freed this many suspects.
// Returns those, with the bounds that they had.
fn free_suspects(edit flow: Flow, jam: Jam, start: Size, count: Int) -> List<(Size, Bounds)> {
  var suspects = List<(Size, Bounds)>()
  for edge in start..flow.links.size {
    if flow.links[edge].is_capped { continue }
    if is_suspect(flow.links[edge], jam) { suspects.push((edge, flow.links[edge].bounds)) }
    flow.set_bounds(edge, Bounds {})
    if suspects.size == count { break }
  }

  suspects
}

// Only freeing a link into or out of the jam can clear it.
pub fn is_suspect(link: Link, jam: Jam) -> Bool {
  not link.is_capped and jam.is_inside[link.from] != jam.is_inside[link.to]
}
