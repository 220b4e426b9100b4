// Finds out which bounds keep a network from balancing.

import big { Nat }
import ./flow { Bounds, Flow, Link }

// Frees the links that aren't capped, one by one, unless that would let the flow balance. Returns
// those that it kept, in order. The flow can't balance with their bounds, but it could without any
// one of them.
//
// The flow must be unable to balance, though it could if all those links were free.
pub fn narrow(edit flow: Flow, cap: Nat) -> List<Size> {
  var jam = flow.balance(cap) else panic("the flow can't balance"), kept = List<Size>()
  for edge in 0..flow.links.size {
    Link { from, to, bounds, is_capped } = copy flow.links[edge]
    if is_capped { continue }
    flow.set_bounds(edge, Bounds {})

    // Only a link into or out of the jam can clear it.
    if jam.is_inside[from] == jam.is_inside[to] { continue }
    if flow.balance(cap) is some(remaining) {
      jam = remaining
    } else {
      flow.set_bounds(edge, bounds)
      kept.push(edge)
    }
  }

  kept
}
