// Balances a network so that the largest of its capped amounts is as small as it can be, then the
// second largest, and so on.
//
// Each round finds the least cap under which the network still balances. Some links then have no
// way to move, so they're fixed, and the next round lowers the cap for the rest. A round parts some
// nodes from the others for good, so there are fewer rounds than nodes.

import big { Nat }
import ../arithmetic { quotient }
import ./flow { Flow, Jam }

// The amounts and the cap are whole numbers of a unit, which gets finer whenever the cap needs it.
type Search { cap: Nat, fineness: Nat }

// Returns how many times finer the flow's unit has become, or none if no cap lets it balance.
pub fn even_out(edit flow: Flow) -> Nat? {
  var search = Search { cap: Nat.zero(), fineness: Nat.from_u64(1) }
  while search.lower_cap(edit flow) is some(jam) {
    if not search.raise_cap(edit flow, jam) { return none }
    flow.fix_forced(search.cap)
  }

  search.fineness
}

// Lowers the cap until the flow jams. Returns none if it balances with a cap of 0.
fn Search.lower_cap(edit self, edit flow: Flow) -> Jam? {
  // The next round's cap is seldom far below the last, and a near start saves most of the work. So
  // it takes off a 256th, a 16th and a half before it tries 0.
  for shift in [8, 4, 1, 0] {
    @cap = @cap.checked_sub(@cap.shr(shift)) else panic("a part of the cap is no more than the cap")
    flow.keep_cap(@cap)
    if flow.balance(@cap) is some(jam) { return jam }
  }

  none
}

// Raises the cap to the least at which the flow balances. Returns false if there's none.
//
// A jam can't clear until the cap has risen by its surplus over its exits. So that step never goes
// too far, and this is Newton's method from below.
fn Search.raise_cap(edit self, edit flow: Flow, take first: Jam) -> Bool {
  var jam = first
  loop {
    if jam.capped_exits == 0 { return false }
    exits = Nat.from_u64(u64(jam.capped_exits))

    // Most steps are only on the way, so the unit is left as it is until one would round to 0.
    if jam.surplus.compare(exits) < 0 {
      factor = quotient(exits, exits.gcd(jam.surplus))
      flow.refine(factor.to_integer())
      jam.surplus = jam.surplus.mul(factor)
      @cap = @cap.mul(factor)
      @fineness = @fineness.mul(factor)
    }

    @cap = @cap.add(quotient(jam.surplus, exits))
    jam = flow.balance(@cap) else return true
  }
}
