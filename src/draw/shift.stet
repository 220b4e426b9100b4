// One step of the rounding: a random shift around a cycle, which changes nothing on average.

import big { Nat }
import ../arc { Arc }
import ./coin { Coin }
import ./network { Slack, are_fractional, has_edge, repeats_no_edge }

// How far the amounts can move each way around a cycle, before some edge on it is whole.
pub data Shift { forward: Nat, backward: Nat }

pub fn Shift.around(slacks: [Slack], cycle: [Arc]) -> Shift {
  claim if are_fractional(cycle, slacks) { result.is_longest(slacks, cycle) }

  Shift {
    forward: room_around(slacks, cycle, is_forward: true),
    backward: room_around(slacks, cycle, is_forward: false),
  }
}

// Heads means forward. The longer way is the less likely one, in just the proportion that makes the
// two cancel.
pub fn Shift.coin(self) -> Coin { Coin { heads: @backward, total: @forward.add(@backward) } }

pub fn Shift.apply(self, edit slacks: [Slack], cycle: [Arc], is_heads: Bool) {
  claim is_shifted(
    old slacks,
    slacks,
    cycle,
    if is_heads { @forward.value() } else { -@backward.value() },
  )

  if is_heads {
    shift(edit slacks, cycle, true, @forward)
  } else {
    shift(edit slacks, cycle, false, @backward)
  }
}

// Returns the longest shift that takes no edge past a whole number.
fn room_around(slacks: [Slack], cycle: [Arc], is_forward: Bool) -> Nat {
  claim if are_fractional(cycle, slacks) {
    is_least_room(result.value(), slacks, cycle, is_forward)
  }

  var tightest = cycle[0]
  for arc in cycle[1..] {
    if room(slacks, arc, is_forward).compare(room(slacks, tightest, is_forward)) < 0 {
      tightest = arc
    }
  }

  room(slacks, tightest, is_forward)
}

fn room(slacks: [Slack], arc: Arc, is_forward: Bool) -> read Nat {
  if arc.raises == is_forward { slacks[arc.edge].up } else { slacks[arc.edge].down }
}

fn shift(edit slacks: [Slack], cycle: [Arc], is_forward: Bool, amount: Nat) {
  spec distance = if is_forward { amount.value() } else { -amount.value() }
  claim is_shifted(old slacks, slacks, cycle, distance)

  for arc in cycle {
    edit slack = slacks[arc.edge]
    if arc.raises == is_forward {
      transfer(edit slack.up, edit slack.down, amount)
    } else {
      transfer(edit slack.down, edit slack.up, amount)
    }
  }
}

fn transfer(edit from: Nat, edit to: Nat, amount: Nat) {
  claim from.value() == (old from).value() - amount.value()
  claim to.value() == (old to).value() + amount.value()

  from = from.checked_sub(amount) else panic("a shift fits every edge of its cycle")
  to = to.add(amount)
}

// How many more times these arcs raise the edge than lower it.
pub spec fn net_raises(arcs: [Arc], edge: Int) -> Int {
  arcs.sum(arc => if arc.edge != edge { 0 } else if arc.raises { 1 } else { -1 })
}

pub spec fn is_shifted(before: [Slack], after: [Slack], arcs: [Arc], distance: Int) -> Bool {
  after.size == before.size and every edge in 0..before.size {
    after[edge].down.value() == before[edge].down.value() + distance * net_raises(arcs, edge)
      and after[edge].up.value() == before[edge].up.value() - distance * net_raises(arcs, edge)
  }
}

pub spec fn Shift.is_longest(self, slacks: [Slack], cycle: [Arc]) -> Bool {
  are_fractional(cycle, slacks)
    and is_least_room(@forward.value(), slacks, cycle, true)
    and is_least_room(@backward.value(), slacks, cycle, false)
}

pub spec fn is_least_room(amount: Int, slacks: [Slack], cycle: [Arc], is_forward: Bool) -> Bool {
  (every arc in cycle { amount <= room_for(arc, slacks, is_forward) })
    and any arc in cycle { amount == room_for(arc, slacks, is_forward) }
}

pub spec fn room_for(arc: Arc, slacks: [Slack], is_forward: Bool) -> Int {
  slack = slacks.get(arc.edge) else return 0
  if arc.raises == is_forward { slack.up.value() } else { slack.down.value() }
}

// A cycle that repeats no edge moves each of its own edges once, and no others.
pub proof fn moves_once(cycle: [Arc], edge: Int) {
  require repeats_no_edge(cycle)
  claim if not has_edge(cycle, edge) { net_raises(cycle, edge) == 0 }
  claim every arc in cycle {
    if arc.edge == edge {
      net_raises(cycle, edge) == if arc.raises { 1 } else { -1 }
    }
  }

  if cycle.size > 0 { moves_once(cycle[..cycle.size - 1], edge) }
}
