import random
import ./links { bounds, capped, link }

fn small(number: Integer) -> Int { number.to_int() else panic("the test's numbers are small") }

test "a surplus is held back by the cap, and then by the bounds" {
  links = [link(0, 1, 5, 5), capped(1, 0, -9, 1), capped(0, 1, -9, 9)]
  var flow = Flow(2, copy links)
  expect flow.balance(Nat.from_u64(2))
    == Jam { is_inside: [false, true], surplus: Nat.from_u64(2), capped_exits: 1 }

  expect flow.balance(Nat.from_u64(4)) is none
  expect flow.amounts.map(small) == [5, 1, -4]

  flow.set_bounds(0, bounds(least: 13))
  expect flow.balance(Nat.from_u64(20))
    == Jam { is_inside: [false, true], surplus: Nat.from_u64(3), capped_exits: 0 }
}

// A network can be balanced unless some set of nodes has to take in more than it can let out.
test "what's left in a jam is the most that any set of nodes is forced to keep" (seed: Int) {
  var rng = random.new(seed)
  (node_count, cap) = (rng.between(1, 6), rng.below(4))
  ranges = List.filled_by(rng.below(14), _ => (rng.between(-4, 2), rng.below(7)))
  links = ranges.map(((least, width)) => {
    is_capped = least <= 0 <= least + width and rng.below(2) == 0
    Link { ..link(rng.below(node_count), rng.below(node_count), least, least + width), is_capped }
  })

  ends = List.filled_by(links.size, at => {
    (least, most) = (ranges[at].0, ranges[at].0 + ranges[at].1)
    if links[at].is_capped { (max(least, -cap), min(most, cap)) } else { (least, most) }
  })

  var worst = 0
  for set in 0..(1 << node_count) {
    var kept = 0
    for at, Link { from, to, .. } in links {
      crossing = ((set >> to) & 1) - ((set >> from) & 1)
      kept += crossing * if crossing > 0 { ends[at].0 } else { ends[at].1 }
    }

    worst = max(worst, kept)
  }

  var flow = Flow(node_count, links), surpluses = List.filled(node_count, 0)
  jam = flow.balance(Nat.from_u64(u64(cap)))
  for at, amount in flow.amounts.map(small) {
    expect ends[at].0 <= amount <= ends[at].1
    surpluses[links[at].from] -= amount
    surpluses[links[at].to] += amount
  }

  expect surpluses.sum(surplus => max(surplus, 0)) == worst
  expect jam?.surplus == if worst > 0 { some(Nat.from_u64(u64(worst))) } else { none }
}
