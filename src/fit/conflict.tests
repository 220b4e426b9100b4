import random
import ./links { capped, link }

fn narrowed(node_count: Size, links: [Link]) -> List<Size> {
  var flow = Flow(node_count, copy links)
  kept = narrow(edit flow, Nat.from_u64(9))
  if flow.balance(Nat.from_u64(9)) is none { panic("the links that are kept still conflict") }
  kept
}

test "a link that has room to spare isn't blamed" {
  expect narrowed(3, [link(0, 1, 2, 5), link(1, 2, 0, 9), link(2, 0, 0, 1)]) == [0, 2]
}

test "every link that's needed is blamed" {
  expect narrowed(2, [link(0, 1, 3, 5), link(1, 0, 0, 1), link(1, 0, 0, 1)]) == [0, 1, 2]
}

test "of two conflicts, just one is blamed" {
  links = [link(0, 1, 2, 5), link(1, 0, 0, 1), link(0, 2, 2, 5), link(2, 0, 0, 1)]
  expect narrowed(3, links) == [2, 3]
}

test "a capped link keeps its bounds, and is never blamed" {
  expect narrowed(2, [link(0, 1, 2, 5), capped(1, 0, 0, 1)]) == [0]
}

// Each pupil needs a place at a school that has too few. The hub is node 0, and the school is
// node 1.
test "of many faults that are alike, just enough are blamed" {
  (spare, places) = (each(0..40), each(0..5))
  pupils = spare + places + 1
  rows = List.filled_by(pupils, at => link(0, 2 + at, 1, 1))
  shares = List.filled_by(pupils, at => capped(2 + at, 1, 0, 1))
  expect narrowed(2 + pupils, rows + [link(1, 0, 0, places)] + shares)
    == List<Size>.filled_by(places + 2, at => spare + at)
}

test "the links that are kept conflict, and none of them is spare" (seed: Int) {
  var rng = random.new(seed)
  node_count = rng.between(2, 12)
  links = List.filled_by(rng.below(40), _ => {
    least = rng.between(-2, 1)
    link(rng.below(node_count), rng.below(node_count), least, least + rng.below(3))
  })

  if can_balance(node_count, links, List<Size>.filled_by(links.size, at => at)) { return }
  kept = narrowed(node_count, links)
  expect kept.is_sorted() and not can_balance(node_count, links, kept)
  for at in 0..kept.size {
    expect can_balance(node_count, links, kept[..at] + kept[at + 1..])
  }
}

fn can_balance(node_count: Size, links: [Link], kept: [Size]) -> Bool {
  var flow = Flow(node_count, links.map(each => Link { ..each, bounds: Bounds {} }))
  for edge in kept { flow.set_bounds(edge, links[edge].bounds) }
  flow.balance(Nat.zero()) is none
}
