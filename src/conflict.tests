import big { Integer }

fn link(from: Size, to: Size, least: Int, most: Int) -> Link {
  bounds = Bounds { least: Integer.from_int(least), most: Integer.from_int(most) }
  Link { from, to, bounds, is_capped: false }
}

fn narrowed(node_count: Size, links: [Link]) -> List<Size> {
  var flow = Flow(node_count, copy links)
  kept = narrow(edit flow, Nat.from_u64(9))
  if flow.balance(Nat.from_u64(9)) is none { panic("the links that are kept still conflict") }
  kept
}

test "a link that has room to spare isn't blamed" {
  expect narrowed(3, [link(0, 1, 2, 5), link(1, 2, 0, 9), link(2, 0, 0, 1)]) == [0, 2]
}

test "every link that's needed is blamed" {
  expect narrowed(2, [link(0, 1, 3, 5), link(1, 0, 0, 1), link(1, 0, 0, 1)]) == [0, 1, 2]
}

test "of two conflicts, just one is blamed" {
  links = [link(0, 1, 2, 5), link(1, 0, 0, 1), link(0, 2, 2, 5), link(2, 0, 0, 1)]
  expect narrowed(3, links) == [2, 3]
}

test "a capped link keeps its bounds, and is never blamed" {
  expect narrowed(2, [link(0, 1, 2, 5), Link { ..link(1, 0, 0, 1), is_capped: true }]) == [0]
}
