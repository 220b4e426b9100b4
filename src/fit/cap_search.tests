import ./flow { Link }
import ./links { capped, link, written }

// Returns the amounts of the capped links.
fn evened(node_count: Size, links: [Link]) -> Text? {
  var flow = Flow(node_count, copy links), words = List<Text>()
  fineness = try even_out(edit flow)
  for edge, amount in flow.amounts {
    if links[edge].is_capped { words.push(written(amount, fineness)) }
  }

  words.join(" ")
}

expect evened(2, [link(0, 1, 0, 0), capped(1, 0), capped(1, 0)]) == "0 0"
expect evened(2, [link(0, 1, 1, 1), capped(1, 0), capped(1, 0), capped(0, 1)]) == "1/3 1/3 -1/3"

expect evened(2, [link(0, 1, 6, 6), capped(1, 0, most: 1), capped(1, 0), capped(1, 0)])
  == "1 5/2 5/2"

expect evened(2, [link(0, 1, 6, 6), capped(1, 0, most: 1), capped(1, 0, most: 4)]) is none

// The least sum of squares would send 2/3 by the direct link.
test "a long way round takes as much as a direct link" {
  links = [link(0, 1, 1, 1), capped(1, 0), capped(1, 2), capped(2, 0)]
  expect evened(3, links) == "1/2 1/2 1/2"
}

test "the smaller amounts are evened out too" {
  links = [link(0, 1, 1, 1), capped(1, 0), capped(1, 2)] + List.filled(3, capped(2, 0))
  expect evened(3, links) == "1/2 1/2 1/6 1/6 1/6"
}
