// Each edge can only be crossed forward. Returns the paths from node 0, using up each one's edges.
fn paths_from_first(signs: [Int], edges: [(Size, Size)]) -> (List<List<Size>>, Int) {
  var exits = List.filled(signs.size, List<Arc>()), is_used = List.filled(edges.size, false)
  for edge, (from, to) in edges {
    exits[from].push(Arc { edge, to, raises: true })
    exits[to].push(Arc { edge, to: from, raises: false })
  }

  var paths = Paths(exits, node => signs[node], arc => not arc.raises), found = List<List<Size>>()
  while paths.find(0, exits, node => signs[node] < 0, arc => arc.raises and not is_used[arc.edge])
      is some(end) {
    for arc in paths.latest { is_used[arc.edge] = true }
    found.push(paths.latest.map(arc => arc.to))
    expect paths.latest.last()?.to == end
  }

  (found, paths.stranded)
}

test "one search finds every shortest path, and leaves a longer one for the next" {
  edges: List<(Size, Size)> = [(0, 4), (4, 1), (0, 1), (0, 2), (1, 3), (1, 3), (2, 3)]
  expect paths_from_first([1, 0, 0, -1, 0], edges) == ([[1, 3], [2, 3]], 0)
}

test "a surplus that can't reach a shortage is stranded" {
  expect paths_from_first([1, -1, 1], [(1, 0), (2, 1)]) == ([], 1)
}
