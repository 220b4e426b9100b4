import random { Rng }
import ./links { capped, link, written }

// Rows 0 and 1 each have to rise by 2. Each has a share of column 2, and one of a free column.
fn two_rows(column: Link) -> Layout {
  shares = [capped(0, 2), capped(0, 3), capped(1, 2), capped(1, 3)]
  Layout(3, [link(3, 0, 2, 2), link(3, 1, 2, 2), column] + shares)
}

const apart: List<Piece> = [
  Piece { quotas: [0], shares: [3, 4] },
  Piece { quotas: [1], shares: [5, 6] },
]

const together: List<Piece> = [Piece { quotas: [0, 1, 2], shares: [3, 4, 5, 6] }]

test "a quota only links its shares if it has a limit" {
  expect two_rows(link(2, 3)).unlinked_pieces() == apart
  expect two_rows(each(link(2, 3, most: 50), link(2, 3, least: -50))).unlinked_pieces() == together
}

test "a quota is in the piece of one around it, even if it has no limit" {
  layout = Layout(2, [link(1, 0), link(2, 1, 1), capped(0, 2), capped(2, 2)])
  expect layout.unlinked_pieces() == [Piece { quotas: [0, 1], shares: [2] }]
}

// Rows 0 and 1 can't both rise, since their column is full. Row 3 has no shares to raise.
test "of the pieces that can't balance, the one with the fewest suspects is chosen" {
  crowded = [link(4, 0, 1), link(4, 1, 1), link(2, 4, most: 1)]
  shares = [capped(0, 2), capped(1, 2)]
  cap = Nat.from_u64(99)
  expect Layout(4, crowded + [link(4, 3, 1)] + shares).jammed_piece(cap)?.quotas == [3]
  expect Layout(4, crowded + [link(4, 3, 0)] + shares).jammed_piece(cap)?.quotas == [0, 1, 2]
  expect two_rows(link(2, 3, 0, 0)).jammed_piece(cap) is none
}

fn evened_pieces(layout: Layout) -> List<Piece> { layout.even_out().map(each => each.piece) }

test "a limit with room to spare links nothing" {
  expect evened_pieces(two_rows(link(2, 3, -3, 3))) == apart
  expect evened_pieces(two_rows(link(2, 3, most: 1))) == together
}

// Each of five rows has to rise by 2, and would put 1 of that in column 5.
test "a limit is put back if the pieces break it between them" {
  (most, piece_count) = each((5, 5), (4, 1))
  rows = List.filled_by(5, row => link(6, row, 2, 2))
  shares = List.filled_by(10, at => capped(at / 2, 5 + at % 2))
  expect Layout(6, rows + [link(5, 6, most: most)] + shares).even_out().size == piece_count
}

// The bounds are set around some amounts that balance, so they can be kept. Some are tight, and
// others have plenty of room. In a crowded layout, many rows have to rise, and a few columns have
// only upper limits, so it takes several rows to break one.
fn random_layout(edit rng: Rng, is_crowded: Bool) -> Layout {
  rows = rng.between(1, if is_crowded { 40 } else { 12 })
  columns = rng.between(1, if is_crowded { 5 } else { 12 })
  hub = rows + columns
  outers = List<Size>.filled_by(hub, node => {
    end = if node < rows { rows } else { hub }
    if node + 1 < end and rng.below(4) == 0 { rng.between(node + 1, end - 1) } else { hub }
  })

  var shares = List<Link>(), totals = List.filled(hub + 1, 0)
  for _ in 0..rng.below(rows * 3) + columns {
    from = if rng.below(6) == 0 { hub } else { rng.below(rows) }
    to = if rng.below(6) == 0 { hub } else { rows + rng.below(columns) }
    amount = rng.between(-2, 5)
    shares.push(capped(from, to, min(amount, -1) - rng.below(4), max(amount, 1) + rng.below(4)))
    totals[from] += amount
    totals[to] += amount
  }

  var links = List<Link>()
  for node, outer in outers {
    totals[outer] += totals[node]
    has_least = if is_crowded { outer == hub and node < rows } else { rng.below(2) == 0 }
    has_most = is_crowded or rng.below(2) == 0
    least = if has_least { some(totals[node] - rng.below(1 << rng.below(4))) } else { none }
    most = if has_most { some(totals[node] + rng.below(1 << rng.below(4))) } else { none }
    (from, to) = if node < rows { (outer, node) } else { (node, outer) }
    links.push(link(from, to, least, most))
  }

  Layout(hub, links + shares)
}

test "the pieces even out just as the whole network does" (seed: Int) {
  var rng = random.new(seed)
  for _ in 0..10 {
    layout = random_layout(edit rng, is_crowded: rng.below(2) == 0)
    var whole = Flow(layout.hub + 1, copy layout.links)
    whole_fineness = cap_search.even_out(edit whole) else panic("these bounds can be kept")

    var found = List<Text>.filled(layout.links.size, "0")
    for EvenPiece { piece, flow, fineness } in layout.even_out() {
      for at, edge in piece.shares {
        found[edge] = written(flow.amounts[piece.quotas.size + at], fineness)
      }
    }

    expect found[layout.hub..]
      == whole.amounts[layout.hub..].map(each => written(each, whole_fineness))
  }
}
