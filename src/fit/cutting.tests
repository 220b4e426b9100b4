import random { Rng }
import ./cap_search
import ./flow { Flow, Link }
import ./layout { QuotaLink }
import ./links { bounds, written }

const hub: Size? = none

fn row(least: Int? = none, most: Int? = none, outer: Size? = hub) -> QuotaLink {
  QuotaLink { side: :claimants, outer, bounds: bounds(least, most) }
}

fn column(least: Int? = none, most: Int? = none, outer: Size? = hub) -> QuotaLink {
  QuotaLink { ..row(least, most, outer), side: :items }
}

// Each share is given by its two ends, and has plenty of room to move.
fn layout_of(quotas: [QuotaLink], shares: [(Size?, Size?)]) -> Layout {
  share_links = List.filled_by(shares.size, share => {
    ShareLink { share, from: shares[share].0, to: shares[share].1, bounds: bounds(-99, 99) }
  })

  Layout(copy quotas, share_links)
}

// Rows 0 and 1 each have to rise by 2. Each has a share of column 2, and one of a free column.
fn two_rows(shared: QuotaLink) -> Layout {
  layout_of([row(2, 2), row(2, 2), shared], [(0, 2), (0, hub), (1, 2), (1, hub)])
}

const apart: List<Piece> = [
  Piece { quotas: [0], share_links: [0, 1] },
  Piece { quotas: [1], share_links: [2, 3] },
]

const together: List<Piece> = [Piece { quotas: [0, 1, 2], share_links: [0, 1, 2, 3] }]

test "a quota only links its shares if it has a limit" {
  expect unlinked_pieces(two_rows(column())) == apart
  expect unlinked_pieces(two_rows(each(column(most: 50), column(least: -50)))) == together
}

test "a quota is in the piece of one around it, even if it has no limit" {
  layout = layout_of([row(outer: 1), row(least: 1)], [(0, hub), (hub, hub)])
  expect unlinked_pieces(layout) == [Piece { quotas: [0, 1], share_links: [0] }]
}

// Rows 0 and 1 can't both rise, since their column is full. Row 3 has no shares to raise.
test "of the pieces that can't balance, the one with the fewest suspects is chosen" {
  (least, chosen) = each((1, "[3]"), (0, "[0, 1, 2]"))
  layout = layout_of([row(least: 1), row(least: 1), column(most: 1), row(least)], [(0, 2), (1, 2)])
  cap = Nat.from_u64(99)
  expect jammed_piece(layout, cap) is some(piece) and "{piece.quotas}" == chosen
  expect jammed_piece(two_rows(column(0, 0)), cap) is none
}

fn evened_pieces(layout: Layout) -> List<Piece> { even_out(layout).map(each => each.piece) }

test "a limit with room to spare links nothing" {
  expect evened_pieces(two_rows(column(-3, 3))) == apart
  expect evened_pieces(two_rows(column(most: 1))) == together
}

// Each of five rows has to rise by 2, and would put 1 of that in column 5.
test "a limit is put back if the pieces break it between them" {
  (most, piece_count) = each((5, 5), (4, 1))
  shares = List<(Size?, Size?)>.filled_by(10, at => (at / 2, if at % 2 == 0 { 5 } else { hub }))
  layout = layout_of(List.filled(5, row(2, 2)) + [column(most: most)], shares)
  expect even_out(layout).size == piece_count
}

// The bounds are set around some amounts that balance, so they can be kept. Some are tight, and
// others have plenty of room. In a crowded layout, many rows have to rise, and a few columns have
// only upper limits, so it takes several rows to break one.
fn random_layout(edit rng: Rng, is_crowded: Bool) -> Layout {
  rows = rng.between(1, if is_crowded { 40 } else { 12 })
  columns = rng.between(1, if is_crowded { 5 } else { 12 })
  outers = List<Size?>.filled_by(rows + columns, quota => {
    end = if quota < rows { rows } else { rows + columns }
    if quota + 1 < end and rng.below(4) == 0 { rng.between(quota + 1, end - 1) } else { hub }
  })

  var share_links = List<ShareLink>(), totals = List.filled(outers.size, 0)
  for share in 0..rng.below(rows * 3) + columns {
    from: Size? = if rng.below(6) == 0 { hub } else { rng.below(rows) }
    to: Size? = if rng.below(6) == 0 { hub } else { rows + rng.below(columns) }
    amount = rng.between(-2, 5)
    range = bounds(min(amount, -1) - rng.below(4), max(amount, 1) + rng.below(4))
    share_links.push(ShareLink { share, from, to, bounds: range })
    for node in [from, to] { totals[node else continue] += amount }
  }

  var quota_links = List<QuotaLink>()
  for quota, outer in outers {
    if outer is some(around) { totals[around] += totals[quota] }
    has_least = if is_crowded { outer == hub and quota < rows } else { rng.below(2) == 0 }
    has_most = is_crowded or rng.below(2) == 0
    least = if has_least { some(totals[quota] - rng.below(1 << rng.below(4))) } else { none }
    most = if has_most { some(totals[quota] + rng.below(1 << rng.below(4))) } else { none }
    quota_links.push(
      if quota < rows { row(least, most, outer) } else { column(least, most, outer) }
    )
  }

  Layout(quota_links, share_links)
}

// Returns the change to each share, from one flow that's made without any piece.
fn changes_of_whole(layout: Layout) -> List<Text> {
  last = layout.quota_links.size
  var links = layout.share_links.map(link => {
    Link { from: link.from else last, to: link.to else last, bounds: link.bounds, is_capped: true }
  })

  for quota, link in layout.quota_links {
    outer = link.outer else last
    (from, to) = if link.side is :claimants { (outer, quota) } else { (quota, outer) }
    links.push(Link { from, to, bounds: link.bounds, is_capped: false })
  }

  var whole = Flow(last + 1, links)
  fineness = cap_search.even_out(edit whole) else panic("these bounds can be kept")
  whole.amounts[..layout.share_links.size].map(amount => written(amount, fineness))
}

test "the pieces even out just as the whole network does" (seed: Int) {
  var rng = random.new(seed)
  for _ in 0..10 {
    layout = random_layout(edit rng, is_crowded: rng.below(2) == 0)
    var found = List<Text>.filled(layout.share_links.size, "0")
    for evened in even_out(layout) {
      evened.visit_changes(layout, (link, change) => {
        found[link.share] = written(change, evened.fineness)
      })
    }

    expect found == changes_of_whole(layout)
  }
}
