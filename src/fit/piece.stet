// A part of a fit's layout that's balanced by itself.
//
// A `Flow` knows its nodes and links only by number, and just this file knows how a piece numbers
// them. The quotas' links come before the shares', and the quotas' nodes come before the hub.

import big { Integer, Nat }
import ../arithmetic { least_common_multiple }
import ./cap_search
import ./flow { Flow, Link }
import ./layout { Layout, QuotaLink, ShareLink }

// Some quotas, and the shares in them, by their positions in a layout's two lists. Both are in
// order.
pub data Piece { quotas: List<Size>, share_links: List<Size> }

// Makes a network of just this piece, in which the hub stands for every quota outside it.
pub fn Piece.flow(self, layout: Layout) -> Flow {
  var links = List<Link>()
  links.reserve(@quotas.size + @share_links.size)
  for inner, quota in @quotas {
    QuotaLink { side, outer, bounds } = layout.quota_links[quota]
    around = @node_for(outer)
    (from, to) = if side is :claimants { (around, inner) } else { (inner, around) }
    links.push(Link { from, to, bounds, is_capped: false })
  }

  for at in @share_links {
    ShareLink { from, to, bounds, .. } = layout.share_links[at]
    links.push(Link { from: @node_for(from), to: @node_for(to), bounds, is_capped: true })
  }

  Flow(@hub() + 1, links)
}

fn Piece.hub(self) -> Size { @quotas.size }

fn Piece.node_for(self, node: Size?) -> Size {
  quota = node else return @hub()
  at = @quotas.partition_point(each => each < quota)
  if @quotas.get(at) == quota { at } else { @hub() }
}

// Returns the quota that has this link in the piece's flow.
pub fn Piece.quota_of(self, edge: Size) -> Size { @quotas[edge] }

// A piece with its most even changes, in a unit that's `fineness` times as fine as the layout's.
pub type EvenPiece { pub readonly piece: Piece, flow: Flow, pub readonly fineness: Nat }

// The piece has to be able to balance.
pub fn EvenPiece.new(take piece: Piece, layout: Layout) -> EvenPiece {
  var flow = piece.flow(layout)
  fineness = cap_search.even_out(edit flow) else panic("each piece can balance if the whole can")
  EvenPiece { piece, flow, fineness }
}

// Calls `visit` with each of the piece's share links, and the change to that share.
pub fn EvenPiece.visit_changes(self, layout: Layout, visit: fn(ShareLink, Integer)) {
  for at, change in @flow.amounts[@piece.quotas.size..] {
    visit(layout.share_links[@piece.share_links[at]], change)
  }
}

// Returns how many of `Flow.ranks` the link of each of the piece's quotas climbs, under this cap.
pub fn EvenPiece.climbs(self, cap: Nat) -> List<Int> {
  ranks = @flow.ranks(cap)
  @flow.links[..@piece.quotas.size].map(link => Int(ranks[link.to]) - Int(ranks[link.from]))
}

// Returns the least fineness that's a multiple of each piece's.
pub fn common_fineness(evened: [EvenPiece]) -> Nat {
  var common = Nat.from_u64(1)
  for each in evened { common = least_common_multiple(common, each.fineness) }
  common
}
