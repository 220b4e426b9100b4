// Cuts a fit's network into pieces, which can be balanced apart.
//
// A quota that limits nothing, and is inside none that does, passes on whatever it's given. So its
// node may as well be the hub. And the hub is in balance once every other node is, so nodes that
// only the hub joins have no effect on each other.
//
// A limit that has room to spare can be left out in the same way. If the most even amounts without
// it turn out to keep it, they're the most even with it too. If they don't, it's put back.

import big { Integer, Nat }
import graph { UnionFind }
import ../arithmetic { quotient }
import ./conflict { is_suspect }
import ./flow { Bounds }
import ./layout { Layout, ShareLink }
import ./piece { EvenPiece, Piece, common_fineness }
import ./strain

// Returns a piece that can't balance under this cap, if there is one. Naming a conflict takes a
// pass for each quota in it, so this is the piece that has the fewest suspects.
pub fn jammed_piece(layout: Layout, cap: Nat) -> Piece? {
  jammed = unlinked_pieces(layout).filter_map(piece => {
    var flow = piece.flow(layout)
    jam = try flow.balance(cap)
    (flow.links.count(link => is_suspect(link, jam)), piece)
  })

  jammed.min_by(((suspects, _)) => suspects)?.1
}

// Evens out the network a piece at a time. It has to be able to balance.
pub fn even_out(layout: Layout) -> List<EvenPiece> {
  var rooms = layout.rooms(), known = Map<Piece, EvenPiece>()
  loop {
    is_bound = strain.reached(layout.joins, rooms, layout.least_rooms(rooms))
    evened =
      cut(layout, is_bound).map(piece => { known.swap_remove(piece) else EvenPiece(piece, layout) })

    broken = broken_quotas(layout, evened)
    if broken.is_empty() { return evened }

    for quota in broken {
      if is_bound[quota] { panic("a piece keeps its own quotas") }
      rooms[quota] = Integer.from_int(0)
    }

    known.clear()
    for each in take evened { known[each.piece] = each }
  }
}

// Returns the pieces that no limit links. A share that's in none of them has no reason to change.
fn unlinked_pieces(layout: Layout) -> List<Piece> {
  cut(layout, layout.least_rooms(layout.rooms()).map(room => room is not none))
}

// Takes each quota that isn't bound to be the hub. All that's inside a bound quota has to be bound.
fn cut(layout: Layout, is_bound: [Bool]) -> List<Piece> {
  var joined = UnionFind.new(), pieces = Map<Size, Piece>()
  for (a, b) in layout.joins {
    if is_bound[a] and is_bound[b] { _ = joined.union(a, b) }
  }

  for quota in 0..is_bound.size {
    if not is_bound[quota] { continue }
    edit piece = pieces.get_or_insert(joined.find(quota), Piece { quotas: [], share_links: [] })
    piece.quotas.push(quota)
  }

  for at, ShareLink { from, to, .. } in layout.share_links {
    quota = if_bound(from, is_bound) else if_bound(to, is_bound) else continue
    pieces[joined.find(quota)].share_links.push(at)
  }

  pieces.values()
}

fn if_bound(node: Size?, is_bound: [Bool]) -> Size? {
  if is_bound[try node] { node } else { none }
}

// Returns the quotas whose bounds these pieces break between them.
fn broken_quotas(layout: Layout, evened: [EvenPiece]) -> List<Size> {
  common = common_fineness(evened)
  var totals = List.filled(layout.quota_links.size, Integer.from_int(0)), broken = List<Size>()
  for each in evened {
    factor = quotient(common, each.fineness).to_integer()
    each.visit_changes(layout, (link, change) => {
      scaled = change.mul(factor)
      for node in [link.from, link.to] {
        if node is some(quota) { totals[quota] = totals[quota].add(scaled) }
      }
    })
  }

  unit = common.to_integer()
  for quota in reverse layout.outermost_first {
    link = layout.quota_links[quota]
    if link.outer is some(outer) { totals[outer] = totals[outer].add(totals[quota]) }
    Bounds { least, most } = link.bounds
    is_under = least is some(bound) and totals[quota].compare(bound.mul(unit)) < 0
    is_over = most is some(bound) and totals[quota].compare(bound.mul(unit)) > 0
    if is_under or is_over { broken.push(quota) }
  }

  broken
}
