// Cuts a fit's network into pieces, which can be balanced apart.
//
// A quota that limits nothing, and is inside none that does, passes on whatever it's given. So its
// node may as well be the hub. And the hub is in balance once every other node is, so nodes that
// only the hub joins have no effect on each other.
//
// A limit that has room to spare can be left out in the same way. If the most even amounts without
// it turn out to keep it, they're the most even with it too. If they don't, it's put back.

import big { Integer, Nat }
import graph { Graph, UnionFind }
import ../arithmetic { least_common_multiple, quotient }
import ./cap_search
import ./conflict { is_suspect }
import ./flow { Bounds, Flow, Link }
import ./strain

// Each quota's link and node have its position. The hub's node comes after them, as do the shares'
// links.
pub type Layout {
  pub readonly links: List<Link>,
  hub: Size,
  // The nodes of the quotas, with each after the one around it.
  outermost_first: List<Size>,
}

// Some quotas, and the links of the shares in them. Both are in order.
pub data Piece { quotas: List<Size>, shares: List<Size> }

// The flow has the piece's links in their order, in a unit that's `fineness` times as fine.
pub data EvenPiece { piece: Piece, flow: Flow, fineness: Nat }

pub fn Layout.new(quota_count: Size, take links: List<Link>) -> Layout {
  steps = List<(Int, Int)>.filled_by(quota_count, node => (node, outer_of(node, links)))
  tree = Graph.from_edges(quota_count + 1, steps) else panic("each link is between two nodes")
  order = tree.reverse_toposort() catch _ { panic("no quota is inside itself") }
  outermost_first = order.map(node => Size(node)).filter(node => node != quota_count)
  Layout { links, hub: quota_count, outermost_first }
}

fn outer_of(node: Size, links: [Link]) -> Size {
  if links[node].from == node { links[node].to } else { links[node].from }
}

// Returns the pieces that no limit links. A share that's in none of them has no reason to change.
fn Layout.unlinked_pieces(self) -> List<Piece> {
  @pieces(@least_rooms(@rooms()).map(room => room is not none))
}

// Takes each node that isn't bound to be the hub. All that's inside a bound node has to be bound.
fn Layout.pieces(self, is_bound: [Bool]) -> List<Piece> {
  var joined = UnionFind.new(), pieces = Map<Size, Piece>()
  for Link { from, to, .. } in @links {
    if is_bound[from] and is_bound[to] { _ = joined.union(from, to) }
  }

  for edge, Link { from, to, .. } in @links {
    node = if is_bound[from] { from } else { to }
    if not is_bound[node] { continue }
    edit piece = pieces.get_or_insert(joined.find(node), Piece { quotas: [], shares: [] })
    if edge < @hub { piece.quotas.push(edge) } else { piece.shares.push(edge) }
  }

  pieces.values()
}

// Makes a network of just this piece, which is laid out as the whole is.
pub fn Layout.flow_of(self, piece: Piece) -> Flow {
  links = (piece.quotas + piece.shares).map(edge => {
    link = @links[edge]
    Link { ..link, from: piece.node_for(link.from), to: piece.node_for(link.to) }
  })

  Flow(piece.quotas.size + 1, links)
}

fn Piece.node_for(self, node: Size) -> Size {
  at = @quotas.partition_point(quota => quota < node)
  if @quotas.get(at) == node { at } else { @quotas.size }
}

// Returns a piece that can't balance under this cap, if there is one. Naming a conflict takes a
// pass for each quota in it, so this is the piece that has the fewest suspects.
pub fn Layout.jammed_piece(self, cap: Nat) -> Piece? {
  jammed = @unlinked_pieces().filter_map(piece => {
    var flow = @flow_of(piece)
    jam = try flow.balance(cap)
    (flow.links.count(link => is_suspect(link, jam)), piece)
  })

  jammed.min_by(((suspects, _)) => suspects)?.1
}

// Evens out the network a piece at a time. It has to be able to balance.
pub fn Layout.even_out(self) -> List<EvenPiece> {
  var rooms = @rooms(), known = Map<Piece, EvenPiece>()
  loop {
    is_bound = strain.reached(@links, rooms, @least_rooms(rooms))
    evened = @pieces(is_bound).map(piece => known.swap_remove(piece) else @evened(piece))
    broken = @broken_by(evened)
    if broken.is_empty() { return evened }

    for node in broken {
      if is_bound[node] { panic("a piece keeps its own quotas") }
      rooms[node] = Integer.from_int(0)
    }

    known.clear()
    for each in take evened { known[each.piece] = each }
  }
}

// Returns how far each quota is from its nearer limit, which is negative if it misses that limit.
fn Layout.rooms(self) -> List<Integer?> {
  @links[..@hub].map(link => lesser(link.bounds.most, link.bounds.least.map(least => least.neg())))
}

fn lesser(a: Integer?, b: Integer?) -> Integer? {
  if a is some(first) and b is some(second) and second.compare(first) < 0 { b } else { a else b }
}

// Returns the least room that each node or one around it has. The hub has no end of it.
fn Layout.least_rooms(self, rooms: [Integer?]) -> List<Integer?> {
  var least = List<Integer?>.filled(@hub + 1, none)
  for node in @outermost_first {
    least[node] = lesser(rooms[node], least[outer_of(node, @links)])
  }

  least
}

// Returns the quotas whose bounds these pieces break between them.
fn Layout.broken_by(self, evened: [EvenPiece]) -> List<Size> {
  common = common_fineness(evened)
  var totals = List.filled(@hub + 1, Integer.from_int(0)), broken = List<Size>()
  for EvenPiece { piece, flow, fineness } in evened {
    factor = quotient(common, fineness).to_integer()
    for at, amount in flow.amounts[piece.quotas.size..] {
      Link { from, to, .. } = @links[piece.shares[at]]
      change = amount.mul(factor)
      for node in [from, to] { totals[node] = totals[node].add(change) }
    }
  }

  unit = common.to_integer()
  for node in reverse @outermost_first {
    outer = outer_of(node, @links)
    totals[outer] = totals[outer].add(totals[node])
    Bounds { least, most } = @links[node].bounds
    is_under = least is some(bound) and totals[node].compare(bound.mul(unit)) < 0
    is_over = most is some(bound) and totals[node].compare(bound.mul(unit)) > 0
    if is_under or is_over { broken.push(node) }
  }

  broken
}

fn Layout.evened(self, take piece: Piece) -> EvenPiece {
  var flow = @flow_of(piece)
  fineness = cap_search.even_out(edit flow) else panic("each piece can balance if the whole can")
  EvenPiece { piece, flow, fineness }
}

// Returns the least fineness that's a multiple of each piece's.
pub fn common_fineness(pieces: [EvenPiece]) -> Nat {
  var common = Nat.from_u64(1)
  for EvenPiece { fineness, .. } in pieces { common = least_common_multiple(common, fineness) }

  common
}
