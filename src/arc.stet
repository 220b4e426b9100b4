// One way to cross an edge. Going with the edge raises its amount, and going against it lowers it,
// so a shift around a cycle of arcs keeps every node in balance.
pub data Arc { edge: Size, to: Size, raises: Bool }

pub spec fn Arc.leaves(self, node: Int, ends: [(Size, Size)]) -> Bool {
  @edge < ends.size
    and if @raises {
      ends[@edge].0 == node and ends[@edge].1 == @to
    } else {
      ends[@edge].1 == node and ends[@edge].0 == @to
    }
}
