// Laws about several calls. This file is only here for its proofs, and users can't import it.

import ./src/network { Arc, Slack }
import ./src/shift { Shift }

// Makes one step both ways. Weighted by the coin's two chances, the two results average to the
// amount that the edge had before, and the edge stays between the same two whole numbers.
pub fn shift_keeps_the_mean(slacks: [Slack], cycle: [Arc], edge: Size) -> ProofOnly<Bool> {
  require edge < slacks.size
  claim result

  var on_heads = copy slacks, on_tails = copy slacks
  shift = Shift.around(slacks, cycle)
  shift.apply(edit on_heads, cycle, is_heads: true)
  shift.apply(edit on_tails, cycle, is_heads: false)

  coin = shift.coin()
  spec (heads, total) = (coin.heads.value(), coin.total.value())
  proof_only(
    heads <= total
      and heads * on_heads[edge].down.value() + (total - heads) * on_tails[edge].down.value()
        == total * slacks[edge].down.value()
      and on_heads[edge].span() == slacks[edge].span()
      and on_tails[edge].span() == slacks[edge].span()
  )
}
