// Laws about several calls. This file is only here for its proofs, and users can't import it.

import ./lottery { Assignment, Table }
import ./src/coin { bits_read }
import ./src/network { Arc, Slack }
import ./src/shift { Shift }

// The next two laws say that each cell's mean in a draw is exactly its share. `mean_given` gives
// each string of bits an amount, and it doesn't matter to them how it does so.
//
// First, the amounts of all the strings of any one length average to exactly the share, and each
// lies between the whole numbers on either side of it.
pub proof fn amounts_average_to_the_share(table: Table, claimant: Int, item: Int, length: Size) {
  spec share = table.promised(claimant, item)
  spec one = table.denominator()
  claim total_over(table, claimant, item, [], length) == share * 2.power(length)
  claim every bits: List<Bool> {
    share / one * one <= table.mean_given(bits, claimant, item) <= (share / one + 1) * one
  } by {
    table.mean_is_fair(bits, claimant, item)
  }

  table.mean_is_fair([], claimant, item)
  total_is_fair(table, claimant, item, [], length)
}

// Second, if a real draw finishes on a string of bits, each cell gets that string's amount. So the
// draws from all the strings of one length miss the share by at most the chance of running out.
pub fn draw_gives_the_amounts(table: Table, bits: [Bool]) -> Assignment? {
  claim if result is some(drawn) {
    bits_read().is_prefix_of(bits) and table.is_drawn_by(drawn, bits)
  }

  var used: Size = 0
  drawn = table.draw(() => take_bit(bits, edit used)) catch OutOfBits {} { return none }
  prove used <= bits.size and bits_read() == bits[..used]
  drawn
}

data OutOfBits {}

fn take_bit(bits: [Bool], edit used: Size) -> Bool {
  bit = bits.get(used) else fail OutOfBits {}
  used += 1
  bit
}

// Adds up the amounts of every way to follow these bits with `length` more.
spec fn total_over(table: Table, claimant: Int, item: Int, bits: [Bool], length: Int) -> Int {
  if length <= 0 { return table.mean_given(bits, claimant, item) }
  total_over(table, claimant, item, bits + [false], length - 1)
    + total_over(table, claimant, item, bits + [true], length - 1)
}

proof fn total_is_fair(table: Table, claimant: Int, item: Int, bits: [Bool], length: Size) {
  decreases length
  claim total_over(table, claimant, item, bits, length)
    == table.mean_given(bits, claimant, item) * 2.power(length)

  if length > 0 {
    table.mean_is_fair(bits, claimant, item)
    total_is_fair(table, claimant, item, bits + [false], length - 1)
    total_is_fair(table, claimant, item, bits + [true], length - 1)
  }
}

// Makes one step both ways. Weighted by the coin's two chances, the two results average to the
// amount that the edge had before, and the edge stays between the same two whole numbers.
pub fn shift_keeps_the_mean(slacks: [Slack], cycle: [Arc], edge: Size) -> ProofOnly<Bool> {
  require edge < slacks.size
  claim result

  var on_heads = copy slacks, on_tails = copy slacks
  shift = Shift.around(slacks, cycle)
  shift.apply(edit on_heads, cycle, is_heads: true)
  shift.apply(edit on_tails, cycle, is_heads: false)

  coin = shift.coin()
  spec (heads, total) = (coin.heads.value(), coin.total.value())
  proof_only(
    heads <= total
      and heads * on_heads[edge].down.value() + (total - heads) * on_tails[edge].down.value()
        == total * slacks[edge].down.value()
      and on_heads[edge].span() == slacks[edge].span()
      and on_tails[edge].span() == slacks[edge].span()
  )
}
