// What a table is made of.

import ./fraction { Fraction }

// How much of an item a claimant gets on average. It's a chance if it's at most 1, and 5/2 means
// two units for certain and an even chance of a third. Claimants and items are numbered from 0.
pub data Share { claimant: Int, item: Int, amount: Fraction }

// A piece of a table. Each claimant has a row, and each item has a column.
pub type Part = cell(Int, Int) | row(Int) | column(Int)

// Sorts the shares by claimant and then item.
pub fn in_order(shares: [Share]) -> List<Share> {
  claim is_permutation(result, shares) and is_sorted(result)

  shares.sorted_by(share => (share.claimant, share.item))
}

pub spec fn is_sorted(shares: [Share]) -> Bool {
  every at in 1..shares.size {
    (shares[at - 1].claimant, shares[at - 1].item) <= (shares[at].claimant, shares[at].item)
  }
}
