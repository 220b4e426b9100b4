// What a table is made of.

import ./fraction { Fraction }

// How much of an item a claimant gets on average. It's a chance if it's at most 1, and 5/2 means
// two units for certain and an even chance of a third. Claimants and items are numbered from 0.
pub data Share { claimant: Int, item: Int, amount: Fraction }

// A piece of a table. Each claimant has a row, and each item has a column.
pub type Part = cell(Int, Int) | row(Int) | column(Int)
