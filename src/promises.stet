// The exact totals that a table promises.

import big { Nat }
import ./refusal { Refusal }
import ./share { Part, Share, parts_at }

// Stands for `whole + remainder / denominator`, where the denominator is the table's.
pub data Total { whole: Int, remainder: Nat }

pub data Promises {
  // The shares' least common denominator.
  denominator: Nat,
  // A part that's left out is promised nothing.
  parts: Map<Part, Total>,
}

pub fn Promises.of(shares: [Share]) -> Promises fails Refusal {
  var denominator = Nat.from_u64(1)
  for share in shares { denominator = share.amount.common_denominator(denominator) }

  var parts = Map<Part, Total>()
  for part, units in tally(shares, denominator) { parts[part] = Total.of(units, denominator) }
  Promises { denominator, parts }
}

// Adds up each part's shares, in units of `1 / denominator`.
fn tally(shares: [Share], denominator: Nat) -> Map<Part, Nat> {
  var sums = Map<Part, Nat>()
  for share in shares {
    units = share.amount.numerator_over(denominator)
    for part in parts_at(share.claimant, share.item) {
      edit sum = sums.get_or_insert(part, Nat.zero())
      sum = sum.add(units)
    }
  }

  sums
}

fn Total.of(units: Nat, denominator: Nat) -> Total fails Refusal {
  division = units.div_rem(denominator) else panic("a denominator isn't 0")
  whole = division.quotient.to_integer().to_int() else fail :too_large
  if whole == Int.max_value() and not division.remainder.is_zero() { fail :too_large }
  Total { whole, remainder: division.remainder }
}
