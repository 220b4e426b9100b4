// Laws about several calls. This file is only here for its proofs, and users can't import it.

import big { Nat }
import ./lottery { Assignment, Fit, Fraction, Quota, Share, Table }
import ./src/draw/coin { bits_read }
import ./src/draw/die { bits_of_roll, bits_per_roll, digits_name_one_number, number_of }
import ./src/spec/fit_lemmas { awards_stay_near, highest, lowest, most_even_fits_agree }
import ./src/spec/fit_spec { is_fit, is_most_even, units_of }
import ./src/spec/refusal_spec { is_common_denominator }
import ./src/spec/table_spec { awarded }

// The next two laws say that each cell's mean in a draw is exactly its share. `mean_given` gives
// each string of bits an amount, and it doesn't matter to them how it does so.
//
// First, the amounts of all the strings of any one length average to exactly the share, and each
// lies between the whole numbers on either side of it.
pub proof fn amounts_average_to_the_share(table: Table, claimant: Int, item: Int, length: Size) {
  spec share = table.promised(claimant, item)
  spec denominator = table.denominator()
  claim total_over(table, claimant, item, [], length) == share * 2.power(length)
  claim every bits: List<Bool> {
    share / denominator * denominator
      <= table.mean_given(bits, claimant, item)
      <= (share / denominator + 1) * denominator
  } by {
    table.mean_is_fair(bits, claimant, item)
  }

  table.mean_is_fair([], claimant, item)
  total_is_fair(table, claimant, item, [], length)
}

// Second, if a real draw finishes on a string of bits, each cell gets that string's amount. So the
// draws from all the strings of one length miss the share by at most the chance of running out.
pub fn draw_gives_the_amounts(table: Table, bits: [Bool]) -> Assignment? {
  claim if result is some(drawn) {
    bits_read().is_prefix_of(bits) and table.is_drawn_by(drawn, bits)
  }

  var used: Size = 0
  drawn = table.draw(() => take_bit(bits, edit used)) catch OutOfBits {} { return none }
  prove used <= bits.size and bits_read() == bits[..used]
  drawn
}

data OutOfBits {}

fn take_bit(bits: [Bool], edit used: Size) -> Bool {
  bit = bits.get(used) else fail OutOfBits {}
  used += 1
  bit
}

// Adds up the amounts of every way to follow these bits with `length` more.
spec fn total_over(table: Table, claimant: Int, item: Int, bits: [Bool], length: Int) -> Int {
  if length <= 0 { return table.mean_given(bits, claimant, item) }
  total_over(table, claimant, item, bits + [false], length - 1)
    + total_over(table, claimant, item, bits + [true], length - 1)
}

proof fn total_is_fair(table: Table, claimant: Int, item: Int, bits: [Bool], length: Size) {
  decreases length
  claim total_over(table, claimant, item, bits, length)
    == table.mean_given(bits, claimant, item) * 2.power(length)

  if length > 0 {
    table.mean_is_fair(bits, claimant, item)
    total_is_fair(table, claimant, item, bits + [false], length - 1)
    total_is_fair(table, claimant, item, bits + [true], length - 1)
  }
}

// A fair die gives fair bits, whatever its number of sides. A roll stands for a fixed number of
// bits or for none, and each string of that many is just one roll's, so none is likelier than
// another.
pub proof fn a_die_favors_no_bits(sides: Int, bits: [Bool]) {
  require sides >= 2, bits.size == bits_per_roll(sides)
  claim bits.size >= 1 and 0 <= number_of(bits) < sides
  claim every roll in 0..sides {
    bits_of_roll(sides, roll).size == bits.size or bits_of_roll(sides, roll).is_empty()
  }

  claim every roll in 0..sides {
    (bits_of_roll(sides, roll) == bits) == (roll == number_of(bits))
  } by {
    if roll < 1 << bits.size { digits_name_one_number(roll, bits) }
  }
}

// Whatever a fitted table draws or lists, each cell gets the share that was first given for it,
// rounded up or down. So nobody gets an item that they had no share of, or loses a unit that they
// were certain of.
pub proof fn a_fit_does_no_harm(
  fit: Fit,
  given: [Share],
  quotas: [Quota],
  tolerance: Fraction,
  drawn: Assignment,
  claimant: Int,
  item: Int,
) {
  require fit.is_for(given, quotas, tolerance), fit.table.allows(drawn)
  claim lowest(given, claimant, item)
    <= awarded(drawn.awards, :cell(claimant, item))
    <= highest(given, claimant, item)

  awards_stay_near(drawn.awards, claimant, item, fit.shares, given, fit.table.denominator())
}

// Only one fit is the most even, so any version that keeps its claims gives the same amounts.
pub proof fn the_best_fit_is_unique(
  a: List<Share>,
  b: List<Share>,
  given: [Share],
  quotas: [Quota],
  denominator: Nat,
) {
  require is_common_denominator(denominator.value(), given)
  require is_fit(a, given, quotas, denominator.value()), is_most_even(a, given, quotas)
  require is_fit(b, given, quotas, denominator.value()), is_most_even(b, given, quotas)
  claim every at in 0..given.size {
    units_of(a, at, denominator.value()) == units_of(b, at, denominator.value())
  } by {
    most_even_fits_agree(at, a, b, given, quotas, denominator)
  }
}
