// Runs tables that are too large for the other tests: a long cycle, deep quotas, a long list and a
// raffle with dice.

import lottery { Assignment, Fraction, Quota, Share, Table }
import random

fn draw(table: Table) -> Assignment {
  var rng = random.new(1)
  table.draw(() => rng.below(2) == 1)
}

// Everyone has half of their own room and half of the next, so either all move or nobody does.
fn check_long_cycle(size: Size) {
  var shares = List<Share>()
  for claimant in 0..size {
    for item in [claimant, (claimant + 1) % size] {
      shares.push(Share { claimant, item, amount: Fraction(1, 2) })
    }
  }

  table = Table(size, size, shares)
  awards = draw(table).awards
  moved = awards.count(award => award.item != award.claimant)
  if awards.size != size or 0 < moved < size { panic("{moved} of {awards.size} moved") }
  if table.outcomes().size != 2 { panic("a single cycle has two outcomes") }
}

// A quota on every prefix of a queue puts one winner in each run of seven.
fn check_deep_quotas(size: Size) {
  quotas = List.filled_by(size, last => {
    Quota { group: :claimants(List.filled_by(last + 1, claimant => claimant)) }
  })

  rows = List.filled(size, List.filled(1, Fraction(1, 7)))
  blocks = draw(Table.from_rows(rows, quotas)).awards.map(award => award.claimant / 7)
  if blocks != List.filled_by(size / 7, block => block) { panic("the winners aren't spread out") }
}

// The rows have unrelated denominators, so nearly every cell needs an outcome of its own.
fn check_long_list(size: Size) {
  var rng = random.new(2), shares = List<Share>()
  for claimant in 0..size {
    weights = List.filled_by(size, _ => rng.between(1, 100))
    for item, weight in weights {
      shares.push(Share { claimant, item, amount: Fraction(weight, weights.sum()) })
    }
  }

  outcomes = Table(size, size, shares).outcomes()
  if outcomes.size > size * size + 1 { panic("{outcomes.size} outcomes are too many") }
  if outcomes.any(outcome => outcome.assignment.awards.size != size) { panic("a row is unfilled") }
}

// Half of the claimants win, and each pair of them takes one bit.
fn check_many_rolls(size: Size, sides: Int, bits_per_roll: Int) {
  table = Table.from_rows(List.filled(size, List.filled(1, Fraction(1, 2))))
  var rng = random.new(3), used = 0
  drawn = table.draw_with_dice(sides, () => {
    roll = rng.below(sides)
    if roll < 1 << bits_per_roll { used += 1 }
    roll
  })

  if drawn.awards.size != size / 2 { panic("{drawn.awards.size} of {size} won") }
  if used != (size / 2).ceil_div(bits_per_roll) { panic("{used} rolls were used") }
}

fn main() {
  check_long_cycle(100_000)
  check_deep_quotas(1_400)
  check_long_list(60)
  check_many_rolls(200_000, 6, bits_per_roll: 2)
  check_many_rolls(200_000, Int.max_value(), bits_per_roll: 62)
}
