// Runs tables that are too large for the other tests: a long cycle, deep quotas and a long list.

import lottery { Assignment, Fraction, Quota, Share, Table }
import random

fn draw(table: Table) -> Assignment {
  var rng = random.new(1)
  table.draw(() => rng.below(2) == 1)
}

// Everyone has half of their own room and half of the next, so either all move or nobody does.
fn check_long_cycle(size: Size) {
  var shares = List<Share>()
  for claimant in 0..size {
    for item in [claimant, (claimant + 1) % size] {
      shares.push(Share { claimant, item, amount: Fraction(1, 2) })
    }
  }

  table = Table(size, size, shares)
  awards = draw(table).awards
  moved = awards.count(award => award.item != award.claimant)
  if awards.size != size or 0 < moved < size { panic("{moved} of {awards.size} moved") }
  if table.outcomes().size != 2 { panic("a single cycle has two outcomes") }
}

// A quota on every prefix of a queue puts one winner in each run of seven.
fn check_deep_quotas(size: Size) {
  quotas = List.filled_by(size, last => {
    Quota { group: :claimants(List.filled_by(last + 1, claimant => claimant)) }
  })

  rows = List.filled(size, List.filled(1, Fraction(1, 7)))
  blocks = draw(Table.from_rows(rows, quotas)).awards.map(award => award.claimant / 7)
  if blocks != List.filled_by(size / 7, block => block) { panic("the winners aren't spread out") }
}

// The rows have unrelated denominators, so nearly every cell needs an outcome of its own.
fn check_long_list(size: Size) {
  var rng = random.new(2), shares = List<Share>()
  for claimant in 0..size {
    weights = List.filled_by(size, _ => rng.between(1, 100))
    for item, weight in weights {
      shares.push(Share { claimant, item, amount: Fraction(weight, weights.sum()) })
    }
  }

  outcomes = Table(size, size, shares).outcomes()
  if outcomes.size > size * size + 1 { panic("{outcomes.size} outcomes are too many") }
  if outcomes.any(outcome => outcome.assignment.awards.size != size) { panic("a row is unfilled") }
}

fn main() {
  check_long_cycle(100_000)
  check_deep_quotas(1_400)
  check_long_list(60)
}
