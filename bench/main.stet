// Times the package on large tables.

import lottery { Fraction, Quota, Share, Table }
import random

// Each claimant's chances add up to 1, spread over `choices` items by random weights from 1 to
// `spread`. The more those vary, the longer the shares' common denominator is.
fn random_shares(claimants: Size, items: Size, choices: Size, spread: Int) -> List<Share> {
  var rng = random.new(1), shares = List<Share>()
  for claimant in 0..claimants {
    var chosen = Set<Int>()
    while chosen.size < choices { chosen.add(rng.below(items)) }
    weights = List.filled_by(choices, _ => rng.between(1, spread))
    total = weights.sum()
    for at, item in chosen.keys() {
      shares.push(Share { claimant, item, amount: Fraction(weights[at], total) })
    }
  }

  shares
}

// Groups the claimants by tens and by hundreds, and the items by tens.
fn blocks(claimants: Size, items: Size) -> List<Quota> {
  List.filled_by(claimants / 10, at => Quota { group: :claimants(block(at, 10)) })
    + List.filled_by(claimants / 100, at => Quota { group: :claimants(block(at, 100)) })
    + List.filled_by(items / 10, at => Quota { group: :items(block(at, 10)) })
}

fn block(index: Int, size: Size) -> List<Int> { List.filled_by(size, at => index * size + at) }

fn time(claimants: Size, items: Size, choices: Size, spread: Int, should_list: Bool) {
  shares = random_shares(claimants, items, choices, spread)
  Console.print("{claimants} by {items}, with {shares.size} shares of weights up to {spread}")

  var start = Clock.monotonic()
  table = Table(claimants, items, shares, blocks(claimants, items))
  Console.print("  made in {Clock.monotonic() - start}")

  start = Clock.monotonic()
  var rng = random.new(2)
  drawn = table.draw(() => rng.below(2) == 1)
  Console.print("  drew {drawn.awards.size} awards in {Clock.monotonic() - start}")

  if not should_list { return }
  start = Clock.monotonic()
  outcomes = table.outcomes()
  Console.print("  listed {outcomes.size} outcomes in {Clock.monotonic() - start}")
}

fn main() {
  time(100, 100, 100, 100, should_list: true)
  time(300, 300, 300, 1, should_list: true)
  time(1_000, 100, 10, 10, should_list: true)
  time(1_000, 1_000, 1_000, 1, should_list: false)
  time(1_000, 1_000, 1_000, 3, should_list: false)
  time(100_000, 1_000, 10, 10, should_list: false)
  time(100_000, 100_000, 3, 10, should_list: false)
}
