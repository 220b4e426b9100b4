// Checks that the time to list a lottery grows with the size of the list, and no faster.

import lottery { Fraction, Quota, Share, Table }
import random

// Each outcome should take less time than making the table and drawing once. Timing both keeps this
// independent of the machine, and the factor of 5 leaves room for a busy one.
fn check_listing(name: Str, claimants: Size, items: Size, shares: [Share], quotas: [Quota] = []) {
  var start = Clock.monotonic(), rng = random.new(1)
  table = Table(claimants, items, shares, quotas)
  _ = table.draw(() => rng.below(2) == 1)
  drawing = Clock.monotonic() - start

  start = Clock.monotonic()
  count = table.outcomes().size
  listing = Clock.monotonic() - start
  if listing > drawing * count * 5 {
    panic("{name}: {count} outcomes took {listing}, and making and drawing took {drawing}")
  }
}

// Everyone has one chance in ten of a ticket, so there are just ten outcomes.
fn check_raffle(size: Size) {
  tenth = Fraction(1, 10)
  shares = List.filled_by(size, claimant => Share { claimant, item: 0, amount: tenth })
  check_listing("a raffle", size, 1, shares)
}

// The denominator limits the list's length, so a small one makes many edges flip at once. Each
// claimant has a share of one item from each of `choices` runs, which keeps those items distinct.
fn check_random(claimants: Size, items: Size, choices: Size, denominator: Int, group_size: Size) {
  var rng = random.new(claimants + items), shares = List<Share>()
  for claimant in 0..claimants {
    for run in 0..choices {
      item = run * (items / choices) + rng.below(items / choices)
      amount = Fraction(rng.between(1, denominator - 1), denominator)
      shares.push(Share { claimant, item, amount })
    }
  }

  quotas = blocks(claimants, group_size).map(block => Quota { group: :claimants(block) })
    + blocks(items, group_size).map(block => Quota { group: :items(block) })
  name = "{claimants} by {items}, over {denominator}, in groups of {group_size}"
  check_listing(name, claimants, items, shares, quotas)
}

fn blocks(count: Size, size: Size) -> List<List<Int>> {
  List.filled_by(count / size, block => List.filled_by(size, at => block * size + at))
}

fn main() {
  check_raffle(200_000)

  // These are tall, wide, dense, and sparse with long paths. Each has about 120,000 shares.
  shapes = [(60_000, 2, 2), (2, 60_000, 60_000), (350, 350, 350), (40_000, 40_000, 3)]
  for (claimants, items, choices) in shapes {
    for denominator in [2, 5] {
      for group_size in [1, 1_000] {
        check_random(claimants, items, choices, denominator, group_size)
      }
    }
  }
}
