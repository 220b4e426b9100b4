// Checks that the time to list a lottery grows with the size of the list, and no faster.

import lottery { Fraction, Quota, Share, Table }
import random

// Each outcome should take less time than making the table and drawing once. Timing both keeps this
// independent of the machine, and the factor of 5 leaves room for a busy one.
fn check_listing(name: Str, claimants: Size, items: Size, shares: [Share], quotas: [Quota] = []) {
  var start = Clock.monotonic(), rng = random.new(1)
  table = Table(claimants, items, shares, quotas)
  _ = table.draw(() => rng.below(2) == 1)
  drawing = Clock.monotonic() - start

  start = Clock.monotonic()
  count = table.outcomes().size
  listing = Clock.monotonic() - start
  if listing > drawing * count * 5 {
    panic("{name}: {count} outcomes took {listing}, and making and drawing took {drawing}")
  }
}

// Everyone has one chance in ten of a ticket, so there are just ten outcomes.
fn check_raffle(size: Size) {
  tenth = Fraction(1, 10)
  shares = List.filled_by(size, claimant => Share { claimant, item: 0, amount: tenth })
  check_listing("a raffle", size, 1, shares)
}

fn main() { check_raffle(200_000) }
