// Times draws from a rota, in which claimant c has shares of just the items c to c + 3.

import lottery { Fraction, Share, Table }
import random

const claimants = 30_000

// Each row adds up to exactly 1, and so does nearly every column.
fn rota(is_reversed: Bool) -> Table {
  var shares = List<Share>()
  for at in 0..claimants {
    (t, next_t) = (at * at % 997, (at + 1) * (at + 1) % 997)
    (u, next_u) = (at * at % 991, (at + 1) * (at + 1) % 991)
    claimant = if is_reversed { claimants - 1 - at } else { at }
    for step, extra in [t, u - t - next_t, next_t - u - next_u, next_u] {
      shares.push(Share { claimant, item: at + step, amount: Fraction(2_500 + extra, 10_000) })
    }
  }

  Table(claimants, claimants + 3, shares)
}

fn main() {
  for is_reversed in [false, true] {
    table = rota(is_reversed)
    Console.print(if is_reversed { "numbered in reverse" } else { "numbered in order" })
    for seed in 1..=4 {
      var rng = random.new(seed)
      start = Clock.monotonic()
      _ = table.draw(() => rng.below(2) == 1)
      Console.print("  drew with seed {seed} in {Clock.monotonic() - start}")
    }
  }
}
