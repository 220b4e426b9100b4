// Checks that a refusal doesn't wait for the faults that it doesn't name, whether or not tight
// limits link them. It's timed against a fit with no limits, which keeps this independent of the
// machine.

import lottery { Fit, FitRefusal, Fraction, Group, Quota, Share }
import random { Rng }
import ./support/patchwork { Patch, schools, side }
import ./support/timing { time_of }

const patch_count = 4_000

// Returns the quotas that the refusal names, or none if there's a fit.
fn conflict_in(shares: [Share], quotas: [Quota]) -> List<Quota>? {
  (claimants, items) = (patch_count * side, schools + patch_count * side)
  _ = Fit(claimants, items, shares, quotas, Fraction(1)) catch FitRefusal.no_fit(named) {
    return named.map(at => quotas[at])
  }

  none
}

// Returns one or more quotas that can't be kept together.
fn fault_in(patch: Patch, edit rng: Rng) -> List<Quota> {
  Share { claimant, item, .. } = patch.shares[0]
  row = Group.claimants([claimant])
  items = patch.shares.filter(share => share.claimant == claimant).map(share => share.item)
  match rng.below(4) {
    0 => [Quota { group: row, at_least: items.size + 1 }]
    1 => [Quota { group: :items_for(claimant, []), at_least: 1 }]
    2 => [
      Quota { group: :items_for(claimant, [item]), at_least: 1 },
      Quota { group: row, at_most: 0 },
    ]
    else => items.map(each => Quota { group: :claimants_for(each, [claimant]), at_most: 0 })
      + [Quota { group: row, at_least: 1 }]
  }
}

// The shares are quarters, and these limits are the whole numbers around each school's total.
fn tight_limits(shares: [Share]) -> List<Quota> {
  quarters = [Fraction(0), Fraction(1, 4), Fraction(1, 2), Fraction(3, 4)]
  List.filled_by(schools, school => {
    total = shares
      .filter(share => share.item == school)
      .sum(share => quarters.find(share.amount) else panic("there's no noise"))
    Quota { group: :items([school]), at_least: total / 4, at_most: total.ceil_div(4) }
  })
}

// About one patch in `rarity` has a fault.
fn check_faults(seed: Int, rarity: Int, is_linked: Bool, is_shuffled: Bool) {
  var rng = random.new(seed), shares = List<Share>(), quotas = List<Quota>()
  for index in 0..patch_count {
    patch = Patch(edit rng, index, noise: 0)
    shares.extend(patch.shares)
    quotas.extend(patch.quotas)
    if rng.below(rarity) == 0 { quotas.append(fault_in(patch, edit rng)) }
  }

  if is_linked { quotas.append(tight_limits(shares)) }
  if is_shuffled { rng.shuffle(edit quotas) }

  unlimited = time_of(() => {
    _ = conflict_in(shares, quotas.map(quota => Quota { group: quota.group }))
  })

  var named = List<Quota>()
  refusing = time_of(() => {
    named = conflict_in(shares, quotas) else panic("there can't be a fit")
  })

  // The factor leaves room for a busy machine.
  if refusing > unlimited * 20 { panic("a refusal took {refusing}, against {unlimited}") }
  if conflict_in(shares, named) is none { panic("the quotas that are named can be kept") }
  for at in 0..named.size {
    if conflict_in(shares, named[..at] + named[at + 1..]) is not none { panic("a quota is spare") }
  }
}

fn main() {
  for seed, rarity in [1, 10, 500] {
    for is_linked in [false, true] {
      for is_shuffled in [false, true] { check_faults(seed, rarity, is_linked, is_shuffled) }
    }
  }
}
