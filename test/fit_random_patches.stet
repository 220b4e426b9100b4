// Checks that patches of a table that no tight limit links are fitted together just as they are one
// by one, and about as quickly. Timing both keeps this independent of the machine.

import lottery { Fit, Fraction, Group, Quota, Share }
import random
import ./support/patchwork { Patch, schools, side }
import ./support/quotas { covers }
import ./support/timing { time_of }

const patch_count = 3_000

fn fit(shares: [Share], quotas: [Quota]) -> List<Share> {
  Fit(patch_count * side, schools + patch_count * side, shares, quotas, Fraction(1)).shares
}

// Returns the group's total, rounded down.
fn total_of(group: Group, shares: [Share]) -> Int {
  covered = shares.filter(share => covers(group, share.claimant, share.item))
  covered.sum(share => to_float(share.amount)).to_int() else panic("a total is small")
}

fn to_float(amount: Fraction) -> F64 {
  amount.numerator.to_integer().divide_to_float(amount.denominator.to_integer())
    else panic("a share is small")
}

// Both the given and the fitted shares keep these limits, with a hundred places to spare.
fn with_room(group: Group, given: [Share], fitted: [Share]) -> Quota {
  (before, after) = (total_of(group, given), total_of(group, fitted))
  Quota { group, at_least: min(before, after) - 100, at_most: max(before, after) + 101 }
}

fn check_patches(seed: Int, noise: Int) {
  var rng = random.new(seed), patches = List<Patch>(), apart = List<Share>()
  for index in 0..patch_count { patches.push(Patch(edit rng, index, noise)) }

  one_by_one = time_of(() => {
    for patch in patches { apart.append(fit(patch.shares, patch.quotas)) }
  })

  shares = patches.flat_map(patch => patch.shares)
  groups = List.filled_by(schools, school => Group.items([school]))
    + [Group.items([0, 1]), Group.claimants(List.filled_by(patch_count * side, at => at))]
  unlimited = groups.map(group => Quota { group })
  roomy = groups.map(group => with_room(group, shares, apart))
  for (name, across) in [("no", List<Quota>()), ("unlimited", unlimited), ("roomy", roomy)] {
    var quotas = patches.flat_map(patch => patch.quotas) + across
    rng.shuffle(edit quotas)

    var together = List<Share>()
    taken = time_of(() => { together = fit(shares, quotas) })
    if together != apart {
      panic("with {name} quotas across the patches, the fit is different")
    }

    // The factor leaves room for a busy machine.
    if taken > one_by_one * 10 {
      panic("with {name} quotas across the patches, a fit took {taken}, against {one_by_one}")
    }
  }
}

fn main() {
  for seed, noise in [3, 100_000, 200_000_000] { check_patches(seed, noise) }
}
