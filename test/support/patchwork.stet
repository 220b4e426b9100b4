// Random tables that are made of small patches, for the scripts that time fits.

import lottery { Fraction, Group, Quota, Share }
import random { Rng }
import ./quotas { covers }

// Each patch has up to this many claimants and items of its own.
pub const side = 4

// The first few items are schools, which claimants of every patch have shares of.
pub const schools = 3

const billion = 1_000_000_000

// A patch's quotas cover none of the other patches' shares, and they can all be kept.
pub data Patch { shares: List<Share>, quotas: List<Quota> }

// Makes a table of quarters that keeps its limits, and then puts each share off by up to `noise`
// billionths, which has to be less than a quarter.
pub fn Patch.new(edit rng: Rng, index: Size, noise: Int) -> Patch {
  claimants = List.filled_by(rng.between(1, side), at => index * side + at)
  items = List.filled_by(rng.below(side), at => schools + index * side + at)
  var cells = List<(Int, Int, Int)>()
  for claimant in claimants {
    for item in [rng.below(schools)] + copy items {
      cells.push((claimant, item, rng.between(1, 3)))
    }
  }

  var groups: List<Group> = [:claimants(claimants), :items(copy items)], quotas = List<Quota>()
  for claimant in claimants {
    groups.extend([:claimants([claimant]), :items_for(claimant, copy items)])
  }

  for item in items {
    groups.extend([:items([item]), :claimants_for(item, copy claimants[1..])])
  }

  for group in groups {
    if rng.below(4) == 0 { continue }
    total = cells.sum(((claimant, item, quarters)) => quarters * Int(covers(group, claimant, item)))
    quotas.push(Quota { group, at_least: total / 4, at_most: total.ceil_div(4) })
  }

  var shares = List<Share>()
  for (claimant, item, quarters) in cells {
    amount = Fraction(quarters * billion / 4 + rng.between(-noise, noise), billion)
    shares.push(Share { claimant, item, amount })
  }

  Patch { shares, quotas }
}
