// Rounded tables of school places, for bench/fit.stet and test/fit_school_places.stet.

import lottery { Fraction, Quota, Share }
import random
import ./quotas { row_limits }

pub data Places { pupils: Size, schools: Size, shares: List<Share>, seats: List<Int> }

// Makes a sound table, in which each pupil's shares add up to 1 and each school's to its seats, and
// rounds it to four decimals. A pupil has three shares. Each is then off by up to `noise` more in
// its last place.
pub fn Places.new(pupils: Size, schools: Size, noise: Int) -> Places {
  denominator = 1_000_000_000
  var rng = random.new(1), rows = List<List<(Int, Int)>>(), totals = List.filled(schools, 0)
  for _ in 0..pupils {
    var chosen = Set<Int>(), left = denominator
    while chosen.size < 3 { chosen.add(rng.below(schools)) }
    var row = List<(Int, Int)>()
    for at, school in chosen.keys() {
      units = if at == 2 { left } else { rng.below(left * 2 / (3 - at)) }
      row.push((school, units))
      totals[school] += units
      left -= units
    }

    rows.push(row)
  }

  // Each school hands its odd part of a seat on to the next, by way of one more pupil.
  for school in 0..schools - 1 {
    missing = (denominator - totals[school] % denominator) % denominator
    rows.push([(school, missing), (school + 1, denominator - missing)])
    totals[school] += missing
    totals[school + 1] += denominator - missing
  }

  var shares = List<Share>()
  for claimant, row in rows {
    for (item, units) in row {
      rounded = (units + 50_000) / 100_000
      spread = min(noise, min(rounded, 10_000 - rounded) / 2)
      amount = Fraction(rounded + rng.between(-spread, spread), 10_000)
      shares.push(Share { claimant, item, amount })
    }
  }

  Places { pupils: rows.size, schools, shares, seats: totals.map(total => total / denominator) }
}

// Each pupil gets at most one place, and no school has more than its seats.
pub fn Places.limits(self, least_per_pupil: Int) -> List<Quota> {
  row_limits(@pupils, least_per_pupil)
    + List.filled_by(@schools, at => Quota { group: :items([at]), at_most: @seats[at] })
}
