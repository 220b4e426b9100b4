// Times fits of rounded tables of school places.

import lottery { Fit, FitRefusal, Fraction, Quota, Share }
import random { Rng }

data Places { pupils: Size, schools: Size, shares: List<Share>, seats: List<Int> }

// Makes a sound table, in which each pupil's shares add up to 1 and each school's to its seats, and
// rounds it to four decimals. A pupil has three shares. Each is then off by up to `noise` more in
// its last place.
fn rounded_places(pupils: Size, schools: Size, noise: Int) -> Places {
  one = 1_000_000_000
  var rng = random.new(1), rows = List<List<(Int, Int)>>(), totals = List.filled(schools, 0)
  for _ in 0..pupils {
    var chosen = Set<Int>(), left = one
    while chosen.size < 3 { chosen.add(rng.below(schools)) }
    var row = List<(Int, Int)>()
    for at, school in chosen.keys() {
      units = if at == 2 { left } else { rng.below(left * 2 / (3 - at)) }
      row.push((school, units))
      totals[school] += units
      left -= units
    }

    rows.push(row)
  }

  // Each school hands its odd part of a seat on to the next, by way of one more pupil.
  for school in 0..schools - 1 {
    missing = (one - totals[school] % one) % one
    rows.push([(school, missing), (school + 1, one - missing)])
    totals[school] += missing
    totals[school + 1] += one - missing
  }

  var shares = List<Share>()
  for claimant, row in rows {
    for (item, units) in row {
      rounded = (units + 50_000) / 100_000
      spread = min(noise, min(rounded, 10_000 - rounded) / 2)
      amount = Fraction(rounded + rng.between(-spread, spread), 10_000)
      shares.push(Share { claimant, item, amount })
    }
  }

  Places { pupils: rows.size, schools, shares, seats: totals.map(total => total / one) }
}

fn time(name: Str, places: Places, quotas: [Quota]) {
  start = Clock.monotonic()
  answer = {
    fit = Fit(places.pupils, places.schools, places.shares, quotas, Fraction(1))
    bits = fit.shares.map(share => share.amount.denominator.bit_length()).max() else 0
    "the largest change is {fit.largest_change}, with denominators of up to {bits} bits"
  } catch FitRefusal.no_fit(named) {
    "{named.size} quotas conflict"
  }

  Console.print("  {name}: {Clock.monotonic() - start}, and {answer}")
}

fn limits(places: Places, least_per_pupil: Int, seats: [Int]) -> List<Quota> {
  List.filled_by(places.pupils, at => {
    Quota { group: :claimants([at]), at_least: least_per_pupil, at_most: 1 }
  }) + List.filled_by(places.schools, at => Quota { group: :items([at]), at_most: seats[at] })
}

fn time_all(pupils: Size, schools: Size, noise: Int = 0) {
  places = rounded_places(pupils, schools, noise)
  Console.print("{places.shares.size} shares of {schools} schools, with noise of {noise}")
  time("each pupil gets at most 1", places, limits(places, 0, places.seats))
  time("each gets exactly 1", places, limits(places, 1, places.seats))

  var seats = copy places.seats
  seats[0] -= 1
  time("a seat is missing", places, limits(places, 1, seats))
}

fn main() {
  time_all(2_000, 40)
  time_all(2_000, 40, noise: 900)
  time_all(2_000, 400)
  time_all(5_000, 100)
  time_all(10_000, 200)
  time_all(20_000, 40)
}
