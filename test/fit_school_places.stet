// Fits large rounded tables of school places, and refuses one that lacks a seat.

import lottery { Fit, FitRefusal, Fraction, Quota, Share, Table }
import random
import ./support/places { Places }
import ./support/quotas { row_limits }
import ./support/timing { fit_within, time_of }

// Each of these takes from half a second to three, so a minute leaves room for a busy machine.
fn fit_from_rows(places: Places, quotas: [Quota]) -> Fit {
  var rows = List.filled(places.pupils, List.filled(places.schools, Fraction(0)))
  for share in places.shares { rows[share.claimant][share.item] = share.amount }
  fit_within(1m, () => Fit.from_rows(rows, quotas, Fraction(1, 10)))
}

// There are just enough seats, so every pupil gets one and every school is full.
fn check_schools(noise: Int) {
  places = Places(2_000, 40, noise)
  fit = fit_from_rows(places, places.limits(1))
  var rng = random.new(1), taken = List.filled(places.schools, 0)
  awards = fit.table.draw(() => rng.below(2) == 1).awards
  for award in awards { taken[award.item] += award.count }
  if taken != places.seats { panic("a school isn't full") }
  if awards.map(award => award.claimant) != List.filled_by(places.pupils, at => at) {
    panic("a pupil hasn't got one place")
  }
}

// A seat is missing, and everyone is linked by their choices, so every quota is to blame.
fn check_conflict() {
  var places = Places(2_000, 40, 0)
  places.seats[0] -= 1
  _ = fit_from_rows(places, places.limits(1)) catch FitRefusal.no_fit(named) {
    if named.size != places.pupils + places.schools { panic("{named.size} quotas are named") }
    return
  }

  panic("there can't be a fit")
}

// With limits on just the rows, there are few sizes of change, so fitting should cost a few times
// as much as making the table. Timing both keeps this independent of the machine.
fn check_many_rows(size: Size) {
  places = Places(size, 40, 0)
  quotas = row_limits(places.pupils, at_least: 1)
  var fitted = List<Share>()
  fitting = time_of(() => {
    fitted = Fit(places.pupils, places.schools, places.shares, quotas, Fraction(1, 10_000)).shares
  })

  making = time_of(() => { _ = Table(places.pupils, places.schools, fitted, quotas) })
  if fitting > making * 40 { panic("fitting took {fitting}, and making took {making}") }
}

fn main() {
  check_schools(noise: 0)
  check_schools(noise: 900)
  check_conflict()
  check_many_rows(100_000)
}
