// Fits tables that are too large for the other tests.

import lottery { Fit, FitRefusal, Fraction, Quota, Table }
import random
import ../bench/places { Places }

// Each of these takes from half a second to three, so a minute leaves room for a busy machine.
fn fit_quickly(places: Places, quotas: [Quota]) -> Fit {
  var rows = List.filled(places.pupils, List.filled(places.schools, Fraction(0)))
  for share in places.shares { rows[share.claimant][share.item] = share.amount }

  start = Clock.monotonic()
  fit = Fit.from_rows(rows, quotas, Fraction(1, 10))
  if Clock.monotonic() - start > 1m { panic("a fit took {Clock.monotonic() - start}") }
  fit
}

// There are just enough seats, so every pupil gets one and every school is full.
fn check_schools(noise: Int) {
  places = Places(2_000, 40, noise)
  fit = fit_quickly(places, places.limits(1))
  var rng = random.new(1), taken = List.filled(places.schools, 0)
  awards = fit.table.draw(() => rng.below(2) == 1).awards
  for award in awards { taken[award.item] += award.count }
  if taken != places.seats { panic("a school isn't full") }
  if awards.map(award => award.claimant) != List.filled_by(places.pupils, at => at) {
    panic("a pupil hasn't got one place")
  }
}

// A seat is missing, and everyone is linked by their choices, so every quota is to blame.
fn check_conflict() {
  var places = Places(2_000, 40, 0)
  places.seats[0] -= 1
  _ = fit_quickly(places, places.limits(1)) catch FitRefusal.no_fit(named) {
    if named.size != places.pupils + places.schools { panic("{named.size} quotas are named") }
    return
  }

  panic("there can't be a fit")
}

// With limits on just the rows, there are few sizes of change, so fitting should cost a few times
// as much as making the table. Timing both keeps this independent of the machine.
fn check_many_rows(size: Size) {
  places = Places(size, 40, 0)
  quotas = places.limits(1).filter(quota => quota.group is :claimants(_))
  var start = Clock.monotonic()
  fit = Fit(places.pupils, places.schools, places.shares, quotas, Fraction(1, 10_000))
  fitting = Clock.monotonic() - start

  start = Clock.monotonic()
  _ = Table(places.pupils, places.schools, fit.shares, quotas)
  making = Clock.monotonic() - start
  if fitting > making * 40 { panic("fitting took {fitting}, and making took {making}") }
}

fn main() {
  check_schools(noise: 0)
  check_schools(noise: 900)
  check_conflict()
  check_many_rows(100_000)
}
