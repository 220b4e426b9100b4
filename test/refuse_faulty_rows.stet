// Refuses fits of large tables in which many quotas are at fault.

import lottery { Fit, FitRefusal, Fraction, Quota, Share }
import ./support/quotas { row_limits }
import ./support/timing { fit_within }

const pupils = 100_000

// Each of these takes about a second.
fn conflict_in(shares: [Share], quotas: [Quota]) -> List<Int> {
  tolerance = Fraction(1, 1_000)
  _ = fit_within(
    10s,
    () => Fit(pupils, pupils, shares, quotas, tolerance),
  ) catch FitRefusal.no_fit(named) {
    return named
  }

  panic("there can't be a fit")
}

fn three_each(amount: Fraction) -> List<Share> {
  List.filled_by(3 * pupils, at => Share { claimant: at / 3, item: at % 3, amount })
}

// Every tenth pupil has to get a place, but hasn't applied.
fn check_empty_rows() {
  shares = three_each(Fraction.parse("0.3333")).filter(share => share.claimant % 10 != 0)
  named = conflict_in(shares, row_limits(pupils, at_least: 1))
  if named.size != 1 or named[0] % 10 != 0 { panic("quotas {named} are named") }
}

fn check_percentages() {
  named = conflict_in(three_each(Fraction.parse("33.33")), row_limits(pupils, at_least: 0))
  if named.size != 1 { panic("quotas {named} are named") }
}

// Each two pupils have to get a place, and have only one between them.
fn check_pairs() {
  half = Fraction(1, 2)
  shares = List.filled_by(pupils, claimant => Share { claimant, item: claimant / 2, amount: half })
  places = List.filled_by(pupils / 2, item => Quota { group: :items([item]), at_most: 1 })
  named = conflict_in(shares, row_limits(pupils, at_least: 1) + places)
  item = named[0] / 2
  if named != [2 * item, 2 * item + 1, pupils + item] { panic("quotas {named} are named") }
}

fn main() {
  check_empty_rows()
  check_percentages()
  check_pairs()
}
