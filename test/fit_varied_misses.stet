// Fits large tables whose rows miss their limits by many different amounts.

import big { Nat }
import lottery { Fit, FitRefusal, Fraction, Quota, Share }
import ./support/quotas { row_limits }
import ./support/timing { fit_within }

const pupils = 100_000
const billion = 1_000_000_000

// Each of these takes a second or two.
fn fit_pupils(shares: [Share], quotas: [Quota], tolerance: Str = "0.001") -> Fit {
  fit_within(10s, () => Fit(pupils, pupils, shares, quotas, Fraction.parse(tolerance)))
}

fn check_answer(fit: Fit, amounts: [Fraction], largest_change: Fraction) {
  if fit.shares.map(share => share.amount) != amounts { panic("the fitted shares are wrong") }
  if fit.largest_change != largest_change { panic("the largest change is {fit.largest_change}") }
}

// The shares have every digit of a float, and each changes by a third of what its row misses by.
fn check_floats() {
  third = Nat.from_u64(10).pow(20)
  denominator = third.mul(Nat.from_u64(3))
  var shares = List<Share>(), amounts = List<Fraction>()
  for claimant in 0..pupils {
    weights = [claimant % 97 + 1, claimant % 89 + 1, claimant % 83 + 1]
    var total = Nat.zero(), row = List<Nat>()
    for item, weight in weights {
      amount = Fraction.parse("{F64(weight) / F64(weights.sum())}")
      shares.push(Share { claimant, item, amount })
      row.push(units_of(amount, denominator))
      total = total.add(units_of(amount, third))
    }

    for units in row {
      fitted = units.add(third).checked_sub(total) else panic("no share falls below 0")
      amounts.push(Fraction.from_big(fitted, denominator))
    }
  }

  check_answer(
    fit_pupils(shares, row_limits(pupils, at_least: 1)),
    amounts,
    Fraction(1, 20_000_000_000_000_000),
  )
}

fn units_of(amount: Fraction, denominator: Nat) -> Nat {
  amount.numerator.mul(denominator).div_rem(amount.denominator)?.quotient
    else panic("it isn't over 0")
}

// No two rows miss by the same amount.
fn check_distinct_misses(school_quotas: [Quota]) {
  var shares = List<Share>(), amounts = List<Fraction>()
  for claimant in 0..pupils {
    miss = claimant + 1
    shares.push(Share { claimant, item: 0, amount: Fraction(1, 2) })
    shares.push(Share { claimant, item: 1, amount: Fraction(billion / 2 - miss, billion) })
    amounts.push(Fraction(billion + miss, 2 * billion))
    amounts.push(Fraction(billion - miss, 2 * billion))
  }

  quotas = row_limits(pupils, at_least: 1) + school_quotas
  check_answer(fit_pupils(shares, quotas), amounts, Fraction(1, 20_000))
  _ = fit_pupils(shares, quotas, "0.00001") catch FitRefusal.over_tolerance(change) {
    if change != Fraction(1, 20_000) { panic("the refusal gives {change}") }
    return
  }

  panic("the tolerance is too small for a fit")
}

// Each flat has two people and two rooms, and misses by an amount of its own.
fn check_flats() {
  var shares = List<Share>(), quotas = row_limits(pupils, at_least: 1)
  for claimant in 0..pupils {
    flat = claimant / 2
    amount = Fraction(billion / 2 - (flat + 1), billion)
    for item in [2 * flat, 2 * flat + 1] { shares.push(Share { claimant, item, amount }) }
  }

  for item in 0..pupils {
    quotas.push(Quota { group: :items([item]), at_least: 1, at_most: 1 })
  }

  halves = List.filled(shares.size, Fraction(1, 2))
  check_answer(fit_pupils(shares, quotas), halves, Fraction(1, 20_000))
}

fn main() {
  check_floats()
  check_distinct_misses([])
  check_distinct_misses([0, 1].map(item => Quota { group: :items([item]), at_most: 60_000 }))
  check_flats()
}
