// Times fits of rounded tables of school places, and of full square tables.

import lottery { Fit, FitRefusal, Fraction, Quota, Share }
import random
import ../test/support/places { Places }

fn time(name: Str, places: Places, quotas: [Quota]) {
  start = Clock.monotonic()
  answer = {
    fit = Fit(places.pupils, places.schools, places.shares, quotas, Fraction(1))
    bits = fit.shares.map(share => share.amount.denominator.bit_length()).max() else 0
    "the largest change is {fit.largest_change}, with denominators of up to {bits} bits"
  } catch FitRefusal.no_fit(named) {
    "{named.size} quotas conflict"
  }

  Console.print("  {name}: {Clock.monotonic() - start}, and {answer}")
}

fn time_all(pupils: Size, schools: Size, noise: Int = 0) {
  var places = Places(pupils, schools, noise)
  Console.print("{places.shares.size} shares of {schools} schools, with noise of {noise}")
  time("each pupil gets at most 1", places, places.limits(0))
  time("each gets exactly 1", places, places.limits(1))

  places.seats[0] -= 1
  time("a seat is missing", places, places.limits(1))
}

// Scales random weights until each row and column adds up to 1, and rounds them to four decimals.
fn time_square(size: Size) {
  var rng = random.new(1), weights = List.filled_by(size * size, _ => rng.float())
  for round in 0..40 {
    (line_step, cell_step) = if round % 2 == 0 { (size, 1) } else { (1, size) }
    for line in 0..size {
      cells = List.filled_by(size, at => line * line_step + at * cell_step)
      total = cells.sum(cell => weights[cell])
      for cell in cells { weights[cell] /= total }
    }
  }

  shares = List.filled_by(weights.size, at => {
    Share { claimant: at / size, item: at % size, amount: Fraction.parse(weights[at].to_fixed(4)) }
  })

  places = Places { pupils: size, schools: size, shares, seats: List.filled(size, 1) }
  Console.print("a full table of {size} by {size}")
  time("each row and column gets exactly 1", places, places.limits(1)
    .map(quota => Quota { ..quota, at_least: 1 }))
}

fn main() {
  time_all(2_000, 40)
  time_all(2_000, 40, noise: 900)
  time_all(2_000, 400)
  time_all(5_000, 100)
  time_all(10_000, 200)
  time_all(20_000, 40)
  for size in [100, 200, 300, 400, 600] { time_square(size) }
}
