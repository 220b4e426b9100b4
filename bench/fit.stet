// Times fits of rounded tables of school places.

import lottery { Fit, FitRefusal, Fraction, Quota }
import ./places { Places }

fn time(name: Str, places: Places, quotas: [Quota]) {
  start = Clock.monotonic()
  answer = {
    fit = Fit(places.pupils, places.schools, places.shares, quotas, Fraction(1))
    bits = fit.shares.map(share => share.amount.denominator.bit_length()).max() else 0
    "the largest change is {fit.largest_change}, with denominators of up to {bits} bits"
  } catch FitRefusal.no_fit(named) {
    "{named.size} quotas conflict"
  }

  Console.print("  {name}: {Clock.monotonic() - start}, and {answer}")
}

fn time_all(pupils: Size, schools: Size, noise: Int = 0) {
  var places = Places(pupils, schools, noise)
  Console.print("{places.shares.size} shares of {schools} schools, with noise of {noise}")
  time("each pupil gets at most 1", places, places.limits(0))
  time("each gets exactly 1", places, places.limits(1))

  places.seats[0] -= 1
  time("a seat is missing", places, places.limits(1))
}

fn main() {
  time_all(2_000, 40)
  time_all(2_000, 40, noise: 900)
  time_all(2_000, 400)
  time_all(5_000, 100)
  time_all(10_000, 200)
  time_all(20_000, 40)
}
