// Compares fits of random tables with brute force. A fit keeps every limit, and keeps each share
// between the whole numbers around it. The best has the smallest largest change, then the smallest
// second largest, and so on.

import big { Nat }
import lottery { Fit, FitRefusal, Fraction, Quota, Share }
import random
import ../test/support/quotas { covers }
import ./helpers { reversed }
import ./model { Example }

data Cell { claimant: Int, item: Int, units: Int }

// Each share is `units / denominator`.
data Problem { side: Int, cells: List<Cell>, denominator: Int, quotas: List<Quota> }

// Takes a random table with at most `most_fractional` shares that aren't whole, and sets each limit
// from one rounding of it, so there's a fit. Then it shifts about `shifted` of the limits by 1.
fn Problem.new(seed: Int, side: Int, most_fractional: Int, shifted: Int) -> Problem {
  example = Example(seed, side)
  var rng = random.new(seed), cells = List<Cell>(), fractional = 0, places = example.cells()
  denominator = example.denominator
  rng.shuffle(edit places)
  for (claimant, item) in places {
    var units = example.units[claimant][item]
    if units % denominator != 0 { fractional += 1 }
    if fractional > most_fractional { units -= units % denominator }
    cells.push(Cell { claimant, item, units })
  }

  cells.sort_by(cell => (cell.claimant, cell.item))
  var problem = Problem { side, cells, denominator, quotas: [] }
  rounded = problem.cells.map(cell => (cell.units + rng.below(2) * (denominator - 1)) / denominator)
  for Quota { group, .. } in example.quotas {
    var quota = Quota { group }, total = problem.total(Quota { group }, rounded)
    if rng.below(example.quotas.size) < shifted { total += rng.below(2) * 2 - 1 }
    if rng.below(3) > 0 { quota.at_least = total }
    if rng.below(3) > 0 { quota.at_most = total }
    if rng.below(4) > 0 { problem.quotas.push(quota) }
  }

  problem
}

fn Problem.shares(self) -> List<Share> {
  var shares = List<Share>()
  for Cell { claimant, item, units } in @cells {
    shares.push(Share { claimant, item, amount: Fraction(units, @denominator) })
  }

  shares
}

fn Problem.fit(self, tolerance: Fraction) -> Fit {
  Fit(@side, @side, @shares(), @quotas, tolerance)
}

fn Problem.total(self, quota: Quota, amounts: [Int]) -> Int {
  var total = 0
  for at, cell in @cells {
    if covers(quota.group, cell.claimant, cell.item) { total += amounts[at] }
  }

  total
}

// The amounts are in units of `1 / finer`.
fn Problem.is_fit(self, amounts: [Int], finer: Int) -> Bool {
  for at, Cell { units, .. } in @cells {
    if not units / @denominator * finer <= amounts[at] <= units.ceil_div(@denominator) * finer {
      return false
    }
  }

  @quotas.all(quota => {
    total = @total(quota, amounts)
    quota.at_least * finer <= total <= (quota.at_most else total) * finer
  })
}

// A fit is an average of whole ones, so it's enough to try those.
fn Problem.has_fit(self) -> Bool {
  @variations(@cells.map(cell => cell.units / @denominator), [0, 1])
    .any(amounts => @is_fit(amounts, 1))
}

// Lists every way to add one of the steps to the amount of each share that isn't whole.
fn Problem.variations(self, amounts: [Int], steps: [Int]) -> List<List<Int>> {
  var found: List<List<Int>> = [[]]
  for at, cell in @cells {
    choices: [Int] = if cell.units % @denominator == 0 { steps[..1] } else { steps }
    found = found.flat_map(start => choices.map(step => start + [amounts[at] + step]))
  }

  found
}

// Returns the changes with the largest first, so the lesser of two lists is the more even.
fn Problem.changes(self, amounts: [Int], finer: Int) -> List<Int> {
  List
    .filled_by(@cells.size, at => (amounts[at] - @cells[at].units * (finer / @denominator)).abs())
    .sorted()
    .reversed()
}

fn small(number: Nat) -> Int {
  number.to_integer().to_int() else panic("these tables are small")
}

// Returns the fitted amounts, and a denominator that's so fine that a step of 1 is a nudge.
fn Problem.measure(self, fitted: Fit) -> (List<Int>, Int) {
  var finer = @denominator
  for below in fitted.shares.map(share => small(share.amount.denominator)) {
    finer *= below / below.gcd(finer)
  }

  finer *= 2 * @cells.size + 1
  amounts = fitted.shares.map(share => {
    small(share.amount.numerator) * (finer / small(share.amount.denominator))
  })

  (amounts, finer)
}

// If any fit were more even, so would one be that's a nudge away. The groups nest on each side, so
// some such nudge moves each share by the same step, or not at all.
test "every fit that's a nudge away from the best is less even" (seed: Int) {
  problem = Problem(seed, 4, 6, 0)
  fitted = problem.fit(Fraction(1))
  (best, finer) = problem.measure(fitted)
  changes = problem.changes(best, finer)
  expect problem.is_fit(best, finer)
  expect fitted.largest_change == Fraction(changes[0], finer)
  for rival in problem.variations(best, [0, -1, 1]) {
    if rival != best and problem.is_fit(rival, finer) {
      expect problem.changes(rival, finer) > changes
    }
  }
}

test "a table is refused just when it has no fit, and each quota named is to blame" (seed: Int) {
  problem = Problem(seed, 4, 7, 2)
  _ = problem.fit(Fraction(1)) catch FitRefusal.no_fit(named) {
    quotas = named.map(at => problem.quotas[at])
    expect named.is_sorted() and not Problem { ..problem, quotas }.has_fit()
    for at in 0..quotas.size {
      expect Problem { ..problem, quotas: quotas[..at] + quotas[at + 1..] }.has_fit()
    }

    return
  }

  expect problem.has_fit()
}

test "the order of the shares, quotas and members doesn't affect a fit" (seed: Int) {
  problem = Problem(seed, 7, 49, 0)
  var rng = random.new(seed), shuffled = copy problem
  rng.shuffle(edit shuffled.cells)
  rng.shuffle(edit shuffled.quotas)
  for edit quota in shuffled.quotas { quota.group = reversed(quota.group) }
  expect shuffled.fit(Fraction(1)).shares == problem.fit(Fraction(1)).shares
}

test "the largest change is just the tolerance that's needed" (seed: Int) {
  problem = Problem(seed, 5, 25, 0)
  fitted = problem.fit(Fraction(1))
  needed = fitted.largest_change
  expect problem.fit(needed).shares == fitted.shares
  if needed == Fraction(0) { return }

  less =
    Fraction.from_big(needed.numerator.shl(70), needed.denominator.shl(70).add(needed.denominator))
  expect problem.fit(less) fails FitRefusal.over_tolerance(change) and change == needed
}

test "shares that keep their limits come back unchanged" (seed: Int) {
  problem = Problem(seed, 7, 49, 0)
  fitted = problem.fit(Fraction(1))
  again = Fit(7, 7, fitted.shares, problem.quotas, Fraction(0))
  expect again.shares == fitted.shares and again.largest_change == Fraction(0)
}
