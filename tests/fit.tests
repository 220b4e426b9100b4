import lottery { Fit, FitRefusal, Fraction, Group, Quota, Refusal, Share, Table }
import ./helpers { draw_with_seed, rows_of }

fn fit(lines: [Str], quotas: [Quota], tolerance: Str) -> Fit {
  Fit.from_rows(rows_of(lines), quotas, Fraction.parse(tolerance))
}

fn amounts(fitted: Fit) -> List<Fraction> { fitted.shares.map(share => share.amount) }

fn cells(lines: [Str]) -> List<Fraction> { rows_of(lines).flat_map(row => row) }

// Gives each row and each column of a square table these limits.
fn on_every_line(size: Size, at_least: Int, at_most: Int) -> List<Quota> {
  groups = List.filled_by(size, at => Group.claimants([at]))
    + List.filled_by(size, at => Group.items([at]))
  groups.map(group => Quota { group, at_least, at_most })
}

const sixths = "0.1667 0.1667 0.1667 0.1667 0.1667 0.1667"

test "six rounded sixths become sixths, and everyone gets a room of their own" (seed: Int) {
  fitted = fit([sixths; 6], on_every_line(6, 0, 1), each("0.0001", "1/30000"))
  expect amounts(fitted) == List.filled(36, Fraction(1, 6))
  expect fitted.largest_change == Fraction(1, 30_000)

  awards = draw_with_seed(fitted.table, seed).awards
  expect awards.map(award => (award.claimant, award.count)) == List.filled_by(6, at => (at, 1))
  expect awards.map(award => award.item).sorted() == [0, 1, 2, 3, 4, 5]
}

test "too small a tolerance is refused with the one that would do" {
  needed = Fraction(1, 30_000)
  expect fit([sixths; 6], on_every_line(6, 0, 1), "0.00003") fails FitRefusal.over_tolerance(change)
    and change == needed
}

expect Table.from_rows(rows_of([sixths; 6]), on_every_line(6, 0, 1)) fails :over_quota(0)

test "3,000 shares rise to meet a least total, and stay if they needn't move" {
  lines = List<Str>.filled(3_000, "0.333")
  raised = fit(lines, [Quota { group: :items([0]), at_least: 1_000 }], "0.0005")
  expect amounts(raised) == List.filled(3_000, Fraction(1, 3))
  expect raised.largest_change == Fraction(1, 3_000)
  for seed in 0..5 {
    expect draw_with_seed(raised.table, seed).awards.size == 1_000
  }

  kept = fit(lines, [Quota { group: :items([0]), at_most: 1_000 }], "0")
  expect amounts(kept) == cells(lines) and kept.largest_change == Fraction(0)
}

test "the smaller changes are even too, whatever the tolerance or the quotas' order" {
  row = Quota { group: :claimants([0]), at_most: 1 }
  column = Quota { group: :items([1]), at_most: 1 }
  quotas = each([row, column], [column, row])
  fitted = fit(["0.53 0.53", "0 0.25", "0 0.27"], quotas, each("0.05", "1"))
  expect amounts(fitted) == cells(["0.5 0.5", "0 0.24", "0 0.26"])
  expect fitted.largest_change == Fraction(3, 100)
}

test "a small share may reach 0, and a whole one stays" (seed: Int) {
  fitted = fit(["0.01", "0.53", "0.53", "1"], [Quota { group: :items([0]), at_most: 2 }], "0.03")
  expect amounts(fitted) == cells(["0", "0.5", "0.5", "1"])

  drawn = draw_with_seed(fitted.table, seed)
  expect drawn.count(0, 0) == 0 and drawn.count(3, 0) == 1
}

test "a fitted table draws and lists as an ordinary table of its shares does" (seed: Int) {
  quotas = [
    Quota { group: :claimants([0, 1]), at_most: 1 },
    Quota { group: :items([0]), at_least: 2, at_most: 2 },
  ]

  lines = ["0.5", "0.5", "0.505", "0.495"]
  fitted = fit(["0.52", "0.52", "0.49", "0.48"], quotas, "0.02")
  expect amounts(fitted) == cells(lines)

  ordinary = Table.from_rows(rows_of(lines), quotas)
  expect draw_with_seed(fitted.table, seed) == draw_with_seed(ordinary, seed)
  expect fitted.table.outcomes() == ordinary.outcomes()
}

test "rows and columns are mended together" {
  fitted = fit(["0.67 0.34", "0.33 0.67"], on_every_line(2, 1, 1), "0.005")
  expect amounts(fitted) == cells(["0.665 0.335", "0.335 0.665"])
}

test "a table that has no fit is refused with just the quotas that conflict" {
  quotas = [
    Quota { group: :claimants([0]), at_least: 1 },
    Quota { group: :claimants([1]), at_least: 1 },
    Quota { group: :claimants([2]), at_most: 1 },
    Quota { group: :items([0]), at_most: 1 },
  ]

  expect fit(["0.9 0", "0.2 0", "0 0.5"], quotas, each("0", "1", "9")) fails FitRefusal.no_fit([
    0, 1, 3,
  ])
}

test "quotas that overlap are refused as they always are" {
  quotas = [
    Quota { group: :claimants([0, 1]), at_most: 1 },
    Quota { group: :claimants([1, 2]), at_most: 1 },
  ]

  expect fit(["0.6"; 3], quotas, each("0", "1")) fails Refusal.overlapping_quotas(0, 1)
}
