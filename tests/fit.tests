import lottery { Fit, FitRefusal, Fraction, Group, Quota, Refusal, Share, Table }
import ../test/support/quotas { row_limits }
import ./helpers { draw_with_seed, rows_of }

fn fit(lines: [Str], quotas: [Quota], tolerance: Str) -> Fit {
  Fit.from_rows(rows_of(lines), quotas, Fraction.parse(tolerance))
}

fn amounts(fitted: Fit) -> List<Fraction> { fitted.shares.map(share => share.amount) }

fn cells(lines: [Str]) -> List<Fraction> { rows_of(lines).flat_map(row => row) }

// Gives each row and each column of a square table these limits.
fn on_every_line(size: Size, at_least: Int, at_most: Int) -> List<Quota> {
  groups = List.filled_by(size, at => Group.claimants([at]))
    + List.filled_by(size, at => Group.items([at]))
  groups.map(group => Quota { group, at_least, at_most })
}

const sixths = "0.1667 0.1667 0.1667 0.1667 0.1667 0.1667"

test "six rounded sixths become sixths, and everyone gets a room of their own" (seed: Int) {
  fitted = fit([sixths; 6], on_every_line(6, 0, 1), each("0.0001", "1/30000"))
  expect amounts(fitted) == List.filled(36, Fraction(1, 6))
  expect fitted.largest_change == Fraction(1, 30_000)

  awards = draw_with_seed(fitted.table, seed).awards
  expect awards.map(award => (award.claimant, award.count)) == List.filled_by(6, at => (at, 1))
  expect awards.map(award => award.item).sorted() == [0, 1, 2, 3, 4, 5]
}

test "too small a tolerance is refused with the one that would do" {
  needed = Fraction(1, 30_000)
  expect fit([sixths; 6], on_every_line(6, 0, 1), "0.00003") fails FitRefusal.over_tolerance(change)
    and change == needed
}

expect Table.from_rows(rows_of([sixths; 6]), on_every_line(6, 0, 1)) fails :over_quota(0)

test "3,000 shares rise to meet a least total, and stay if they needn't move" {
  lines = List<Str>.filled(3_000, "0.333")
  raised = fit(lines, [Quota { group: :items([0]), at_least: 1_000 }], "0.0005")
  expect amounts(raised) == List.filled(3_000, Fraction(1, 3))
  expect raised.largest_change == Fraction(1, 3_000)
  for seed in 0..5 {
    expect draw_with_seed(raised.table, seed).awards.size == 1_000
  }

  kept = fit(lines, [Quota { group: :items([0]), at_most: 1_000 }], "0")
  expect amounts(kept) == cells(lines) and kept.largest_change == Fraction(0)
}

test "the smaller changes are even too, whatever the tolerance or the quotas' order" {
  row = Quota { group: :claimants([0]), at_most: 1 }
  column = Quota { group: :items([1]), at_most: 1 }
  quotas = each([row, column], [column, row])
  fitted = fit(["0.53 0.53", "0 0.25", "0 0.27"], quotas, each("0.05", "1"))
  expect amounts(fitted) == cells(["0.5 0.5", "0 0.24", "0 0.26"])
  expect fitted.largest_change == Fraction(3, 100)
}

test "a small share may reach 0, and a whole one stays" (seed: Int) {
  fitted = fit(["0.01", "0.53", "0.53", "1"], [Quota { group: :items([0]), at_most: 2 }], "0.03")
  expect amounts(fitted) == cells(["0", "0.5", "0.5", "1"])

  drawn = draw_with_seed(fitted.table, seed)
  expect drawn.count(0, 0) == 0 and drawn.count(3, 0) == 1
}

test "a fitted table draws and lists as an ordinary table of its shares does" (seed: Int) {
  quotas = [
    Quota { group: :claimants([0, 1]), at_most: 1 },
    Quota { group: :items([0]), at_least: 2, at_most: 2 },
  ]

  lines = ["0.5", "0.5", "0.505", "0.495"]
  fitted = fit(["0.52", "0.52", "0.49", "0.48"], quotas, "0.02")
  expect amounts(fitted) == cells(lines)

  ordinary = Table.from_rows(rows_of(lines), quotas)
  expect draw_with_seed(fitted.table, seed) == draw_with_seed(ordinary, seed)
  expect fitted.table.outcomes() == ordinary.outcomes()
}

test "rows and columns are mended together" {
  fitted = fit(["0.67 0.34", "0.33 0.67"], on_every_line(2, 1, 1), "0.005")
  expect amounts(fitted) == cells(["0.665 0.335", "0.335 0.665"])
}

// Each row would put 0.1 of its rise in item 0, which only has room for that if its limit is 3.
test "a limit that the given shares keep can still shape the fit" {
  (at_most, row, largest) = each((2, "2/5 3/5", "7/50"), (3, "11/25 14/25", "1/10"))
  quotas = row_limits(5, at_least: 1) + [Quota { group: :items([0]), at_most }]
  fitted = fit(["0.34 0.46"; 5], quotas, "0.14")
  expect amounts(fitted) == cells([row; 5])
  expect fitted.largest_change == Fraction.parse(largest)
}

test "rows that no limit links get denominators of their own, and one with no limit stays" {
  lines = ["0.33 0.33 0.33 0 0 0 0", "0.14 0.14 0.14 0.14 0.14 0.14 0.14", "0.5 0.25 0 0 0 0 0"]
  fitted = fit(lines, row_limits(2, at_least: 1), "0.01")
  expect amounts(fitted) == cells(["1/3 1/3 1/3 0 0 0 0", "1/7 1/7 1/7 1/7 1/7 1/7 1/7", lines[2]])
  expect fitted.largest_change == Fraction(1, 300)
}

test "a table that has no fit is refused with just the quotas that conflict" {
  quotas = [
    Quota { group: :claimants([0]), at_least: 1 },
    Quota { group: :claimants([1]), at_least: 1 },
    Quota { group: :claimants([2]), at_most: 1 },
    Quota { group: :items([0]), at_most: 1 },
  ]

  expect fit(["0.9 0", "0.2 0", "0 0.5"], quotas, each("0", "1", "9")) fails FitRefusal.no_fit([
    0, 1, 3,
  ])
}

test "quotas that overlap are refused as they always are" {
  quotas = [
    Quota { group: :claimants([0, 1]), at_most: 1 },
    Quota { group: :claimants([1, 2]), at_most: 1 },
  ]

  expect fit(["0.6"; 3], quotas, each("0", "1")) fails Refusal.overlapping_quotas(0, 1)
}

test "sparse shares come back in order, with one for each that was given" {
  given = [
    Share { claimant: 7, item: 0, amount: Fraction(7, 4) },
    Share { claimant: 2, item: 1 << 40, amount: Fraction(0) },
    Share { claimant: 2, item: 0, amount: Fraction(3, 4) },
  ]

  fitted = Fit(9, 1 << 50, given, [Quota { group: :items([0]), at_least: 3 }], Fraction(1))
  expect fitted.shares.map(share => (share.claimant, share.item)) == [(2, 0), (2, 1 << 40), (7, 0)]
  expect amounts(fitted) == cells(["1 0 2"])
}

expect fit([], [], "0").shares.is_empty()

test "a total that has no limit may pass a whole number" {
  quotas = [Quota { group: :items([0]), at_least: 1 }]
  expect amounts(fit(["0.4 0.6", "0.4 0.6"], quotas, "1")) == cells(["0.5 0.6", "0.5 0.6"])
}

test "a quota that can't be kept even by itself is named alone" {
  impossible = each(
    Quota { group: :items([0]), at_least: 2, at_most: 1 },
    Quota { group: :items([0]), at_least: 3 },
    Quota { group: :items([0]), at_least: Int.max_value() },
    Quota { group: :items([0]), at_least: Int.min_value(), at_most: Int.min_value() },
    Quota { group: :items([1]), at_least: 1 },
    Quota { group: :items([2]), at_most: 1 },
    Quota { group: :claimants([]), at_least: 1 },
    Quota { group: :items_for(0, []), at_most: -1 },
  )

  wide = Quota { group: :items([0]), at_least: Int.min_value(), at_most: Int.max_value() }
  expect fit(["0.5 0 1", "0.5 0 1.5"], [wide, impossible], "1") fails FitRefusal.no_fit([1])
}

test "the ordinary reasons come before there being no fit" {
  impossible = Quota { group: :items([0]), at_least: 9, at_most: 8 }
  half = Share { claimant: 0, item: 0, amount: Fraction(1, 2) }
  expect fit(["1 0", "1"], [impossible], "0") fails Refusal.uneven_row(1)
  expect Fit(0, 1, [half], [impossible], Fraction(0)) fails Refusal.unknown_claimant(0)
  expect Fit(1, 1, [half, half], [impossible], Fraction(0)) fails Refusal.repeated_share(0, 0)
  expect fit(["1"], [impossible, Quota { group: :items([1]) }], "0") fails Refusal.unknown_item(1)

  twice = Quota { group: :claimants([0, 0]) }
  expect fit(["1"], [impossible, twice], "0") fails Refusal.repeated_member(1)

  both = Quota { group: :items([0, 1]) }
  lines = rows_of(["{Int.max_value()} 0", "0 0.5"])
  expect Fit.from_rows(lines, [impossible, both], Fraction(0)) fails Refusal.too_large
}

test "a fit that raises a total past the largest Int is too large" {
  row = rows_of(["{Int.max_value() - 1}.5 0.5"])
  quotas = [Quota { group: :items([1]), at_least: 1 }]
  expect Fit.from_rows(row, quotas, Fraction(each(0, 1))) fails Refusal.too_large
}

expect "{FitRefusal.no_fit([4])}" == "no fit can keep quota 4"
expect "{FitRefusal.no_fit([0, 1, 3])}" == "no fit can keep quotas 0, 1, 3 together"
expect "{FitRefusal.over_tolerance(Fraction(1, 30))}" == "the best fit needs a tolerance of 1/30"
