import big { Nat }
import lottery { Fraction, Outcome, Table }
import ./helpers { draw_with_seed, rows_of }
import ./model { Example }

// Returns the outcome's chance in units of `1 / denominator`.
fn weight(outcome: Outcome, denominator: Int) -> Int {
  above = outcome.chance.numerator.to_integer().to_int() else panic("a numerator is small")
  below = outcome.chance.denominator.to_integer().to_int() else panic("a denominator is small")
  units = above * denominator / below
  if Fraction(units, denominator) != outcome.chance {
    panic("a chance is a multiple of the shares' unit")
  }

  units
}

test "a listed lottery is short, keeps every total, and averages to the table" (seed: Int) {
  example = Example(seed, 6)
  outcomes = example.table().outcomes()
  weights = outcomes.map(outcome => weight(outcome, example.denominator))

  expect weights.all(each => each > 0) and weights.sum() == example.denominator
  expect outcomes.all(outcome => example.allows(outcome.assignment))
  expect Set.of(outcomes.map(outcome => outcome.assignment)).size == outcomes.size

  var fractional = 0
  for (row, column) in example.cells() {
    var sum = 0
    for at, outcome in outcomes { sum += weights[at] * outcome.assignment.count(row, column) }
    expect sum == example.units[row][column]
    if sum % example.denominator != 0 { fractional += 1 }
  }

  expect outcomes.size <= fractional + 1
}

test "two people either keep their rooms or swap them" {
  outcomes = Table.from_rows(rows_of(["1/3 2/3", "2/3 1/3"])).outcomes()
  lines = outcomes.map(each => "{each.chance} {each.assignment.awards.map(award => award.item)}")
  expect lines.sorted() == ["1/3 [0, 1]", "2/3 [1, 0]"]
}

test "a table with nothing to round has one outcome" {
  table = each(Table.from_rows([]), Table.from_rows(rows_of(["3 0", "1 1"])))
  expect table.outcomes() == [Outcome { chance: Fraction(1), assignment: draw_with_seed(table, 0) }]
}

test "equal shares of 40 rooms take just 40 outcomes" {
  outcomes = Table.from_rows(List.filled(40, List.filled(40, Fraction(1, 40)))).outcomes()
  expect outcomes.map(outcome => outcome.chance) == List.filled(40, Fraction(1, 40))
}

test "chances stay exact when their denominators are far beyond an Int" {
  one = Nat.from_u64(1)
  rows = [2, 3, 5, 7].map(prime => [Fraction.from_big(one, Nat.from_u64(u64(prime)).pow(70))])
  outcomes = Table.from_rows(rows.map(row => copy row[..])).outcomes()

  // The column's total is below 1, so each claimant wins alone, or nobody does.
  expect outcomes.size == 5
  for claimant, row in rows {
    wins = outcomes.filter(outcome => outcome.assignment.count(claimant, 0) == 1)
    expect wins.map(outcome => outcome.chance) == row
  }
}
