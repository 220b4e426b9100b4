import big { Nat }
import ./src/draw/coin { Coin }
import ./src/draw/rounding { Rounding }
import ./tests/helpers { draw_from_bits, draw_with_seed }
import ./tests/model { Example }

test "a draw rounds every total up or down" (seed: Int) {
  example = Example(seed, 7)
  table = example.table()
  for draw in 0..5 { expect example.allows(draw_with_seed(table, draw)) }
}

// One way that a draw's coins can fall, which has the chance `ways / out_of`.
data Branch { tosses: Int, ways: Nat, out_of: Nat }

// Follows both sides of every coin, and returns each assignment with the branch that reaches it.
fn every_branch(table: Table) -> List<(Assignment, Branch)> {
  var found = List<(Assignment, Branch)>(), open = List<(Rounding, Branch)>()
  certain = Branch { tosses: 0, ways: Nat.from_u64(1), out_of: Nat.from_u64(1) }
  open.push((Rounding(table.network), certain))
  while open.pop() is some((before, branch)) {
    Coin { heads, total } = before.coin() else {
      found.push((table.assignment(before.rounded_up()), branch))
      continue
    }

    tails = total.checked_sub(heads) else panic("a chance is at most 1")
    for is_heads in [true, false] {
      var after = copy before
      after.advance(is_heads)
      ways = branch.ways.mul(if is_heads { heads } else { tails })
      open.push(
        (after, Branch { tosses: branch.tosses + 1, ways, out_of: branch.out_of.mul(total) })
      )
    }
  }

  found
}

test "over every way that the coins can fall, each cell's mean is exactly its share" (seed: Int) {
  example = Example(seed, 3)
  branches = every_branch(example.table())
  fractional = example.units.sum(row => row.count(units => units % example.denominator != 0))
  for (drawn, branch) in branches {
    expect example.allows(drawn)
    expect branch.tosses <= fractional
  }

  for (row, column) in example.cells() {
    var mean = Fraction(0)
    for (drawn, branch) in branches {
      weighted = branch.ways.mul(Nat.from_u64(u64(drawn.count(row, column))))
      mean = Fraction.from_big(
        mean.numerator.mul(branch.out_of).add(weighted.mul(mean.denominator)),
        mean.denominator.mul(branch.out_of),
      )
    }

    expect mean == Fraction(example.units[row][column], example.denominator)
  }
}

// Draws from every string of `length` bits. It goes through the public `draw`, so it also covers
// how the bits reach the coins. Returns how many of the strings are too short for a draw.
fn check_means_over_bits(example: Example, length: Int) -> Int {
  table = example.table()
  var extras = Map<(Int, Int), Int>(), undecided = 0, open: List<List<Bool>> = [[]]
  while open.pop() is some(bits) {
    drawn = draw_from_bits(table, bits) else {
      if bits.size < length { open.extend([bits + [false], bits + [true]]) } else { undecided += 1 }
      continue
    }

    for (row, column) in example.cells() {
      extra = drawn.count(row, column) - example.units[row][column] / example.denominator
      extras.get_or_insert((row, column), 0) += extra << (length - bits.size)
    }
  }

  // Each undecided string could go either way, so the share lies between these two means.
  for (row, column) in example.cells() {
    (extra, denominator) = (extras[(row, column)], example.denominator)
    remainder = example.units[row][column] % denominator
    expect denominator * extra <= remainder << length <= denominator * (extra + undecided)
  }

  undecided
}

test "over every string of 24 bits, each cell's mean closes in on its share" {
  example = Example { units: [[3, 4], [5, 1]], denominator: 7, quotas: [] }
  expect check_means_over_bits(example, 24) < (1 << 24) / 1000
}

test "the means close in with every kind of group, and with shares above 1" {
  quotas: List<Quota> = [
    Quota { group: :claimants([0, 2]), at_least: 4, at_most: 5 },
    Quota { group: :items_for(0, [0, 2]), at_most: 2 },
    Quota { group: :items([0, 1]), at_least: 3 },
    Quota { group: :claimants_for(1, [1, 2]) },
  ]

  example = Example { units: [[9, 6, 2], [0, 1, 5], [4, 8, 0]], denominator: 6, quotas }
  expect check_means_over_bits(example, 20) < (1 << 20) / 1000
}

// There are at most four tosses, and each bit has at least an even chance of ending one. So no more
// strings are undecided than have three ones or fewer.
test "the means close in on small random tables" (seed: Int) {
  expect check_means_over_bits(Example(seed, 2), 14) <= 1 + 14 + 91 + 364
}
