import big { Nat }
import ./src/coin { Coin }
import ./tests/helpers { draw_with_seed }
import ./tests/model { Example }

test "a draw rounds every total up or down" (seed: Int) {
  example = Example(seed, 7)
  table = example.table()
  for draw in 0..5 { expect example.allows(draw_with_seed(table, draw)) }
}

// One way that a draw's coins can fall, which has the chance `ways / out_of`.
data Branch { tosses: List<Bool>, ways: Nat, out_of: Nat }

// Follows both sides of every coin, and returns each assignment with the branch that reaches it.
fn every_branch(table: Table) -> List<(Assignment, Branch)> {
  var found = List<(Assignment, Branch)>()
  var open: List<Branch> = [Branch { tosses: [], ways: Nat.from_u64(1), out_of: Nat.from_u64(1) }]
  while open.pop() is some(branch) {
    var used = 0
    is_up = rounding.round(table.network, coin => {
      used += 1
      branch.tosses.get(used - 1) else fail coin
    }) catch Coin { heads, total } {
      tails = total.checked_sub(heads) else panic("a chance is at most 1")
      out_of = branch.out_of.mul(total)
      open.push(Branch { tosses: branch.tosses + [true], ways: branch.ways.mul(heads), out_of })
      open.push(Branch { tosses: branch.tosses + [false], ways: branch.ways.mul(tails), out_of })
      continue
    }

    found.push((table.assignment(is_up), branch))
  }

  found
}

test "over every way that the coins can fall, each cell's mean is exactly its share" (seed: Int) {
  example = Example(seed, 3)
  branches = every_branch(example.table())
  for (drawn, _) in branches { expect example.allows(drawn) }

  for (row, column) in example.cells() {
    var mean = Fraction(0)
    for (drawn, branch) in branches {
      weighted = branch.ways.mul(Nat.from_u64(u64(drawn.count(row, column))))
      mean = Fraction.from_big(
        mean.numerator.mul(branch.out_of).add(weighted.mul(mean.denominator)),
        mean.denominator.mul(branch.out_of),
      )
    }

    expect mean == Fraction(example.units[row][column], example.denominator)
  }
}

data OutOfBits {}

// This goes through the public `draw`, so it also covers how the bits reach the coins.
test "over every string of 24 bits, each cell's mean closes in on its share" {
  example = Example { units: [[3, 4], [5, 1]], denominator: 7, quotas: [] }
  table = example.table()
  var sums = [[0, 0], [0, 0]], undecided = 0, open: List<List<Bool>> = [[]]
  while open.pop() is some(bits) {
    var used = 0
    drawn = table.draw(() => {
      used += 1
      bits.get(used - 1) else fail OutOfBits {}
    }) catch _ {
      if bits.size == 24 { undecided += 1 } else { open.extend([bits + [false], bits + [true]]) }
      continue
    }

    for award in drawn.awards { sums[award.claimant][award.item] += 1 << (24 - bits.size) }
  }

  expect undecided < (1 << 24) / 1000
  for (row, column) in example.cells() {
    sum = sums[row][column]
    expect 7 * sum <= example.units[row][column] << 24 <= 7 * (sum + undecided)
  }
}
