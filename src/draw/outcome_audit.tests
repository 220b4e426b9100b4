import ../assignment { Assignment }
import ../fraction { Fraction }
import ../quota { Quota }
import ../share { Share }

// Claimants 0 to 2 have half of items 0 and 1 each, and claimant 3 has all of item 2.
fn example(quotas: [Quota] = []) -> Promises {
  var shares: List<Share> = [Share { claimant: 3, item: 2, amount: Fraction(1) }]
  for claimant in 0..3 {
    for item in 0..2 {
      shares.push(Share { claimant, item, amount: Fraction(1, 2) })
    }
  }

  Promises.of(shares, quotas)
}

fn awards_of(cells: [(Int, Int)]) -> List<Award> {
  cells.map(((claimant, item)) => Award { claimant, item, count: 1 })
}

// The first three claimants get these items.
fn giving(a: Int, b: Int, c: Int) -> List<Award> { awards_of([(0, a), (1, b), (2, c), (3, 2)]) }

test "a broken cell, row, column or group is noticed" {
  expect keeps_totals(giving(0, 0, 1), example())
  expect not keeps_totals(giving(0, 1, 5), example())
  expect not keeps_totals(giving(0, 0, 0), example())
  expect not keeps_totals(giving(0, 0, 1)[..3], example())
  expect not keeps_totals(giving(0, 0, 1) + awards_of([(0, 1)]), example())

  apart = example([Quota { group: :claimants_for(0, [0, 1]) }])
  expect keeps_totals(giving(0, 1, 1), apart)
  expect not keeps_totals(giving(0, 0, 1), apart) and not keeps_totals(giving(1, 1, 0), apart)
}

fn outcome(halves: Int, take awards: List<Award>) -> Outcome {
  Outcome { chance: Fraction(halves, 2), assignment: Assignment { awards } }
}

test "a wrong mean, a wrong sum of chances or a chance of 0 is noticed" {
  fair = [outcome(1, giving(0, 0, 1)), outcome(1, giving(1, 1, 0))]
  expect averages_to_shares(fair, example())
  expect not averages_to_shares([fair[0], outcome(1, giving(1, 0, 0))], example())
  expect not averages_to_shares([outcome(2, giving(0, 0, 1))], example())
  expect not averages_to_shares([fair[0], fair[1], outcome(1, [])], example())
  expect not averages_to_shares([fair[0], fair[1], outcome(0, [])], example())

  extra = outcome(1, giving(1, 1, 0) + awards_of([(9, 9)]))
  expect not averages_to_shares([fair[0], extra], example())
}
