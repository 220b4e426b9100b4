import ../fraction { Fraction }

test "a share's pull is the sum of the weights of the quotas that cover it" {
  quotas = [
    Quota { group: :claimants([0, 1]) },
    Quota { group: :claimants([1]) },
    Quota { group: :items([2]) },
    Quota { group: :claimants_for(2, [1, 3]) },
  ]

  pulls = Pulls([1, 10, -100, 1_000], quotas)
  (claimant, item, expected) = each((0, 0, 1), (1, 0, 11), (1, 2, 911), (3, 2, 900), (3, 3, 0))
  expect pulls.on(Share { claimant, item, amount: Fraction(1, 2) }) == expected
}
