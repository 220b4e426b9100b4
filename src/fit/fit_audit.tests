// Each claimant has this many tenths of item 0.
fn tenths(amounts: [Int]) -> List<Share> {
  var shares = List<Share>()
  for claimant, amount in amounts {
    shares.push(Share { claimant, item: 0, amount: Fraction(amount, 10) })
  }

  shares
}

fn ten() -> Nat { Nat.from_u64(10) }

test "a broken limit, a share that goes too far or a missing one is noticed" {
  given = tenths([6, 13, 10])
  quotas = [Quota { group: :items([0]), at_least: 3, at_most: 3 }]
  expect is_valid(tenths([7, 13, 10]), given, quotas, ten())
  expect is_valid(tenths([0, 20, 10]), given, quotas, ten())

  wrong = each([6, 13, 10], [8, 13, 10], [11, 9, 10], [6, 13, 11], [8, 13, 9])
  expect not is_valid(tenths(wrong), given, quotas, ten())
  expect not is_valid(tenths([10, 20]), given, quotas, ten())
  expect not is_valid(given.map(share => Share { ..share, item: 1 }), given, [], ten())
}

expect largest_change(tenths([7, 1, 5]), tenths([5, 4, 5]), ten()) == Fraction(3, 10)

test "weights rule out every fit only if the limits really conflict" {
  given = tenths([5, 5, 10])
  first = Quota { group: :claimants([0]), at_least: 1 }
  second = Quota { group: :claimants([1]), at_least: 1 }
  tight = Quota { group: :items([0]), at_most: 2 }
  expect rules_out_fits([-1, -1, 1], given, [first, second, tight])
  expect not rules_out_fits(each([-1, 0, 1], [0, 0, 0], [1, 1, -1]), given, [first, second, tight])
  expect not rules_out_fits([-1, -1, 1], given, [first, second, Quota { ..tight, at_most: 3 }])
}
