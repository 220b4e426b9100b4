import ../fraction { Fraction }

// The shares are hundredths. Claimant 0 has items 0 and 1, and the next two have item 1.
fn shares(amounts: [Int]) -> List<Share> {
  var found = List<Share>()
  for at, (claimant, item) in [(0, 0), (0, 1), (1, 1), (2, 1)] {
    found.push(Share { claimant, item, amount: Fraction(amounts[at], 100) })
  }

  found
}

fn is_shown_by(
  fitted: [Int],
  scopes: [List<Size>],
  weights_for: pure fn(Size, Nat) -> List<Int>,
) -> Bool {
  quotas = [Quota { group: :claimants([0]), at_most: 1 }, Quota { group: :items([1]), at_most: 1 }]
  is_shown(shares(fitted), shares([53, 53, 25, 27]), quotas, Nat.from_u64(100), scopes, weights_for)
}

// The first weights are offered for a change of 3 or more, and the second for any other.
fn shows(fitted: [Int], large: [Int], small: [Int]) -> Bool {
  is_shown_by(fitted, [[0, 1]], (_, size) => {
    if size.compare(Nat.from_u64(3)) >= 0 { copy large } else { copy small }
  })
}

test "the most even fit is accepted, with the right weights" {
  expect shows([50, 50, 24, 26], [1, 0], [0, 1])
  expect not shows([50, 50, 24, 26], [1, 0], each([0, 0], [1, 0], [0, -1]))
}

test "no weights show that another fit is the most even" {
  fitted = each([49, 51, 23, 26], [50, 50, 23, 27], [50, 50, 23, 25], [51, 49, 24, 27])
  expect not shows(fitted, [each(-1..=1), each(-1..=1)], [each(-1..=1), each(-1..=1)])
}

test "the quotas can be weighed apart, so long as each changed share is settled" {
  expect is_shown_by([50, 50, 24, 26], [[0], [1]], (_, _) => [1])
  expect not is_shown_by([50, 50, 24, 26], [[each(0, 1)]], (_, _) => [1])
  expect not is_shown_by([50, 50, 24, 26], [], (_, _) => [])
}

test "weighing the quotas apart doesn't show that another fit is the most even" {
  fitted = each([49, 51, 23, 26], [50, 50, 23, 27], [50, 50, 23, 25], [51, 49, 24, 27])
  weights = [each(-1..=1), each(-1..=1)]
  expect not is_shown_by(fitted, [[0], [1]], (scope, _) => [weights[scope]])
}
