// Tables and fits refuse the same flaws, in the same order and the same words.

import lottery { Fit, Fraction, Quota, Refusal, Share, Table }
import ./helpers { rows_of }

// These two are for three claimants and one item. They return none if nothing is refused.

fn table_refusal(shares: [Share], quotas: [Quota]) -> Text? {
  _ = Table(3, 1, shares, quotas) catch refusal { return "{refusal}" }
  none
}

fn fit_refusal(shares: [Share], quotas: [Quota]) -> Text? {
  _ = Fit(3, 1, shares, quotas, Fraction(1, 2)) catch refusal { return "{refusal}" }
  none
}

test "groups that have only a share of 0 in common still overlap" {
  rows = rows_of(["1/2", "0", "1/2"])
  quotas = [Quota { group: :claimants([0, 1]) }, Quota { group: :claimants([1, 2]) }]
  text = "quotas 0 and 1 overlap without nesting"
  expect Table.from_rows(rows, quotas) fails Refusal(refusal) and "{refusal}" == text
  expect Fit.from_rows(rows, quotas, Fraction(1)) fails Refusal(refusal) and "{refusal}" == text
}

const flawed_quotas: List<Quota> = [
  Quota { group: :claimants([0]), at_least: 1 },
  Quota { group: :claimants([0, 1]) },
  Quota { group: :claimants([1, 2]) },
  Quota { group: :items([0, 0]) },
]

fn halves(count: Size) -> List<Share> {
  half = Fraction(1, 2)
  List.filled_by(count, claimant => Share { claimant, item: 0, amount: half })
}

test "a flaw in the shares comes first, then one in a quota, and then an overlap" {
  (share_count, quota_count, text) = each(
    (4, 4, "the table has no claimant 3"),
    (3, 4, "quota 3 lists a member twice"),
    (3, 3, "quotas 1 and 2 overlap without nesting"),
  )

  expect table_refusal(halves(share_count), flawed_quotas[..quota_count]) == text
  expect fit_refusal(halves(share_count), flawed_quotas[..quota_count]) == text
}

test "a broken limit comes last, and a fit mends it" {
  quotas = flawed_quotas[..2]
  expect table_refusal(halves(3), quotas) == "the shares add up to less than quota 0 requires"

  fitted = Fit(3, 1, halves(3), quotas, Fraction(1, 2))
  expect fitted.shares.map(share => "{share.amount}") == ["1", "1/2", "1/2"]
}
