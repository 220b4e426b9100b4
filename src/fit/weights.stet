// Weights for the quotas, which can show that something is true of every fit.
//
// A share's pull is the sum of the weights of the quotas that cover it. So for any shares, the sum
// of each total times its weight equals the sum of each share times its pull.

import big { Nat }
import ../quota { Quota }
import ../share { Part, Share }
import ../spec/fit_spec { ceiling, floor, has_no_fit, is_fit, keeps, stays_near }
import ../spec/refusal_spec { promised_to }
import ../spec/table_spec { covers, parts_in, promised_in, units_in }

pub type Pulls {
  // The sum of the weights of the quotas that list each part.
  sums: Map<Part, Int>,
  pub readonly weights: ProofOnly<List<Int>>,
  pub readonly quotas: ProofOnly<List<Quota>>,
}
  claim every claimant: Int {
    every item: Int {
      summed_pull(@sums, claimant, item) == pull(@weights, @quotas, claimant, item)
    }
  }

pub fn Pulls.new(weights: [Int], quotas: [Quota]) -> Pulls {
  require weights.size == quotas.size
  claim result.weights == weights and result.quotas == quotas

  var sums = Map<Part, Int>()
  for index, quota in quotas {
    if weights[index] != 0 { add_weight(edit sums, quota.group.parts(), weights[index]) }
  }

  Pulls { sums, weights: proof_only(weights), quotas: proof_only(quotas) }
}

fn add_weight(edit sums: Map<Part, Int>, parts: [Part], weight: Int) {
  claim every claimant: Int {
    every item: Int {
      summed_pull(sums, claimant, item)
        == summed_pull(old sums, claimant, item) + weight * coverage(parts, claimant, item)
    }
  }

  for part in parts { sums.get_or_insert(part, 0) += weight }
}

pub fn Pulls.on(self, share: Share) -> Int {
  claim result == pull(@weights, @quotas, share.claimant, share.item)

  (@sums.get(:cell(share.claimant, share.item)) else 0)
    + (@sums.get(:row(share.claimant)) else 0)
    + (@sums.get(:column(share.item)) else 0)
}

// The claims are written in these terms.

spec fn summed_pull(sums: Map<Part, Int>, claimant: Int, item: Int) -> Int {
  (sums.get(:cell(claimant, item)) else 0)
    + (sums.get(:row(claimant)) else 0)
    + (sums.get(:column(item)) else 0)
}

spec fn coverage(parts: [Part], claimant: Int, item: Int) -> Int {
  parts.sum(part => if covers(part, claimant, item) { 1 } else { 0 })
}

pub spec fn pull(weights: [Int], quotas: [Quota], claimant: Int, item: Int) -> Int {
  last = quotas.last() else return 0
  pull(weights, quotas[..quotas.size - 1], claimant, item)
    + (weights.get(quotas.size - 1) else 0) * coverage(parts_in(last.group), claimant, item)
}

pub spec fn weighted_totals(
  weights: [Int],
  quotas: [Quota],
  shares: [Share],
  denominator: Int,
) -> Int {
  last = quotas.last() else return 0
  weighted_totals(weights, quotas[..quotas.size - 1], shares, denominator)
    + (weights.get(quotas.size - 1) else 0) * promised_to(last, shares, denominator)
}

pub spec fn pulled(weights: [Int], quotas: [Quota], share: Share, denominator: Int) -> Int {
  pull(weights, quotas, share.claimant, share.item) * units_in(share.amount, denominator)
}

pub spec fn pulled_shares(
  weights: [Int],
  quotas: [Quota],
  shares: [Share],
  denominator: Int,
) -> Int {
  last = shares.last() else return 0
  pulled_shares(weights, quotas, shares[..shares.size - 1], denominator)
    + pulled(weights, quotas, last, denominator)
}

// Each quota that has a positive weight has an upper limit.
pub spec fn are_limited(weights: [Int], quotas: [Quota]) -> Bool {
  every index, quota in quotas {
    (weights.get(index) else 0) <= 0 or quota.at_most is not none
  }
}

pub spec fn highest_sum(weights: [Int], quotas: [Quota]) -> Int {
  last = quotas.last() else return 0
  weight = weights.get(quotas.size - 1) else 0
  highest_sum(weights, quotas[..quotas.size - 1])
    + weight * if weight > 0 { last.at_most else 0 } else { last.at_least }
}

pub spec fn lowest_sum(weights: [Int], quotas: [Quota], given: [Share]) -> Int {
  last = given.last() else return 0
  weight = pull(weights, quotas, last.claimant, last.item)
  lowest_sum(weights, quotas, given[..given.size - 1])
    + weight * if weight > 0 { floor(last.amount) } else { ceiling(last.amount) }
}

pub proof fn only_covered_cells_are_pulled(
  weights: [Int],
  quotas: [Quota],
  claimant: Int,
  item: Int,
) {
  decreases quotas.size
  claim pull(weights, quotas, claimant, item) == 0 or any quota in quotas {
    any part in parts_in(quota.group) { covers(part, claimant, item) }
  }

  if quotas.size > 0 {
    only_covered_cells_are_pulled(weights, quotas[..quotas.size - 1], claimant, item)
  }
}

pub proof fn a_gap_rules_out_fits(weights: [Int], given: [Share], quotas: [Quota]) {
  require are_limited(weights, quotas)
  require highest_sum(weights, quotas) < lowest_sum(weights, quotas, given)
  claim has_no_fit(given, quotas)

  prove every shares: List<Share> {
    every denominator: Nat { not is_fit(shares, given, quotas, denominator.value()) }
  } by {
    if is_fit(shares, given, quotas, denominator.value()) {
      limits_bound_the_sum(weights, quotas, shares, denominator.value())
      wholes_bound_the_sum(weights, quotas, shares, given, denominator.value())
      sums_agree(weights, quotas, shares, denominator.value())
    }
  }
}

proof fn limits_bound_the_sum(weights: [Int], quotas: [Quota], shares: [Share], denominator: Int) {
  require are_limited(weights, quotas), every quota in quotas { keeps(quota, shares, denominator) }
  decreases quotas.size
  claim weighted_totals(weights, quotas, shares, denominator)
    <= highest_sum(weights, quotas) * denominator

  if quotas.size > 0 {
    limits_bound_the_sum(weights, quotas[..quotas.size - 1], shares, denominator)
  }
}

proof fn wholes_bound_the_sum(
  weights: [Int],
  quotas: [Quota],
  shares: [Share],
  given: [Share],
  denominator: Int,
) {
  require stays_near(shares, given, denominator)
  decreases given.size
  claim pulled_shares(weights, quotas, shares, denominator)
    >= lowest_sum(weights, quotas, given) * denominator

  if given.size > 0 {
    wholes_bound_the_sum(
      weights,
      quotas,
      shares[..given.size - 1],
      given[..given.size - 1],
      denominator,
    )
  }
}

pub proof fn sums_agree(weights: [Int], quotas: [Quota], shares: [Share], denominator: Int) {
  decreases shares.size
  claim weighted_totals(weights, quotas, shares, denominator)
    == pulled_shares(weights, quotas, shares, denominator)

  if shares.last() is some(last) {
    sums_agree(weights, quotas, shares[..shares.size - 1], denominator)
    last_share_adds_its_pull(weights, quotas, shares, denominator)
  } else {
    no_shares_weigh_nothing(weights, quotas, shares, denominator)
  }
}

proof fn no_shares_weigh_nothing(
  weights: [Int],
  quotas: [Quota],
  shares: [Share],
  denominator: Int,
) {
  require shares.size == 0
  claim weighted_totals(weights, quotas, shares, denominator) == 0
}

proof fn last_share_adds_its_pull(
  weights: [Int],
  quotas: [Quota],
  shares: [Share],
  denominator: Int,
) {
  require shares.size > 0
  decreases quotas.size
  claim weighted_totals(weights, quotas, shares, denominator)
    == weighted_totals(weights, quotas, shares[..shares.size - 1], denominator)
      + pulled(weights, quotas, shares[shares.size - 1], denominator)

  if quotas.last() is some(last) {
    last_share_adds_its_pull(weights, quotas[..quotas.size - 1], shares, denominator)
    last_share_adds_its_cover(parts_in(last.group), shares, denominator)
  }
}

proof fn last_share_adds_its_cover(parts: [Part], shares: [Share], denominator: Int) {
  require shares.size > 0
  decreases parts.size

  spec last = shares[shares.size - 1]
  claim promised_in(shares, parts, denominator)
    == promised_in(shares[..shares.size - 1], parts, denominator)
      + coverage(parts, last.claimant, last.item) * units_in(last.amount, denominator)

  if parts.size > 0 {
    last_share_adds_its_cover(parts[..parts.size - 1], shares, denominator)
  }
}
