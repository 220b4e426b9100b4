// When each refusal applies, in the terms that the claims use. Nothing here is compiled.

import big { Nat }
import ../fraction { Fraction }
import ../quota { Group, Quota }
import ../refusal { Refusal }
import ../share { Part, Share }
import ../validation { Shape }
import ./table_spec { clash_at, is_measured, lists_cells, parts_in, promised, promised_in }

// What this refusal says is true of the table.
pub spec fn applies(refusal: Refusal, shape: Shape, shares: [Share], quotas: [Quota]) -> Bool {
  is_share_flaw(refusal, shape, shares)
    or is_quota_flaw(refusal, shape, quotas)
    or (refusal is :overlapping_quotas(first, second) and clash_at(quotas, first, second))
    or is_breached(refusal, shares, quotas)
}

// The same, for a table that's given as rows.
pub spec fn applies_to_rows(
  refusal: Refusal,
  rows: [List<Fraction>],
  shape: Shape,
  quotas: [Quota],
) -> Bool {
  if refusal is :uneven_row(at) {
    0 <= at < rows.size and rows[at].size != shape.item_count
  } else {
    any shares: List<Share> {
      lists_cells(shares, rows) and applies(refusal, shape, shares, quotas)
    }
  }
}

// No refusal is true of the table. The totals are compared over a common denominator of the shares.
pub spec fn is_acceptable(
  shape: Shape,
  shares: [Share],
  quotas: [Quota],
  denominator: Int,
) -> Bool {
  is_common_denominator(denominator, shares) and every refusal: Refusal {
    not is_share_flaw(refusal, shape, shares)
      and not is_quota_flaw(refusal, shape, quotas)
      and not (refusal is :overlapping_quotas(first, second) and clash_at(quotas, first, second))
      and not is_breach(refusal, shares, quotas, denominator)
  }
}

pub spec fn is_share_flaw(refusal: Refusal, shape: Shape, shares: [Share]) -> Bool {
  if refusal is :repeated_share(claimant, item) {
    shares.count(share => share.claimant == claimant and share.item == item) > 1
  } else {
    any share in shares {
      is_unknown(refusal, shape, :cell(share.claimant, share.item))
    }
  }
}

pub spec fn is_quota_flaw(refusal: Refusal, shape: Shape, quotas: [Quota]) -> Bool {
  if refusal is :repeated_member(index) {
    0 <= index < quotas.size and has_repeat(parts_in(quotas[index].group))
  } else {
    any quota in quotas { names_unknown(refusal, shape, quota.group) }
  }
}

pub spec fn has_repeat(parts: [Part]) -> Bool {
  any at, part in parts { parts[..at].has(part) }
}

pub spec fn names_unknown(refusal: Refusal, shape: Shape, group: Group) -> Bool {
  (group is :items_for(claimant, _) and is_unknown(refusal, shape, :row(claimant)))
    or (group is :claimants_for(item, _) and is_unknown(refusal, shape, :column(item)))
    or any part in parts_in(group) { is_unknown(refusal, shape, part) }
}

// The refusal names this part's claimant or item, which is out of range.
pub spec fn is_unknown(refusal: Refusal, shape: Shape, part: Part) -> Bool {
  match refusal {
    :unknown_claimant(unknown) => {
      part is :row(claimant) | :cell(claimant, _)
        and claimant == unknown
        and not 0 <= claimant < shape.claimant_count
    }
    :unknown_item(unknown) => {
      part is :column(item) | :cell(_, item)
        and item == unknown
        and not 0 <= item < shape.item_count
    }
    else => false
  }
}

pub spec fn is_breached(refusal: Refusal, shares: [Share], quotas: [Quota]) -> Bool {
  any denominator: Nat {
    is_common_denominator(denominator.value(), shares)
      and is_breach(refusal, shares, quotas, denominator.value())
  }
}

pub spec fn is_common_denominator(denominator: Int, shares: [Share]) -> Bool {
  denominator > 0 and every share in shares { is_measured(share.amount, denominator) }
}

// The shares break the limit that the refusal names.
pub spec fn is_breach(
  refusal: Refusal,
  shares: [Share],
  quotas: [Quota],
  denominator: Int,
) -> Bool {
  (refusal is :too_large and any part: Part {
    is_too_large(promised(shares, part, denominator), denominator)
  })
    or any index, quota in quotas {
      breaks_quota(refusal, index, quota, promised_to(quota, shares, denominator), denominator)
    }
}

// The refusal is true of the quota at this position, whose shares add up to `units / denominator`.
pub spec fn breaks_quota(
  refusal: Refusal,
  index: Int,
  quota: Quota,
  units: Int,
  denominator: Int,
) -> Bool {
  match refusal {
    :under_quota(named) => named == index and units < quota.at_least * denominator
    :over_quota(named) =>
      named == index and quota.at_most is some(most) and units > most * denominator
    :too_large => is_too_large(units, denominator)
    else => false
  }
}

pub spec fn promised_to(quota: Quota, shares: [Share], denominator: Int) -> Int {
  promised_in(shares, parts_in(quota.group), denominator)
}

pub spec fn is_too_large(units: Int, denominator: Int) -> Bool {
  units > Int.max_value() * denominator
}

pub proof fn breaches_ignore_order(a: [Share], b: [Share], quotas: [Quota]) {
  require is_permutation(a, b)
  claim every denominator: Nat {
    every refusal: Refusal {
      is_breach(refusal, a, quotas, denominator.value())
        == is_breach(refusal, b, quotas, denominator.value())
    }
  } by {
    totals_ignore_order(a, b, quotas, denominator.value())
  }

  claim every refusal: Refusal {
    is_breached(refusal, a, quotas) == is_breached(refusal, b, quotas)
  }
}

proof fn totals_ignore_order(a: [Share], b: [Share], quotas: [Quota], denominator: Int) {
  require is_permutation(a, b)
  claim every part: Part {
    promised(a, part, denominator) == promised(b, part, denominator)
  }

  claim every quota in quotas {
    promised_to(quota, a, denominator) == promised_to(quota, b, denominator)
  }
}
