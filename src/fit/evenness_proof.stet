// Proves the argument at the top of evenness_audit.stet. Nothing here is compiled.

part of evenness_audit

// What `Standing.is_held` says of the weights, in terms that suit any common denominator.
spec fn holds(
  weights: [Int],
  pivot: Int,
  fitted: [Share],
  given: [Share],
  quotas: [Quota],
  denominator: Int,
) -> Bool {
  (every index, quota in quotas {
    is_pressed(quota, weights.get(index) else 0, fitted, denominator)
  })
    and every at in 0..given.size {
      is_braced(at, pull_at(at, weights, given, quotas), pivot, fitted, given, denominator)
    }
}

spec fn is_pressed(quota: Quota, weight: Int, fitted: [Share], denominator: Int) -> Bool {
  total = promised_to(quota, fitted, denominator)
  (weight >= 0 or total == quota.at_least * denominator)
    and (weight <= 0 or (quota.at_most is some(most) and total == most * denominator))
}

spec fn is_braced(
  at: Int,
  force: Int,
  pivot: Int,
  fitted: [Share],
  given: [Share],
  denominator: Int,
) -> Bool {
  if not 0 <= at < given.size { return true }
  (units, size) = (units_of(fitted, at, denominator), change(fitted, given, pivot, denominator))
  (force <= 0
      or units == floor(given[at].amount) * denominator
      or rise(fitted, given, at, denominator) <= -size)
    and (force >= 0
      or units == ceiling(given[at].amount) * denominator
      or rise(fitted, given, at, denominator) >= size)
}

proof fn unchanged_shares_are_settled(
  fitted: [Share],
  given: [Share],
  quotas: [Quota],
  denominator: Int,
) {
  claim every at in 0..given.size {
    if stays_near(fitted, given, denominator)
        and is_common_denominator(denominator, given)
        and rise(fitted, given, at, denominator) == 0 {
      is_settled(at, fitted, given, quotas)
    }
  } by {
    prove every rival: List<Share> {
      every other: Nat {
        if is_rival(rival, fitted, given, quotas, other.value()) {
          units_of(rival, at, other.value()) == units_of(fitted, at, other.value())
            or enlarges_a_change(rival, fitted, given, at, other.value())
        }
      }
    } by {
      if is_rival(rival, fitted, given, quotas, other.value()) {
        rise_is_in_proportion(at, fitted, given, denominator, other.value())
        prove change(fitted, given, at, other.value()) == 0
      }
    }
  }
}

proof fn held_shares_are_settled(
  held: [Size],
  weights: [Int],
  pivot: Int,
  standing: Standing,
  scope: Scope,
  fitted: [Share],
  given: [Share],
  quotas: [Quota],
  denominator: Int,
) {
  require standing.describes(fitted, given, quotas, denominator), 0 <= pivot < given.size
  require standing.has_scope(scope, given, quotas)
  require standing.is_held(held, weights, pivot, given, scope)
  claim if stays_near(fitted, given, denominator) {
    every at in held { is_settled(at, fitted, given, quotas) }
  }

  if stays_near(fitted, given, denominator) {
    prove every at in 0..given.size {
      is_braced(at, pull_at(at, weights, given, scope.quotas), pivot, fitted, given, denominator)
    } by {
      only_covered_cells_are_pulled(weights, scope.quotas, given[at].claimant, given[at].item)
    }

    prove holds(weights, pivot, fitted, given, scope.quotas, denominator)
    prove every at in held { is_settled(at, fitted, given, quotas) } by {
      pulled_share_is_settled(at, weights, pivot, fitted, given, scope.quotas, denominator)
      more_quotas_leave_it_settled(at, fitted, given, scope.quotas, quotas)
    }
  }
}

proof fn more_quotas_leave_it_settled(
  at: Int,
  fitted: [Share],
  given: [Share],
  few: [Quota],
  quotas: [Quota],
) {
  require is_settled(at, fitted, given, few), every quota in few { quotas.has(quota) }
  claim is_settled(at, fitted, given, quotas)
}

proof fn pulled_share_is_settled(
  at: Int,
  weights: [Int],
  pivot: Int,
  fitted: [Share],
  given: [Share],
  quotas: [Quota],
  denominator: Int,
) {
  require stays_near(fitted, given, denominator), is_common_denominator(denominator, given)
  require holds(weights, pivot, fitted, given, quotas, denominator)
  require pull_at(at, weights, given, quotas) != 0
  require change(fitted, given, at, denominator) <= change(fitted, given, pivot, denominator)
  claim is_settled(at, fitted, given, quotas)

  prove every rival: List<Share> {
    every other: Nat {
      if is_rival(rival, fitted, given, quotas, other.value()) {
        units_of(rival, at, other.value()) == units_of(fitted, at, other.value())
          or enlarges_a_change(rival, fitted, given, at, other.value())
      }
    }
  } by {
    if is_rival(rival, fitted, given, quotas, other.value()) {
      holds_in_any_unit(weights, pivot, fitted, given, quotas, denominator, other.value())
      order_is_kept(at, pivot, fitted, given, denominator, other.value())
      if not enlarges_a_change(rival, fitted, given, at, other.value()) {
        pulled_share_stays(at, weights, pivot, rival, fitted, given, quotas, other.value())
      }
    }
  }
}

proof fn pulled_share_stays(
  at: Int,
  weights: [Int],
  pivot: Int,
  rival: [Share],
  fitted: [Share],
  given: [Share],
  quotas: [Quota],
  denominator: Int,
) {
  require is_rival(rival, fitted, given, quotas, denominator), fitted.size == given.size
  require every each, share in given {
    fitted[each].claimant == share.claimant and fitted[each].item == share.item
  }

  require holds(weights, pivot, fitted, given, quotas, denominator)
  require pull_at(at, weights, given, quotas) != 0
  require not enlarges_a_change(rival, fitted, given, pivot, denominator)
  claim units_of(rival, at, denominator) == units_of(fitted, at, denominator)

  prove every each in 0..given.size {
    pulled(weights, quotas, rival[each], denominator)
      >= pulled(weights, quotas, fitted[each], denominator)
  } by {
    spec force = pull_at(each, weights, given, quotas)
    prove force <= 0 or units_of(rival, each, denominator) >= units_of(fitted, each, denominator)
    prove force >= 0 or units_of(rival, each, denominator) <= units_of(fitted, each, denominator)
  }

  pressed_totals_are_highest(weights, quotas, rival, fitted, denominator)
  sums_agree(weights, quotas, rival, denominator)
  sums_agree(weights, quotas, fitted, denominator)
  each_gain_counts(at, weights, quotas, rival, fitted, denominator)
}

proof fn pressed_totals_are_highest(
  weights: [Int],
  quotas: [Quota],
  rival: [Share],
  fitted: [Share],
  denominator: Int,
) {
  require every quota in quotas { keeps(quota, rival, denominator) }
  require every index, quota in quotas {
    is_pressed(quota, weights.get(index) else 0, fitted, denominator)
  }

  decreases quotas.size
  claim weighted_totals(weights, quotas, rival, denominator)
    <= weighted_totals(weights, quotas, fitted, denominator)

  if quotas.size > 0 {
    pressed_totals_are_highest(weights, quotas[..quotas.size - 1], rival, fitted, denominator)
  }
}

proof fn each_gain_counts(
  at: Int,
  weights: [Int],
  quotas: [Quota],
  rival: [Share],
  fitted: [Share],
  denominator: Int,
) {
  require rival.size == fitted.size
  require every each in 0..rival.size {
    pulled(weights, quotas, rival[each], denominator)
      >= pulled(weights, quotas, fitted[each], denominator)
  }

  decreases rival.size
  claim pulled_shares(weights, quotas, rival, denominator)
      - pulled_shares(weights, quotas, fitted, denominator)
    >= if 0 <= at < rival.size {
      pulled(weights, quotas, rival[at], denominator)
        - pulled(weights, quotas, fitted[at], denominator)
    } else {
      0
    }

  if rival.size > 0 {
    each_gain_counts(
      at,
      weights,
      quotas,
      rival[..rival.size - 1],
      fitted[..rival.size - 1],
      denominator,
    )
  }
}

proof fn holds_in_any_unit(
  weights: [Int],
  pivot: Int,
  fitted: [Share],
  given: [Share],
  quotas: [Quota],
  denominator: Int,
  other: Int,
) {
  require measures(denominator, fitted, given), measures(other, fitted, given)
  require holds(weights, pivot, fitted, given, quotas, denominator)
  claim holds(weights, pivot, fitted, given, quotas, other)

  prove every index, quota in quotas {
    is_pressed(quota, weights.get(index) else 0, fitted, other)
  } by {
    total_is_in_proportion(parts_in(quota.group), fitted, denominator, other)
  }

  prove every at in 0..given.size {
    is_braced(at, pull_at(at, weights, given, quotas), pivot, fitted, given, other)
  } by {
    order_is_kept(at, pivot, fitted, given, denominator, other)
    units_are_in_proportion(at, fitted, denominator, other)
    spec (units, scaled) = (units_of(fitted, at, denominator), units_of(fitted, at, other))
    spec (low, high) = (floor(given[at].amount), ceiling(given[at].amount))

    // A share that's at either end of its range is there in any unit.
    compare_alike(units, low * denominator, scaled, low * other, denominator, other)
    compare_alike(units, high * denominator, scaled, high * other, denominator, other)
  }
}
