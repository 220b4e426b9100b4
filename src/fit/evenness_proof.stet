// Proves the argument at the top of evenness_audit.stet. Nothing here is compiled.

part of evenness_audit

// What `Standing.is_held` says of the weights, in terms that suit any common denominator.
spec fn holds(
  weights: [Int],
  pivot: Int,
  fitted: [Share],
  given: [Share],
  quotas: [Quota],
  one: Int,
) -> Bool {
  (every index, quota in quotas { is_pressed(quota, weights.get(index) else 0, fitted, one) })
    and every at in 0..given.size {
      is_braced(at, pull_at(at, weights, given, quotas), pivot, fitted, given, one)
    }
}

spec fn is_pressed(quota: Quota, weight: Int, fitted: [Share], one: Int) -> Bool {
  total = promised_to(quota, fitted, one)
  (weight >= 0 or total == quota.at_least * one)
    and (weight <= 0 or (quota.at_most is some(most) and total == most * one))
}

spec fn is_braced(
  at: Int,
  force: Int,
  pivot: Int,
  fitted: [Share],
  given: [Share],
  one: Int,
) -> Bool {
  if not 0 <= at < given.size { return true }
  (units, size) = (units_of(fitted, at, one), change(fitted, given, pivot, one))
  (force <= 0 or units == floor(given[at].amount) * one or rise(fitted, given, at, one) <= -size)
    and (force >= 0
      or units == ceiling(given[at].amount) * one
      or rise(fitted, given, at, one) >= size)
}

proof fn unchanged_shares_are_settled(fitted: [Share], given: [Share], quotas: [Quota], one: Int) {
  claim every at in 0..given.size {
    if stays_near(fitted, given, one)
        and is_common_denominator(one, given)
        and rise(fitted, given, at, one) == 0 {
      is_settled(at, fitted, given, quotas)
    }
  } by {
    prove every rival: List<Share> {
      every other: Nat {
        if is_rival(rival, fitted, given, quotas, other.value()) {
          units_of(rival, at, other.value()) == units_of(fitted, at, other.value())
            or enlarges_a_change(rival, fitted, given, at, other.value())
        }
      }
    } by {
      if is_rival(rival, fitted, given, quotas, other.value()) {
        rise_is_in_proportion(at, fitted, given, one, other.value())
        prove change(fitted, given, at, other.value()) == 0
      }
    }
  }
}

proof fn held_shares_are_settled(
  held: [Size],
  weights: [Int],
  pivot: Int,
  standing: Standing,
  scope: Scope,
  fitted: [Share],
  given: [Share],
  quotas: [Quota],
  one: Int,
) {
  require standing.describes(fitted, given, quotas, one), 0 <= pivot < given.size
  require standing.has_scope(scope, given, quotas)
  require standing.is_held(held, weights, pivot, given, scope)
  claim if stays_near(fitted, given, one) {
    every at in held { is_settled(at, fitted, given, quotas) }
  }

  if stays_near(fitted, given, one) {
    prove every at in 0..given.size {
      is_braced(at, pull_at(at, weights, given, scope.quotas), pivot, fitted, given, one)
    } by {
      only_covered_cells_are_pulled(weights, scope.quotas, given[at].claimant, given[at].item)
    }

    prove holds(weights, pivot, fitted, given, scope.quotas, one)
    prove every at in held { is_settled(at, fitted, given, quotas) } by {
      pulled_share_is_settled(at, weights, pivot, fitted, given, scope.quotas, one)
      more_quotas_leave_it_settled(at, fitted, given, scope.quotas, quotas)
    }
  }
}

proof fn more_quotas_leave_it_settled(
  at: Int,
  fitted: [Share],
  given: [Share],
  few: [Quota],
  quotas: [Quota],
) {
  require is_settled(at, fitted, given, few), every quota in few { quotas.has(quota) }
  claim is_settled(at, fitted, given, quotas)
}

proof fn pulled_share_is_settled(
  at: Int,
  weights: [Int],
  pivot: Int,
  fitted: [Share],
  given: [Share],
  quotas: [Quota],
  one: Int,
) {
  require stays_near(fitted, given, one), is_common_denominator(one, given)
  require holds(weights, pivot, fitted, given, quotas, one)
  require pull_at(at, weights, given, quotas) != 0
  require change(fitted, given, at, one) <= change(fitted, given, pivot, one)
  claim is_settled(at, fitted, given, quotas)

  prove every rival: List<Share> {
    every other: Nat {
      if is_rival(rival, fitted, given, quotas, other.value()) {
        units_of(rival, at, other.value()) == units_of(fitted, at, other.value())
          or enlarges_a_change(rival, fitted, given, at, other.value())
      }
    }
  } by {
    if is_rival(rival, fitted, given, quotas, other.value()) {
      holds_in_any_unit(weights, pivot, fitted, given, quotas, one, other.value())
      order_is_kept(at, pivot, fitted, given, one, other.value())
      if not enlarges_a_change(rival, fitted, given, at, other.value()) {
        pulled_share_stays(at, weights, pivot, rival, fitted, given, quotas, other.value())
      }
    }
  }
}

proof fn pulled_share_stays(
  at: Int,
  weights: [Int],
  pivot: Int,
  rival: [Share],
  fitted: [Share],
  given: [Share],
  quotas: [Quota],
  one: Int,
) {
  require is_rival(rival, fitted, given, quotas, one), fitted.size == given.size
  require every each, share in given {
    fitted[each].claimant == share.claimant and fitted[each].item == share.item
  }

  require holds(weights, pivot, fitted, given, quotas, one)
  require pull_at(at, weights, given, quotas) != 0
  require not enlarges_a_change(rival, fitted, given, pivot, one)
  claim units_of(rival, at, one) == units_of(fitted, at, one)

  prove every each in 0..given.size {
    pulled(weights, quotas, rival[each], one) >= pulled(weights, quotas, fitted[each], one)
  } by {
    spec force = pull_at(each, weights, given, quotas)
    prove force <= 0 or units_of(rival, each, one) >= units_of(fitted, each, one)
    prove force >= 0 or units_of(rival, each, one) <= units_of(fitted, each, one)
  }

  pressed_totals_are_highest(weights, quotas, rival, fitted, one)
  sums_agree(weights, quotas, rival, one)
  sums_agree(weights, quotas, fitted, one)
  each_gain_counts(at, weights, quotas, rival, fitted, one)
}

proof fn pressed_totals_are_highest(
  weights: [Int],
  quotas: [Quota],
  rival: [Share],
  fitted: [Share],
  one: Int,
) {
  require every quota in quotas { keeps(quota, rival, one) }
  require every index, quota in quotas { is_pressed(quota, weights.get(index) else 0, fitted, one) }
  decreases quotas.size
  claim weighted_totals(weights, quotas, rival, one)
    <= weighted_totals(weights, quotas, fitted, one)

  if quotas.size > 0 {
    pressed_totals_are_highest(weights, quotas[..quotas.size - 1], rival, fitted, one)
  }
}

proof fn each_gain_counts(
  at: Int,
  weights: [Int],
  quotas: [Quota],
  rival: [Share],
  fitted: [Share],
  one: Int,
) {
  require rival.size == fitted.size
  require every each in 0..rival.size {
    pulled(weights, quotas, rival[each], one) >= pulled(weights, quotas, fitted[each], one)
  }

  decreases rival.size
  claim pulled_shares(weights, quotas, rival, one) - pulled_shares(weights, quotas, fitted, one)
    >= if 0 <= at < rival.size {
      pulled(weights, quotas, rival[at], one) - pulled(weights, quotas, fitted[at], one)
    } else {
      0
    }

  if rival.size > 0 {
    each_gain_counts(at, weights, quotas, rival[..rival.size - 1], fitted[..rival.size - 1], one)
  }
}

proof fn holds_in_any_unit(
  weights: [Int],
  pivot: Int,
  fitted: [Share],
  given: [Share],
  quotas: [Quota],
  one: Int,
  other: Int,
) {
  require measures(one, fitted, given), measures(other, fitted, given)
  require holds(weights, pivot, fitted, given, quotas, one)
  claim holds(weights, pivot, fitted, given, quotas, other)

  prove every index, quota in quotas {
    is_pressed(quota, weights.get(index) else 0, fitted, other)
  } by {
    total_is_in_proportion(parts_in(quota.group), fitted, one, other)
  }

  prove every at in 0..given.size {
    is_braced(at, pull_at(at, weights, given, quotas), pivot, fitted, given, other)
  } by {
    order_is_kept(at, pivot, fitted, given, one, other)
    units_are_in_proportion(at, fitted, one, other)
    spec (units, scaled) = (units_of(fitted, at, one), units_of(fitted, at, other))
    spec (low, high) = (floor(given[at].amount), ceiling(given[at].amount))

    // A share that's at either end of its range is there in any unit.
    compare_alike(units, low * one, scaled, low * other, one, other)
    compare_alike(units, high * one, scaled, high * other, one, other)
  }
}
