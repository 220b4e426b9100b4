// Finds the most even shares that keep their quotas' limits.
//
// The changes to the shares flow around a network, which has a hub and a node for each quota. They
// go from the hub down through the claimants' groups, across the shares, and up through the items'
// groups back to the hub. So the link between a group and the one around it carries the change to
// that group's total. A row or a column that has no quota needs no node, since its total is free.

import big { Integer, Nat }
import ../fraction { Fraction, reduced }
import ../groups { Groups }
import ../promises { Promises }
import ../quota { Quota }
import ../refusal { FitRefusal }
import ../share { Part, Share }
import ../spec/fit_spec { is_best_fit, is_conflict }
import ./conflict
import ./evidence
import ./fit_audit
import ./flow { Bounds, Link }
import ./pieces { EvenPiece, Layout, Piece, common_fineness }

// Returns a fitted share for each that was given, and the largest change. The promises and the
// groups have to be those of these shares and quotas.
pub fn best_fit(
  shares: [Share],
  quotas: [Quota],
  promises: Promises,
  groups: Groups,
) -> (List<Share>, Fraction) fails FitRefusal {
  claim if succeeds { is_best_fit(result.1, result.0, shares, quotas) }
  claim if fails FitRefusal(refusal) {
    refusal is :no_fit(named) and is_conflict(named, shares, quotas)
  }

  // A link can't have bounds that are the wrong way round.
  if quotas.find_where(quota => quota.at_most is some(most) and most < quota.at_least) is some(at) {
    fail FitRefusal.no_fit([at])
  }

  links = quota_links(quotas, promises, groups) + share_links(shares, promises, groups, quotas.size)
  layout = Layout(quotas.size, links)

  // This comes first, so that a refusal doesn't wait for other pieces to be evened out.
  if layout.jammed_piece(promises.denominator) is some(piece) {
    fail FitRefusal.no_fit(conflict_in(layout, piece, shares, quotas, promises.denominator))
  }

  evened = layout.even_out()
  fineness = common_fineness(evened)
  denominator = promises.denominator.mul(fineness)
  fitted = changed(shares, quotas.size, evened, promises.denominator)
  evidence.confirm_best(fitted, shares, quotas, denominator, evened, fineness)
  (fitted, fit_audit.largest_change(fitted, shares, denominator))
}

// Names some of the piece's quotas that no fit can keep together. No share changes by more than
// `denominator`.
fn conflict_in(
  layout: Layout,
  piece: Piece,
  shares: [Share],
  quotas: [Quota],
  denominator: Nat,
) -> List<Int> {
  claim is_conflict(result, shares, quotas)

  var flow = layout.flow_of(piece)
  kept = conflict.narrow(edit flow, denominator)
  named = kept.map(at => Int(piece.quotas[at]))
  jam = flow.balance(denominator) else panic("the quotas that are named still conflict")
  evidence.confirm_conflict(named, kept.map(edge => flow.links[edge]), jam, shares, quotas)
  named
}

// The links of the shares that aren't whole come after those of the quotas.
fn changed(
  shares: [Share],
  quota_count: Size,
  evened: [EvenPiece],
  denominator: Nat,
) -> List<Share> {
  linked =
    List<Size>.filled_by(shares.size, at => at).filter(at => not shares[at].amount.is_whole())
  var fitted = copy shares
  for EvenPiece { piece, flow, fineness } in evened {
    finer = denominator.mul(fineness)
    for at, change in flow.amounts[piece.quotas.size..] {
      edit amount = fitted[linked[piece.shares[at] - quota_count]].amount
      amount = reduced(amount.numerator_over(finer).to_integer().add(change).magnitude, finer)
    }
  }

  fitted
}

fn quota_links(quotas: [Quota], promises: Promises, groups: Groups) -> List<Link> {
  denominator = promises.denominator.to_integer()
  List.filled_by(quotas.size, index => {
    Quota { group, at_least, at_most } = quotas[index]
    total = promises.groups[index].total.units(promises.denominator).to_integer()

    // No total can fall below 0, so that's no limit.
    bounds = Bounds {
      least: if at_least > 0 { some(denominator.mul_int(at_least).sub(total)) } else { none },
      most: at_most.map(most => denominator.mul_int(most).sub(total)),
    }

    outer = groups.quota_at(groups.around_group(index, group)) else quotas.size
    (from, to) = if group.side() is :claimants { (outer, index) } else { (index, outer) }
    Link { from, to, bounds, is_capped: false }
  })
}

// A whole share can't change, so it has no link.
fn share_links(shares: [Share], promises: Promises, groups: Groups, hub: Size) -> List<Link> {
  denominator = promises.denominator.to_integer()
  shares.filter_map(share => {
    if share.amount.is_whole() { return none }
    cell = Part.cell(share.claimant, share.item)
    least = promises.parts[cell].remainder.to_integer().neg()
    Link {
      from: groups.quota_at(groups.around_part(:claimants, cell)) else hub,
      to: groups.quota_at(groups.around_part(:items, cell)) else hub,
      bounds: Bounds { most: least.add(denominator), least },
      is_capped: true,
    }
  })
}
