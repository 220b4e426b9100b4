// Finds the most even shares that keep their quotas' limits, or the quotas that rule out every fit.

import big { Nat }
import ../fraction { Fraction, reduced }
import ../groups { Groups }
import ../promises { Promises }
import ../quota { Quota }
import ../refusal { FitRefusal }
import ../share { Share }
import ../spec/fit_spec { is_best_fit, is_conflict }
import ./conflict
import ./cutting
import ./evidence
import ./fit_audit
import ./layout { Layout }
import ./piece { EvenPiece, Piece, common_fineness }

// Returns a fitted share for each that was given, and the largest change. The promises and the
// groups have to be those of these shares and quotas.
pub fn best_fit(
  shares: [Share],
  quotas: [Quota],
  promises: Promises,
  groups: Groups,
) -> (List<Share>, Fraction) fails FitRefusal {
  claim if succeeds { is_best_fit(result.1, result.0, shares, quotas) }
  claim if fails FitRefusal(refusal) {
    refusal is :no_fit(named) and is_conflict(named, shares, quotas)
  }

  // A link can't have bounds that are the wrong way round.
  if quotas.find_where(quota => quota.at_most is some(most) and most < quota.at_least) is some(at) {
    fail FitRefusal.no_fit([at])
  }

  layout = Layout.of(shares, quotas, promises, groups)

  // This comes first, so that a refusal doesn't wait for other pieces to be evened out.
  if cutting.jammed_piece(layout, promises.denominator) is some(piece) {
    fail FitRefusal.no_fit(conflict_in(layout, piece, shares, quotas, promises.denominator))
  }

  evened = cutting.even_out(layout)
  fineness = common_fineness(evened)
  denominator = promises.denominator.mul(fineness)
  fitted = changed(shares, layout, evened, promises.denominator)
  evidence.confirm_best(fitted, shares, quotas, denominator, evened, fineness)
  (fitted, fit_audit.largest_change(fitted, shares, denominator))
}

// Names some of the piece's quotas that no fit can keep together. No share changes by more than
// 1, so the denominator is a cap that holds none back.
fn conflict_in(
  layout: Layout,
  piece: Piece,
  shares: [Share],
  quotas: [Quota],
  denominator: Nat,
) -> List<Int> {
  claim is_conflict(result, shares, quotas)

  var flow = piece.flow(layout)
  kept = conflict.narrow(edit flow, denominator)
  named = kept.map(edge => Int(piece.quota_of(edge)))
  jam = flow.balance(denominator) else panic("the quotas that are named still conflict")
  evidence.confirm_conflict(named, kept.map(edge => flow.links[edge]), jam, shares, quotas)
  named
}

// Returns the shares with each piece's changes made.
fn changed(shares: [Share], layout: Layout, evened: [EvenPiece], denominator: Nat) -> List<Share> {
  var fitted = copy shares
  for each in evened {
    finer = denominator.mul(each.fineness)
    each.visit_changes(layout, (link, change) => {
      edit amount = fitted[link.share].amount
      amount = reduced(amount.numerator_over(finer).to_integer().add(change).magnitude, finer)
    })
  }

  fitted
}
