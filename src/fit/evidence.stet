// Reads weights for the quotas off a finished search, so that the audits can confirm its answer.
//
// Nothing here is trusted. Wrong weights would cause a panic, and couldn't let a wrong answer
// through.

import big { Nat }
import ../arithmetic { quotient }
import ../quota { Quota }
import ../share { Share }
import ../spec/fit_spec { is_conflict, is_fit, is_most_even }
import ./evenness_audit
import ./fit_audit
import ./flow { Jam, Link }
import ./piece { EvenPiece }

// Panics unless these shares are the best fit. `fineness` is a multiple of each piece's, and
// `denominator` is that many times the given shares' own.
pub fn confirm_best(
  fitted: [Share],
  given: [Share],
  quotas: [Quota],
  denominator: Nat,
  evened: [piece.EvenPiece],
  fineness: Nat,
) {
  claim is_fit(fitted, given, quotas, denominator.value()) and is_most_even(fitted, given, quotas)

  if not fit_audit.is_valid(fitted, given, quotas, denominator) { panic("the shares don't fit") }

  scopes = evened.map(each => each.piece.quotas)
  is_best = evenness_audit.is_shown(fitted, given, quotas, denominator, scopes, (scope, size) => {
    weights_at(evened[scope], size, fineness)
  })

  if not is_best { panic("there may be a more even fit") }
}

// Weighs each of the piece's quotas by how far its link climbs. One that climbs is full, and one
// that falls is at its least, since there's never room to pass an amount to a higher rank. The cap
// is in a unit that has this fineness.
fn weights_at(evened: piece.EvenPiece, cap: Nat, fineness: Nat) -> List<Int> {
  evened.climbs(quotient(cap.mul(evened.fineness), fineness))
}

// Panics unless no fit can keep the named quotas together. Each has one of these links, and weighs
// 1 if that leads out of the jam, or -1 if it leads in.
pub fn confirm_conflict(named: [Int], links: [Link], jam: Jam, given: [Share], quotas: [Quota]) {
  claim is_conflict(named, given, quotas)

  weights = links.map(link => Int(jam.is_inside[link.from]) - Int(jam.is_inside[link.to]))
  if not fit_audit.rules_out_fits(weights, given, named.map(at => quotas[at])) {
    panic("there may be a fit after all")
  }
}
