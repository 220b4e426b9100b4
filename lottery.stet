// Turns a table of promised chances into a lottery over whole assignments.

pub module

import ./src/assignment
import ./src/draw/coin { bits_read }
import ./src/draw/die { Die, are_rolls_of, bits_of, is_last_needed, rolls_read }
import ./src/draw/network { Network }
import ./src/draw/outcome_audit
import ./src/draw/rounding
import ./src/draw/timeline
import ./src/draw/wiring
import ./src/fit/fitting
import ./src/fraction
import ./src/promises { Promises }
import ./src/quota
import ./src/refusal
import ./src/share { Part }
import ./src/spec/fit_spec
import ./src/spec/refusal_spec
import ./src/spec/table_spec
import ./src/validation

pub type Assignment = assignment.Assignment
pub type Award = assignment.Award
pub type DiceRefusal = refusal.DiceRefusal
pub type FitRefusal = refusal.FitRefusal
pub type Fraction = fraction.Fraction
pub type FractionError = fraction.FractionError
pub type Group = quota.Group
pub type Outcome = assignment.Outcome
pub type Quota = quota.Quota
pub type Refusal = refusal.Refusal
pub type Share = share.Share

// Shares and quotas that have been accepted, and are ready for any number of draws.
pub type Table { promises: Promises, network: Network }
  claim table_spec.are_in_order(@promises.shares)
  claim wiring.carries(@network, @promises, @promises.parts.size)

// Makes a table from shares in any order. A cell that has none is promised nothing.
pub fn Table.new(
  claimant_count: Size,
  item_count: Size,
  shares: [Share],
  quotas: [Quota] = [],
) -> Table fails Refusal {
  spec given = validation.Shape { claimant_count, item_count }
  claim if succeeds { is_permutation(result.promises.shares, shares) }
  claim if succeeds and table_spec.are_in_order(shares) { result.promises.shares == shares }
  claim if succeeds { result.promises.quotas == quotas }

  // A table is refused just when there's a reason, and the reason that's given is true. One such
  // reason is that two groups on a side overlap without nesting.
  claim if succeeds {
    refusal_spec.is_acceptable(given, shares, quotas, result.promises.denominator.value())
  }

  claim if fails Refusal(refusal) { refusal_spec.applies(refusal, given, shares, quotas) }

  ordered = share.in_order(shares)
  groups = validation.Shape { claimant_count, item_count }.check(ordered, quotas)

  proof refusal_spec.breaches_ignore_order(ordered, shares, quotas)
  promises = Promises.of(ordered, quotas)
  Table { network: wiring.network_for(promises, quotas, groups), promises }
}

// Makes a table that has a row for each claimant, with that claimant's share of each item.
pub fn Table.from_rows(rows: [List<Fraction>], quotas: [Quota] = []) -> Table fails Refusal {
  spec given = validation.Shape { claimant_count: rows.size, item_count: rows.first()?.size else 0 }

  // The table holds just the rows and the quotas that were given.
  claim if succeeds {
    table_spec.lists_cells(result.promises.shares, rows) and result.promises.quotas == quotas
  }

  claim if succeeds {
    every row in rows { row.size == given.item_count }
  }

  claim if succeeds {
    refusal_spec.is_acceptable(
      given,
      result.promises.shares,
      quotas,
      result.promises.denominator.value(),
    )
  }

  claim if fails Refusal(refusal) { refusal_spec.applies_to_rows(refusal, rows, given, quotas) }

  Table.new(rows.size, item_count_of(rows), cells_of(rows), quotas)
}

// A table whose shares have been moved to keep its quotas' limits.
pub type Fit {
  // It promises the fitted shares, and not those that were given.
  pub readonly table: Table,
  // There's one for each that was given, in order of claimant and then item.
  pub readonly shares: List<Share>,
  // The furthest that any share has moved, up or down.
  pub readonly largest_change: Fraction,
}

// Makes a table from shares that may miss their limits, by moving them as evenly as it can. The
// largest change is as small as it can be, then the second largest, and so on. A whole share stays
// as it is, and no other passes a whole number. A total that has no limit may move.
//
// The tolerance doesn't steer the fit: one whose largest change is more than that is refused.
pub fn Fit.new(
  claimant_count: Size,
  item_count: Size,
  shares: [Share],
  quotas: [Quota],
  tolerance: Fraction,
) -> Fit fails Refusal | FitRefusal {
  spec sizes = validation.Shape { claimant_count, item_count }
  spec given = share.in_order(shares)
  claim if succeeds { result.is_for(given, quotas, tolerance) }

  // The reason that's given is true, and the ordinary reasons come first.
  claim if fails FitRefusal(refusal) { fit_spec.misfit_applies(refusal, given, quotas, tolerance) }
  claim if fails Refusal(refusal) { fit_spec.flaw_applies(refusal, sizes, given, quotas) }
  claim fails Refusal(_) or fit_spec.is_flawless(sizes, given, quotas)

  ordered = share.in_order(shares)
  groups = validation.Shape { claimant_count, item_count }.check(ordered, quotas)
  promises = Promises.ignoring_limits(ordered, quotas)
  (fitted, largest_change) = fitting.best_fit(ordered, quotas, promises, groups)
  table = Table.new(claimant_count, item_count, fitted, quotas) catch refusal {
    if refusal is not :too_large { panic("a fit keeps its limits") }
    fail refusal
  }

  if fraction.exceeds(largest_change, tolerance) { fail FitRefusal.over_tolerance(largest_change) }
  Fit { table, shares: fitted, largest_change }
}

// The same, for a table that has a row for each claimant.
pub fn Fit.from_rows(rows: [List<Fraction>], quotas: [Quota], tolerance: Fraction) -> Fit
    fails Refusal | FitRefusal {
  spec shape = validation.Shape { claimant_count: rows.size, item_count: rows.first()?.size else 0 }
  claim fails Refusal.uneven_row(_) == any row in rows { row.size != shape.item_count }
  claim if fails Refusal.uneven_row(at) {
    0 <= at < rows.size and rows[at].size != shape.item_count
  }

  claim fails Refusal.uneven_row(_) or any given: List<Share> {
    table_spec.lists_cells(given, rows)
      and (if succeeds { result.is_for(given, quotas, tolerance) })
      and (if fails FitRefusal(refusal) {
        fit_spec.misfit_applies(refusal, given, quotas, tolerance)
      })
      and (if fails Refusal(refusal) { fit_spec.flaw_applies(refusal, shape, given, quotas) })
      and (fails Refusal(_) or fit_spec.is_flawless(shape, given, quotas))
  }

  Fit.new(rows.size, item_count_of(rows), cells_of(rows), quotas, tolerance)
}

fn item_count_of(rows: [List<Fraction>]) -> Size fails Refusal {
  width = rows.first()?.size else 0
  if rows.find_where(row => row.size != width) is some(uneven) { fail :uneven_row(uneven) }
  width
}

fn cells_of(rows: [List<Fraction>]) -> List<Share> {
  claim table_spec.lists_cells(result, rows)

  var shares = List<Share>()
  for claimant, row in rows {
    for item, amount in row {
      invariant table_spec.lists_cells(shares, rows[..claimant] + [row[..item]])

      shares.push(Share { claimant, item, amount })
    }
  }

  shares
}

// Draws one assignment. If the bits are fair and independent, each cell's expected count is exactly
// its share. The same table and bits always give the same assignment. The order of the quotas is
// part of the table.
//
// No number of bits is always enough, since a third has no end in binary. If `next_bit` fails, so
// does the draw.
pub fn Table.draw<E>(self, next_bit: fn() -> Bool fails E) -> Assignment fails E {
  claim if succeeds { @allows(result) }

  // proved.stet goes on from here to the mean of a whole draw.
  claim every bits: List<Bool> {
    if succeeds and bits_read().is_prefix_of(bits) { @is_drawn_by(result, bits) }
  } except [next_bit]

  @assignment(rounding.round(@network, next_bit))
}

// Draws one assignment from the rolls of a die, which are numbered from 0. Each roll stands for its
// binary digits, highest first, and the assignment is the one that `draw` gives for those bits.
//
// If `sides` isn't a power of two, the die is used as the largest one that it holds, and a higher
// roll stands for no bits. So with any fair die, each cell's expected count is exactly its share.
//
// A roll is only asked for when a bit is needed and none is left, and any left at the end are
// thrown away. If `next_roll` fails, so does the draw.
pub fn Table.draw_with_dice<E>(self, sides: Int, next_roll: fn() -> Int fails E) -> Assignment
    fails E | DiceRefusal {
  claim if succeeds { @allows(result) }

  // Every roll is one that the die has, and the last was needed for a bit that the draw read.
  claim if succeeds {
    are_rolls_of(sides, rolls_read()) and is_last_needed(sides, rolls_read(), bits_read().size)
  } except [next_roll]

  // The draw reads the bits that the rolls stand for, and gives what `draw` does for them.
  claim if succeeds { bits_read().is_prefix_of(bits_of(sides, rolls_read())) } except [next_roll]
  claim every bits: List<Bool> {
    if succeeds and bits_read().is_prefix_of(bits) { @is_drawn_by(result, bits) }
  } except [next_roll]

  claim if sides < 2 {
    fails DiceRefusal.too_few_sides(_) and rolls_read().is_empty()
  } except [next_roll]

  var die = Die(sides)
  drawn = @draw(() => die.next_bit(next_roll))
  prove die.sides == sides
  prove die.rolls == rolls_read()
  prove die.bits == bits_read()
  drawn
}

// Lists a lottery whose average is exactly the table. Its chances are positive and add up to 1.
// There's at most one more outcome than there are fractional shares, and never more than the
// shares' common denominator. It needn't be the lottery that `draw` follows.
pub fn Table.outcomes(self) -> List<Outcome> {
  claim every outcome in result { @allows(outcome.assignment) }
  claim table_spec.is_lottery_for(result, @promises.shares, @promises.denominator.value())

  var outcomes = List<Outcome>()
  timeline.split(@network, (is_up, weight) => {
    chance = fraction.reduced(weight, @promises.denominator)
    outcomes.push(Outcome { chance, assignment: @assignment(is_up) })
  })

  if not outcome_audit.averages_to_shares(outcomes, @promises) {
    panic("the lottery isn't the table")
  }

  outcomes
}

// Returns the assignment in which just these edges of the network are rounded up.
fn Table.assignment(self, is_up: [Bool]) -> Assignment {
  claim @allows(result)
  claim every part: Part {
    if part is :cell(_, _) {
      table_spec.awarded(result.awards, part) == @count_for(is_up, part, @promises.parts.size)
    }
  }

  var awards = List<Award>(), edge = 0
  for part, total in @promises.parts {
    invariant edge + _rest.size() == @promises.parts.size
    invariant table_spec.are_well_formed(awards)
    invariant every cell: Part {
      if cell is :cell(_, _) {
        table_spec.awarded(awards, cell) == @count_for(is_up, cell, edge)
      }
    }

    invariant every award in awards {
      @promises.parts.keys()[..edge].has(:cell(award.claimant, award.item))
    }

    count = total.whole + Int(is_up[edge])
    if count > 0 and part is :cell(claimant, item) { awards.push(Award { claimant, item, count }) }
    edge += 1
  }

  if not outcome_audit.keeps_totals(awards, @promises) {
    panic("the rounding broke a promised total")
  }

  Assignment { awards }
}

// Whether every total is rounded up or down, and every quota's limits are kept. The awards also
// have to be in order, with at most one for a cell, and counts of at least 1.
pub spec fn Table.allows(self, drawn: Assignment) -> Bool {
  table_spec.is_rounding(
    drawn.awards,
    @promises.shares,
    @promises.quotas,
    @promises.denominator.value(),
  )
    and table_spec.keeps_limits(drawn.awards, @promises.quotas)
    and table_spec.are_well_formed(drawn.awards)
}

// The table is an ordinary one of the fitted shares, the best fit of these, within the tolerance.
pub spec fn Fit.is_for(self, given: [Share], quotas: [Quota], tolerance: Fraction) -> Bool {
  table_spec.are_in_order(given)
    and @table.promises.shares == @shares
    and @table.promises.quotas == quotas
    and fit_spec.is_best_fit(@largest_change, @shares, given, quotas)
    and fit_spec.is_at_most(@largest_change, tolerance)
}

// What this part gets from the first edges, if they're rounded as `is_up` says.
spec fn Table.count_for(self, is_up: [Bool], part: Part, edge_count: Int) -> Int {
  edge = @promises.parts.keys().find(part) else return 0
  if edge >= edge_count { return 0 }
  @promises.parts.values()[edge].whole + if is_up.get(edge) == true { 1 } else { 0 }
}

// The rest is for proved.stet. Amounts are in units of `1 / denominator()`.

internal spec fn Table.denominator(self) -> Int { @promises.denominator.value() }

internal spec fn Table.promised(self, claimant: Int, item: Int) -> Int {
  table_spec.promised(@promises.shares, :cell(claimant, item), @denominator())
}

// The cell's mean, given that a draw's bits begin with these.
internal spec fn Table.mean_given(self, bits: [Bool], claimant: Int, item: Int) -> Int {
  edge = @promises.parts.keys().find(:cell(claimant, item)) else return 0
  @promises.parts.values()[edge].whole * @denominator() + rounding.mean_given(@network, bits, edge)
}

// Given these bits, each cell is certain to get what it got here.
internal spec fn Table.is_drawn_by(self, drawn: Assignment, bits: [Bool]) -> Bool {
  every claimant: Int {
    every item: Int {
      @mean_given(bits, claimant, item)
        == table_spec.awarded(drawn.awards, :cell(claimant, item)) * @denominator()
    }
  }
}

internal proof fn Table.mean_is_fair(self, bits: [Bool], claimant: Int, item: Int) {
  spec whole = @promised(claimant, item) / @denominator()
  spec mean = @mean_given(bits, claimant, item)
  claim @denominator() > 0
  claim @mean_given([], claimant, item) == @promised(claimant, item)
  claim whole * @denominator() <= mean <= (whole + 1) * @denominator()
  claim @mean_given(bits + [false], claimant, item) + @mean_given(bits + [true], claimant, item)
    == 2 * mean

  if @promises.parts.keys().find(:cell(claimant, item)) is some(edge) {
    prove whole == @promises.parts.values()[edge].whole
    rounding.mean_is_fair(@network, bits, edge)
  }
}
