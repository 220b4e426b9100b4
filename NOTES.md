# Notes

## Open questions about the spec
- **Is it the same table if its quotas are in another order?** Here it isn't: the order may change
  which assignment some bits give, though not any cell's mean. So it has to be published with the
  table, before the bits are known. Sorting the quotas would end that, but change published draws.
- **How large a table has to work?** The spec gives no size, and nothing is refused for its cost.
  README.md describes two kinds of table whose cost grows with the square of their size.
  - A draw is slow if its cycles keep following one long chain. Choosing shorter cycles would change
    published draws, and keeping them would take a dynamic tree in place of the proved walk.
  - Unrelated denominators fill memory, since every amount is kept over one common denominator.
    Giving each its own would add a gcd to every step, and need a new proof of the mean.
- **Should the whole table's total be rounded too?** The spec doesn't list it, so it's only kept if
  a quota covers every claimant or every item. Two people who each have half of a different room may
  get 0, 1 or 2 rooms between them. Always keeping it would change published draws.
- **What is a quota?** The spec promises that a group gets its fractional total rounded up or down,
  and also that it stays "within its quota". Here a quota is a group with optional whole limits,
  `at_least` and `at_most`. A table whose shares break a limit is refused, since no lottery could
  keep both the shares and the limit. A row or a column has no limit until a quota gives it one.
- **Which groups can have a quota?** Those that nest with their side's rows or columns: some whole
  rows, part of one row, some whole columns, or part of one column. Any other set of cells overlaps
  a row and a column without nesting, so there's no way to write it.
- **How short is a short lottery?** At most one outcome more than the table has fractional cells.
  It needn't be the shortest, which is NP-hard to find.

## Rules that must always hold
1. On average I get exactly the share that I was promised, in a draw and in a listed lottery.
2. Every cell, row, column and quota group gets its promised total rounded up or down. So I never
   get an item that I had no share of, and I always get what I was promised for certain.
3. No outcome breaks a quota's limits.
4. Quota groups on one side that overlap without nesting are refused, and nested ones never are.
5. A listed lottery is short, and its chances are positive and add up to exactly 1.
6. Anyone with the same table and the same bits gets the same draw, in later versions too.
7. A table is only refused for a reason that's true of it.

## Other rules
- The order of the shares or of a group's members, a quota's limits, and whether shares of 0 are
  listed make no difference to a draw.
- An `Assignment` that a caller builds or edits has to keep its awards in order of claimant and then
  item, with one for a cell. Breaking that is a panic, or an error when one is read from saved data.
- `outcomes` needn't list the same lottery that `draw` follows. Only their averages have to agree.
  Unlike a draw, the list may change from one version to the next.
- Groups that overlap without nesting are refused even if the cells that they share are all 0.
- Equal groups count as nested, and a group may be empty.
- A table is refused if it has two shares for one cell, rows of different lengths, a claimant or an
  item that's out of range, or a group that lists a member twice.
- Counts are Ints, so a table is refused if a cell, row, column or group rounds up past 2^63 - 1.
- A fraction is never negative, and a decimal is taken as written: "0.333" isn't a third.
