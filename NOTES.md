# Notes

## Rules that must always hold
1. On average I get exactly the share that I was promised, in a listed lottery and in a draw, with
   fair bits or any fair die.
2. In every outcome, each cell, row, column and quota group gets its promised total rounded up or
   down, and no quota's limits are broken. So I never get an item that I had no share of, and I
   always get what I was promised for certain.
3. Quota groups on one side that overlap without nesting are refused, and nested ones never are.
4. A table or a fit is only refused for a reason that's true of it.
5. A listed lottery is short, and its chances are positive and add up to exactly 1.
6. Anyone with the same table and the same bits, or the same number of sides and rolls, gets the
   same draw, in later versions too.
7. A draw never asks for a roll once its result is settled, and never uses a roll that the die
   doesn't have.
8. A fitted table keeps every limit and moves no share by more than the tolerance. It never gives me
   a chance of something that I had no share of, or takes away a unit that I was certain of.
9. No other fit is more even, so anyone with the same shares and quotas gets the same fit, in later
   versions too.
10. Parts of a table that no limit links take about as long to fit together as one by one. So do
    those that are only linked by limits with plenty of room to spare. This doesn't cover shares
    whose denominators are unrelated, since a table counts all its shares over one denominator.
11. Faults that a refusal doesn't name don't make me wait much longer for it.

## Other rules
- The whole table's total is rounded only if a quota covers it. Two people who each have half of a
  different room may get 0, 1 or 2 rooms between them.
- Groups that overlap without nesting are refused even if the cells that they share are all 0.
- Equal groups count as nested, and a group may be empty.
- A table is refused if it has two shares for one cell, rows of different lengths, a claimant or an
  item that's out of range, or a group that lists a member twice.
- Counts are Ints, so a table is refused if a cell, row, column or group rounds up past 2^63 - 1.
- A decimal is taken as written: "0.333" isn't a third.
- `outcomes` needn't list the shortest lottery, or the one that `draw` follows. Only their averages
  have to agree. Unlike a draw, the list may change from one version to the next.
- If a caller builds or edits an `Assignment` so that its awards are out of order, or a cell has
  two, that's a panic. It's an error when one is read from saved data.
- A die with fewer than two sides is refused even if the table needs no roll.
- A fit has one share for each that was given, even if it was 0 or has become 0.
- The quotas that `no_fit` names are in order of position. If there are several conflicts, which
  one is named may change from one version to the next.
