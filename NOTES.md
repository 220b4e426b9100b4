# Notes

## Open questions about the spec
- **Should rule 13 also hold for parts whose denominators are unrelated?** It doesn't today. A fit
  ends by making an ordinary table, which counts every share over one common denominator, so it has
  the cost that README.md gives for those. Shares that are written as decimals don't have it.

## Rules that must always hold
1. On average I get exactly the share that I was promised, in a listed lottery and in a draw, with
   fair bits or any fair die.
2. Every cell, row, column and quota group gets its promised total rounded up or down. So I never
   get an item that I had no share of, and I always get what I was promised for certain.
3. No outcome breaks a quota's limits.
4. Quota groups on one side that overlap without nesting are refused, and nested ones never are.
5. A listed lottery is short, and its chances are positive and add up to exactly 1.
6. Anyone with the same table and the same bits gets the same draw, in later versions too.
7. A table is only refused for a reason that's true of it.
8. A fitted table keeps every limit and moves no share by more than the tolerance. It never gives me
   a chance of something that I had no share of, or takes away a unit that I was certain of.
9. No other fit is more even, so anyone with the same shares and quotas gets the same fit, in later
   versions too.
10. A fit is only refused for a reason that's true.
11. Anyone with the same table, number of sides and rolls gets the same draw, in later versions too.
12. A draw never asks for a roll once its result is settled, and never uses a roll that the die
    doesn't have.
13. Parts of a table that no limit links take about as long to fit together as one by one. So do
    those that are only linked by limits with plenty of room to spare.
14. Faults that a refusal doesn't name don't make me wait much longer for it.

## Other rules
- The order of the quotas is part of a table for a draw. It may change which assignment some bits
  give, so it has to be published with the table, before the bits are known.
- No table is refused for its cost.
- The whole table's total is rounded only if a quota covers it. Two people who each have half of a
  different room may get 0, 1 or 2 rooms between them.
- A quota is a group with optional whole limits, and a row or a column has no limit until a quota
  gives it one. A group is some whole rows, part of one row, some whole columns or part of one
  column.
- A table that's made in the ordinary way is never fitted. It's refused if its shares break a limit.
- A short lottery has at most one outcome more than the table has fractional cells. It needn't be the
  shortest.
- The order of the shares or of a group's members, a quota's limits, and whether shares of 0 are
  listed make no difference to a draw.
- An `Assignment` that a caller builds or edits has to keep its awards in order of claimant and then
  item, with one for a cell. Breaking that is a panic, or an error when one is read from saved data.
- `outcomes` needn't list the same lottery that `draw` follows. Only their averages have to agree.
  Unlike a draw, the list may change from one version to the next.
- Groups that overlap without nesting are refused even if the cells that they share are all 0.
- Equal groups count as nested, and a group may be empty.
- A table is refused if it has two shares for one cell, rows of different lengths, a claimant or an
  item that's out of range, or a group that lists a member twice.
- Counts are Ints, so a table is refused if a cell, row, column or group rounds up past 2^63 - 1.
- A fraction is never negative, and a decimal is taken as written: "0.333" isn't a third.

### Dice
- A die has any number of sides from 2 up that an Int holds, and its rolls are numbered from 0.
- A die is used as the largest power of two, 2^n, that it holds, and a higher roll stands for no
  bits. Any other stands for its n binary digits, highest first, and the draw is the one that those
  bits give.
- A roll is asked for only when a bit is needed and none is left. Bits left over at the end are
  thrown away, so each draw starts with a new roll.
- A die with fewer than two sides is refused before any roll, even if the table needs none.
- A roll that the die doesn't have is refused at once, and the refusal gives it. If the source
  fails, the draw fails in the same way.

### Fitting
- A fit keeps every stated limit. A row, a column or a group that has no limit may move, even if its
  total was whole.
- A whole share stays as it is, and any other stays between the whole numbers on either side of it,
  and may reach one.
- The best fit has the smallest largest change, then the smallest second largest, and so on. Neither
  the tolerance nor the order of the shares, quotas or members affects it.
- A fit is refused first for any ordinary reason but a broken limit, then if there's no fit at all,
  and then if the best fit's largest change is more than the tolerance. An equal change is accepted.
- A fit whose best shares are too large to count is refused as `:too_large`, ahead of the tolerance.
- If there's no fit, the refusal names quotas that can't be kept together, though they could without
  any one of them. They're in order of position. Which such set is named may change between versions.
- There's one fitted share for each that was given, even if it was 0 or has become 0.
- A fitted table draws and lists as an ordinary table of the fitted shares and the same quotas does.
