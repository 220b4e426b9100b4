# Reviews

## 2027-01-07, at 3db168d

One bug, which is in a fit's speed. I saw no wrong answer, false refusal or panic.

### Bug: a fit of independent rows takes minutes where seconds would do
**Input.** 100,000 pupils each have shares of 3 of 40 schools, from three random weights divided by
their sum. The shares are written out in full, as a program prints a float, like
0.5869565217391305, and read by `Fraction.parse`. Each row has a quota of exactly 1, there are no
other quotas, and the tolerance is 0.001.

**The right answer** is the same fit, in a second or two. No limit links two rows, and calling `Fit`
once for each row gives just the same shares in 1.4 s. README.md says that a fit costs more with
more sizes of change. But the slow case that it names is where limits link the whole table, and it
gives 2 s for 100,000 pupils with limits on just their rows. A user can't tell that writing the same
shares more exactly will take nearly 90 times as long.

**What it did.** It took 139 s. These times are from an optimized build, with up to four runs at
once on four cores. In each case the two ways gave the same shares.

| Pupils | Shares each | Written with | One fit | A fit for each row |
|-:|-:|-|-:|-:|
| 100,000 | 3 | Four decimals | 1.6 s | 1.0 s |
| 100,000 | 3 | Six significant digits, as by `%g` | 61 s | 1.2 s |
| 100,000 | 3 | All of a float's digits | 139 s | 1.4 s |
| 10,000 | 1 to 12 | Six significant digits | 14 s | 0.2 s |
| 40,000 | 1 to 12 | Six significant digits | 139 s | 0.9 s |

To see it without random numbers, give pupil i of 100,000 the weights `i % 97 + 1`, `i % 89 + 1` and
`i % 83 + 1` for items 0 to 2. Divide each by their sum as a float, and write the shortest decimal
that reads back as that float. One fit takes 48 s, and a fit for each row takes 1.6 s in all.

### For the owner to decide
README.md or NOTES.md names each of these. I tried them, and each could hurt a user.
1. **A fit can give someone two places.** The rows are "0.5 0.5", "0.25 0" and "0.2497 0", the only
   quota is exactly 1 of item 0, and the tolerance is 0.001. Claimant 0's row was exactly 1, but
   rises to 1.0001, and they get both items one time in 10,000. The fit gives no sign of it. Should a
   whole row or column stay whole even if it has no limit?
2. **Dice whose sides aren't a power of two don't follow the ticket.** With six sides, a 4 or a 5
   stands for no bits, and a 2 stands for 1, 0 and not 0, 1, 0. A witness who follows the ticket can
   get another result. I agree with the choice, since plain digits would break the exact shares. It's
   still the open question in NOTES.md, and has to be settled before such a draw is published.
3. **Nothing refuses a costly table.**
   - A full table of four-decimal shares, with every row and column limited to exactly 1, is fitted
     in 10 s at 300 by 300, 30 s at 400 by 400 and 174 s at 600 by 600. README.md has no times for
     full tables.
   - With a chain of 10,000 claimants, and 10,000 more at its two ends, a draw took 13 to 18 s. With
     the chain's claimants numbered last, it took 0.03 s at most.
   - 10,000 shares with unrelated six-digit denominators took 440 MB.

### What else I tried
All of it went through a program that imports the package, and was checked in exact fractions.
- 4,000 random tables of up to 7 by 7, with all four kinds of group, empty and equal groups, shares
  above 1 and denominators past 2^128. Lists were short and averaged exactly, and draws kept every
  total. The order of shares and members, shares of 0 and limits made no difference to a draw.
- Dice of 2 to 2^63 - 1 sides on those tables, against bits that were written out as README.md says.
  Each gave the same draw, and took no spare roll.
- 10,000 random fits of up to 12 by 12. Reversing the quotas gave the same fit, a tolerance of just
  the largest change was accepted and a hair less was refused, and a fitted table drew as an
  ordinary one did. In each of 1,883 conflicts, leaving out any named quota allowed a fit.
- Totals around 2^63 - 1, limits at both ends of an Int and the wrong way round, empty tables, 2^56
  claimants, odd text for a fraction and a decimal of 100,000 digits.
- Large raffles, rings and bands of equal shares, and a conflict of 20,000 quotas.
- README.md's three examples, and a release of a program that imports the package.

### What's called proved
The dice claims aren't tied to the caller's source, as `draw` is by a law in proved.stet. In a copy,
I halved each roll as it was read, and then separately asked for a spare roll after the draw. Both
passed `stet prove`, and tests/dice.tests caught both. README.md now says that this part is only
tested. The rest of what it calls proved matches the claims.

## 2027-01-07, at 3c26638

A second review, of what the first didn't try. One bug, which is in the time to refuse a fit. I saw
no wrong answer, false refusal or panic. Times are from an optimized build of a program that imports
the package, with up to three runs at once on four cores.

### Bug: a fit takes minutes to name one quota, if many can't be kept
**Input.** 100,000 pupils each have 0.3333 of items 0 to 2, except that every tenth pupil has no
shares, as if they hadn't applied. Each of the 100,000 rows has a quota of exactly 1, there are no
other quotas, and the tolerance is 0.001.

**The right answer** is `no_fit`, naming any one of the empty rows, in about a second. README.md
says that naming a conflict takes a few passes over the table for each quota in it, and this one has
a single quota. With just one empty row it takes 0.5 s, and `Table` refuses the same input in 0.1 s.

**What it did.** It named quota 99990, which is true, but took 116 s. The time grows with the number
of rows times the number that are at fault. So a slip in every row is worse, such as giving 33.33
for a third, with each row limited to at most 1. Each refusal below named just one quota.

| Pupils | At fault | Time |
|-:|-|-:|
| 100,000 | None, so it's fitted | 1.2 s |
| 100,000 | 1 empty row | 0.5 s |
| 100,000 | 1,000 empty rows | 14 s |
| 100,000 | 10,000 empty rows | 116 s |
| 30,000 | 1 row in percent | 0.1 s |
| 10,000 | Every row in percent | 14 s |
| 30,000 | Every row in percent | 129 s |
| 100,000 | Every row in percent | Stopped after 240 s |

### For the owner to decide
**A draw from a rota can take minutes.** In a rota, claimant c has shares of just the items c to
c + 3. With 40,000 claimants and random four-decimal shares, where each row and nearly every column
adds up to exactly 1, a draw took 123 s. With 10,000 it took 5 s. Many other rotas of 40,000 took
under a second. README.md warns of "a long chain that many cycles share", so I don't count this as a
bug. But its example has claimants with shares of both ends, and a user wouldn't see a rota in that.
Should README.md name this shape? Rule 6 means that a faster draw would have to give the same
results.

To see it without random numbers, let t(c) be `c * c % 997` and u(c) be `c * c % 991`. Claimant c of
100,000 has 2,500 ten-thousandths of each of their four items, plus t(c), u(c) - t(c) - t(c + 1),
t(c + 1) - u(c) - u(c + 1) and u(c + 1) in turn. There are no quotas. A draw takes 0.3 s, but 52 s if
the claimants are numbered in reverse.

### What else I tried
- 3,000 random fits of up to 30 by 20, with many ties, deeply nested and equal groups of all four
  kinds, and shares above 1. Each was then drawn and listed, and checked in exact fractions. Swapping
  claimants with items gave the same fit, and fitting a fit again changed nothing. 27 were conflicts,
  and leaving out any of the first six quotas that one named allowed a fit.
- 1,500 draws with dice of 2 to 49 sides, each cut off at every roll by a failing source and by a
  roll that the die lacks. Each failed as it should. A source that itself drew from the same table
  made no difference.
- Two overlapping groups among 100,000 row quotas, listed first or last, were refused in 0.1 s.
- Draws from grids of 90,000 claimants, a raffle of 200,000 unequal shares and groups nested 2,000
  deep each took under a second. Lists of 3,000 to 4,500 outcomes took about 2 s.
- Fits of a rota of 4,000 and a raffle of 100,000 took under 2 s. One of 2,000 pupils with exact
  floats took 0.2 s, or 9 s with stray shares as small as 10^-300.
- A `Fraction` that isn't in lowest terms can't get in by JSON or as a test's generated input, since
  both are refused. So a caller has to save shares as text.
