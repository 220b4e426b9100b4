# Times

These were measured on one core, with programs from `stet build`. README.md, one folder up, says
which kinds of table are slow.

## Making, drawing and listing

These times are from main.stet.

| Table | Shares | Make | Draw | List |
|-|-:|-:|-:|-:|
| 100 by 100 | 10,000 | 0.02 s | 0.05 s | 3 s, for 9,901 outcomes |
| 1,000 by 1,000 | 1,000,000 | 1 s | 1 to 7 s | |
| 100,000 by 1,000 | 1,000,000 | 1 s | 10 s | |
| 100,000 by 100,000 | 300,000 | 0.6 s | 13 s | |

A draw with dice takes about as long as one from bits. A raffle of 160,000 tenths is listed in 0.2
s.

With unrelated six-digit denominators, 10,000 shares take 0.4 to 1.3 GB, depending on their layout,
and 20,000 take up to 4.4 GB.

If 10,000 claimants link the items into a chain, and 10,000 more each have shares of its two ends, a
draw can take 10 s. With twice as many of each, it can take 40 s.

In rota.stet, a table of 30,000 claimants takes 0.1 s with some bits, and 45 to 60 s with others.
With the claimants numbered in reverse, the same bits take 8 to 18 s.

## Fitting

These times are from fit.stet. Each pupil has three four-decimal shares, and every
row and column has a limit. None takes more than 80 MB.

| Pupils | Schools | Each gets at most 1 | Each gets exactly 1 | A seat is missing, so there's no fit |
|-:|-:|-:|-:|-:|
| 2,000 | 40 | 0.03 s | 0.3 s | 0.2 s |
| 2,000, with shares off by up to 0.09 | 40 | 1 s | 2 s | 0.2 s |
| 2,000 | 400 | 0.2 s | 2 s | 0.6 s |
| 5,000 | 100 | 0.06 s | 2.5 s | 1.4 s |
| 10,000 | 200 | 0.2 s | 20 s | 12 s |
| 20,000 | 40 | 0.4 s | 9 s | 47 s |

These are for a full square table of four-decimal shares, with every row and column limited to
exactly 1. The largest takes 700 MB.

| Table | 100 by 100 | 200 by 200 | 300 by 300 | 400 by 400 | 600 by 600 |
|-|-:|-:|-:|-:|-:|
| Fit | 0.2 s | 2.5 s | 9 s | 33 s | 150 s |

A piece of a table takes several passes for each different size of change in it, and there can be
one size for each quota. The fitted shares' denominators also grow, from about 27 digits for 40
schools to 130 for 200.

100,000 pupils with limits on just their rows take about 2 s, even if every row misses by a
different amount, or the shares have all of a float's digits. If all their rows are at fault, one is
named in about a second.
