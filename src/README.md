# A map of the source

lottery.stet, one folder up, has the public calls, and proved.stet has the laws that span several
calls. A file's own tests are beside it. Those in tests/ use only the public calls, and the scripts
in test/ run large tables. test/support/ has what the scripts share with the tests and with bench/.

Clever code proposes each answer, and a small proved audit checks it before it's returned. The
audits, the spec functions and the tests' slow models repeat some of the code that they check.
That's on purpose: if they shared it, one slip would change both.

## What tables and fits share

| File | What it does |
|-|-|
| fraction, share, quota | Define what a caller gives. |
| assignment, refusal | Define what a caller gets back. |
| validation | Refuses shares and quotas that don't describe a table. |
| groups | Says which group, row or column lies around each cell and group. |
| nesting | Arranges sets into a forest, or finds two that overlap. |
| promises | Adds up each cell, row, column and group exactly. |
| arc, paths | Cross a network's edges, and find paths from surpluses to shortages. |
| arithmetic | Divides big numbers, and finds their least common multiple. |

## draw/: drawing and listing

| File | What it does |
|-|-|
| wiring | Lays a table out as a network, with an edge for each total. |
| network | Holds each edge's distance from the whole numbers around it. |
| rounding | Makes a draw, by shifting around cycles until every edge is whole. |
| walk, shift | Find the next cycle, and move the amounts around it. |
| coin, die | Turn bits into a weighted toss, and rolls into bits. |
| mean | Proves that rounding keeps each edge's mean. |
| timeline | Lists a short lottery. |
| outcome_audit | Checks each assignment, and each list's average. |

## fit/: fitting shares to their limits

| File | What it does |
|-|-|
| fitting | Runs a fit from start to end. |
| layout | Lays a fit out as a network, with a link for each quota and each share that can move. |
| cutting | Cuts the layout into pieces that can be fitted apart. |
| piece | Turns one piece into a flow, and reads its answer back. |
| strain | Guesses which limits are tight enough to link a piece. |
| cap_search | Finds the most even changes for one piece. |
| flow | Balances a network within its bounds, or finds where it jams. |
| conflict | Narrows a jam down to the quotas that are to blame. |
| evidence | Reads weights off the search, so that the audits can confirm its answer. |
| fit_audit | Checks that a fit keeps its limits, or that no fit could. |
| evenness_audit, evenness_proof | Check that no other fit is as even, and prove the check. |
| weights | Has the weighted sums that both audits reason with. |

## spec/: what the claims are written in

Nothing here is compiled.

| File | What it does |
|-|-|
| table_spec | Says what a table promises, and what an outcome and a lottery have to be. |
| refusal_spec | Says when each refusal of a table is true. |
| fit_spec | Says what a fit is, which one is best, and when a fit's refusal is true. |
| fit_lemmas | Proves the steps of proved.stet's laws about fits. |
| denominator_lemmas | Proves that the choice of a common denominator makes no difference. |
