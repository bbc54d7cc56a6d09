# Notes

## Rules that must always hold
1. New weights, or an item's joining, leaving or returning, never move the whole index or a group's by themselves, in
   either method. Nor does a substitute in the new method.
2. An estimated price, even a hand estimate, is never used as evidence for estimating another.
3. In the new method, an item in the basket is retired after exactly the allowed run of missing months, not
   counting its off-season, each time. Only later weights bring it back.
4. A hand estimate never takes the place of an in-season quote, and never changes the old series or any month before
   its own.
5. Both series are combined by the older module's own aggregation.
6. No item differs earlier than the one that's reported as the first.
7. The items' effects add up to the gap, and an item that both methods price alike gets none of it. One that they price
   alike from a month of weights onward has no effect in a bulletin's span that starts in or after that month.
8. In each method and span of a bulletin, the groups' printed contributions add up exactly to the printed rate
   for all items, and a group whose prices didn't move contributes 0.000.

## Other rules
These are the ones that neither SPEC.md nor README.md gives.

### Files and names
- Prices from before the base month and weights from after the last month aren't used. A substitute outside the index's
  months is refused.
- An empty substitutes.csv or estimates.csv changes nothing. One whose header lacks a column is refused, even with
  no rows below it.
- Names are matched exactly, apart from plain spaces around them, and an unknown name or a repeated row is refused.
  A group's name also ignores other spaces around it, such as no-break ones, and how its accents are stored. In refusing
  two groups as alike, a missing space counts, as in `GasLP` beside `Gas LP`, and control characters count as invisible.

### Weights and the basket
- New weights have to list every item that had a weight, even a waiting or a retired one. Weights needn't add
  up to anything, and the other items share a waiting or a retired item's weight.
- An item that's newly given a weight joins the basket if it has a price that month. An off-season price is
  then its starting point, but isn't evidence. In season with no price, the survey is refused. That goes for a retired
  item too, if its last weight was 0.
- An item that leaves by a weight of 0 can join again, and its run of missing months then starts afresh.
- The new method retires an item as its last allowed month closes, so a quote in the next comes too late. A
  quote in the off-season doesn't end a run of missing months.
- A month with no item left in either basket stops the run.

### Substitutes
- A product belongs to one item. Its quotes aren't used while the item follows another product.
- A substitute needs a price in its first month, which has to be in season. It ends a run of missing
  months, but doesn't bring back a retired item. That month's change comes from the outgoing product's
  quote, or else from an estimate.

### Estimates
- When a quote returns after estimates, the index takes up the difference in that month. That change
  isn't evidence for other items.
- Estimates are rounded to six places. One that rounds to 0 or passes about 9 million million stops the
  run, unless a hand estimate replaces it.
- No item joins or returns at a hand estimate, and one can't be a substitute's first price. A stray one, for a product
  that its item isn't following, is refused or ignored alike whether or not the item is in the basket.

### The report
- An item differs when the methods give it different prices, or only one gives it a price, even if the
  published figures still agree. Items that first differ in the same month are all named, and the one
  that comes first in items.csv is traced.
- A first difference in which only the new method's item is waiting has the cause `retirement`.
- A waiting item is shown as `-` from the month in which a weight of 0 ends its wait.
- Figures and effects are rounded to three places, with a half going away from zero. A number that's
  within a billionth of a point of a half counts as one.
- The gap is the new published figure less the old. Effects are rounded one by one, so the printed ones may miss the gap
  by that rounding.
- In sharing the gap that new weights haven't settled, a difference in an item's price counts for what it would in
  the index where it counts for less that month, or in the old one if that's a tie. Any part of it that a change of
  the basket has linked into the level grows as the other index does that month, until new weights settle it.
- If floats can't make the effects add up to the gap, the run stops and prints no report. That can happen
  when an index passes about 10^11 and then falls back, or when the old index is about a billionth of the new
  at new weights, and then catches up.

### The bulletin
- A bulletin needs the whole survey to give a report, even the months after its own.
- A `--bulletin` that isn't a month, or comes with `--item`, is refused before any file is read. One that's outside
  the index is refused once the files are read, before either series is worked out.
- In making contributions add up, the next to move is the earliest group within a billionth of a point of the
  furthest that's left. None moves twice, and one that's exactly 0 before rounding never moves.
- If floats can't make a bulletin's contributions or effects add up, or one of its figures passes about 9 × 10^15,
  or a group's index or value falls below about 10^-308, the run exits with 1 and prints no bulletin.
