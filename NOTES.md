# Notes

## Open questions
None.

## Rules that must always hold
1. Introducing a substitute never moves the new index by itself.
2. Neither new weights nor an item's joining or returning ever moves either index by itself.
3. An estimated price, even a hand estimate, is never used as evidence for estimating another.
4. In the new method, an item in the basket is retired after exactly the allowed run of missing months, not
   counting its off-season, each time. Only later weights bring it back.
5. Both series are combined by the older module's own aggregation.
6. No item differs earlier than the one that's reported as the first.
7. The items' effects add up to the gap, and an item that both series price alike gets none of it.
8. The rules on waiting and returning don't alter the old series of a survey in which every newly weighted item
   has a price.
9. In each method and span of a bulletin, the groups' printed contributions add up exactly to the printed rate
   for all items, and a group whose prices didn't move contributes 0.000.
10. New weights, or an item's joining, leaving or returning, never move a group's index by themselves. Nor does a
    substitute in the new method.
11. A hand estimate never changes the old series, or any month before its own.
12. A hand estimate never takes the place of an in-season quote.
13. An item that both methods price alike from a month of weights onward has no effect in a bulletin's span that
    starts in or after that month.

## Other rules
- The index runs from the first weights to the last month in prices.csv. Earlier prices and later
  weights aren't used, and a substitute outside those months is refused.
- An item that's newly given a weight joins the basket if it has a price that month. An off-season price is
  then its starting point, but isn't evidence. With no price, it's refused in season, and waits out of season.
- The report shows a waiting item as `-` from the month in which a weight of 0 ends its wait.
- New weights have to list every item that had a weight, even a waiting or a retired one. Weights needn't add
  up to anything, and the other items share a waiting or a retired item's weight.
- An item that leaves by a weight of 0 can join again, and its run of missing months then starts afresh.
- A retired item that has had a weight of 0 is newly given a weight by the next one. So if it's then in season
  with no price, the survey is refused.
- The new method retires an item as its last allowed month closes, so a quote in the next comes too late. A
  quote in the off-season doesn't end a run of missing months.
- A first difference in which only the new method's item is waiting has the cause `retirement`.
- A substitute needs a price in its first month, which has to be in season. It ends a run of missing
  months, but doesn't bring back a retired item. That month's change comes from the outgoing product's
  quote, or else from an estimate.
- A product belongs to one item. Its quotes aren't used while the item follows another product.
- Names are matched exactly, apart from plain spaces around them. An unknown name or a repeated row is
  refused. A group's name also ignores other spaces around it, such as no-break ones, and how its accents
  are stored.
- Two groups' names are also refused if one only lacks a space, as `GasLP` does beside `Gas LP`. Control
  characters count as invisible.
- When a quote returns after estimates, the index takes up the difference in that month. That change
  isn't evidence for other items.
- Estimates are rounded to six places. One that rounds to 0 or passes about 9 million million stops the
  run, as does a month with no item left in either basket. A waiting item isn't in the basket.
- An empty substitutes.csv or estimates.csv changes nothing. One whose header lacks a column is refused, even with
  no rows below it.
- A hand estimate isn't a quote. In season, its month still counts as missing. No item joins or returns at one,
  and it can't be a substitute's first price.
- Whether a hand estimate for a product that its item isn't following is refused doesn't depend on the item's
  being in the basket. An off-season quote for the followed product doesn't excuse it.
- After a hand estimate, the rules give the price that they'd have given without it. The estimate that it
  replaces isn't needed, so it can't stop the run by being too small or too large.
- An item differs when the methods give it different prices, or only one gives it a price, even if the
  published figures still agree. Items that first differ in the same month are all named, and the one
  that comes first in items.csv is traced.
- Figures and effects are rounded to three places, with a half going away from zero. A number that's
  within a billionth of a point of a half counts as one.
- The gap is the new published figure less the old. Effects are in index points, and are rounded one by
  one, so the printed ones may miss the gap by that rounding.
- In sharing the gap that new weights haven't settled, a difference in an item's price counts for what it would in
  the index where it counts for less that month, or in the old one if that's a tie. Any part of it that a change of
  the basket has linked into the level grows as the other index does that month, until new weights settle it.
- If floats can't make the effects add up to the gap, the run stops and prints no report. That can happen
  when an index passes about 10^11 and then falls back, or when the old index is about a billionth of the new
  at new weights, and then catches up.
- A bulletin needs the whole survey to give a report, even the months after its own.
- A `--bulletin` that isn't a month, or comes with `--item`, is refused before any file is read. One that's outside
  the index is refused once the files are read, before either series is worked out.
- In making contributions add up, the next to move is the earliest group within a billionth of a point of the
  furthest that's left. None moves twice, and one that's exactly 0 before rounding never moves.
- If floats can't make a bulletin's contributions or effects add up, or one of its figures passes about 9 × 10^15,
  or a group's index or value falls below about 10^-308, the run exits with 1 and prints no bulletin.
