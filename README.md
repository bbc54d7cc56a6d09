# price-gap
Runs monthly prices through an older Python price index, and through the same aggregation with new
handling of missing quotes, seasonal goods and substitutes. It reports the first item that differs,
its group and its effect on each later month, and then every item's part of the final gap.

    stet build
    tmp/main sample sample/rules.json
    tmp/main sample sample/rules.json --item detergente

Building needs Python 3.11 and a C compiler. The prices in sample/ are invented, and their report
([in full](test/sample.out)) begins:

    First difference: jitomate (Frutas y verduras) in 2025-05
      old: 26.07 carried forward
      new: 25.861733 estimated from group
    The published series first differ in 2025-05.

It exits with 0 after a report, 2 for bad input, and 1 if a series can't be worked out or printed, or
fails one of the checks below.

## The two methods
Both use the aggregation in [legacy/price_index.py](legacy/price_index.py). Each month, the index moves
by the change in the weighted sum of prices over base prices. New weights take effect as their month
closes, with that month's prices as the new bases.

| | Old | New |
|-|-|-|
| Missing quote | The last price is carried forward | The last quote follows other items' real quotes |
| Off-season | Like any other month | Estimated under its own rule, and any quote is set aside |
| Substitute | Its price is compared with the old product's | It's linked in as the month closes, and only compared with itself |
| Retirement | After 6 months in a row with no quote | After the allowed run, not counting the off-season |
| Return | Never | By a later weight above 0 |

In both methods, an item that's newly given a weight while it's out of season and has no price **waits**:
- It's outside the basket, so it has no price, gives no evidence and counts no missing months. The report
  shows it as `waiting`.
- It joins at the close of its first month with an in-season quote or a substitute. That price is its base, or
  the substitute's if there are both. Its weighted value opens the next month at its listed weight, while the
  other items' values go on from where they closed.
- A later weight of 0 ends the wait. Any other replaces its own, and it then joins if it has any price that
  month, even an off-season one.

In the new method, a weight above 0 **ends a retirement** if it's dated after the month whose close retired the
item. The item joins if it has a price in the weights' month, and otherwise waits, in season or not. Its run of
missing months starts afresh, and it can be retired and return any number of times.

## Input
The first operand is a folder of UTF-8 CSV files. Months look like 2025-03, and numbers have up to six
decimal places.

| File | Columns | |
|-|-|-|
| items.csv | item, group, season | A season lists months, as in `11 12 1`. Blank means all year. |
| weights.csv | month, item, weight | The earliest month is the base, at 100. A weight of 0 takes an item out. |
| prices.csv | month, product, price | An item's first product has the item's name. A blank price or an absent row is a missing quote. |
| substitutes.csv, if any | month, item, product | The item follows this product once that month closes. |

Every month from the earliest in prices.csv to the last needs a row there, even one with a blank price, and
so does the base month. That catches most mistyped years. A mistyped date that leaves no hole can't be
caught, and its price passes for a missing quote in the month that was meant.

The second operand is the new method's rules, such as [sample/rules.json](sample/rules.json). All four are needed.

| Rule | |
|-|-|
| allowed_missing_months | How many in-season months in a row without a quote retire an item. At least 1. |
| estimate_missing_from | Sources to try in order, from `"group"` and `"basket"`. An estimate follows the weighted geometric mean of the source's price changes. |
| estimate_off_season_from | The same, for the off-season. |
| minimum_quotes | How many real price changes a source needs that month. If none has enough, the price is carried forward. |

[NOTES.md](NOTES.md) has the finer rules, and the open questions.

## What's proved, checked and tested
**Proved of the new method's prices,** for every item and month of any survey, under any rules:
- An item is retired exactly when its run of missing in-season months in the basket reaches the allowed
  length, each time. A later weight above 0 ends its retirement, and nothing else does.
- An item that new weights list above 0 is in the basket, joins it or is marked as waiting. If it has a price
  that month, it ends the month in the basket. Between weights, a waiting item joins just when it has an
  in-season quote or a substitute.
- An item has a price just while it's in the basket. An in-season quote is then the month's price, and no
  other price is marked as quoted.
- The month after a substitute comes in is measured from the substitute's own price, and otherwise the month
  after an item joins or returns is measured from its quote then. A substitute or a weight doesn't alter an
  item's evidence in the month that brings it.
- A price change counts as evidence just when its item is in the basket, and both ends are real in-season
  quotes of one product. It counts once for the basket, and once for its own group.
- Nothing goes into an estimate but the last real quote and each later month's evidence, so no other
  estimate does. The evidence is from the first source with enough quotes, by the off-season's own list
  when the item is out of season.
- This step only refuses a survey over an estimate that it needs.

Those proofs say which numbers go into an estimate, but not what comes out. That the last quote is moved by
the right amount and in the right direction, and that an estimate is only refused if no price can hold it,
are only tested.

**Proved of the comparison:** it uses those prices, and both series are the older module's aggregation of
their prices. Every item that differs is listed once, at its first difference, and no other is. The list
is in order of month, and then of the survey's items. That reading keeps the order of items.csv, and that
the report prints the list faithfully, are only tested.

Nothing is proved about the Python, and no proof rules out a panic.

**Checked on every run.** It's proved that no comparison skips these, but the checks themselves are only
tested, on right and wrong answers.
- Python returns just one entry and value for each item and month, and one index figure for each month.
- Each of the old method's prices is the one that the rules above call for. So a change to the older
  handling needs the same change in [src/old_ledger.stet](src/old_ledger.stet).
- Each index starts at 100. An item's weighted value opens each month at its weight, if that's new or the
  item has just joined, or else where it last closed. It moves just as its price does, and the index just as
  their total does. So neither new weights nor an item's joining can move either index, nor a substitute the
  new one, even when prices move both ways. Each of those steps holds to one part in 10^12, and the total's to
  one more for every 4,500 items.
- Each index changes by no more than the price that rose most, and no less than the one that rose least.
- Each month's effects add up to the gap between the unrounded indexes, to within 0.00001 points and one
  part in 10^12 of the larger index. An item's effect is exactly 0 until its prices first differ.

**Only tested:** the Python module, reading the files, the report, how the gap is shared among the items
that differ, and that the checks let good runs through. On generated prices, each index matches a plain model.
The new one stays at exactly 100 if no product's price changes, and doesn't depend on how dear the substitutes
are. Published figures match whole-number arithmetic where every item is quoted, and no effect outgrows its
item's stake in the indexes. Fifty years of 300 items take 3 to 5 seconds, and of 5,000 one or two
minutes.
