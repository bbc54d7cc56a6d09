# price-gap
Runs monthly prices through an older Python price index, and through the same aggregation with new
handling of missing quotes, seasonal goods and substitutes. It reports the first item that differs,
its group and its effect on each later month, and then every item's part of the final gap.

    stet build
    tmp/main sample sample/rules.json
    tmp/main sample sample/rules.json --item detergente

Building needs Python 3.11 and a C compiler. The prices in sample/ are invented, and their report
([in full](test/sample.out)) begins:

    First difference: jitomate (Frutas y verduras) in 2025-05
      old: 26.07 carried forward
      new: 25.861733 estimated from group
    The published series first differ in 2025-05.

It exits with 0 after a report, 2 for bad input, and 1 if a series can't be worked out or printed.

## The two methods
Both use the aggregation in [legacy/price_index.py](legacy/price_index.py). Each month, the index moves
by the change in the weighted sum of prices over base prices. New weights take effect as their month
closes, with that month's prices as the new bases.

| | Old | New |
|-|-|-|
| Missing quote | The last price is carried forward | The last quote follows other items' real quotes |
| Off-season | Like any other month | Estimated under its own rule, and any quote is set aside |
| Substitute | Its price is compared with the old product's | It's linked in as the month closes, and only compared with itself |
| Retirement | After 6 months in a row with no quote | After the allowed run, not counting the off-season |

## Input
The first operand is a folder of UTF-8 CSV files. Months look like 2025-03, and numbers have up to six
decimal places.

| File | Columns | |
|-|-|-|
| items.csv | item, group, season | A season lists months, as in `11 12 1`. Blank means all year. |
| weights.csv | month, item, weight | The earliest month is the base, at 100. A weight of 0 takes an item out. |
| prices.csv | month, product, price | An item's first product has the item's name. A blank price or an absent row is a missing quote. |
| substitutes.csv, if any | month, item, product | The item follows this product once that month closes. |

The second is the new method's rules, such as [sample/rules.json](sample/rules.json). All four are needed.

| Rule | |
|-|-|
| allowed_missing_months | How many in-season months in a row without a quote retire an item. At least 1. |
| estimate_missing_from | Sources to try in order, from `"group"` and `"basket"`. An estimate follows the weighted geometric mean of the source's price changes. |
| estimate_off_season_from | The same, for the off-season. |
| minimum_quotes | How many real price changes a source needs that month. If none has enough, the price is carried forward. |

[NOTES.md](NOTES.md) has the finer rules, and the open questions.

## What's proved, checked and tested
Proved of the new method's parts, for one item at a time (putting them together is only tested):
- An item is retired exactly when its run of missing in-season months reaches the allowed length, and
  stays retired. It has a price just while it's in the basket.
- A price change counts as evidence only if both ends are real in-season quotes of one product.
  Averaging the evidence and applying it are only tested.
- The month after a substitute comes in is measured from the substitute's own price. A substitute or a
  weight doesn't alter an item's evidence in the month that brings it. That the index itself doesn't
  move depends on Python too, so that's tested.

Proved of the comparison: the difference that's listed first is real, none is in an earlier month, and no
item that differs is left out. Printing them is only tested.

Checked on every run: each month, each index changes by no more than the price that rose most, and no
less than the one that rose least. So if no price changes, it doesn't move, to one part in 10^12.

Only tested: the Python module, reading the files, the report, and that the items' effects add up to the
gap. On generated prices, the new index matches a plain model, stays at exactly 100 if no product's
price changes, and doesn't depend on how dear the substitutes are. Fifty years of 300 items take about
3 seconds, and of 5,000 about a minute.
