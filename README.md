# price-gap
price-gap is a command for the economists at Mexico's central bank who keep an experimental price index, in which each
month builds on the last. An older Python module works that index out. They want to change how it handles missing
prices, seasonal goods and replaced products, and need to know what that would do to the figures, and why.

The command runs the same monthly prices through the old method and the new. It reports the first item that they price
differently, its group and its effect on each later month, and then every item's part of the final gap between the two
indexes. It can also print a month's inflation bulletin, by group, under both methods.

## Run it
You need Stet, Python 3.11 and a C compiler to build it. From the top of the project, run:

    stet build
    tmp/main sample sample/rules.json

The first operand is a folder of prices, and the second is the new method's rules. The prices in sample/ are invented,
and give this report:

    First difference: jitomate (Frutas y verduras) in 2025-05
      old: 26.07 carried forward
      new: 25.861733 estimated from group
    The published series first differ in 2025-05.

    The two series, and the effect of jitomate (Frutas y verduras)
    Month    Old index  New index     Gap  Effect  Old price              New price
    2025-03    100.000    100.000   0.000   0.000  joins the basket       joins the basket
    2025-04    100.622    100.622   0.000   0.000  26.07 quoted           26.07 quoted
    2025-05    100.429    100.357  -0.072  -0.072  26.07 carried forward  25.861733 estimated from group
    2025-06    101.012    100.966  -0.046  -0.046  26.07 carried forward  25.937027 estimated from group
    2025-07    104.628    101.613  -3.015   0.000  27.09 quoted           27.09 quoted
    2025-08    104.545    101.523  -3.022   0.000  26.2 quoted            26.2 quoted
    2025-09    105.274    102.348  -2.926   0.000  27.17 quoted           27.17 quoted
    2025-10    104.898    101.907  -2.991   0.000  26.46 quoted           26.46 quoted
    2025-11    104.731    101.650  -3.081   0.000  24.78 quoted           24.78 quoted
    2025-12    105.972    102.984  -2.988   0.000  25.54 quoted           25.54 quoted
    2026-01    106.168    103.113  -3.055   0.000  24.46 quoted           24.46 quoted
    2026-02    106.859    103.891  -2.968   0.000  25.59 quoted           25.59 quoted
    2026-03    107.275    105.393  -1.882   0.000  25.8 quoted            25.8 quoted

    Items behind the gap of -1.882 in 2026-03
    Item        Group              First differs  Cause          Effect
    jitomate    Frutas y verduras  2025-05        missing quote   0.000
    detergente  Hogar              2025-07        substitute     -3.101
    mango       Frutas y verduras  2025-09        off-season     +1.149
    veladora    Hogar              2025-10        missing quote  +0.070

Jitomate had no price in May. The old method kept April's, and the new one estimated it from the other fruit and
vegetables. That put the new index 0.072 points below the old, but made no difference once jitomate had a price again
in July. The last table shows that the largest part of the final gap comes from a change of detergent.

To follow another item month by month, or to print [a month's bulletin](#the-bulletin), run:

    tmp/main sample sample/rules.json --item detergente
    tmp/main sample sample/rules.json --bulletin 2026-03

The command exits with 0 after a report or a bulletin, and with 2 for bad input. It exits with 1 if a series or a
bulletin can't be worked out or printed, or fails one of [the checks below](#checked-on-every-run).

## Terms
- An **item** is something that the index prices, such as detergent. Each belongs to a **group**, such as household
  goods. A seasonal item is only sold in the months of its **season**, and the rest are its **off-season**.
- An item follows one **product** at a time, such as one brand. A **substitute** is a product that takes over from it.
- A **quote** is a product's price as it was really seen in a month. An **estimate** stands in for one, and its
  **evidence** is the changes in other items' quotes that it follows.
- A **weight** says how much an item counts for in the index, and new weights can be given in any month.
- A **survey** is all of that input. Its **base month** is the first with weights, when each index is 100.
- The **basket** is the items that an index counts in a month. An item is **retired** when it's taken out of the basket
  for having gone too long without a quote.
- A month **closes** once its index has been worked out. Whatever happens at its close first counts in the next month,
  which **opens** with the basket that the close left.
- A substitute or a new basket is **linked** in at a close: the index keeps the level that it has reached, and only
  later changes are measured on the new footing.
- A **series** is one method's index in every month, and the **gap** is the new index less the old.

## Input
The first operand is a folder of UTF-8 CSV files. Months look like 2025-03, and numbers have up to six
decimal places.

| File | Columns | |
|-|-|-|
| items.csv | item, group, season | A season lists months, as in `11 12 1`. Blank means all year. |
| weights.csv | month, item, weight | The earliest month is the base month. A weight of 0 takes an item out of the basket. Every item needs a weight, even 0, dated in or before the last month. |
| prices.csv | month, product, price | An item's first product has the item's name. A blank price or an absent row is a missing quote. |
| substitutes.csv, if any | month, item, product | The item follows this product once that month closes. |
| estimates.csv, if any | month, product, price | Hand estimates, at most one for a product and month. Even one that's ignored needs a known product, a price above 0, and a month from the base to the last. |

Two groups whose names are the same but for case, spaces of any kind, or invisible characters such as a zero-width
space are refused, and both are named. Accents count, so `Energía` and `Energia` are two groups.

Every month from the earliest in prices.csv to the last needs a row there, even one with a blank price, and
so does the base month. That catches most mistyped years. A mistyped date that leaves no hole can't be
caught, and its price passes for a missing quote in the month that was meant.

The second operand is the new method's rules, such as [sample/rules.json](sample/rules.json). All four are needed.

| Rule | |
|-|-|
| allowed_missing_months | How many in-season months in a row without a quote retire an item. At least 1. |
| estimate_missing_from | Sources to try in order, from `"group"` and `"basket"`. An estimate follows the weighted geometric mean of the source's price changes. |
| estimate_off_season_from | The same, for the off-season. |
| minimum_quotes | How many real price changes a source needs that month. If none has enough, the price is carried forward. |

## The two methods
Both methods combine their prices by the older module's **aggregation**, in
[legacy/price_index.py](legacy/price_index.py). An item's **weighted value** is its weight, times its price over its
base price. Each month, the index moves by the change in the basket's total of those values. New weights take effect as
their month closes, with that month's prices as the new base prices. The methods differ in the prices that they give it:

| | Old | New |
|-|-|-|
| Missing quote | The last price is carried forward | The last quote follows other items' real quotes |
| Off-season | Like any other month | Estimated under its own rule, and any quote is set aside |
| Substitute | Its price is compared with the old product's | It's linked in as the month closes, and only compared with itself |
| Retirement | After 6 months in a row with no quote | After the allowed run, not counting the off-season |
| Return | Never | By a later weight above 0 |

In both methods, an item that's newly given a weight while it's out of season and has no price **waits**:
- It's outside the basket, so it has no price, gives no evidence and counts no missing months. The report
  shows it as `waiting`.
- It joins at the close of its first month with an in-season quote or a substitute. That price is its base, or
  the substitute's if there are both. Its weighted value opens the next month at its listed weight, while the
  other items' values go on from where they closed.
- A later weight of 0 ends the wait. Any other replaces its own, and it then joins if it has any price that
  month, even an off-season one.

In the new method, a weight above 0 **ends a retirement** if it's dated after the month whose close retired the
item. The item joins if it has a price in the weights' month, and otherwise waits, in season or not. Its run of
missing months starts afresh, and it can be retired and return any number of times.

[NOTES.md](NOTES.md) has the finer rules.

## Hand estimates
If gas has no quote, but its tariff is known to have risen from 20 to 24, say so in estimates.csv:

    month,product,price
    2025-02,gas,24

Where the new method would estimate an item's price or carry it forward, in season or out, it uses any row for that
month and the product that the item then follows. The report shows `24 estimated by hand`, and the index, the effects
and the bulletin take it up like any other price. The old series never uses it. A row that isn't called for is ignored,
so it can stay when a late quote comes in.

**A row has to name the product that the item follows,** which after a substitute isn't the item's name. In a
substitute's first month, it's the outgoing product. A row for another of the item's products is refused, and the
message names the followed one. But if that one has an in-season quote or its own row that month, the stray row is
ignored.

**A row is for its own month only.** It isn't a quote, so it doesn't put off a retirement, and no other estimate is
built on it. If gas has no quote in March either, its price is worked out from 20 again, unless March has a row too.

**New weights or a substitute can make an estimate's error permanent,** whether it's by hand or by the rules. The next
quote usually puts the index right. But new weights or a substitute link that month's estimate into the level, and
later quotes may never take its error out again.

## The items' effects
An item's effect is its part of the gap between the indexes, in index points, and the effects add up to the gap. New
weights **settle** each effect as their month closes. From then on, that much grows just as the old index does,
whichever index is higher. The rest of the gap is shared as if both indexes had started in that month at the new one's
level, and an item's effect is the sum of the two. So an item that both methods price alike from a month of weights
onward has no effect on the gap in inflation over a period that starts in or after that month.

**Where several items differ, any split is a convention,** and a small effect can even have the wrong sign. The cause
that's shown beside an item's effect is only that of its first difference.

## The bulletin
`--bulletin MONTH` prints inflation over the month and the twelve months that end in MONTH, in place of the
report. Each of those periods is a **span**. MONTH has to be after the base month and no later than the last, and
`--item` can't be given too. If the twelve months would start before the base month, one line says so instead. This is
the sample's bulletin for 2026-03:

    Monthly inflation, 2026-02 to 2026-03
    Group              Old index  New index  Old rate  New rate  Old contribution  New contribution  Effect
    Alimentos            104.085    104.085    -0.036    -0.036            -0.016            -0.016   0.000
    Frutas y verduras    102.809    107.614    +0.648    +5.082            +0.128            +1.190  +1.049
    Hogar                113.282    105.307    +0.738    +0.782            +0.277            +0.271  +0.008
    All items            107.275    105.393    +0.389    +1.445            +0.389            +1.445  +1.056

    Items behind the monthly gap of +1.056
    Item        Group              Effect
    mango       Frutas y verduras  +1.049
    veladora    Hogar              +0.008
    All others                      0.000

    Annual inflation, 2025-03 to 2026-03
    Group              Old index  New index  Old rate  New rate  Old contribution  New contribution  Effect
    Alimentos            104.085    104.085    +4.085    +4.085            +1.658            +1.655   0.000
    Frutas y verduras    102.809    107.614    +2.809    +7.614            +0.620            +1.778  +1.149
    Hogar                113.282    105.307   +13.282    +5.307            +4.997            +1.960  -3.031
    All items            107.275    105.393    +7.275    +5.393            +7.275            +5.393  -1.882

    Items behind the annual gap of -1.882
    Item        Group              Effect
    detergente  Hogar              -3.101
    mango       Frutas y verduras  +1.149
    veladora    Hogar              +0.070
    All others                      0.000

- **Groups** come in order of first appearance in items.csv, even if they're never weighted.
- A group's **index** starts at 100 in the base month, and moves as the whole index does, by its own items
  alone. In a month that opens with none of them in that method's basket, it's empty: its index shows `-`,
  stands still, and later goes on from there.
- A **rate** is the percentage change in the unrounded index. It's `-` for a group that was empty in any month
  of the span after its start.
- Each month, an item adds index points: last month's whole index, times the rise in the item's weighted value,
  over the basket's opening value. A group's **contribution** is its items' points over the span, as a percentage
  of the whole index at the start. Items that have since left or retired keep what they added. If the rounded
  contributions miss the printed rate, as many as needed move by 0.001 each, beginning with the one that rounding
  took furthest the other way, or the earlier group on a tie.
- An item's **effect** is its part of the gap between the two rates, in percentage points. With E for its
  unrounded effect in the report, that's

      100 × (E at the end − E at the start × old index at the end ÷ old index at the start) ÷ new index at the start

  A group's is the sum of its items'. For `All items` it's the printed new rate less the printed old one, which
  the others may miss, since they're rounded one by one and never adjusted.
- The **table of items** has the five largest printed effects other than 0.000, ignoring sign, with ties in the
  order of items.csv. `All others` is the rest, summed and then rounded.

**An effect isn't just the new contribution less the old.** A contribution is measured against the whole index and
basket, which every item changes. So a group's two contributions can differ because of other groups' items. Both
methods give Alimentos the same prices throughout, yet it contributes +1.658 to one annual rate and +1.655 to the
other. An effect traces the gap to the items that the methods price differently, so that group's is 0.000.

## Limits
- A spare column, such as one for notes, can hide a stray comma or quote mark. Then `1,250` is read as 1, or a row is
  lost.
- An optional file that's misnamed, or is a broken link, counts as absent. A data file that links outside its folder is
  refused.
- A last price that's cut short isn't caught, so 25 can be read as 2. A row of prices.csv that's dated a month past the
  end publishes that month.
- If the Python process is killed, the run exits with 101 and prints no report.
- Fifty years of 300 items take 3 to 5 seconds, and of 5,000 one or two minutes, for a report or a bulletin.

## What's proved, checked and tested
A proof covers every input, a check stops any run that fails it, and a test only covers the inputs that it tries.

### Proved
The proofs begin once the files are read, and end before anything is printed. It's only tested that reading gives each
item the right season, weights, quotes and hand estimates, for the product that it follows that month. The refusals of
bad input and the printing are only tested too.

These rules are proved of **the new method's prices,** for every item and month of any survey, under any rules:
- An item is retired exactly when its run of missing in-season months in the basket reaches the allowed
  length, each time. A later weight above 0 ends its retirement, and nothing else does.
- An item that new weights list above 0 ends that month in the basket if it has a quote or a substitute then.
  With neither, it's in the basket during that month or is marked as waiting. An estimate, even one by hand, doesn't
  keep it from being retired as that month closes.
- Between weights, a waiting item joins just when it has an in-season quote or a substitute.
- An item has a price just while it's in the basket. An in-season quote is then the month's price, and no
  other price is marked as quoted.
- After a substitute comes in, the next month's change is measured from the substitute's own price. After an item
  joins or returns with no substitute, it's measured from the item's quote then.
- A price change counts as evidence just when its item is in the basket, and both ends are real in-season
  quotes of one product. It counts once for the basket, and once for its own group. A substitute or a weight
  doesn't alter an item's evidence in the month that brings it.
- A hand estimate is used, and marked as one, just when its item is in the basket with no in-season quote.
- No estimate is built on another, even on one by hand. The rules work from the item's last real quote and each later
  month's evidence alone. They take the first source with enough quotes, from the off-season's own list when the item
  is out of season.
- Working out these prices can only fail over an estimate that's needed, and so never over one that's replaced by hand.

Those proofs say which numbers go into an estimate, but not what comes out. It's only tested that the last quote is
moved by the right amount and in the right direction, and that an estimate is only refused if no price can hold it.

It's proved that **the comparison** uses those prices, and that both series are the older module's aggregation of
their prices. Every item that differs is listed once, at its first difference, and no other is. The list
is in order of month, and then of items. It's only tested that the items keep the order of items.csv.

It's proved that **a bulletin's contributions,** once rounded, add up exactly to the rate for all items, in each method
and span. Making them add up moves none by more than 0.001, and one that's exactly 0 stays at 0.000.
The rest is only tested: that the rate and the contributions are right and rightly rounded, that unmoved prices give
exactly 0, which groups are moved, and that making them add up only fails when floats are too coarse.

Nothing is proved about the Python, and no proof rules out a panic.

### Checked on every run
It's proved that no comparison skips these checks, but the checks themselves are only
tested, on right and wrong answers.
- Python returns just one entry and value for each item and month, and one index figure for each month.
- Each of the old method's prices is the one that the rules above call for. So a change to the older
  handling needs the same change in [src/old_ledger.stet](src/old_ledger.stet).
- Each index starts at 100. An item's weighted value opens each month at its weight, if that's new or the
  item has just joined, or else where it last closed. It moves just as its price does, and the index just as
  their total does. So neither new weights nor an item's joining can move either index, nor a substitute the
  new one, even when prices move both ways. Each of those steps holds to one part in 10^12, and the total's to
  one more for every 4,500 items.
- Each index changes by no more than the price that rose most, and no less than the one that rose least.
- Each month's effects add up to the gap between the unrounded indexes, to within 0.00001 points and one
  part in 10^12 of the larger index. An item's effect is exactly 0 until its prices first differ.

A bulletin also checks that each span's effects add up to the gap between the unrounded rates, to within 0.00001
points and one part in 10^12 of the larger rate. That it makes this check is only tested.

### Only tested
The Python module, reading the files, the report, and how the gap is shared among the items that differ are only
tested. So is whether the checks let good runs through. On generated prices, each index matches a plain model.
The new one stays at exactly 100 if no product's price changes, and doesn't depend on how dear the substitutes
are. Published figures match whole-number arithmetic where every item is quoted. A settled effect grows as the old
index does, and the rest of an effect doesn't outgrow its item's stake in the indexes, as if both had started at the
last weights. Hand estimates change neither the old series, nor an earlier month's index or effects.

The rest of a bulletin is only tested too. On generated prices, a group's index and rate are those of a survey of
its items alone. If its prices don't change, its index stays at exactly 100 through new weights, items that join,
leave or return, and substitutes in the new method. Later months never revise a bulletin. An item that's priced alike
from a month of weights onward has no effect in any span since.

To run the proofs and the tests yourself, use `stet prove --thorough` and `stet test --thorough --scripts`.
