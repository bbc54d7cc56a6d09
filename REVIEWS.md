# Reviews

## 2027-01-08, second review, at 74c1079
**One bug,** in how the gap is shared among the items. No index, rate or contribution is wrong in it.

### Bug: part of one item's effect is given to another that retires later
The rules are the sample's. All three items are in one group, all year, with weights of 1, 1 and 2 in 2025-01 and the
same again in 2025-02. substitutes.csv has `2025-02,leche,leche2`. The prices for 2025 are:

    product   01  02  03  04  05  06
    pan       10  10  12  12  12  12
    leche     10  10
    leche2        20  24  24  24  24
    gas       20  20   -   -   -  24

| In 2025-06 | Old index | New index | Gap | leche's effect | gas's effect |
|-|-|-|-|-|-|
| The right answer | 150.000 | 120.000 | -30.000 | -30.000 | 0.000 |
| The program, exiting with 0 | 150.000 | 120.000 | -30.000 | **-27.500** | **-2.500** |

Why that's the right answer:
- February's weights link leche's -25 into the level, and NOTES.md says that it "then grows as the other index does".
  By June, both indexes have grown by 20%, so it's -30 whichever is meant. The program has it grow by 10%.
- Gas accounts for none of June's gap. With gas quoted throughout, the gap is still -30.000. With leche at 10, 10
  and then 12, and no substitute, it's 0.000.
- With `allowed_missing_months` at 4, both series are the same in every month, and the program prints -30.000 and 0.000.

It reaches the bulletin too. `--bulletin 2025-06` gives leche **+2.083** and gas **-11.174**, in a month in which only
gas's price moved. With 4 months allowed, the rates are the same, and gas gets the whole gap of -9.091.

The error can pass the index itself. Make each 12 above 0.01 and each 24 0.02, as if three zeros had been struck off
the currency. June's indexes are 0.125 and 0.100, and the effects are **-12.513** and **+12.488**, for -0.025 and 0.000.

The owner has settled the sharing "as built", but on that sentence of NOTES.md. If it's meant to let "the other index"
change from month to month, this is for the owner to decide again, with these figures.

### What I tried, on the built program
The first review only checked that effects add up, so I began there.
- 1,500 random surveys, tracing every item, against exact fractions worked from the printed prices. I checked the gaps,
  causes, effects, and a bulletin's effects and table of items. All matched, but for effects that only shows that the
  program follows its own formula. So I also switched each item between the methods, in every mix of the others.
  About 3% of the effects were more than 0.1% of the index outside all of those mixes, and a few had the wrong sign.
- 2,000 surveys with hyperinflation, currency reforms, mistyped prices and weights up to 10^11 apart. None gave a panic.
  Eleven stopped because the gap couldn't be split. In three, neither index had passed about 10^7 by the month before,
  where NOTES.md speaks of 10^11. Following up one of those led to the bug.
- About 120 spreadsheet habits and odd options: other line ends and separators, spare columns, blank rows, quoting and
  placeholders for a price. All were read sensibly or refused, apart from case 6 below.
- The surroundings: stray Python modules and settings, an empty environment, links to the program, rules from a pipe, a
  full disk, 40 runs at once, and prices.csv emptied during a run. Each gave the right report or a plain error. Killing
  the Python process gives a panic and exit code 101, which README.md doesn't list, and no report.
- Other shapes of a large survey: 40,000 groups took 16 s, 9,999 years 11 s, and fifty years of 300 items with new
  weights and substitutes every month 5 s.

### For the owner to decide
Unless a case says otherwise, pan and leche are in one group at 10, gas is in another at 20, their weights are 1, 1
and 2 from January 2025, and the rules are the sample's. Each run exits with 0.

1. **An effect can have the opposite sign to what the item did.** Take only pan and leche, weighted 1 and 1 anew each
   month. Pan has substitutes at 20 in February and 8 in April, and leche one at 5 in March. No product's price moves.
   Pan's substitutes take 3.750 off April's gap, or 5.000 if leche has none, but its effect is **+3.750**.
2. **The cause beside an item's whole effect is only that of its first difference.** Gas misses February, when the
   others are at 10.01, and that leaves no gap. In April it's quoted at 20, and a substitute comes in at 40. Its row
   reads **`missing quote  -50.000`**, though all of that is the substitute's.
3. **A substitute makes that month's estimate permanent.** Pan and leche go 10, 15, 10. Gas is unquoted in February and
   at 20 again in March, and the new index goes 100, 150, 100. If a substitute at that same 20 comes in in February,
   it goes 100, 150, **125**, and stays there with every price back where it began.
4. **A month with no quotes at all also leaves the next with no evidence.** February's rows are blank, and in March
   pan and leche are at 12, and gas has only a substitute, at 24. Gas is linked at 20, and the new index stays at
   **110**. With February quotes of 11 for pan and leche, it's 120.
5. **An item that weights.csv never mentions is left out with no word.** A fourth item, luz, is listed and quoted, and
   doubles in February. Its row of weight 1 was forgotten, and both indexes stay at **100**, where 120 was meant.
6. **A spare column, such as one for notes, lets two slips through.** Under `month,product,price,note`, the row
   `2025-02,gas,1,250` is read as a price of 1. And if two notes in a row are a ditto mark, `"`, the second row is
   taken for part of the first one's note. In estimates.csv, that lost April's 24, and the index fell from 110 to **100**.

## 2027-01-08, at 2dec7d2
**No bug found.** Some cases below give a doubtful figure with no warning, and are for the owner to decide.

### What I tried, on the built program
- 3,000 random surveys against a separate model in 60-digit decimals. They mixed seasons, waiting, retirements,
  returns, new weights, substitutes, hand estimates and shuffled rows, under random rules. Both indexes, a traced
  item's prices, the first differences, and one bulletin's group indexes, rates and contributions all matched to the
  last digit. Of the effects, I checked only that they add up.
- About 180 odd inputs: numbers, months, seasons, headers, encodings, rules, names with control characters, doubled
  and cut files, links, and prices at both limits. None gave a panic.
- Size. Time grows in step with items times months: 5,000 items for fifty years took 95 s and 0.6 GB, and 160,000
  for 13 months took 78 s. A bulletin took as long as a report.

### For the owner to decide
Unless a case says otherwise, pan, leche and gas have weights of 1, 1 and 2 in January 2025, gas is quoted at 20
then, no other price moves, and the rules are the sample's. Each run exits with 0.

1. **A hand estimate that lapses can leave the index wrong for good.** This is NOTES.md's open question, and it costs
   more than a month's dip. Gas is 24 by hand in February, and has no quote or row in March, so it falls back to 20.
   - With new weights of 1, 1 and 8 in February, the new index goes 100, 110, **95.333**. It stays there once gas is
     retired. The only news was a rise, and the index ends below its base.
   - With a substitute at 24 in March instead, it goes 100, 110, **100**, and the rise is never counted again.
2. **Weights dated in the very month that retires an item don't keep it,** as a ticket asked. Gas misses February to
   April, and April's weights give it 80%. It's quoted at 20 in May and 40 in June. The old index is 180, and the new
   one **100**. A hand estimate for April doesn't help.
3. **An item is retired while it's being priced by hand.** With rows of 24, 24, 24, 30 and 40 from February, gas is
   retired as April closes. The last two rows are ignored, and the index stays at 110.
4. **A row under the item's name is ignored once it has a substitute,** though the report only ever shows the item's
   name. After gas2 takes over in February, `2025-04,gas,24` in estimates.csv does nothing. Quotes of 24 that go on
   under `gas` are dropped too, and the item is retired.
5. **A weight with a mistyped later year is dropped.** A fourth item, luz, has `2052-01,luz,4` for 2025-01, and its
   price doubles in February. Both indexes stay at **100**, where 150 was meant.
6. **A group's name that differs unseen, or in case, starts another group.** Put leche in `Gas y luz`, and gas in the
   same with a no-break space after `Gas`. Set minimum_quotes to 1, raise leche by half and leave gas unquoted. Gas
   follows the basket and not leche, and the new index is **123.737** for 137.500. A bulletin lists such groups under
   names that look alike. A zero-width space at the end splits a group too, as does `alimentos` for `Alimentos`.
7. **Some optional files are passed over.** If estimates.csv is a broken link within the folder, or is named
   Estimates.csv where case counts, the report comes out with no hand estimates. A lone row in substitutes.csv with no
   header is lost too. That only goes unnoticed if its product has no row in prices.csv: with the substitute's 40
   typed under `gas`, the new index jumps to **150**, where the same file with a header is refused.
8. **Damage to prices.csv that leaves it well formed isn't caught.** If it's cut inside its last price, 25 is read as
   2. One row dated a month past the end, even a blank one, publishes a further month in which no other item is quoted.

A data file that's a link to somewhere outside the folder is refused with 2, by a message about package.stet.
README.md doesn't mention that. A link to the whole folder works.
