# Reviews

## 2027-01-08, at 2dec7d2
**No bug found.** Some cases below give a doubtful figure with no warning, and are for the owner to decide.

### What I tried, on the built program
- 3,000 random surveys against a separate model in 60-digit decimals. They mixed seasons, waiting, retirements,
  returns, new weights, substitutes, hand estimates and shuffled rows, under random rules. Both indexes, a traced
  item's prices, the first differences, and one bulletin's group indexes, rates and contributions all matched to the
  last digit. Of the effects, I checked only that they add up.
- About 180 odd inputs: numbers, months, seasons, headers, encodings, rules, names with control characters, doubled
  and cut files, links, and prices at both limits. None gave a panic.
- Size. Time grows in step with items times months: 5,000 items for fifty years took 95 s and 0.6 GB, and 160,000
  for 13 months took 78 s. A bulletin took as long as a report.

### For the owner to decide
Unless a case says otherwise, pan, leche and gas have weights of 1, 1 and 2 in January 2025, gas is quoted at 20
then, no other price moves, and the rules are the sample's. Each run exits with 0.

1. **A hand estimate that lapses can leave the index wrong for good.** This is NOTES.md's open question, and it costs
   more than a month's dip. Gas is 24 by hand in February, and has no quote or row in March, so it falls back to 20.
   - With new weights of 1, 1 and 8 in February, the new index goes 100, 110, **95.333**. It stays there once gas is
     retired. The only news was a rise, and the index ends below its base.
   - With a substitute at 24 in March instead, it goes 100, 110, **100**, and the rise is never counted again.
2. **Weights dated in the very month that retires an item don't keep it,** as a ticket asked. Gas misses February to
   April, and April's weights give it 80%. It's quoted at 20 in May and 40 in June. The old index is 180, and the new
   one **100**. A hand estimate for April doesn't help.
3. **An item is retired while it's being priced by hand.** With rows of 24, 24, 24, 30 and 40 from February, gas is
   retired as April closes. The last two rows are ignored, and the index stays at 110.
4. **A row under the item's name is ignored once it has a substitute,** though the report only ever shows the item's
   name. After gas2 takes over in February, `2025-04,gas,24` in estimates.csv does nothing. Quotes of 24 that go on
   under `gas` are dropped too, and the item is retired.
5. **A weight with a mistyped later year is dropped.** A fourth item, luz, has `2052-01,luz,4` for 2025-01, and its
   price doubles in February. Both indexes stay at **100**, where 150 was meant.
6. **A group's name that differs unseen, or in case, starts another group.** Put leche in `Gas y luz`, and gas in the
   same with a no-break space after `Gas`. Set minimum_quotes to 1, raise leche by half and leave gas unquoted. Gas
   follows the basket and not leche, and the new index is **123.737** for 137.500. A bulletin lists such groups under
   names that look alike. A zero-width space at the end splits a group too, as does `alimentos` for `Alimentos`.
7. **Some optional files are passed over.** If estimates.csv is a broken link within the folder, or is named
   Estimates.csv where case counts, the report comes out with no hand estimates. A lone row in substitutes.csv with no
   header is lost too. That only goes unnoticed if its product has no row in prices.csv: with the substitute's 40
   typed under `gas`, the new index jumps to **150**, where the same file with a header is refused.
8. **Damage to prices.csv that leaves it well formed isn't caught.** If it's cut inside its last price, 25 is read as
   2. One row dated a month past the end, even a blank one, publishes a further month in which no other item is quoted.

A data file that's a link to somewhere outside the folder is refused with 2, by a message about package.stet.
README.md doesn't mention that. A link to the whole folder works.
