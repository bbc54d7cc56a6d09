# Notes

## Open questions
- **When exactly is an item retired?** With 3 months allowed, it's estimated in all three and retired
  as the third closes, so a quote in the fourth comes too late. The other reading would wait for a
  fourth missing month.
- **Does a quote in the off-season end a run of missing months?** Here it doesn't. The new rules set
  it aside, so the off-season neither adds to a run nor ends one.
- **Can a retired item come back?** Here it can't, even if later weights list it. Enter it again under
  a new name.
- **What did the older module do?** The spec doesn't say. Here it carries the last price forward, knows
  no seasons, compares a substitute's price directly with its predecessor's, and retires an item after
  six calendar months with no quote. So the rules below are promises about the new series only.
- **Which are the "two published series"?** Here they're the old and the new index, worked out from
  the same prices and rounded to three places. No series is read from a file.

## Rules that must always hold
1. Introducing a substitute never moves the index by itself.
2. Introducing new weights never moves the index by itself.
3. An estimated price is never used as evidence for estimating another.
4. An item is retired after exactly the allowed run of missing months, not counting its off-season.
5. Both series are combined by the older module's own aggregation.
6. No item differs earlier than the one that's reported as the first.
7. The items' effects add up to the gap, and an item that both series price alike gets none of it.
