import random
import ./sketch { invented, invented_rules, sketch, usual_rules }

fn problem(lines: [Str]) -> Text {
  _ = compare(sketch(lines), usual_rules) catch e { return e.message }
  "none"
}

test "a substitute moves the old index and not the new" {
  both = compare(sketch(["mop home 10 10 10", "soap home 10 10>20 20"]), usual_rules)
  expect both.differences == [Difference { item: 1, month: 1 }]
  expect both.gap(2) == -50 and both.effects[2] == [0.0, -50.0]
}

test "new weights bring an item back in the new method alone, and its return moves nothing" {
  both =
    compare(sketch(["gas home 10 - - - - - - 50@1 60", "mop home {"10 ".repeat(9)}"]), usual_rules)
  expect both.old_series.published.all(figure => figure == 100)
  expect both.gap(7) == 0 and both.gap(8) == 10
}

test "a series that can't be worked out is named, with the month" {
  expect problem(["lime fruit 10 - - - 10"])
    == "the new index has no item left in its basket in 2025-05"
  expect problem(["lime fruit 10 ~ ~ ~ ~ ~ ~ 10"])
    == "the old index has no item left in its basket in 2025-08"
  expect problem(["lime fruit ~ 10"]) == "the old index has no item left in its basket in 2025-02"
  expect problem(["lime fruit 10 - - - 10@1"])
    == "the new index has no item left in its basket in 2025-05"
  expect problem(["soap home 0.000001 ->9000000000000"])
    == "the old index is too small or too large in 2025-02"
  expect problem(["salt food 0.000001 -", "rice food 10 1"])
    == "the estimate for salt in 2025-02 is too small or too large"
}

test "values that each fit in a float, but whose sum doesn't, are refused" {
  soaring = "0.000001@9000000000000 " + "1000000000>0.000001 ".repeat(19) + "15000"
  expect problem(["gold metal {soaring}", "silver metal {soaring}"])
    == "the new index is too small or too large in 2026-09"
}

test "an aggregation that fails its check stops the comparison" {
  Older.aggregate.answer_next([])
  expect problem(["soap home 10"])
    == "the old index came back with the wrong number of months or items"

  values: List<older.Value> = [older.Value { opening: 0.0, closing: 0.0 }]
  Older.aggregate.answer_next([older.Point { level: 100.0, values }])
  Older.aggregate.answer_next([older.Point { level: 101.0, values }])
  expect problem(["soap home 10"])
    == "the new index moves in a way that its prices don't explain in 2025-01"
}

test "an old ledger that fails its check stops the comparison" {
  Older.fill_ledger.answer_next(Older.fill_ledger(sketch(["soap home 10 12"])))
  expect problem(["soap home 10 11"])
    == "the old price of soap in 2025-02 doesn't follow the older rules"

  Older.fill_ledger.answer_next([])
  expect problem(["soap home 10"])
    == "the old prices came back with the wrong number of months or items"
}

test "the gap is split even if only the old method has retired nearly all of the basket" {
  lime = "lime fruit 10@9000000000000 ~ ~ ~ ~ ~ ~ 11 13"
  soap = "soap home 10@{each("9000000", "0.000001")} 10 10 10 10 10 10 11 12"
  both = compare(sketch([lime, soap]), usual_rules)
  expect both.gap(8) == 10
  expect both.effects[8].map(effect => effect.to_fixed(3)) == ["10.000", "0.000"]
}

test "effects that rounding has swamped are refused, and not printed" {
  // The old index passes 10^15, and falls back to 110.
  expect problem(["gold metal 0.000001 ->70000000 ->0.000001", "soap home 10 11 12"])
    == "the gap in 2025-03 can't be split accurately among the items"
}

test "no check stops a run whose weights differ a millionfold, or whose prices soar" (seed: u32) {
  data = invented(seed)
  var items = copy data.items, rng = random.stream(seed, 2)
  inflation = 1 + rng.below(3)
  for edit item in items {
    importance = if inflation == 1 { (10).pow(rng.below(6)) } else { 1 }
    for month, edit seen in item.observations {
      if seen.weight is some(weight) { seen.weight = weight * importance }
      if seen.quote is some(quote) { seen.quote = quote * inflation.pow(month) }
      if seen.hand_estimate is some(price) { seen.hand_estimate = price * inflation.pow(month) }
      if seen.substitute is some(first) { seen.substitute = first * inflation.pow(month) }
    }
  }

  expect compare(Survey { ..data, items }, invented_rules(seed)) succeeds
}

test "no gap is left once a quote returns, even if the index falls halfway between two figures" {
  // Both indexes end at exactly 100.0625.
  both = compare(sketch(["lime fruit 40 - 40.05", "pear fruit 40 46 40"]), usual_rules)
  expect both.new_series.published[2].text() == "100.063" and both.gap(2) == 0
}

// Takes out the hand estimates for this month and every later one.
fn without_hand_estimates(data: Survey, from: Size) -> Survey {
  var items = copy data.items
  for edit item in items {
    for edit seen in item.observations[from..] { seen.hand_estimate = none }
  }

  Survey { ..data, items }
}

test "hand estimates change neither the old series nor any earlier month" (seed: u32) {
  data = invented(seed)
  both = compare(data, invented_rules(seed))
  for month in 0..data.months.size {
    without = compare(without_hand_estimates(data, month), invented_rules(seed))
    expect both.old_series == without.old_series
    expect both.new_series.points[..month] == without.new_series.points[..month]
    expect both.effects[..month] == without.effects[..month]
  }
}

test "a hand estimate changes no price but its own, and no item's place" (seed: u32) {
  data = invented(seed)
  without = newer.fill_ledger(without_hand_estimates(data, 0), invented_rules(seed))
  for item, row in newer.fill_ledger(data, invented_rules(seed)) {
    for month, entry in row {
      if entry.basis is :hand_estimate {
        expect without[item][month].basis is :carried | :group_estimate | :basket_estimate
      } else {
        expect entry == without[item][month]
      }
    }
  }
}
