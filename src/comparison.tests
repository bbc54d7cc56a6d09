import ./older { Older }
import ./sketch { sketch, usual_rules }

fn problem(lines: [Str]) -> Text {
  _ = compare(sketch(lines), usual_rules) catch e { return e.message }
  "none"
}

test "a substitute moves the old index and not the new" {
  both = compare(sketch(["mop home 10 10 10", "soap home 10 10>20 20"]), usual_rules)
  expect both.differences == [Difference { item: 1, month: 1 }]
  expect both.gap(2) == -50 and both.effects[2] == [0.0, -50.0]
}

test "a series that can't be worked out is named, with the month" {
  expect problem(["lime fruit 10 - - - 10"])
    == "the new index has no item left in its basket in 2025-05"
  expect problem(["lime fruit 10 ~ ~ ~ ~ ~ ~ 10"])
    == "the old index has no item left in its basket in 2025-08"
  expect problem(["soap home 0.000001 ->9000000000000"])
    == "the old index is too small or too large in 2025-02"
  expect problem(["salt food 0.000001 -", "rice food 10 1"])
    == "the estimate for salt in 2025-02 is too small or too large"
}

test "values that each fit in a float, but whose sum doesn't, are refused" {
  soaring = "0.000001@9000000000000 " + "1000000000>0.000001 ".repeat(19) + "15000"
  expect problem(["gold metal {soaring}", "silver metal {soaring}"])
    == "the new index is too small or too large in 2026-09"
}

test "an aggregation that fails its check stops the comparison" {
  Older.aggregate.answer_next([])
  expect problem(["soap home 10"])
    == "the old index came back with the wrong number of months or items"

  values: List<older.Value> = [older.Value { opening: 0.0, closing: 0.0 }]
  Older.aggregate.answer_next([older.Point { level: 100.0, values }])
  Older.aggregate.answer_next([older.Point { level: 101.0, values }])
  expect problem(["soap home 10"])
    == "the new index moves in a way that its prices don't explain in 2025-01"
}

test "an old ledger that fails its check stops the comparison" {
  Older.fill_ledger.answer_next(Older.fill_ledger(sketch(["soap home 10 12"])))
  expect problem(["soap home 10 11"])
    == "the old price of soap in 2025-02 doesn't follow the older rules"

  Older.fill_ledger.answer_next([])
  expect problem(["soap home 10"])
    == "the old prices came back with the wrong number of months or items"
}
