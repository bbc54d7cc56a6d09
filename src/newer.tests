import ./sketch { amount, prices, sketch, usual_rules }

fn first_row(lines: [Str]) -> List<Entry> { fill_ledger(sketch(lines), usual_rules)[0] }

test "a missing price follows its group, until a quote returns" {
  row = first_row(["lime fruit 10 - - 15", "pear fruit 20 22 33 33", "soap home 5 50 5 50"])
  expect prices(row) == "outside 11 16.5 15"
  expect row.map(entry => entry.basis) == [:outside, :group_estimate, :group_estimate, :quoted]
}

test "the off-season has its own sources, and its quotes are set aside" {
  row = first_row(["mango fruit 10 ~ ~99 12", "pear fruit 10 40 40 40", "soap home 10 10 10 10"])
  expect prices(row) == "outside 20 20 12"
  expect row[1].basis is :basket_estimate
}

test "an item that starts out of season starts from its first quote" {
  expect prices(first_row(["mango fruit ~10 ~ 12", "soap home 10 15 15"])) == "outside 15 12"
}

test "a price is carried when the only other change would rest on an estimate" {
  row = first_row(["lime fruit 10 10 -", "pear fruit 20 - 60"])
  expect prices(row) == "outside 10 10" and row[2].basis is :carried
}

test "an estimate isn't built on the last one, so its rounding isn't either" {
  row = first_row(["salt food 0.000001 - -", "rice food 10 14 19.6"])
  expect prices(row) == "outside 0.000001 0.000002"
}

test "a substitute takes over as the month closes" {
  overlap = first_row(["soap home 10 11>50 55"])
  expect prices(overlap) == "outside 11 55" and overlap[1].closing == amount("50")
  expect prices(first_row(["soap home 10 ->50 -", "mop home 10 12 18"])) == "outside 12 75"
}

test "an item is estimated in every allowed month, and in none after" {
  row = first_row(["lime fruit 10 - - - 99", "pear fruit 10 11 12 13 14"])
  expect prices(row) == "outside 11 12 13 retired" and row[3].closing is none
}

test "an item that leaves and joins again starts afresh" {
  expect prices(first_row(["lime fruit 10 -@0 - 30@1 -"])) == "outside 10 outside outside 30"
}

test "the largest price is kept exactly" {
  expect prices(first_row(["gold metal 9223372036854.775807 -"])) == "outside 9223372036854.775807"
}

test "an estimate that no price can hold is refused" {
  expect first_row(["salt food 0.000001 -", "rice food 10 1"]) fails EstimateOutOfRange {
    item: "salt",
    month: 1,
  }

  expect first_row(["salt food 9000000000000 -", "rice food 10 20"]) fails EstimateOutOfRange {
    item: "salt",
    month: 1,
  }
}
