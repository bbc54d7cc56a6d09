import ./newer
import ./older { Older }
import ./sketch { sketch, usual_rules }

fn differences(lines: [Str]) -> List<(Int, Int)> {
  data = sketch(lines)
  found = first_differences(Older.fill_ledger(data), newer.fill_ledger(data, usual_rules))
  found.map(it => (it.item, it.month))
}

test "the earliest difference comes first, and a tie is in the survey's order" {
  expect differences([
    "soap home  10 11 12 -",
    "lime fruit 10 11 -  -",
    "pear fruit 10 11 12 13",
    "mop  home  10 11 12>30 33",
  ]) == [(1, 2), (3, 2), (0, 3)]
}

test "an estimate that equals the carried price is no difference" {
  expect differences(["lime fruit 10 - 12", "pear fruit 10 10 11"]) == []
}

test "an item that only one method has retired differs" {
  expect differences(["lime fruit 10 - - - -", "pear fruit 10 10 10 10 10"]) == [(0, 4)]
}
