import ./newer
import ./sketch { invented, invented_rules, sketch, usual_rules }

fn published(lines: [Str]) -> Text {
  data = sketch(lines)
  "{compile(data, newer.fill_ledger(data, usual_rules)).published}"
}

test "figures are published to three places" {
  expect published(["soap home 3 4 5"]) == "[100.000, 133.333, 166.667]"
}

test "an index that's too large to publish is refused" {
  expect published(["soap home 0.000001 9000000000000"]) fails older.NoIndex {
    month: 1,
    reason: :out_of_range,
  }
}

type WrongAggregation { level: F64 }

WrongAggregation is Older {
  fn fill_ledger(self, _survey: Survey) -> Ledger { [] }

  fn aggregate(self, _survey: Survey, _ledger: Ledger) -> List<Point> {
    [Point { level: 100.0, values: [] }, Point { level: @level, values: [] }]
  }
}

test "an aggregation that moves the index by itself is caught" {
  with Older = WrongAggregation { level: each(99.999, 100.001, F64.nan()) } {
    expect published(["soap home 10 10>50"]) fails UnexplainedMove { month: 1 }
  }
}

test "the older module passes that check with either method's ledger" (seed: u32) {
  data = invented(seed)
  for filled in [Older.fill_ledger(data), newer.fill_ledger(data, invented_rules(seed))] {
    expect compile(data, filled).published.size == data.months.size
  }
}
