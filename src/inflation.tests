import ./sketch { group_only_rules, invented, invented_rules, sketch, usual_rules }
import ./survey

// Measures from month `start` to the last.
fn measured(lines: [Str], start: Size = 0) -> Inflation {
  both = comparison.compare(sketch(lines), usual_rules)
  measure(both, groups.list(both.survey), Span { start, end: both.survey.months.size - 1 })
}

test "a group has no rate if it was empty after the span's start, but may be empty at the start" {
  lines = ["lime fruit 10 12@0 50@1 55", "soap home 10 10 10 10"]
  expect measured(lines, start: 1).new_method.lines[0]
    == Line { index: 132, rate: none, contribution: 5 }
  expect measured(lines, start: 2).new_method.lines[0]
    == Line { index: 132, rate: 10, contribution: 5 }
}

test "a group that has left has no index, and keeps its contribution" {
  expect measured(["lime fruit 10 12@0 50", "soap home 10 10 10"]).old_method.lines[0]
    == Line { index: none, rate: none, contribution: 10 }
}

test "rates come from the unrounded indexes" {
  method = measured(["lime fruit 100 0.0014 0.0021"], start: 1).new_method
  expect method.index == 0.002 and method.rate == 50 and method.lines[0].rate == 50
}

test "a gap in the level that only grows with prices is no gap in the rates" {
  later = measured(["soap home 10 10>20@1 30", "mop home 10 10 12"], start: 1)
  expect later.gap == 0 and later.leading_items.is_empty() and later.other_items == 0
}

test "the five largest printed effects lead, with ties in the order of the items" {
  expect leading([1.0, -2.0, 2.0004, 0.0, 3.0, 0.9996, 1.0004]).map(entry => entry.item)
    == [4, 1, 2, 0, 5]
  expect leading([0.0004, -0.0005, -0.0004]) == [ItemEffect { item: 1, effect: -0.001 }]
}

test "effects that each print as 0.000 still count for their group, and among the others" {
  small = measured([
    "soap home 100 100>100.0016",
    "mop  home 100 100>100.0016",
    "rag  home 100 100>100.0016",
    "lime fruit 10 10",
  ])
  expect small.leading_items.is_empty() and small.other_items == -0.001
  expect small.group_effects == [-0.001, 0]
}

test "a rate or a group's index that no figure can hold is refused" {
  expect measured(["gold metal 1000000000 0.000001 1000000000"], start: 1) fails :out_of_range
  expect measured([
    "gold metal 0.000001@0.000001 1000000000",
    "soap home 10@1000000 10",
  ]) fails :out_of_range
}

test "effects that rounding has swamped are refused, though the report can bear them" {
  // The new index is a trillionth of the old as the span starts.
  expect measured(
    ["gold metal 3000000 0.000003>3000000 3300000>3100000"],
    start: 1,
  ) fails :inaccurate
}

// Returns every span of one month or of twelve.
fn spans(both: Comparison) -> List<Span> {
  var found = List<Span>()
  for length in [1, 12] {
    for end in length..both.survey.months.size { found.push(Span { start: end - length, end }) }
  }

  found
}

fn has_moved(method: Series, item: Int, span: Span) -> Bool {
  row = method.ledger[item]
  any month in span.start + 1..span.end + 1 { row[month].price != row[month - 1].closing }
}

test "any span's figures add up, and a group whose prices didn't move adds nothing" (seed: u32) {
  both = comparison.compare(invented(seed, is_flat: each(false, true)), invented_rules(seed))
  listed = groups.list(both.survey)
  for span in spans(both) {
    found = measure(both, listed, span)
    methods = [(both.old_series, found.old_method), (both.new_series, found.new_method)]
    for (method, breakdown) in methods {
      expect breakdown.lines.sum(line => line.contribution) == breakdown.rate
      for at, line in breakdown.lines {
        if listed[at].items.any(item => has_moved(method, item, span)) { continue }
        expect line.contribution == 0 and (line.rate is none or line.rate == 0)
      }
    }

    // Each effect, and each of the two rates, is rounded by up to half a thousandth.
    by_item = found.leading_items.sum(entry => entry.effect) + found.other_items
    expect 2 * (by_item - found.gap).units.abs() <= found.leading_items.size + 3
    expect 2 * (found.group_effects.sum() - found.gap).units.abs() <= listed.size + 2
  }
}

test "a group's index and rate are those of a survey of its items alone" (seed: u32) {
  // The first item's group is never empty, and these rules take no evidence from outside it.
  data = invented(seed)
  supplied = group_only_rules(seed)
  both = comparison.compare(data, supplied)
  items = data.items.filter(item => item.group == data.items[0].group)
  alone = comparison.compare(survey.Survey { ..data, items }, supplied)
  for span in spans(both) {
    found = measure(both, groups.list(data), span)
    methods = [(alone.old_series, found.old_method), (alone.new_series, found.new_method)]
    for (method, breakdown) in methods {
      ratio = method.points[span.end].level / method.points[span.start].level
      expect breakdown.lines[0].index == method.published[span.end]
      expect breakdown.lines[0].rate == to_figure(100.0 * ratio - 100.0)
    }
  }
}

fn is_priced_alike(both: Comparison, item: Int, months: Span) -> Bool {
  every month in months.start..months.end + 1 {
    both.old_series.ledger[item][month].price == both.new_series.ledger[item][month].price
  }
}

test "an item that's priced alike since new weights has no effect in any span since" (seed: u32) {
  both = comparison.compare(invented(seed), invented_rules(seed))
  for end in 1..both.survey.months.size {
    for start in 0..end {
      weighted = both.survey.months[..start + 1].find_last_where(month => month.has_new_weights)
        else panic("the base month has weights")
      for item, effect in item_effects(both, Span { start, end }) {
        if is_priced_alike(both, item, Span { start: weighted, end }) { expect effect.abs() < 1e-9 }
      }
    }
  }
}
